// What becomes of a note that's been typed but not saved.
import test_tabs { BrowserTab, becomes_true, css, open_tab }
import server/scenarios
import ./account { sign_in_by_form }
import ./main { play }
import ./people { id_of }
import ./reports { Finding }
import ./helpers/samples { shop_with_one_square, shop_with_two_leads }
import ./helpers/screens { address, choose_part, open_sheet }
import ./helpers/shelves { one, recording }
import ./helpers/workshop { Workshop }

with scenarios

test "a press beside the sheet doesn't lose a half-written note" with test_tabs {
  play(() => {
    tab = shop_with_two_leads().dani.open_tab("/leads")
    opener = "I've tried it: Toyota Hilux · Alternator on the 1956 Ford Fairlane"
    tab.click(opener)
    tab.type("Note for the next mechanic", "Use the long belt.")
    tab.point_at(css("dialog"), -200.0, 300.0)
    tab.pointer_down()
    tab.pointer_up()
    expect tab.count(css("dialog")) == 0
    tab.click(opener)
    expect tab.value("Note for the next mechanic") == "Use the long belt."
  })
}

table NoteForm | field: Str                   | save: Str {
  new_result   | "Note for the next mechanic" | "Save my result"
  own_result   | "Note for the next mechanic" | "Save"
  new_car      | "Notes"                      | "Save"
  listed_car   | "Notes"                      | "Save"
  new_part     | "Notes"                      | "Save"
  listed_part  | "Notes"                      | "Save"
  new_line     | "Note"                       | "Save"
  own_line     | "Note"                       | "Save"
}

fn NoteForm.address(self, shop: Workshop) -> Text {
  match self {
    :new_result | :own_result | :listed_car => "/cars/{shop.id("Plymouth")}"
    :new_car => "/cars"
    :new_part | :listed_part => "/parts"
    :new_line | :own_line => "/spares"
  }
}

fn NoteForm.open(self, tab: BrowserTab) {
  tab.click(match self {
    :new_result => css(".fit-row[aria-label^=Lada]")
    :own_result => css(".fit-row[aria-label^=Volga]")
    :new_car => "List a car"
    :listed_car => "Edit 1948 Plymouth Deluxe"
    :new_part => "List a part"
    :listed_part => "Edit Kia Bongo · Drum"
    :new_line => return choose_part(tab, "Kia Bongo · Drum")
    :own_line => "Edit Kia Bongo · Drum"
  })

  if self is :own_result { tab.click("Change my result") }
}

fn NoteForm.type_and_close(self, shop: Workshop) -> BrowserTab {
  if self is :own_line { shop.nena.send(recording(shop, "Kia", one)) }
  tab = shop.nena.open_tab(@address(shop))
  @open(tab)
  tab.type(@field, "Five studs")
  tab.press("escape")
  expect tab.count(css("dialog")) == 0
  tab
}

fn NoteForm.fill_in_the_rest(self, tab: BrowserTab) {
  match self {
    :new_result => tab.click("Wouldn't fit")
    :new_car => {
      tab.type("Year", "1950")
      tab.type("Make and model", "Dodge Coronet")
    }
    :new_part => {
      tab.type("Donor vehicle", "Fiat 125")
      tab.type("Name of the part", "Drum")
      tab.type("Kind of part", "Brakes")
    }
    :new_line => tab.type("How many you have", "2")
    :own_result | :listed_car | :listed_part | :own_line => {}
  }
}

test "each form that's closed with a note in it still has that, and can save it" with test_tabs {
  set_time_limit(2m)
  play(() => {
    form = each(NoteForm.all)
    tab = form.type_and_close(shop_with_two_leads())
    form.open(tab)
    expect tab.value(form.field) == "Five studs"
    form.fill_in_the_rest(tab)
    tab.click(form.save)
    if form is :new_car { tab.click("1950 Dodge Coronet") }
    expect tab.texts(css(".note, td small")).has("Five studs")

    // It's no longer shown as a draft too.
    tab.reload()
    expect tab.screen().split_text("Five studs").list().size == 2
  })
}

test "Cancel throws a kept note away" with test_tabs {
  set_time_limit(2m)
  play(() => {
    form = each(NoteForm.all.filter(it => it is not :new_result))  // That one has no Cancel.
    tab = form.type_and_close(shop_with_two_leads())
    form.open(tab)
    tab.click("Cancel")
    tab.press("escape")
    form.open(tab)
    expect tab.value(form.field) == ""
  })
}

test "a kept note follows its square to another screen, and goes in no other square"
    with test_tabs {
  play(() => {
    shop = shop_with_two_leads()
    tab = NoteForm.new_result.type_and_close(shop)
    for (car, part, note) in [
      ("Ford", "Lada", ""), ("Plymouth", "Kia", ""), ("Plymouth", "Lada", "Five studs"),
    ] {
      tab.visit("/leads?fit={shop.id(car)}-{shop.id(part)}")
      expect tab.value(NoteForm.new_result.field) == note
    }
  })
}

test "a kept note waits for its own account, on a device that's shared" with test_tabs {
  play(() => {
    (_, tab, field) = (shop_with_one_square(), open_tab("/"), NoteForm.new_result.field)
    open_square_as(tab, "dani")
    tab.type(field, "Five studs")
    close_and_sign_out(tab)

    open_square_as(tab, "yoel")
    expect tab.value(field) == "" and not tab.screen().contains("Five studs")
    close_and_sign_out(tab)

    open_square_as(tab, "dani")
    expect tab.value(field) == "Five studs"
    tab.click("Discard")
    expect tab.value(field) == ""
  })
}

fn open_square_as(tab: BrowserTab, name: Str) {
  sign_in_by_form(tab, name, "a-password")
  tab.click(css(".square"))
}

fn close_and_sign_out(tab: BrowserTab) {
  tab.click("Close")
  tab.click("Your menu")
  tab.click("Sign out")
}

test "a sheet is hidden while its mechanic is disabled, and can be saved afterwards"
    with test_tabs {
  play(() => {
    (shop, field) = (shop_with_one_square(), NoteForm.new_result.field)
    (tab, dani_id) = (open_sheet(shop, shop.dani, "Buick", "Toyota"), id_of(shop.nena, "Dani"))
    tab.click("Bolted on")
    tab.type(field, "Five studs")
    shop.nena.send(Server.people.set_disabled(dani_id, true))
    expect becomes_true(5s, () => tab.is_visible("Your session has ended."))
    expect not tab.is_visible(css(".fit-sheet")) and not tab.screen().contains("Toyota")

    shop.nena.send(Server.people.set_disabled(dani_id, false))
    sign_in_by_form(tab, "dani", "a-password")
    expect tab.is_visible(css(".fit-sheet")) and tab.value(field) == "Five studs"
    tab.click("Save my result")
    expect shop.record("Buick", "Toyota").results.map(it => (it.mechanic, it.finding))
      == [("Dani", Finding { outcome: :bolted_on, note: "Five studs" })]
  })
}
