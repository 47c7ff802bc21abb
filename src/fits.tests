// These use the sheet, in which mechanics read each other's results and report their own.
import calls { Edit }
import test_tabs { BrowserTab, css }
import server/scenarios { TestClient, becomes_true, wait }
import ./main { play }
import ./parts { PartDetails }
import ./helpers/samples { ford, shop_with_one_square, shop_with_two_leads }
import ./helpers/screens { open_sheet, squares }
import ./helpers/workshop { workshop_with }

with scenarios

fn names_under(tab: BrowserTab, outcome: Str) -> List<Text> {
  tab.texts(css("dialog .outcome.tone-{outcome} b"))
}

test "a mechanic presses a square, and their result goes beside the opposing one" with test_tabs {
  play(() => {
    tab = shop_with_two_leads().dani.open_tab("/")
    tab.click("Lada 2107 · Alternator on the 1953 Buick Special: 1 bolted on")
    expect tab.texts(css("dialog hgroup > *")) == ["1953 Buick Special", "Lada 2107 · Alternator"]
    expect tab.is_visible("A proven swap. It bolted on for everyone who tried it.")
    expect not tab.is_visible("Change my result")
    tab.click(css("dialog [value=no_fit]"))
    tab.type("Note for the next mechanic", "It hits the fan.")
    tab.click("Save my result")

    expect tab.is_visible("Your result is saved.")
    expect tab.is_visible("Mechanics disagree, so read each side. No lead rests on this.")
    expect names_under(tab, "bolted_on") == ["Yoel"] and names_under(tab, "no_fit") == ["Dani"]
    expect tab.texts(css(".tone-no_fit .note")) == ["It hits the fan."]
    tab.click("Close")
    expect tab.address() == "/" and squares(tab, "Lada")[1] == "1 bolted on, 1 wouldn't fit"
  })
}

test "three different results make three sides, each with its own mechanic" with test_tabs {
  play(() => {
    chart = """
      Kind        | Donor | Part       | Ford
      Alternators | Kia   | Alternator | BMN
      """

    tab = workshop_with([ford], chart).dani.open_tab("/")
    tab.click(
      "Kia · Alternator on the 1956 Ford Fairlane: 1 bolted on, 1 needed machining, 1 wouldn't fit"
    )
    expect tab.is_visible("Mechanics disagree, so read each side. No lead rests on this.")
    expect tab.texts(css("dialog .outcome :is(h3, b)"))
      == ["Bolted on", "Yoel", "Needed machining", "Dani", "Wouldn't fit", "Nena"]
  })
}

test "a mechanic changes their result and withdraws it, while another watches" with test_tabs {
  play(() => {
    shop = shop_with_two_leads()
    (nena, yoel) = (
      open_sheet(shop, shop.nena, "Plymouth", "Volga"),
      open_sheet(shop, shop.yoel, "Plymouth", "Volga"),
    )
    nena.click("Change my result")
    expect nena.is_checked("Wouldn't fit")
    nena.click("Needed machining")
    nena.click("Save")
    expect becomes_true(2s, () => names_under(yoel, "machined") == ["Nena"])

    nena.click("Withdraw my result")
    nena.click("Withdraw")
    expect nena.is_visible("Save my result")
    expect becomes_true(2s, () => yoel.texts(css(".outcome h3")) == ["Bolted on"])
    expect names_under(yoel, "bolted_on").sorted() == ["Dani", "Yoel"]
    yoel.click("Close")
    expect yoel.count(css("dialog")) == 0
  })
}

test "no outcome is chosen for the mechanic" with test_tabs {
  play(() => {
    shop = shop_with_two_leads()
    tab = open_sheet(shop, shop.dani, "Ford", "Kia")
    tab.type("Note for the next mechanic", "Five studs")
    tab.click("Save my result")
    expect shop.said("Ford", "Kia").is_empty() and tab.count(css(".field-error")) == 1
    expect tab.value("Note for the next mechanic") == "Five studs"
  })
}

test "a result is saved once, whatever the network does" with test_tabs {
  play(() => {
    shop = shop_with_two_leads()
    tab = open_sheet(shop, shop.dani, "Ford", "Kia")
    tab.click("Bolted on")
    tab.set_network(each(:lost_request(1), :lost_reply(1), :repeat(5s)))
    tab.click("Save my result")
    wait(45s)
    expect names_under(tab, "bolted_on") == ["Dani"]
    expect not tab.screen().contains("already reported")
  })
}

test "a link to a part that has gone says so" with test_tabs {
  play(() => {
    shop = shop_with_two_leads()
    tab = shop.dani.open_tab("/cars?fit={shop.id("Ford")}-gone")
    expect tab.is_visible("That part is no longer listed.")
  })
}

test "a lead's sheet draws the partner and the parts that it rests on" with test_tabs {
  play(() => {
    shop = shop_with_two_leads()
    tab = open_sheet(shop, shop.dani, "Ford", "Toyota")
    expect tab.texts(css("figure .car")) == ["1957 Chevrolet Bel Air", "1956 Ford Fairlane"]
    expect tab.texts(css("figure li.tone-bolted_on"))
      == ["Lada 2107 Alternator", "Volga GAZ-24 Alternator"]
    expect tab.texts(css("figure li.tone-lead")) == ["Toyota Hilux Alternator"]
    expect tab.count(css("figure .wire.tone-bolted_on")) == 5
    expect tab.attribute(css("figure .wire.tone-lead"), "d")
      == "M0 83.33C45 83.33 55 50.00 100 50.00"
    expect tab.has_text(css("figcaption"), "the same 2 other parts")

    tab.click("Wouldn't fit")
    tab.click("Save my result")
    expect not tab.is_visible("Worth trying")
    expect not open_sheet(shop, shop.dani, "Plymouth", "Toyota").is_visible("Worth trying")
  })
}

test "from a car's screen, a mechanic finds an untried part by typing" with test_tabs {
  play(() => {
    shop = shop_with_two_leads()
    tab = shop.dani.open_tab("/cars/{shop.id("Ford")}")
    tab.click("Report a result")
    tab.type("Part", "caliper merc")
    tab.click("Mercedes W123 · Caliper")
    tab.click("Continue")
    tab.click("Needed machining")
    tab.click("Save my result")
    tab.back()
    expect tab.count(css("dialog")) == 0
    expect tab.texts(css("#shelf-machined b")) == ["Mercedes W123"]
  })
}

test "a half-written note survives someone else's result, which ends the lead" with test_tabs {
  play(() => {
    shop = shop_with_two_leads()
    tab = open_sheet(shop, shop.dani, "Ford", "Toyota")
    tab.click("Bolted on")
    tab.type("Note for the next mechanic", "Use the long belt.")
    shop.yoel.send(shop.reporting("Ford", "Toyota", :no_fit))
    wait(3s)
    expect names_under(tab, "no_fit") == ["Yoel"] and not tab.is_visible("Worth trying")
    tab.click("Save my result")
    expect tab.texts(css(".tone-bolted_on .note")) == ["Use the long belt."]
  })
}

test "adding only a note is saved, and makes that result the newest" with test_tabs {
  play(() => {
    shop = shop_with_two_leads()
    wait(2h)
    tab = open_sheet(shop, shop.yoel, "Chevrolet", "Lada")
    expect names_under(tab, "bolted_on") == ["Nena", "Dani", "Yoel"]
    tab.click("Change my result")
    tab.type("Note for the next mechanic", "Still charging.")
    tab.click("Save")
    expect tab.texts(css(".outcome .note")) == ["Still charging."]
    expect names_under(tab, "bolted_on") == ["Yoel", "Nena", "Dani"]
    expect tab.texts(css(".outcome time")) == ["now", "2 hours ago", "2 hours ago"]
  })
}

test "a note of blank lines doesn't push the opposing result out of sight" with test_tabs {
  play(() => {
    shop = shop_with_one_square()
    shop.yoel.send(shop.reporting("Buick", "Toyota", :no_fit, "It hits the fan."))
    shop.dani.send(shop.reporting("Buick", "Toyota", :bolted_on, "Fine{"\n".repeat(990)}."))
    tab = open_sheet(shop, shop.nena, "Buick", "Toyota")
    tab.resize(390, 800)
    expect tab.bounding_box(css(".tone-no_fit .note")).y < 800.0
  })
}

test "the longest texts stay within a phone's width, and no note takes half of its height"
    with test_tabs {
  set_time_limit(2m)
  play(() => {
    shop = shop_with_one_square()
    (name, note) = each(
      ("W".repeat(100), "W".repeat(1000)),
      ("Dani ".repeat(20), "buje ".repeat(200)),
      ("Dani", "1\n".repeat(500)),
    )

    part = shop.record("Buick", "Toyota").part
    noted = Edit.of(part.details, PartDetails { ..part.details, notes: note })
    _ = shop.nena.send(Server.parts.update(part.id, noted))
    _ = shop.dani.send(Server.account.rename(Edit.of("Dani", name)))
    shop.dani.send(shop.reporting("Buick", "Toyota", :bolted_on, note))

    for (tab, frame) in [
      (open_sheet(shop, shop.yoel, "Buick", "Toyota"), ".outcome"),
      (shop.yoel.open_tab("/logbook"), "tbody tr"),
    ] {
      tab.resize(390, 800)
      expect tab.bounding_box(css(frame)).width <= 390.0
        and not tab.overflows_horizontally(css(frame))
      for box in tab.bounding_boxes(css(".note")) { expect 20.0 < box.height < 400.0 }
    }
  })
}
