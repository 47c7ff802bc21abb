// Disable and Enable, in a person's menu.
import test_tabs { BrowserTab, becomes_true, css, wait }
import extra/data_table { Query }
import server/scenarios { TestClient, anonymous }
import ./account { signed_in }
import ./logbook
import ./main { play }
import ./my_spares
import ./people { Person, id_of, invited }
import ./helpers/answers { answer }
import ./helpers/samples { shop_with_numbered_donors }
import ./helpers/shelves { holding, owners, recording, two }
import ./helpers/workshop { Workshop }

with scenarios, test_tabs

fn is_disabled(shop: Workshop, name: Str) -> Bool {
  shop.nena.send(Server.people.list()).any(it => it.name == name and it.is_disabled)
}

fn can_sign_in(name: Str) -> Bool {
  answer(anonymous(), Server.account.sign_in("{name}@example.com", "a-password")) == "ok"
}

fn is_asking(tab: BrowserTab) -> Bool { tab.count(css("dialog")) > 0 }

fn agree_if_asked(tab: BrowserTab) {
  if not is_asking(tab) { return }
  wait(1s)
  tab.click(css("dialog button", text: "Disable"))
}

test "a press on Disable or Enable isn't reversed by an admin who gets there first" {
  set_time_limit(2m)
  play(() => {
    ((shop, _), admin) = (shop_with_numbered_donors(), signed_in("admin"))
    tab = shop.nena.open_tab("/people")
    for (item, is_disabling) in [("Disable", true), ("Enable", false)] {
      tab.click("Edit dani@example.com")
      tab.finger_down(item, 20.0, 10.0)
      admin.send(Server.people.set_disabled(id_of(admin, "Dani"), is_disabling))
      expect becomes_true(3s, () => tab.is_visible("Disabled") == is_disabling)
      tab.finger_up()
      if is_disabling { agree_if_asked(tab) }
      wait(1s)
      expect is_disabled(shop, "Dani") == is_disabling and not is_asking(tab)
      expect can_sign_in("dani") == not is_disabling
      tab.press("escape")
    }
  })
}

test "a second press on a slow connection doesn't undo the first" {
  set_time_limit(2m)
  play(() => {
    (shop, _) = shop_with_numbered_donors()
    tab = shop.nena.open_tab("/people")
    for (item, is_disabling) in [("Disable", true), ("Enable", false)] {
      tab.set_network(:late_request(1500ms))
      tab.click("Edit dani@example.com")
      tab.click(item)
      agree_if_asked(tab)
      wait(600ms)

      // She opens the menu again, and the reply comes just before her second press.
      tab.click("Edit dani@example.com")
      expect tab.is_visible(item)
      expect becomes_true(2s, () => tab.is_visible("Disabled") == is_disabling)
      tab.tap(css("[role=menuitem]"))
      agree_if_asked(tab)
      wait(5s)
      expect is_disabled(shop, "Dani") == is_disabling
    }
  })
}

test "Disable asks first, and declining changes nothing" {
  play(() => {
    (shop, _) = shop_with_numbered_donors()
    shop.yoel.send(recording(shop, "Lada", two))
    _ = shop.dani.send(holding(shop, "Ford", "Lada"))
    tab = shop.nena.open_tab("/people")
    tab.click("Edit yoel@example.com")
    tab.click("Disable")
    expect tab.texts(css("dialog :is(h2, p)")) == [
      "Disable Yoel?",
      "Their spares, holds and open invitations go for good. Their results stay.",
    ]

    if each(true, false) { tab.click("Cancel") } else { tab.press("escape") }
    expect shop.yoel.send(Server.account.my_name()) == "Yoel" and owners(shop, "Lada") == ["Yoel 2"]
    expect shop.dani.send(Server.my_spares.whole()).holds.size == 1

    tab.click("Edit yoel@example.com")
    tab.click("Disable")
    agree_if_asked(tab)
    expect is_disabled(shop, "Yoel") and owners(shop, "Lada") == []
    expect shop.dani.send(Server.my_spares.whole()).holds == []
    expect shop.nena.send(Server.logbook.page(Query { search: "Yoel" }, false)).total == 5

    wait(1s)
    tab.click("Edit yoel@example.com")
    tab.click("Enable")
    expect not is_asking(tab) and not is_disabled(shop, "Yoel")
  })
}

// ## Any item, whatever happens during the press

// The last two can move the menu or its items, so that the finger ends up over another.
type Meanwhile = nothing | switched | row_above_goes | presser_is_demoted
type Pointer = finger | mouse

fn pepe(admin: TestClient) -> Person? {
  copy admin.send(Server.people.list()).first_where(it => it.name == "Pepe")
}

// What the item's words ask for.
fn as_asked(person: Person, said: Str) -> Person? {
  match said {
    "Senior mechanic" => Person { ..person, role: :senior }
    "Disable" => Person { ..person, is_disabled: true }
    "Enable" => Person { ..person, is_disabled: false }
    "Withdraw the invitation" => none
    else => panic("there's no such item")
  }
}

test "a press does what its item said when it began, or nothing" {
  set_time_limit(5m)
  was_disabled = each(false, true)
  switch = if was_disabled { "Enable" } else { "Disable" }
  said = each("Senior mechanic", switch, "Withdraw the invitation")
  (meanwhile, pointer) = (each(Meanwhile.all), each(Pointer.all))
  play(() => {
    (admin, (raul, raul_id)) = (signed_in("admin"), invited("Raul", :admin))
    for name in ["Omar", "Pepe"] {
      admin.send(Server.people.invite(name, "{name.lower_ascii()}@example.com", :mechanic))
    }

    (omar_id, pepe_id) = (id_of(admin, "Omar"), id_of(admin, "Pepe"))
    admin.send(Server.people.set_disabled(pepe_id, was_disabled))
    tab = raul.open_tab("/people")
    tab.resize(360, 800)
    tab.click("Edit pepe@example.com")
    target = css("[role^=menuitem]", text: said)
    if pointer is :finger {
      tab.finger_down(target, 20.0, 10.0)
    } else {
      tab.hover(target)
      tab.pointer_down()
    }

    match meanwhile {
      :nothing => {}
      :switched => admin.send(Server.people.set_disabled(pepe_id, not was_disabled))
      :row_above_goes => admin.send(Server.people.withdraw(omar_id))
      :presser_is_demoted => admin.send(Server.people.set_role(raul_id, :senior))
    }

    wait(3s)
    before = pepe(admin) else never
    if pointer is :finger { tab.finger_up() } else { tab.pointer_up() }
    expect said == "Disable" or not is_asking(tab)
    agree_if_asked(tab)
    wait(1s)
    after = pepe(admin)
    expect after == as_asked(before, said) or (after == before and meanwhile is not :nothing)
  })
}
