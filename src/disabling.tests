// Disable and Enable, in a person's menu.
import test_tabs { BrowserTab, becomes_true, css, wait }
import server/scenarios { anonymous }
import ./account { signed_in }
import ./garage { open_garage }
import ./main { play }
import ./people { id_of }
import ./workshop { Workshop }
import ./yard { answer }

with scenarios, test_tabs

fn is_disabled(shop: Workshop, name: Str) -> Bool {
  shop.nena.send(Server.people.list()).any(it => it.name == name and it.is_disabled)
}

fn can_sign_in(name: Str) -> Bool {
  answer(anonymous(), Server.account.sign_in("{name}@example.com", "a-password")) == "ok"
}

fn is_asking(tab: BrowserTab) -> Bool { tab.count(css("dialog")) > 0 }

fn agree_if_asked(tab: BrowserTab) {
  if not is_asking(tab) { return }
  wait(1s)
  tab.click(css("dialog button", text: "Disable"))
}

test "a press on Disable or Enable isn't reversed by an admin who gets there first" {
  set_time_limit(2m)
  play(() => {
    ((shop, _), admin) = (open_garage(), signed_in("admin"))
    tab = shop.nena.open_tab("/people")
    for (item, is_disabling) in [("Disable", true), ("Enable", false)] {
      tab.click("Edit dani@example.com")
      tab.finger_down(item, 20.0, 10.0)
      admin.send(Server.people.set_disabled(id_of(admin, "Dani"), is_disabling))
      expect becomes_true(3s, () => tab.is_visible("Disabled") == is_disabling)
      tab.finger_up()
      if is_disabling { agree_if_asked(tab) }
      wait(1s)
      expect is_disabled(shop, "Dani") == is_disabling and not is_asking(tab)
      expect can_sign_in("dani") == not is_disabling
      tab.press("escape")
    }
  })
}

test "a second press on a slow connection doesn't undo the first" {
  set_time_limit(2m)
  play(() => {
    (shop, _) = open_garage()
    tab = shop.nena.open_tab("/people")
    for (item, is_disabling) in [("Disable", true), ("Enable", false)] {
      tab.set_network(:late_request(1500ms))
      tab.click("Edit dani@example.com")
      tab.click(item)
      agree_if_asked(tab)
      wait(600ms)

      // She opens the menu again, and the reply comes just before her second press.
      tab.click("Edit dani@example.com")
      expect tab.is_visible(item)
      expect becomes_true(2s, () => tab.is_visible("Disabled") == is_disabling)
      tab.tap(css("[role=menuitem]"))
      agree_if_asked(tab)
      wait(5s)
      expect is_disabled(shop, "Dani") == is_disabling
    }
  })
}
