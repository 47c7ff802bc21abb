// Find a part, when the car or the kind is changed on a slow or lost connection.
import test_tabs { BrowserTab, css, wait }
import server/scenarios
import ./finder { address, donors, listing, no_option }
import ./garage { open_garage }
import ./main { play }
import ./my_spares
import ./yard { recording, two }

with scenarios, test_tabs

const loading = "Loading the list…"
const not_loaded = "The list couldn't be loaded. It will appear when the connection is back."

// The page asks again after two seconds, and the test's network doesn't hold that second try.
fn delay_list(tab: BrowserTab) {
  tab.set_network(:late_reply(4s), only: "/_calls/finder/search")
}

test "while another car's list is on its way, nothing is offered" {
  play(() => {
    (shop, cuca) = open_garage()
    shop.yoel.send(recording(shop, "Peugeot", two))
    tab = cuca.open_tab(address(shop, "Chevrolet"))
    expect tab.texts(css(".offer")) == ["Yoel has 2 free Hold one"]

    delay_list(tab)
    tab.type("Car", "1956 Ford Fairlane")
    expect donors(tab) == [] and not tab.screen().contains("Hold one") and tab.is_visible(loading)
    wait(5s)
    expect listing(tab) == [
      "Proven swaps",
      "Lada 2107 Alternator 1 bolted on",
      "No free spare",
      "Reported not to fit",
      "Peugeot 405 Alternator 1 wouldn't fit",
    ]
    expect not tab.is_visible(loading) and cuca.send(Server.my_spares.whole()).holds == []
  })
}

test "with no connection a list stays until the choice changes, and the next comes by itself" {
  play(() => {
    (shop, cuca) = open_garage()
    tab = cuca.open_tab(address(shop, "Ford"))
    tab.set_network(:offline)
    wait(1m)
    expect donors(tab) == ["Lada 2107", "Peugeot 405"] and not tab.is_visible(not_loaded)

    tab.type("Kind of part", "Brakes")
    wait(1m)
    expect donors(tab) == [] and tab.is_visible(not_loaded) and not tab.is_visible(no_option)
    tab.set_network(:ok)
    wait(10s)
    expect listing(tab) == ["Proven swaps", "Mercedes W123 Caliper 1 bolted on", "No free spare"]
    expect not tab.is_visible(not_loaded)
  })
}

test "a hold that's confirmed after the choice has changed says which part and car it's for" {
  play(() => {
    (shop, cuca) = open_garage()
    shop.yoel.send(recording(shop, "Peugeot", two))
    (tab, is_changed) = (cuca.open_tab(address(shop, "Chevrolet")), each(false, true))
    tab.set_network(:late_reply(4s))
    tab.click(css(".offer button"))
    if is_changed { tab.type("Car", "1956 Ford Fairlane") }
    wait(4s)
    expect tab.is_visible("It's held for you for 48 hours.") == not is_changed
    expect tab.is_visible(
      "One Peugeot 405 · Alternator is held for you for 48 hours, for the 1957 Chevrolet Bel Air."
    ) == is_changed
  })
}
