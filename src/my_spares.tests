import calls { Seen }
import test_tabs { BrowserTab, css, wait }
import server/scenarios
import ./main { play }
import ./reports { Finding }
import ./spares { Stock }
import ./helpers/answers { is_gone, is_misfit }
import ./helpers/samples { shop_with_every_group }
import ./helpers/screens { address, badge, donors }
import ./helpers/shelves { holding, one, recording, two }

with scenarios, test_tabs

const hold_hyundai = "Hold one: Hyundai · Alternator. Yoel has 1 free"

test "a hold shows on both people's screens, until either cancels it" {
  play(() => {
    (shop, _) = shop_with_every_group()
    shop.yoel.send(recording(shop, "Hyundai", Stock { count: 1, note: "Calle 23, mornings" }))
    (yoel, dani) = (shop.yoel.open_tab("/spares"), shop.dani.open_tab(address(shop, "Ford")))
    scenarios.wait(30m)
    dani.click(hold_hyundai)
    expect donors(dani)[..2] == ["Lada", "Hyundai"]
    dani.click("You're holding one for this car.")
    wait(2s)

    ends = "Ends Mar 3, 2027, 9:30 AM"
    expect dani.texts(css("#holds :is(h3, p)")) == [
      "Hyundai · Alternator",
      "Calle 23, mornings",
      "From Yoel, for the 1956 Ford Fairlane",
      ends,
    ]
    expect yoel.texts(css("#lines .hold p")) == ["Held by Dani for the 1956 Ford Fairlane", ends]
    expect badge(yoel) == ["1"] and badge(dani) == []
    expect shop.nena.open_tab("/spares").count(css(".hold")) == 0

    each(yoel, dani).click(css("button", text: "Cancel the hold"))
    wait(2s)
    expect dani.is_visible("You aren't holding any spares.")
    expect yoel.count(css(".hold")) == 0 and badge(yoel) == []
  })
}

test "a hold that runs out leaves the screens that are open" {
  play(() => {
    (shop, cuca) = shop_with_every_group()
    shop.yoel.send(recording(shop, "Hyundai", one))
    _ = shop.dani.send(holding(shop, "Ford", "Hyundai"))
    scenarios.wait(47h + 59m)
    (yoel, finder) = (shop.yoel.open_tab("/spares"), cuca.open_tab(address(shop, "Ford")))
    expect badge(yoel) == ["1"] and not finder.is_visible(hold_hyundai)
    wait(62s)
    expect badge(yoel) == [] and yoel.count(css(".hold")) == 0 and finder.is_visible(hold_hyundai)
  })
}

test "whoever presses a moment too late is told that the spare is gone" {
  play(() => {
    (shop, cuca) = shop_with_every_group()
    shop.yoel.send(recording(shop, "Hyundai", one))
    (tab, rival) = (cuca.open_tab(address(shop, "Ford")), holding(shop, "Ford", "Hyundai"))
    tab.set_network(:late_request(5s), only: "/_calls/holds/add")
    tab.click(hold_hyundai)
    _ = shop.dani.send(rival)
    wait(6s)
    expect tab.screen().contains(is_gone) and tab.count(css(".offer")) == 0
  })
}

test "a hold stays and warns both people while its part is reported not to fit" {
  play(() => {
    (shop, cuca) = shop_with_every_group()
    shop.yoel.send(recording(shop, "Toyota", two))
    _ = shop.dani.send(holding(shop, "Ford", "Toyota"))
    tabs = [shop.yoel, shop.dani].map(it => it.open_tab("/spares"))
    nena = shop.nena.open_tab(address(shop, "Ford"))
    nena.set_network(:late_request(5s), only: "/_calls/holds/add")
    nena.click("Hold one: Toyota · Alternator. Yoel has 1 free")
    cuca.send(shop.reporting("Ford", "Toyota", :no_fit))
    wait(6s)

    warning = "This part is reported not to fit the 1956 Ford Fairlane."
    expect tabs.all(tab => tab.is_visible(warning) and tab.count(css(".hold")) == 1)
    expect nena.screen().contains(is_misfit)
    expect nena.texts(css("#misfits b")) == ["Peugeot", "Toyota"] and nena.count(css(".offer")) == 0

    seen = Seen.of(Finding { outcome: :no_fit })
    cuca.send(Server.reports.withdraw(shop.id("Ford"), shop.id("Toyota"), seen))
    wait(2s)
    expect tabs.all(tab => not tab.is_visible(warning) and tab.count(css(".hold")) == 1)
    expect nena.texts(css("#group-lead :is(b, .offer p)")) == ["Toyota", "Yoel has 1 free"]
  })
}

test "lines with holds come first, by name, and a holder's holds come as they'll end" {
  play(() => {
    (shop, _) = shop_with_every_group()
    for part in ["Hyundai", "Kia", "Lada", "Toyota"] { shop.yoel.send(recording(shop, part, two)) }
    _ = shop.dani.send(holding(shop, "Ford", "Toyota"))
    wait(1m)
    _ = shop.dani.send(holding(shop, "Ford", "Kia"))
    expect shop.yoel.open_tab("/spares").texts(css("#lines h3"))
      == ["Kia", "Toyota", "Hyundai", "Lada"].map(donor => "{donor} · Alternator")
    expect shop.dani.open_tab("/spares").texts(css("#holds h3"))
      == ["Toyota · Alternator", "Kia · Alternator"]
  })
}
