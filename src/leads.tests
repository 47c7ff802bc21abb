// These read the screen of leads back. evidence.tests has the rule itself.
import test_tabs { css }
import server/scenarios
import ./main { play }
import ./people { id_of }
import ./helpers/samples { buick, dodge, ford, shop_with_two_leads }
import ./helpers/workshop { workshop_with }

with scenarios

test "the leads are listed for every car or for one, and trying one uses it up" with test_tabs {
  play(() => {
    tab = shop_with_two_leads().dani.open_tab("/leads")
    expect tab.is_visible("2 leads worth trying")
    expect tab.texts(css("article h2"))
      == ["Hyundai H100 · Alternator", "Toyota Hilux · Alternator"]
    expect tab.texts(css("article hgroup p"))
      == ["Try it on the 1957 Chevrolet Bel Air", "Try it on the 1956 Ford Fairlane"]

    tab.type("Car", "1956 Ford Fairlane")
    expect tab.is_visible("1 lead worth trying")
    tab.click("I've tried it: Toyota Hilux · Alternator on the 1956 Ford Fairlane")
    tab.click("Bolted on")
    tab.click("Save my result")
    tab.click("Close")
    expect tab.is_visible("No leads yet")
    tab.type("Car", "1948 Plymouth Deluxe")
    expect tab.texts(css("article h2")) == ["Toyota Hilux · Alternator"]
  })
}

test "a lead with two partners comes first, and draws the one that shares more" with test_tabs {
  play(() => {
    shop = shop_with_two_leads()
    shop.dani.send(shop.reporting("Chevrolet", "Hyundai", :bolted_on))
    shop.dani.send(shop.reporting("Plymouth", "Toyota", :bolted_on))
    tab = shop.dani.open_tab("/leads")
    expect tab.texts(css("article h2")) == ["Toyota Hilux · Alternator", "Peugeot 405 · Alternator"]
    reason = tab.texts(css("figcaption"))[0]
    expect reason.contains("the 1957 Chevrolet Bel Air, and both cars have taken the same 3 other")
    expect reason.ends_with("Another partner has taken it too: 1948 Plymouth Deluxe.")
  })
}

test "a link to the leads of a car that has gone shows every car's" with test_tabs {
  play(() => {
    tab = shop_with_two_leads().dani.open_tab("/leads?car=gone")
    expect tab.texts(css("h1")) == ["2 leads worth trying"] and tab.value("Car") == ""
  })
}

test "leads come 24 at a time, and each draws three of the parts that it rests on" with test_tabs {
  set_time_limit(2m)
  play(() => {
    var chart = "Kind | Donor | Part | Ford | Buick"
    for n in 0..29 {
      chart.add("\nAlternators | Donor{n} | Alternator | B | {if n < 4 { "B" } else { "" }}")
    }

    tab = workshop_with([buick, ford], chart).dani.open_tab("/leads")
    expect tab.is_visible("25 leads worth trying") and tab.count(css("article")) == 24
    tab.click("Show more")
    expect Set.of(tab.texts(css("article h2"))).size == 25 and not tab.is_visible("Show more")
    for n in 1..=25 {
      card: Text = "article:nth-child({n})"
      expect tab.count(css("{card} li.tone-bolted_on")) == 3
      expect tab.count(css("{card} li.tone-lead")) == 1
      expect tab.has_text(css("{card} figcaption"), "the same 4 other parts")
    }
  })
}

test "a lead stays when the only mechanic behind it is disabled" with test_tabs {
  play(() => {
    chart = """
      Kind        | Donor | Part       | Dodge | Buick
      Alternators | Lada  | Alternator | B     | B
      Alternators | Kia   | Alternator | B     | B
      Alternators | Volga | Alternator | B     |
      """

    shop = workshop_with([buick, dodge], chart)
    shop.nena.send(Server.people.set_disabled(id_of(shop.nena, "Yoel"), true))
    expect shop.dani.open_tab("/leads").texts(css("article hgroup > *"))
      == ["Volga · Alternator", "Try it on the 1953 Buick Special"]
  })
}
