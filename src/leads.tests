// These read the screen of leads back. evidence.tests has the rule itself.
import test_tabs { css }
import server/scenarios
import ./main { play }
import ./helpers/samples { shop_with_two_leads }

with scenarios

test "the leads are listed for every car or for one, and trying one uses it up" with test_tabs {
  play(() => {
    tab = shop_with_two_leads().dani.open_tab("/leads")
    expect tab.is_visible("2 leads worth trying")
    expect tab.texts(css("article h2"))
      == ["Hyundai H100 · Alternator", "Toyota Hilux · Alternator"]
    expect tab.texts(css("article hgroup p"))
      == ["Try it on the 1957 Chevrolet Bel Air", "Try it on the 1956 Ford Fairlane"]

    tab.type("Car", "1956 Ford Fairlane")
    expect tab.is_visible("1 lead worth trying")
    tab.click("I've tried it: Toyota Hilux · Alternator on the 1956 Ford Fairlane")
    tab.click("Bolted on")
    tab.click("Save my result")
    tab.click("Close")
    expect tab.is_visible("No leads yet")
    tab.type("Car", "1948 Plymouth Deluxe")
    expect tab.texts(css("article h2")) == ["Toyota Hilux · Alternator"]
  })
}

test "a lead with two partners comes first, and draws the one that shares more" with test_tabs {
  play(() => {
    shop = shop_with_two_leads()
    shop.dani.send(shop.reporting("Chevrolet", "Hyundai", :bolted_on))
    shop.dani.send(shop.reporting("Plymouth", "Toyota", :bolted_on))
    tab = shop.dani.open_tab("/leads")
    expect tab.texts(css("article h2")) == ["Toyota Hilux · Alternator", "Peugeot 405 · Alternator"]
    reason = tab.texts(css("figcaption"))[0]
    expect reason.contains("the 1957 Chevrolet Bel Air, and both cars have taken the same 3 other")
    expect reason.ends_with("Another partner has taken it too: 1948 Plymouth Deluxe.")
  })
}

test "a link to the leads of a car that has gone shows every car's" with test_tabs {
  play(() => {
    tab = shop_with_two_leads().dani.open_tab("/leads?car=gone")
    expect tab.texts(css("h1")) == ["2 leads worth trying"] and tab.value("Car") == ""
  })
}
