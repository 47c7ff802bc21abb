// These read the grid back, and compare it with the chart in `shop_with_two_leads`.
import test_tabs { BrowserTab, css }
import server/scenarios { wait }
import ./account { joined }
import ./main { play }
import ./helpers/samples { shop_with_two_leads }
import ./helpers/screens { squares }

with scenarios

test "the grid has each result under its car, and every side of a dispute" with test_tabs {
  play(() => {
    tab = shop_with_two_leads().yoel.open_tab("/")
    expect tab.texts(css("th .car")) == [
      "1948 Plymouth Deluxe",
      "1953 Buick Special",
      "1956 Ford Fairlane",
      "1957 Chevrolet Bel Air",
    ]
    expect squares(tab, "Lada") == ["1 bolted on", "1 bolted on", "2 bolted on", "3 bolted on"]
    expect squares(tab, "Peugeot") == ["not tried", "not tried", "1 wouldn't fit", "1 bolted on"]
    expect squares(tab, "Volga")
      == ["2 bolted on, 1 wouldn't fit", "1 needed machining", "1 bolted on", "1 bolted on"]

    expect tab.texts(css("td .disputed .tone-bolted_on")) == ["2", "1"]
    expect tab.texts(css("[aria-label^=Volga] .disputed .tone-no_fit")) == ["1"]
    expect tab.texts(css("[aria-label^=Nissan] .disputed .tone-machined")) == ["1"]
  })
}

// The squares that are marked as leads, row by row.
fn leads(tab: BrowserTab) -> List<Text> {
  var found = List<Text>()
  for donor in ["Hyundai", "Lada", "Peugeot", "Toyota", "Volga", "Kia", "Mercedes", "Nissan"] {
    for car in ["Plymouth", "Buick", "Ford", "Chevrolet"] {
      if tab.count(css("[aria-label^={donor}][aria-label*={car}] .tone-lead")) > 0 {
        found.push("{donor} for {car}")
      }
    }
  }

  found
}

test "the grid's leads follow other people's results as they come in" with test_tabs {
  set_time_limit(2m)
  play(() => {
    shop = shop_with_two_leads()
    tab = shop.yoel.open_tab("/")
    expect leads(tab) == ["Hyundai for Chevrolet", "Toyota for Ford"]

    // The Toyota is passed on to the Plymouth only once it's proven on the Ford.
    shop.dani.send(shop.reporting("Ford", "Toyota", :bolted_on))
    wait(2s)
    expect leads(tab) == ["Hyundai for Chevrolet", "Toyota for Plymouth"]

    shop.dani.send(shop.reporting("Plymouth", "Toyota", :no_fit))
    wait(2s)
    expect leads(tab) == ["Hyundai for Chevrolet"]

    // This dispute leaves the Hyundai proven only on the Plymouth, which is no partner.
    shop.dani.send(shop.reporting("Ford", "Hyundai", :machined))
    wait(2s)
    expect leads(tab).is_empty()
  })
}

test "each square is drawn under its own car, on a phone too" with test_tabs {
  play(() => {
    tab = shop_with_two_leads().yoel.open_tab("/")
    for width in [1280, 800, 700, 390] {
      tab.resize(width, 800)
      row = tab.bounding_boxes(css(".square[aria-label^=Hyundai]"))
      for i, car in tab.bounding_boxes(css("th .car")) {
        expect row[i].x < car.x + car.width / 2.0 < row[i].x + row[i].width
      }

      expect not tab.overflows_horizontally(css("html"))
    }
  })
}

test "the grid narrows to the disagreements, or to a search" with test_tabs {
  play(() => {
    tab = shop_with_two_leads().yoel.open_tab("/")
    expect tab.count(css("td b")) == 8
    tab.click("Only disagreements")
    expect tab.texts(css("td b")) == ["Volga GAZ-24", "Nissan Patrol"]
    tab.click("Only disagreements")
    tab.type(test_tabs.role(:field, "Find a part"), "caliper")
    expect tab.texts(css("td b")) == ["Mercedes W123"]
  })
}

test "the Kind column, once it's switched on, has each part's kind" with test_tabs {
  play(() => {
    tab = shop_with_two_leads().yoel.open_tab("/")
    tab.click("Only disagreements")
    tab.click("Columns")
    tab.click(test_tabs.role(:checkbox, "Kind"))
    expect tab.texts(css("td:nth-child(2)")) == ["Alternators", "Brakes"]
  })
}

test "a new workshop is told how to get a grid" with test_tabs {
  play(() => {
    tab = joined("yoel").open_tab("/")
    expect tab.is_visible("The grid appears once a senior mechanic has listed a car and a part.")
  })
}
