import test_tabs { BrowserTab, css }
import server/scenarios
import ./cars { CarDetails }
import ./main { play }
import ./spares { Stock }
import ./helpers/samples { shop_with_every_group }
import ./helpers/screens { address, donors, listing, no_option, no_spares, others_follow }
import ./helpers/shelves { one, recording, three, two }
import ./helpers/workshop { workshop_with }

with scenarios, test_tabs

test "a car's options come in four groups, and then the parts that are reported not to fit" {
  play(() => {
    (shop, cuca) = shop_with_every_group()
    tab = cuca.open_tab("/cars/{shop.id("Ford")}")
    tab.click(css("main a", text: "Find a part"))
    expect tab.is_visible("Choose a car and a kind of part.")
    tab.type("Kind of part", "Alternators")
    for _ in 0..2 {
      expect listing(tab) == [
        "Proven swaps",
        "Lada Alternator 2 bolted on",
        "No free spare",
        "Hyundai Alternator 1 bolted on",
        "No free spare",
        "Leads",
        "Toyota Alternator Partner: 1957 Chevrolet Bel Air",
        "No free spare",
        "Needed machining",
        "Volga Alternator 1 needed machining",
        "No free spare",
        "Disputed: bolted on or needed machining",
        "Kia Alternator 1 bolted on, 1 needed machining",
        "No free spare",
        "Reported not to fit",
        "Peugeot Alternator 1 bolted on, 1 wouldn't fit",
      ]
      expect tab.is_visible(no_spares)
      tab.reload()
    }

    tab.click(css(".fit-row", showing: "Peugeot"))
    expect tab.texts(css("dialog hgroup > *")) == ["1956 Ford Fairlane", "Peugeot · Alternator"]
    tab.click("Close")
    tab.type("Car", "1957 Chevrolet Bel Air")
    tab.type("Kind of part", "Brakes")
    expect tab.is_visible(no_option) and listing(tab) == []
  })
}

test "a free spare moves an option up its group, and a misfit shows none" {
  play(() => {
    (shop, cuca) = shop_with_every_group()
    tab = cuca.open_tab(address(shop, "Ford"))
    shop.yoel.send(recording(shop, "Peugeot", three))
    shop.yoel.send(recording(shop, "Nissan", two))
    tab.reload()
    expect tab.is_visible("{no_spares} {others_follow}")

    shop.yoel.send(recording(shop, "Hyundai", Stock { count: 1, note: "Calle 23, mornings" }))
    shop.dani.send(recording(shop, "Kia", one))
    tab.reload()
    expect donors(tab) == ["Hyundai", "Lada", "Toyota", "Volga", "Kia", "Nissan", "Peugeot"]
    expect tab.texts(css(".offer p"))
      == ["Yoel has 1 free", "Calle 23, mornings", "Dani has 1 free", "Yoel has 2 free"]
    expect not tab.screen().contains(no_spares)
  })
}

// The Ford's partners are the Buick and the Dodge.
const chart = """
  Kind        | Donor     | Part | Ford | Buick | Dodge
  Alternators | Zil       | A    | B    | B     | B
  Alternators | Lada 2107 | A    | B    | B     | B
  Alternators | Lada      | Z    | B    |       |
  Alternators | Lada      | b    | B    |       |
  Alternators | Ébro      | A    | B    |       |
  Alternators | Audi      | A    |      | BBB   |
  Alternators | Seat      | A    |      | B     | B
  Alternators | Fiat      | A    | M    |       |
  Alternators | Opel      | A    | MM   |       |
  Alternators | Aro       | A    | MB   |       |
  Alternators | Uaz       | A    | MMB  |       |
  Alternators | Yugo      | A    | NNN  |       |
  Alternators | Bmw       | A    | MN   | B     | B
  """

test "more results or partners come first, and then the donor and the name decide" {
  play(() => {
    listed = ["Ford", "Buick", "Dodge"].map(model => CarDetails { year: 1950, model })
    shop = workshop_with(listed, chart)
    shop.yoel.send(recording(shop, "Yugo", one))
    tab = shop.dani.open_tab(address(shop, "Ford"))
    expect tab.texts(css(".part-name")) == [
      "Ébro A", "Lada b", "Lada Z", "Lada 2107 A", "Zil A", "Seat A", "Audi A", "Opel A", "Fiat A",
      "Uaz A", "Aro A", "Bmw A", "Yugo A",
    ]
    expect tab.texts(css("#group-lead .support"))
      == ["Partners: 1950 Buick and 1950 Dodge", "Partner: 1950 Buick"]
  })
}

test "an address that names no listed car asks for one" {
  play(() => {
    (shop, cuca) = shop_with_every_group()
    tab = cuca.open_tab("/find?car=gone&kind={shop.id("Brakes")}")
    expect tab.is_visible("Choose a car and a kind of part.")
    tab.type("Car", "1956 Ford Fairlane")
    expect donors(tab) == ["Mercedes"]
  })
}
