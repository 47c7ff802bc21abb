// Finding a car or a part by typing, in each place that has a search.
import test_tabs { BrowserTab, css, role, wait }
import server/scenarios
import ./main { play }
import ./parts { PartDetails }
import ./helpers/answers { answer }
import ./helpers/samples { shop_with_numbered_donors }
import ./helpers/workshop { Workshop }

with scenarios, test_tabs

table Place     | address: Str | opener: Str       | field: Str    | names: Str {
  grid          | "/"          | ""                | "Find a part" | "td .part-name"
  parts         | "/parts"     | ""                | "Search"      | "tbody tr:has(small)"
  logbook       | "/logbook"   | ""                | "Search"      | "tbody b"
  report        | "/"          | "Report a result" | "Part"        | "[role=option]"
  record_spares | "/spares"    | "Record spares"   | "Part"        | "[role=option]"
}

fn Place.open(self, shop: Workshop) -> BrowserTab {
  tab = shop.yoel.open_tab(@address)
  if @opener != "" { tab.click(@opener) }
  tab
}

// Types a search, and returns those of `known` that it finds. Each row has to be one of them.
fn Place.search(self, tab: BrowserTab, typed: Str, known: [Str]) -> List<Text> {
  tab.type(role(:field, @field), typed)
  wait(1s)
  rows = tab.texts(css(@names))
  expect rows.all(row => known.any(name => row.contains(name)))
  known.filter(name => rows.any(row => row.contains(name))).map(name => Text(name))
}

const donors = ["Lada 2107", "Peugeot 405", "Volga GAZ-24", "Nissan Patrol", "Mercedes W123"]

test "a part is found however its hyphens and spaces are typed" {
  set_time_limit(2m)
  play(() => {
    place = each(Place.all)
    tab = place.open(shop_with_numbered_donors().0)
    for typed in ["gaz24", "GAZ 24", "gaz-24"] {
      expect place.search(tab, typed, donors) == ["Volga GAZ-24"]
    }

    for typed in ["lada-2107", "lada2107", "2107 lada", "2107-lada"] {
      expect place.search(tab, typed, donors) == ["Lada 2107"]
    }

    expect place.search(tab, "w-123", donors) == ["Mercedes W123"]
    expect place.search(tab, "gaz2107", donors) == []
  })
}

test "a car is found in the same way" {
  play(() => {
    tab = Place.report.open(shop_with_numbered_donors().0)
    tab.type(role(:field, "Car"), "bel-air")
    expect tab.texts(css("[role=option]")) == ["1957 Chevrolet Bel Air"]
    tab.visit("/logbook")
    expect Place.logbook.search(tab, "bel-air", donors).size == 3
    expect tab.texts(css("tbody small")) == List.filled(3, Text("1957 Chevrolet Bel Air"))
  })
}

test "a space between two digits still matters" {
  set_time_limit(2m)
  play(() => {
    ((shop, _), bores) = (shop_with_numbered_donors(), ["Cylinder 11/16", "Cylinder 1 1/16"])
    for name in bores {
      details = PartDetails { kind_id: shop.id("Brakes"), donor: "Lada 2107", name }
      _ = shop.nena.send(Server.parts.add(details))
    }

    place = each(Place.grid, Place.parts, Place.report)
    tab = place.open(shop)
    expect place.search(tab, "11/16", bores) == ["Cylinder 11/16"]
    expect place.search(tab, "1-1/16", bores).has("Cylinder 1 1/16")
  })
}

test "a table's search still works with its filter, and is cleared when nothing matches" {
  set_time_limit(2m)
  play(() => {
    place = each(Place.grid, Place.parts)
    tab = place.open(shop_with_numbered_donors().0)
    tab.click("Filter by Kind")
    tab.click(css("label", showing: "Brakes"))
    tab.press("escape")
    expect place.search(tab, "w-123", donors) == ["Mercedes W123"]
    expect place.search(tab, "gaz24", donors) == []
    tab.click("Clear filters")
    expect tab.value(role(:field, place.field)) == "" and tab.count(css(place.names)) == 5
  })
}

// The first gap is between two letters or two digits, and the second between one of each.
fn spellings() -> List<Text> {
  gaps = [(" ", " "), (" ", ""), ("-", "-"), ("\u{a0}", "\u{2011}"), (" \u{2014} ", "\u{2212}")]
  gaps.map(((wide, slim)) => "Ñu{wide}Bel{slim}24{slim}Ж{slim}1{wide}1/16")
}

test "every place finds a name by any spelling that the lists would refuse as the same" {
  set_time_limit(3m)
  play(() => {
    var (shop, _) = shop_with_numbered_donors()
    listed = ["Aro", "Fiat", "Opel", "Seat", "Uaz"]
    for i, name in spellings() {
      details = PartDetails { kind_id: shop.id("Brakes"), donor: listed[i], name }
      shop.ids[listed[i]] = shop.nena.send(Server.parts.add(details))
      shop.yoel.send(shop.reporting("Dodge", listed[i], :machined))
      for other in spellings() {
        expect answer(shop.nena, Server.parts.add(PartDetails { ..details, name: other }))
          == "That part is already listed for this donor."
      }
    }

    place = each(Place.all)
    tab = place.open(shop)
    for typed in spellings() {
      expect place.search(tab, typed, listed) == listed.map(it => Text(it))
      expect place.search(tab, "{typed} opel", listed) == ["Opel"]
    }
  })
}

test "a name's other spelling can be mixed with words from a note, which go as they're written" {
  set_time_limit(2m)
  play(() => {
    (shop, _) = shop_with_numbered_donors()
    for (part, note) in [("Volga", "New O-ring, 12V"), ("Lada", "Worn bearing, 12 bolts, V8")] {
      _ = shop.nena.send(shop.editing_part(part, it => { it.notes = note }))
      shop.dani.send(shop.reporting("Dodge", part, :machined, note))
    }

    place = each(Place.parts, Place.logbook)
    tab = place.open(shop)
    for typed in ["o-ring", "12v", "gaz24 o-ring", "z-2 ring"] {
      expect place.search(tab, typed, donors) == ["Volga GAZ-24"]
    }

    expect place.search(tab, "gaz24 bearing", donors) == []
  })
}
