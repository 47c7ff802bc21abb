// Find a part, when the car or the kind is changed on a slow or lost connection.
import test_tabs { BrowserTab, css, wait }
import server/scenarios { TestClient }
import ./main { play }
import ./my_spares
import ./spares { Stock }
import ./helpers/samples { shop_with_numbered_donors }
import ./helpers/screens { address, donors, listing, no_option, others_follow }
import ./helpers/shelves { recording, two }
import ./helpers/workshop { Workshop }

with scenarios, test_tabs

const loading = "Loading the list…"
const not_loaded = "The list couldn't be loaded. It will appear when the connection is back."
const held = "It's held for you for 48 hours."

const peugeot_is_held =
  "One Peugeot 405 · Alternator is held for you for 48 hours, for the 1957 Chevrolet Bel Air."

// The page asks again after two seconds, and the test's network doesn't hold that second try.
fn delay_list(tab: BrowserTab) {
  tab.set_network(:late_reply(4s), only: "/_calls/finder/search")
}

test "while another car's list is on its way, nothing is offered" {
  play(() => {
    (shop, cuca) = shop_with_numbered_donors()
    shop.yoel.send(recording(shop, "Peugeot", two))
    tab = cuca.open_tab(address(shop, "Chevrolet"))
    expect tab.texts(css(".offer")) == ["Yoel has 2 free Hold one"]

    delay_list(tab)
    tab.type("Car", "1956 Ford Fairlane")
    expect donors(tab) == [] and not tab.screen().contains("Hold one") and tab.is_visible(loading)
    wait(5s)
    expect listing(tab) == [
      "Proven swaps",
      "Lada 2107 Alternator 1 bolted on",
      "No free spare",
      "Reported not to fit",
      "Peugeot 405 Alternator 1 wouldn't fit",
    ]
    expect not tab.is_visible(loading) and cuca.send(Server.my_spares.whole()).holds == []
  })
}

test "with no connection a list stays until the choice changes, and the next comes by itself" {
  play(() => {
    (shop, cuca) = shop_with_numbered_donors()
    tab = cuca.open_tab(address(shop, "Ford"))
    tab.set_network(:offline)
    wait(1m)
    expect donors(tab) == ["Lada 2107", "Peugeot 405"] and not tab.is_visible(not_loaded)

    tab.type("Kind of part", "Brakes")
    wait(1m)
    expect donors(tab) == [] and tab.is_visible(not_loaded) and not tab.is_visible(no_option)
    tab.set_network(:ok)
    wait(10s)
    expect listing(tab) == ["Proven swaps", "Mercedes W123 Caliper 1 bolted on", "No free spare"]
    expect not tab.is_visible(not_loaded)
  })
}

test "a hold that's confirmed after the choice has changed says which part and car it's for" {
  play(() => {
    (shop, cuca) = shop_with_numbered_donors()
    shop.yoel.send(recording(shop, "Peugeot", two))
    (tab, is_changed) = (cuca.open_tab(address(shop, "Chevrolet")), each(false, true))
    tab.set_network(:late_reply(4s))
    tab.click(css(".offer button"))
    if is_changed { tab.type("Car", "1956 Ford Fairlane") }
    wait(4s)
    expect tab.is_visible(held) == not is_changed
    expect tab.is_visible(peugeot_is_held) == is_changed
  })
}

test "a late hold also names its part after she has left the screen, but not if she's come back" {
  play(() => {
    (shop, cuca) = shop_with_numbered_donors()
    shop.yoel.send(recording(shop, "Peugeot", two))
    (tab, has_left) = (cuca.open_tab(address(shop, "Chevrolet")), each(false, true))
    tab.set_network(:late_reply(4s), only: "/_calls/holds/add")
    tab.click(css(".offer button"))
    if has_left {
      tab.click("Logbook")
    } else {
      for car in ["1956 Ford Fairlane", "1957 Chevrolet Bel Air"] { tab.type("Car", car) }
    }

    wait(4s)
    expect tab.is_visible(held) == not has_left and tab.is_visible(peugeot_is_held) == has_left
  })
}

// ## Any choices, on any connection

table Auto  | word: Str   | shown: Str {
  ford      | "Ford"      | "1956 Ford Fairlane"
  chevrolet | "Chevrolet" | "1957 Chevrolet Bel Air"
  dodge     | "Dodge"     | "1958 Dodge"
}

table Family  | shown: Str {
  alternators | "Alternators"
  brakes      | "Brakes"
}

// The messages, headings and donors that belong to a choice, when Yoel has spares of every part.
fn list_for(car: Auto, kind: Family) -> List<Text> {
  (proven, others) = ("Proven swaps", "Other spares of this kind")
  (lada, peugeot, volga, nissan) = ("Lada 2107", "Peugeot 405", "Volga GAZ-24", "Nissan Patrol")
  shortage = "{no_option} {others_follow}"
  match (car, kind) {
    (:ford, :alternators) => [proven, lada, others, volga, nissan, "Reported not to fit", peugeot]
    (:chevrolet, :alternators) => [proven, lada, peugeot, volga, others, nissan]
    (:dodge, :alternators) => [shortage, others, lada, peugeot, volga, nissan]
    (:ford, :brakes) => [proven, "Mercedes W123"]
    (_, :brakes) => [shortage, others, "Mercedes W123"]
  }
}

type Connection = quick | slow | lost
type Seconds = Int where 0 <= it <= 40

// She chooses, perhaps presses the first "Hold one" that she sees, and waits.
data Round { connection: Connection, car: Auto, kind: Family, is_holding: Bool, pause: Seconds }

// There are too few to reach the limit of ten holds.
type Rounds = List<Round> where 4 <= it.size <= 10

data Visit {
  shop: Workshop,
  cuca: TestClient,
  tab: BrowserTab,
  car: Auto = :chevrolet,
  kind: Family = :alternators,
  has_list: Bool = true,             // whether this choice's list has been on the screen
  pressed: List<(Text, Text)> = [],  // the car that was named at each press, and the part
}

fn Visit.play_round(edit self, round: Round) {
  match round.connection {
    :quick => @tab.set_network(:ok)
    :slow => delay_list(@tab)
    :lost => @tab.set_network(:offline)
  }

  @tab.type("Car", round.car.shown)
  (@car, @has_list) = (round.car, @has_list and round.car == @car)
  @compare()
  @tab.type("Kind of part", round.kind.shown)
  (@kind, @has_list) = (round.kind, @has_list and round.kind == @kind)
  @compare()
  if round.is_holding and @tab.texts(css("article:has(.offer button) b")).first() is some(donor) {
    @tab.click(css(".offer button[aria-label*='{donor}']"))
    @pressed.push((@shop.id(@car.word), @shop.id(donor.cut(' ').0)))
  }

  wait(1s * round.pause)
  @compare()
}

fn Visit.compare(edit self) {
  expect @tab.value("Car") == @shop.id(@car.word)
  expect @tab.value("Kind of part") == @shop.id(@kind.shown)
  shown = @tab.texts(css("main :is(.alert, .empty, h2, .fit-row b)"))
  if not @has_list and (shown == [loading] or shown == [not_loaded]) {
    expect @tab.count(css("main button")) == 0
  } else {
    expect shown == list_for(@car, @kind)
    @has_list = true
  }

  for own in @cuca.send(Server.my_spares.whole()).holds {
    expect @pressed.has((own.hold.fit.car_id, own.hold.fit.part_id))
  }
}

test "the screen shows and holds only for the car and the kind that it names" (rounds: Rounds) {
  set_time_limit(5m)
  play(() => {
    (shop, cuca) = shop_with_numbered_donors()
    for part in ["Lada", "Peugeot", "Volga", "Nissan", "Mercedes"] {
      shop.yoel.send(recording(shop, part, Stock { count: 99 }))
    }

    var visit = Visit { shop, cuca, tab: cuca.open_tab(address(shop, "Chevrolet")) }
    for round in rounds { visit.play_round(round) }
    visit.tab.set_network(:ok)
    wait(40s)
    visit.compare()
    expect visit.has_list
  })
}
