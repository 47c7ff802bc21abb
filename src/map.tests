// These read the map's lines back, and compare them with the chart in `shop_with_two_leads`.
import test_tabs { BrowserTab, css }
import server/scenarios { wait }
import ./main { play }
import ./helpers/samples { shop_with_two_leads }

with scenarios

// Follows each line to the car and the part that are really drawn at its ends.
fn lines(tab: BrowserTab, tone: Str) -> List<Text> {
  var found = List<Text>()
  for number in 1..=tab.count(css(".wires g")) {
    line = css(".wires g:nth-of-type({number}) .tone-{tone}")
    if tab.count(line) == 0 { continue }
    path = (tab.attribute(line, "d") else never).replace("C", " ")
    numbers = path.words().list()
    found.push("{name_at(tab, ".cars", numbers[1])} {name_at(tab, ".parts", numbers[7])}")
  }

  found
}

// The first word of the button that's this far down a column.
fn name_at(tab: BrowserTab, column: Str, percent: Str) -> Text {
  frame = tab.bounding_box(css(".wires svg"))
  y = frame.y + frame.height * (percent.to_float() else never) / 100.0
  boxes = tab.bounding_boxes(css("{column} button"))
  index = boxes.find_where(box => box.y < y < box.y + box.height) else return "nothing"
  tab.texts(css("{column} b"))[index].cut(' ').0
}

test "the map joins each car to its proven parts and its leads, and to nothing else"
    with test_tabs {
  set_time_limit(2m)
  play(() => {
    tab = shop_with_two_leads().yoel.open_tab("/map")
    expect lines(tab, "lead") == ["1956 Toyota", "1957 Hyundai"]
    expect lines(tab, "bolted_on") == [
      "1948 Hyundai", "1948 Lada", "1953 Lada", "1956 Hyundai", "1956 Lada", "1956 Volga",
      "1957 Lada", "1957 Peugeot", "1957 Toyota", "1957 Volga",
    ]

    tab.click("Brakes")
    tab.resize(390, 800)
    expect lines(tab, "lead").is_empty()
    expect lines(tab, "bolted_on") == ["1953 Kia", "1953 Mercedes", "1953 Nissan", "1957 Mercedes"]
  })
}

test "choosing a car or a part picks out its lines, until it leaves the map" with test_tabs {
  play(() => {
    shop = shop_with_two_leads()
    tab = shop.yoel.open_tab("/map")
    tab.click("Toyota Hilux Alternator")
    expect tab.texts(css("aside b")) == ["1956 Ford Fairlane", "1957 Chevrolet Bel Air"]
    expect tab.count(css(".has-choice .chosen")) == 2
    tab.click("1953 Buick Special")
    expect tab.texts(css("aside b")) == ["Lada 2107"]

    shop.dani.send(shop.reporting("Buick", "Lada", :no_fit))
    wait(2s)
    expect not tab.is_visible("1953 Buick Special") and tab.count(css(".has-choice")) == 0
  })
}
