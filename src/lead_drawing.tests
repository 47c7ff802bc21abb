// These read a lead's drawing back at a phone's width, both among the leads and on a sheet.
import calls { Seen }
import test_tabs { BoundingBox, BrowserTab, css }
import server/scenarios
import ./account { signed_in }
import ./cars { CarDetails }
import ./fits
import ./kinds
import ./main { play }
import ./parts { PartDetails }
import ./reports { Finding }

with scenarios, test_tabs

table Place | frame: Str {
  leads     | "article"
  sheet     | "dialog"
}

// Every part is proven on the partner, and all but the last on the car, which makes that one a
// lead.
fn open_drawing(place: Place, partner: Str, car: Str, donor: Str, names: [Text]) -> BrowserTab {
  admin = signed_in("admin")
  partner_id = admin.send(Server.cars.add(CarDetails { year: 1956, model: partner }))
  car_id = admin.send(Server.cars.add(CarDetails { year: 1948, model: car }))
  kind_id = admin.send(Server.kinds.add("Alternators"))
  part_ids = names.map(name => admin.send(Server.parts.add(PartDetails { kind_id, donor, name })))
  lead_id = part_ids.last() else never
  for part_id in part_ids {
    for id in [partner_id, car_id] {
      if id == car_id and part_id == lead_id { continue }
      fit = admin.send(Server.fits.one(id, part_id)).fit
      admin.send(Server.reports.add(Seen.of(fit), Finding { outcome: :bolted_on }))
    }
  }

  tab = admin.open_tab("/leads")
  tab.resize(360, 800)
  if place is :sheet { tab.click(css("article > button")) }
  tab
}

test "the drawing gives each part's donor and name, with no hover and no sideways scrolling" {
  play(() => {
    place = each(Place.leads, Place.sheet)
    names: List<Text> = ["Alternator 42 A", "Alternator 55 A", "Alternator 73 A"]
    tab = open_drawing(place, "Ford Fairlane", "Plymouth Deluxe", "Lada 2107", names)
    expect tab.texts(css("{place.frame} .drawing li")) == names.map(name => "Lada 2107 {name}")
    expect not tab.overflows_horizontally(css("html, {place.frame}"))
  })
}

// Where each line in one of the drawing's two bundles starts and ends, as (x, y) on the screen.
fn line_ends(tab: BrowserTab, bundle: Str) -> List<((F64, F64), (F64, F64))> {
  area = tab.bounding_box(css("{bundle} svg"))
  List.filled_by(tab.count(css("{bundle} path")), i => {
    path =
      (tab.attribute(css("{bundle} path:nth-child({i + 1})"), "d") else never).replace("C", " ")
    heights = path.words()
      .list()
      .map(word => area.y + area.height * (word.replace("M", "").to_float() else never) / 100.0)
    ((area.x, heights[1]), (area.x + area.width, heights[7]))
  })
}

fn is_near(point: (F64, F64), x: F64, y: F64) -> Bool {
  (point.0 - x).abs() < 3.0 and (point.1 - y).abs() < 3.0
}

fn expect_joined(line: ((F64, F64), (F64, F64)), left: BoundingBox, right: BoundingBox) {
  expect is_near(line.0, left.x + left.width, left.y + left.height / 2.0)
  expect is_near(line.1, right.x, right.y + right.height / 2.0)
}

fn is_inside(inner: BoundingBox, outer: BoundingBox) -> Bool {
  outer.x <= inner.x
    and outer.y <= inner.y
    and inner.x + inner.width <= outer.x + outer.width
    and inner.y + inner.height <= outer.y + outer.height
}

test "names of any length stay whole in their boxes, and the lines meet those" {
  set_time_limit(3m)
  play(() => {
    place = each(Place.leads, Place.sheet)
    long = each("W".repeat(59), "Alternador de 73 A con regulador integrado y polea doble n.")
    (model, donor) = each((copy long, Text("Lada")), (Text("Ford"), copy long))
    names: List<Text> = ["A", "A 2", "{long}3", "Z"]
    tab = open_drawing(place, "{model}1", "{model}2", donor, names)

    drawing: Text = "{place.frame} .drawing"
    expect tab.texts(css("{drawing} li")) == names.map(name => "{donor} {name}")
    expect not tab.overflows_horizontally(
      css("html, {place.frame}, {drawing}, {drawing} li, {drawing} li *, {drawing} .car")
    )
    (boxes, cars) =
      (tab.bounding_boxes(css("{drawing} li")), tab.bounding_boxes(css("{drawing} .car svg")))
    inward = line_ends(tab, "{drawing} > :nth-child(2)")
    outward = line_ends(tab, "{drawing} > :nth-child(4)")
    expect inward.size == 4 and outward.size == 4
    for i, box in boxes {
      expect is_inside(box, tab.bounding_box(css(drawing)))
        and not boxes[..i].any(it => it.overlaps(box))
      for text in tab.bounding_boxes(css("{drawing} li:nth-child({i + 1}) *")) {
        expect is_inside(text, box)
      }

      expect_joined(inward[i], cars[0], box)
      expect_joined(outward[i], box, cars[1])
    }
  })
}
