// These read a lead's drawing back at a phone's width, both among the leads and on a sheet.
import calls { Seen }
import test_tabs { BrowserTab, css }
import server/scenarios
import ./account { signed_in }
import ./cars { CarDetails }
import ./fits
import ./kinds
import ./main { play }
import ./parts { PartDetails }
import ./reports { Finding }

with scenarios, test_tabs

table Place | frame: Str {
  leads     | "article"
  sheet     | "dialog"
}

// Every part is proven on the partner, and all but the last on the car, which makes that one a
// lead.
fn open_drawing(place: Place, partner: Str, car: Str, donor: Str, names: [Text]) -> BrowserTab {
  admin = signed_in("admin")
  partner_id = admin.send(Server.cars.add(CarDetails { year: 1956, model: partner }))
  car_id = admin.send(Server.cars.add(CarDetails { year: 1948, model: car }))
  kind_id = admin.send(Server.kinds.add("Alternators"))
  part_ids = names.map(name => admin.send(Server.parts.add(PartDetails { kind_id, donor, name })))
  lead_id = part_ids.last() else never
  for part_id in part_ids {
    for id in [partner_id, car_id] {
      if id == car_id and part_id == lead_id { continue }
      fit = admin.send(Server.fits.one(id, part_id)).fit
      admin.send(Server.reports.add(Seen.of(fit), Finding { outcome: :bolted_on }))
    }
  }

  tab = admin.open_tab("/leads")
  tab.resize(360, 800)
  if place is :sheet { tab.click(css("article > button")) }
  tab
}

test "the drawing gives each part's donor and name, with no hover and no sideways scrolling" {
  play(() => {
    place = each(Place.leads, Place.sheet)
    names: List<Text> = ["Alternator 42 A", "Alternator 55 A", "Alternator 73 A"]
    tab = open_drawing(place, "Ford Fairlane", "Plymouth Deluxe", "Lada 2107", names)
    expect tab.texts(css("{place.frame} .drawing li")) == names.map(name => "Lada 2107 {name}")
    expect not tab.overflows_horizontally(css("html, {place.frame}"))
  })
}
