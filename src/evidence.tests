import ../share/tally { Outcome }
import ./rows { Car, Kind, Part }

const car_ids = ["A", "B", "C"]
const part_ids = ["pump1", "pump2", "pump3", "pump4", "pump5", "drum1", "drum2"]

fn kind_of(part: Str) -> Text { part.first_bytes(4) }

fn listed() -> State {
  var db = State {}
  for id in car_ids {
    db.cars.put(id, Car { year: 1950, model: id, paint: :lime, notes: "" })
  }

  for id in part_ids {
    db.kinds.put(kind_of(id), Kind { name: kind_of(id) })
    db.parts.put(id, Part { kind_id: kind_of(id), donor: "Lada", name: id, notes: "" })
  }

  db
}

// Each result is from a different mechanic.
fn report(edit db: State, car: Str, parts: Str, outcome: Outcome = :bolted_on) {
  for part in parts.words() {
    mechanic: Text = "{db.reports.size()}"
    db.reports.put((car, part, mechanic), Report { outcome, note: "", at: Moment.epoch() })
  }
}

fn found(db: State) -> List<Text> {
  all_leads(db).map(it => "{it.part_id} for {it.car_id} from {it.partner_ids.join("")}").sorted()
}

fn two_partners() -> State {
  var db = listed()
  report(edit db, "A", "pump1 pump2 pump3")
  report(edit db, "B", "pump1 pump2")
  db
}

expect found(State {}).is_empty() and found(listed()).is_empty()

test "partners get each other's other parts, but only of that kind" {
  var db = two_partners()
  report(edit db, "B", "pump4 drum1")
  expect found(db) == ["pump3 for B from A", "pump4 for A from B"]
}

test "one shared part of each kind isn't enough, however many mechanics report it" {
  var db = listed()
  report(edit db, "A", "pump1 pump1 drum1 pump2 drum2")
  report(edit db, "B", "pump1 pump1 drum1")
  expect found(db).is_empty()
}

test "a lead goes when any of the five fits under it is disputed" {
  var db = two_partners()
  (car, part) = each(("A", "pump1"), ("A", "pump2"), ("A", "pump3"), ("B", "pump1"), ("B", "pump2"))
  report(edit db, car, part, each(Outcome.machined, Outcome.no_fit))
  expect found(db).is_empty()
}

test "a part that has been tried on a car isn't suggested for it, even by two partners" {
  var db = two_partners()
  report(edit db, "C", "pump1 pump2 pump3")
  expect found(db) == ["pump3 for B from AC"]
  report(edit db, "B", "pump3", each(Outcome.bolted_on, Outcome.machined, Outcome.no_fit))
  expect found(db).is_empty()
}

test "a lead doesn't make a partner" {
  var db = two_partners()
  report(edit db, "B", "pump4")
  report(edit db, "C", "pump3 pump4 pump5")
  expect found(db) == ["pump3 for B from A", "pump4 for A from B"]
}

test "a lead isn't passed on to a partner's partner" {
  var db = two_partners()
  report(edit db, "B", "pump4 pump5")
  report(edit db, "C", "pump4 pump5")
  expect found(db).filter(lead => lead.starts_with("pump3")) == ["pump3 for B from A"]
}
