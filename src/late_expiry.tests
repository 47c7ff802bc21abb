// These call the exports directly, so the job that clears holds away never runs. A hold has to end
// on time all the same.
import calls { Edit, Seen }
import server/backend { Now, fake_user }
import server/saved_state
import ./account
import ./finder
import ./holds
import ./my_spares
import ./reports
import ./rows { Car, Hold, Kind, Line, Part, Report }
import ./spares { Stock }
import ./state { State }

const ends_at = Moment.epoch() + 48h

// Cuca holds Yoel's only fan.
fn held_fan() -> State {
  var db = State {}
  for name in ["Yoel", "Cuca", "Dani"] { db.names.insert(name, name) }
  db.cars.insert("ford", Car { year: 1956, model: "Ford", paint: :lime, notes: "" })
  db.kinds.insert("fans", Kind { name: "Fans" })
  db.parts.insert("fan", Part { kind_id: "fans", donor: "Lada", name: "Fan", notes: "" })
  db.reports.insert(("ford", "fan", "Yoel"), Report {
    outcome: :machined,
    note: "",
    at: Moment.epoch(),
  })

  db.lines.insert(("fan", "Yoel"), Line { count: 1, note: "" })
  db.holds.insert("hold", Hold {
    part_id: "fan",
    owner_id: "Yoel",
    car_id: "ford",
    holder_id: "Cuca",
    ends_at,
  })

  db
}

test "the screens show a hold until the moment that it runs out" {
  (db, now) = (held_fan(), Now(each(ends_at - 1ms, ends_at)))
  held = Int(now < ends_at)
  found = finder.search(fake_user("Cuca"), db, now, "ford", "fans") else never
  expect found.options[0].offers.size == 1 - held and Int(found.options[0].is_held) == held
  expect my_spares.whole(fake_user("Cuca"), db, now).holds.size == held
  expect my_spares.whole(fake_user("Yoel"), db, now).lines[0].holds.size == held
  expect my_spares.waiting(fake_user("Yoel"), db, now) == held
}

test "another spare is shown as held until the moment that its hold runs out" {
  var db = held_fan()
  db.reports.remove(("ford", "fan", "Yoel"))
  now = Now(each(ends_at - 1ms, ends_at))
  held = Int(now < ends_at)
  own = finder.search(fake_user("Cuca"), db, now, "ford", "fans") else never
  expect own.others[0].offers.size == 1 - held and Int(own.others[0].is_held) == held
  expect finder.search(fake_user("Dani"), db, now, "ford", "fans")?.others.size == 1 - held
}

// Returns whether the change is accepted.
fn is_accepted<E>(
  name: Str,
  now: Moment,
  change: fn(edit State, edit saved_state.Tx) fails E,
) -> Bool {
  var db = held_fan(), tx = saved_state.fake_tx(name, now)
  change(edit db, edit tx) catch _ { return false }
  true
}

test "a hold can be handed over, and stands in others' way, until the moment that it runs out" {
  now = each(ends_at - 1ms, ends_at)
  (is_running, yoel, rival) = (now < ends_at, fake_user("Yoel"), each("Cuca", "Dani"))
  fit = Seen.of(reports.fit(held_fan(), "ford", "fan"))
  expect is_running
    == is_accepted("Yoel", now, (db, tx) => holds.hand_over(yoel, edit db, edit tx, "hold"))
  expect is_running != is_accepted("Yoel", now, (db, tx) => {
    spares.remove(yoel, edit db, edit tx, "fan", Seen.of(Stock { count: 1 }))
  })

  expect is_running != is_accepted(rival, now, (db, tx) => {
    _ = holds.add(fake_user(rival), edit db, edit tx, fit, "Yoel")
  })
}

test "a hold that has run out reserves no name" {
  now = each(ends_at - 1ms, ends_at)
  var db = held_fan(), tx = saved_state.fake_tx("Cuca", now)
  _ = account.rename(fake_user("Cuca"), edit db, edit tx, Edit.of("Cuca", "Cuquita"))
  expect db.reserved_names.has(("Cuca", "Cuca")) == (now < ends_at)
}
