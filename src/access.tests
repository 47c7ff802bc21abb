import calls { Edit }
import server/access_test { Customer }
import server/request_search
import server/scenarios { TestClient, anonymous, checkpoint }
import server/two_worlds { Worlds }
import ./account { joined, mailed_code, signed_in }
import ./book
import ./cars { CarDetails }
import ./fits
import ./holds
import ./kinds
import ./main { play }
import ./parts { PartDetails }
import ./people { id_of, invited }
import ./reports { Finding }
import ./reset
import ./spares { NamedPart, Stock }

// This fails if a user can see or change what's another's, or use what's only for staff. It finds
// each export by itself. What every mechanic is meant to see is listed here as shared.
test "each route keeps users apart" with scenarios {
  set_time_limit(5m)
  access_test.run(play, set_up_users, [
    :shared("/_calls/account/join"),
    :shared("/_calls/reset/*"),
    :shared("/_calls/book/whole"),
    :shared("/_calls/finder/*"),
    :shared("/_calls/fits/one"),
    :shared("/_calls/logbook/page"),
    :shared("/_calls/spares/by_part"),
    :shared("/_calls/spares/listed_parts"),
    // Anyone may report on any car and part, in any words. That still mustn't change another's
    // rows.
    :shared_input("/_calls/reports/add", "seen"),
    :shared_input("/_calls/reports/add", "car_id"),
    :shared_input("/_calls/reports/add", "part_id"),
    :shared_input("/_calls/reports/add", "note"),
    // The same goes for recording spares.
    :shared_input("/_calls/spares/add", "seen"),
    :shared_input("/_calls/spares/add", "id"),
    :shared_input("/_calls/spares/add", "note"),
    :shared_input("/_calls/spares/revise", "note"),
    // And anyone may hold anyone's spare.
    :shared_input("/_calls/holds/add", "seen"),
    :shared_input("/_calls/holds/add", "car_id"),
    :shared_input("/_calls/holds/add", "part_id"),
    :shared_input("/_calls/holds/add", "owner_id"),
    // These only say which of the caller's own reminders to dismiss.
    :shared_input("/_calls/reminders/dismiss", "car_id"),
    :shared_input("/_calls/reminders/dismiss", "part_id"),
  ])
}

// The test above lets a `:shared` route send anything. This one plays a scene twice, changing only
// a secret, and fails if any route then sends an outsider something different.
test "only staff can tell what a member's email address is" with scenarios {
  set_time_limit(5m)
  two_worlds.run(play, worlds => {
    invite_ann_secretly(edit worlds, signed_in("admin"), invited("bo").0)
  })
}

// The outsiders copy the scene's calls, so here they'd be able to sign in with Ann's own password.
test "a result doesn't give away its mechanic's email address" with scenarios {
  set_time_limit(5m)
  two_worlds.run(play, worlds => have_ann_report(edit worlds), except: [
    "POST /_calls/account/sign_in",
  ])
}

fn have_ann_report(edit worlds: Worlds) {
  (admin, (bo, _), since) = (signed_in("admin"), invited("bo"), checkpoint())
  invite_ann_secretly(edit worlds, admin, bo)
  report_on_new_car(admin, accept_invitation(admin, "Ann", since), "Ford")

  known = bo.send(Server.book.whole())
  change = Edit.of(Finding { outcome: :no_fit, note: "Ford" }, Finding { outcome: :machined })
  for outsider in [bo, anonymous()] {
    for entry in known.chapters[0].entries {
      _ = outsider.post_call(Server.reports.revise(known.cars[1].id, entry.part.id, change))
    }
  }
}

fn invite_ann_secretly(edit worlds: Worlds, admin: TestClient, bo: TestClient) {
  _ = worlds.secretly_either(
    owner: admin,
    outsiders: [bo, anonymous()],
    () => admin.post_call(Server.people.invite("Ann", "ann@example.com", :mechanic)),
    () => admin.post_call(Server.people.invite("Ann", "amy@example.com", :mechanic)),
  )

  // The test can't make up a year, so these calls are written out.
  _ = admin.send(Server.cars.add(CarDetails { year: 1957, model: "Chevrolet" }))
  car = copy bo.send(Server.book.whole()).cars[0]
  for outsider in [bo, anonymous()] {
    _ = outsider.post_call(Server.cars.add(car.details))
    _ = outsider.post_call(Server.cars.update(car.id, calls.Edit.of(car.details, car.details)))
    _ = outsider.post_call(Server.cars.remove(calls.Seen.of(car)))
  }

  // The refusal of a name mustn't say whose it is.
  expect bo.post_call(Server.account.rename(Edit.of("bo", "Ann"))).status() == 400
}

fn accept_invitation(staff: TestClient, name: Str, since: scenarios.Checkpoint) -> TestClient {
  everyone = staff.send(Server.people.list())
  person = everyone.first_where(it => it.name == name) else panic("not listed")
  mailbox = person.email.cut('@').0
  anonymous().send(Server.reset.set_password(mailed_code(mailbox, since), "a-password"))
  signed_in(mailbox)
}

// The rules' proofs say nothing of a call that panics, as a few would if an account had no name.
// Each seed takes over a minute, so this has just four.
test "no request panics or gets a 500" with scenarios {
  set_time_limit(10m)

  // Joining is closed, and the search can't read a mailed link.
  never_saved: [Str] = ["POST /_calls/account/join", "POST /_calls/reset/set_password"]
  request_search.run(play, each(1, 2, 3, 4), set_up_for_search, except: never_saved)
}

// The search copies these calls, so they include the edits and removals that it can't make up.
fn set_up_for_search(name: Str) -> Customer {
  (user, admin) = (joined(name), signed_in("admin"))
  report_on_new_car(admin, user, name)
  hold_own_spares(admin, user, name)
  admin.send(Server.people.set_disabled(invited("left-{name}").1, true))

  spare: Text = "spare-{name}"
  car_id = admin.send(Server.cars.add(CarDetails { year: 1948, model: spare }))
  kind_id = admin.send(Server.kinds.add("typo-{name}"))
  _ = admin.send(Server.kinds.rename(kind_id, Edit.of("typo-{name}", spare)))
  part_id = admin.send(Server.parts.add(PartDetails { kind_id, donor: spare, name }))
  edit_square(admin, user, car_id, part_id)
  record = admin.send(Server.fits.one(car_id, part_id))
  admin.send(Server.parts.remove(calls.Seen.of(record.part)))
  admin.send(Server.kinds.remove(calls.Seen.of(kinds.Kind { id: kind_id, name: spare })))
  admin.send(Server.cars.remove(calls.Seen.of(record.car)))

  admin.send(Server.people.invite(spare, "{spare}@example.com", :mechanic))
  for person in admin.send(Server.people.list()) {
    if person.name != spare { continue }
    admin.send(Server.people.set_role(person.id, :senior))
    admin.send(Server.people.withdraw(person.id))
  }

  Customer { people: [user], staff: [admin], staff_only: only_for_seniors }
}

fn edit_square(senior: TestClient, mechanic: TestClient, car_id: Str, part_id: Str) {
  record = mechanic.send(Server.fits.one(car_id, part_id))
  (car, part) = (record.car.details, record.part.details)
  _ = senior.send(Server.cars.update(car_id, Edit.of(car, CarDetails { ..car, year: 1949 })))
  _ = senior.send(Server.parts.update(part_id, Edit.of(part, PartDetails { ..part, name: "Fan" })))

  (first, second) = (Finding { outcome: :machined }, Finding { outcome: :bolted_on })
  fit = mechanic.send(Server.fits.one(car_id, part_id)).fit
  mechanic.send(Server.reports.add(calls.Seen.of(fit), first))
  _ = mechanic.send(Server.reports.revise(car_id, part_id, Edit.of(first, second)))
  mechanic.send(Server.reports.withdraw(car_id, part_id, calls.Seen.of(second)))
}

const only_for_seniors: List<Text> = [
  "/_calls/people/*",
  "/_calls/cars/add",
  "/_calls/cars/update",
  "/_calls/cars/remove",
  "/_calls/kinds/add",
  "/_calls/kinds/rename",
  "/_calls/kinds/remove",
  "/_calls/parts/add",
  "/_calls/parts/update",
  "/_calls/parts/remove",
]

// List what a lower role may use after `except`, so that a route that's added later is refused too.
const only_for_admins = """
  /_calls/people/* except /_calls/people/list /_calls/people/invite /_calls/people/withdraw
  /_calls/people/set_disabled
  """

// This is called for each of two users, on one server. If the test can't make an export work, it
// prints a line to add here, and a release waits for that.
fn set_up_users(name: Str) -> Customer {
  (user, signed_out, admin) = (joined(name), joined("old-{name}"), signed_in("admin"))
  expect signed_out.post("/_calls/sign_out", "").status() == 204
  ((clerk, _), (leaver, leaver_id)) =
    (invited("clerk-{name}", :senior), invited("left-{name}", :senior))
  report_on_new_car(admin, user, name)
  hold_own_spares(admin, user, name)
  Customer {
    people: [user],
    staff: [copy admin, copy clerk],  // They may see every user's data.
    staff_only: only_for_seniors,
    refused: [(signed_out, "/_calls/account/my_name"), (clerk, only_for_admins)],
    leavers: [(leaver, admin.new_call(Server.people.set_disabled(leaver_id, true)))],
  }
}

// The test repeats these calls, and a mechanic's second result in a square is refused. So one
// result is withdrawn, which leaves reports/add a square to fill. The other stays, to be revised.
// It's the same with a line of spares.
fn report_on_new_car(senior: TestClient, mechanic: TestClient, name: Str) {
  car_id = senior.send(Server.cars.add(CarDetails { year: 1957, model: name }))
  kind_id = senior.send(Server.kinds.add(name))
  finding = Finding { outcome: :no_fit, note: name }
  stock = Stock { count: 9, note: name }
  for (part, stays) in [("Pump", true), ("Drum", false)] {
    part_id = senior.send(Server.parts.add(PartDetails { kind_id, donor: name, name: part }))
    fit = mechanic.send(Server.fits.one(car_id, part_id)).fit
    mechanic.send(Server.reports.add(calls.Seen.of(fit), finding))
    mechanic.send(
      Server.spares.add(calls.Seen.of(NamedPart { id: part_id, label: fit.part }), stock)
    )
    _ = mechanic.send(Server.spares.revise(part_id, Edit.of(stock, stock)))
    if not stays {
      mechanic.send(Server.reports.withdraw(car_id, part_id, calls.Seen.of(finding)))
      mechanic.send(Server.spares.remove(part_id, calls.Seen.of(stock)))
    }
  }
}

// One hold is cancelled, which leaves holds/add a square to fill. One is handed over, and the last
// stays.
fn hold_own_spares(senior: TestClient, mechanic: TestClient, name: Str) {
  kind_id = senior.send(Server.kinds.add("belts-{name}"))
  part_id = senior.send(Server.parts.add(PartDetails { kind_id, donor: name, name: "Belt" }))
  part = NamedPart { id: part_id, label: "{name} · Belt" }
  mechanic.send(Server.spares.add(calls.Seen.of(part), Stock { count: 99 }))
  for year in [1950, 1951, 1952] {
    car_id = senior.send(Server.cars.add(CarDetails { year, model: name }))
    fit = calls.Seen.of(mechanic.send(Server.fits.one(car_id, part_id)).fit)
    senior.send(Server.reports.add(fit, Finding { outcome: :bolted_on }))
    id = mechanic.send(Server.holds.add(fit, id_of(senior, name)))
    if year == 1950 { mechanic.send(Server.holds.cancel(id)) }
    if year == 1951 { mechanic.send(Server.holds.hand_over(id)) }
  }
}
