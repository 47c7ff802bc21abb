// Each mechanic's own results. No call here names a mechanic, so none can reach someone else's.
import calls { Edit, Seen }
import server/backend { Tx, User }
import ../share/tally { Outcome }
import ./access
import ./rows { Notes, Report }
import ./state { State }

// One part on one car. It has their names as the mechanic saw them, so that a result isn't saved
// for something that has just been renamed.
pub data Fit { car_id: Text, car: Text, part_id: Text, part: Text }

// What a mechanic types in.
pub data Finding { outcome: Outcome, note: Notes = "" }

pub fn fit(db: State, car_id: Str, part_id: Str) -> Fit {
  Fit {
    car_id,
    car: access.car(db, car_id).name(),
    part_id,
    part: access.part(db, part_id).label(),
  }
}

pub fn finding_of(report: Report) -> Finding {
  Finding { outcome: report.outcome, note: report.note }
}

spec fn says(saved: Report?, finding: Finding) -> Bool {
  saved?.outcome == finding.outcome and saved?.note == finding.note
}

export mutation add(_: User, edit db: State, edit tx: Tx, seen: Seen<Fit>, finding: Finding) {
  spec own = (seen.value.car_id, seen.value.part_id, old tx.user_id)
  claim db.reports.differs_only_at(old db.reports, own)
  claim if succeeds {
    old db.reports.row(own) is none and says(db.reports.row(own), finding)
  }

  Fit { car_id, part_id, .. } = seen.value
  seen.check_unchanged(fit(db, car_id, part_id))
  if not db.names.has(tx.user_id) { panic("every account is made with a name") }
  key = access.own_key(tx, car_id, part_id)
  if db.reports.has(key) {
    fail calls.invalid("You've already reported on this. Change that result instead.")
  }

  db.reports.insert(key, Report { outcome: finding.outcome, note: finding.note, at: tx.now })
  db.reminders.remove(key)
}

export mutation revise(
  _: User,
  edit db: State,
  edit tx: Tx,
  car_id: Text,
  part_id: Text,
  change: Edit<Finding>,
) -> Finding {
  spec own = (car_id, part_id, old tx.user_id)
  claim db.reports.differs_only_at(old db.reports, own)
  claim if succeeds { says(db.reports.row(own), result) }

  (key, saved) = access.own_report(db, tx, car_id, part_id)
  finding = change.over(finding_of(saved))
  if finding != finding_of(saved) {
    db.reports.put(key, Report { outcome: finding.outcome, note: finding.note, at: tx.now })
  }

  finding
}

export mutation withdraw(
  _: User,
  edit db: State,
  edit tx: Tx,
  car_id: Text,
  part_id: Text,
  seen: Seen<Finding>,
) {
  spec own = (car_id, part_id, old tx.user_id)
  claim db.reports.differs_only_at(old db.reports, own)
  claim if succeeds { db.reports.row(own) is none }

  (key, saved) = access.own_report(db, tx, car_id, part_id)
  seen.check_unchanged(finding_of(saved))
  db.reports.remove(key)
}
