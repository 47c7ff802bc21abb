// Everything that's known about one part on one car.
import server/backend { User }
import ../share/tally { Outcome, Tally }
import ./access
import ./account
import ./cars { Car }
import ./parts { Part }
import ./reports { Finding, Fit }
import ./state { State }

pub data SignedFinding { key mechanic_id: Text, mechanic: Text, finding: Finding, at: Moment }

// `results` has everyone's, with the newest first, and `mine` repeats the user's own.
pub data FitRecord {
  fit: Fit,
  car: Car,
  part: Part,
  tally: Tally = Tally {},
  results: List<SignedFinding> = [],
  mine: Finding? = none,
}

spec fn SignedFinding.is_as_saved(self, db: State, car_id: Text, part_id: Text) -> Bool {
  db.reports.row((car_id, part_id, @mechanic_id)) is some(saved)
    and (@finding.outcome, @finding.note, @at) == (saved.outcome, saved.note, saved.at)
    and @mechanic == (db.names.row(@mechanic_id) else "")
}

export query one(user: User, db: State, car_id: Text, part_id: Text) -> FitRecord {
  claim succeeds == (db.cars.has(car_id) and db.parts.has(part_id))
  claim if succeeds { (result.fit.car_id, result.fit.part_id) == (car_id, part_id) }

  // The results are read, and added to, under the names of their own car and part.
  claim if succeeds {
    result.car.name == db.cars.row(car_id)?.name()
      and result.part.label == db.parts.row(part_id)?.label()
  }

  // Whoever asks is sent every result in the square, so opposing results arrive together.
  claim if succeeds {
    every mechanic: Text {
      if db.reports.row((car_id, part_id, mechanic)) is not none {
        any signed in result.results { signed.mechanic_id == mechanic }
      }
    }
  }

  // Each comes once, as it was saved, and under its own mechanic's name.
  claim if succeeds {
    result.results.all_distinct(signed => signed.mechanic_id)
      and every signed in result.results { signed.is_as_saved(db, car_id, part_id) }
  }

  // The sheet has a side for each outcome in the tally, so a miscount could hide a result.
  claim if succeeds {
    every outcome: Outcome {
      result.tally.count(outcome) == result.results.count(it => it.finding.outcome == outcome)
    }
  }

  // The form for changing a result never starts from someone else's.
  spec own = db.reports.row((car_id, part_id, user.id))
  claim if succeeds {
    (result.mine?.outcome, result.mine?.note) == (own?.outcome, own?.note)
  }

  var record = FitRecord {
    fit: reports.fit(db, car_id, part_id),
    car: cars.shown(car_id, access.car(db, car_id)),
    part: parts.shown(part_id, access.part(db, part_id)),
  }

  saved = access.reports_on(db, user, car_id, part_id)
  for done, ((_, _, mechanic_id), report) in saved {
    invariant record.results.size == done
    invariant every i in 0..done { record.results[i].mechanic_id == saved[i].0.2 }

    // The claims hold of the results so far, and the sort below only reorders them.
    invariant every signed in record.results { signed.is_as_saved(db, car_id, part_id) }
    invariant match record.mine {
      some(mine) => own?.outcome == mine.outcome and own?.note == mine.note
      none => every (key, _) in saved[..done] { key.2 != user.id }
    }

    (mechanic, finding) = (account.name_of(db, mechanic_id), reports.finding_of(report))
    record.tally.add(report.outcome)
    record.results.push(SignedFinding { mechanic_id, mechanic, finding, at: report.at })
    if mechanic_id == user.id { record.mine = finding }
  }

  record.results.sort_by(signed => -signed.at.ms())
  record
}

pub spec fn is_reported(db: State, car: Text, part: Text, outcome: Outcome) -> Bool {
  any mechanic: Text { db.reports.row((car, part, mechanic))?.outcome == outcome }
}

pub fn tally_of(user: User, db: State, car_id: Str, part_id: Str) -> Tally {
  claim every outcome: Outcome {
    result.count(outcome) >= 0
      and (result.count(outcome) > 0) == is_reported(db, car_id, part_id, outcome)
  }

  var counts = Tally {}
  saved = access.reports_on(db, user, car_id, part_id)
  for done, (_, report) in saved {
    invariant every outcome: Outcome {
      counts.count(outcome) == saved[..done].count(it => it.1.outcome == outcome)
    }

    counts.add(report.outcome)
  }

  counts
}

pub fn is_misfit(user: User, db: State, car_id: Str, part_id: Str) -> Bool {
  tally_of(user, db, car_id, part_id).is_misfit()
}
