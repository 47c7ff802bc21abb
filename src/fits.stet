// Everything that's known about one part on one car.
import server/backend { User }
import ../share/tally { Tally }
import ./access
import ./account
import ./cars { Car }
import ./parts { Part }
import ./reports { Finding, Fit }
import ./state { State }

pub data SignedFinding { key mechanic_id: Text, mechanic: Text, finding: Finding, at: Moment }

// `results` has everyone's, with the newest first, and `mine` repeats the user's own.
pub data FitRecord {
  fit: Fit,
  car: Car,
  part: Part,
  tally: Tally = Tally {},
  results: List<SignedFinding> = [],
  mine: Finding? = none,
}

export query one(user: User, db: State, car_id: Text, part_id: Text) -> FitRecord {
  var record = FitRecord {
    fit: reports.fit(db, car_id, part_id),
    car: cars.shown(car_id, access.car(db, car_id)),
    part: parts.shown(part_id, access.part(db, part_id)),
  }

  for ((_, _, mechanic_id), report) in access.reports_on(db, user, car_id, part_id) {
    (mechanic, finding) = (account.name_of(db, mechanic_id), reports.finding_of(report))
    record.tally.add(report.outcome)
    record.results.push(SignedFinding { mechanic_id, mechanic, finding, at: report.at })
    if mechanic_id == user.id { record.mine = finding }
  }

  record.results.sort_by(signed => -signed.at.ms())
  record
}
