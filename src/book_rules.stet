// What the book has to say, given the saved rows. None of this is ever run. book.stet is proved to
// agree with it, so keep the two apart.
import ../share/tally { Outcome, Tally }
import ./book { Chapter, Entry }
import ./lead_rules { are_backers, backs, is_proven }
import ./rows { Report, ReportKey }
import ./state { State }

pub spec fn times_reported(
  reports: [(ReportKey, Report)],
  car: Text,
  part: Text,
  outcome: Outcome,
) -> Int {
  reports.count(((key, report)) => key.0 == car and key.1 == part and report.outcome == outcome)
}

spec fn tally_in(entry: Entry, car: Text) -> Tally { entry.tallies.get(car) else Tally {} }

// Each square in a part's row counts its own results, and no others.
pub spec fn has_true_tallies(db: State, entry: Entry) -> Bool {
  every car: Text, outcome: Outcome {
    tally_in(entry, car).count(outcome)
      == times_reported(db.reports.entries(), car, entry.part.id, outcome)
  }
}

// A square is marked as a lead just when a partner is behind it, and then names them all.
pub spec fn has_true_leads(db: State, entry: Entry) -> Bool {
  every car: Text {
    match entry.leads.get(car) {
      some(partners) => partners.size > 0 and are_backers(db, partners, car, entry.part.id)
      none => every partner: Text {
        not (db.cars.has(car) and backs(db, partner, car, entry.part.id))
      }
    }
  }
}

pub spec fn has_entry(chapters: [Chapter], kind: Text, part: Text) -> Bool {
  any chapter in chapters {
    chapter.kind.id == kind and any entry in chapter.entries { entry.part.id == part }
  }
}

// ## What follows for a reader

// The screens call a swap proven by this verdict, so they agree with the rule for leads.
pub proof fn proven_means_undisputed(db: State, entry: Entry, car: Text) {
  require has_true_tallies(db, entry)
  claim (tally_in(entry, car).verdict() == :agreed(:bolted_on)) == is_proven(db, car, entry.part.id)
}

pub proof fn no_result_is_hidden(db: State, entry: Entry, car: Text, mechanic: Text) {
  require has_true_tallies(db, entry)
  claim if db.reports.row((car, entry.part.id, mechanic)) is some(report) {
    tally_in(entry, car).outcomes().has(report.outcome)
  }
}

pub proof fn no_misfit_is_suggested(db: State, entry: Entry, car: Text, mechanic: Text) {
  require has_true_leads(db, entry)
  claim if db.reports.row((car, entry.part.id, mechanic))?.outcome == :no_fit {
    not entry.leads.has(car)
  }
}
