// The whole workshop's knowledge, as a book with a chapter for each kind and an entry for each
// part. The grid, the map and the cars' screens are all drawn from it.
import server/backend { User }
import ../share/tally { Outcome, Tally }
import ./access
import ./book_rules { has_entry, has_true_leads, has_true_tallies, times_reported }
import ./cars { Car }
import ./evidence
import ./kinds { Kind }
import ./lead_rules { are_backers, backs, is_of_kind }
import ./parts { Part }
import ./state { State }

// `tallies` goes by the id of each car that the part has been tried on. `leads` goes by the id of
// each car that it's a lead for, and has the ids of the partners behind that.
pub data Entry { part: Part, tallies: Map<Text, Tally>, leads: Map<Text, List<Text>> }

pub data Chapter { kind: Kind, entries: List<Entry> }
pub data Book { cars: List<Car>, chapters: List<Chapter> }

export query whole(user: User, db: State) -> Book {
  // Every car has a column and every part has a row, so each result has a square to be counted in.
  claim succeeds and every id: Text {
    db.cars.has(id) == any car in result.cars { car.id == id }
  }

  claim succeeds and every part: Text, kind: Text {
    if db.kinds.has(kind) and is_of_kind(db, part, kind) { has_entry(result.chapters, kind, part) }
  }

  claim succeeds and every chapter in result.chapters {
    every entry in chapter.entries { has_true_tallies(db, entry) }
  }

  claim succeeds and every chapter in result.chapters {
    every entry in chapter.entries { has_true_leads(db, entry) }
  }

  all_parts = parts.in_order(user, db)
  (tallies, leads) = (tallies_by_part(user, db), leads_by_part(db))
  chapters = kinds.in_order(user, db).map(kind => {
    of_kind = all_parts.filter(part => part.details.kind_id == kind.id)
    entries = of_kind.map(part => Entry {
      part,
      tallies: tallies.get(part.id) else Map(),
      leads: leads.get(part.id) else Map(),
    })

    Chapter { kind, entries }
  })

  prove every chapter in chapters {
    db.kinds.has(chapter.kind.id)
      and every entry in chapter.entries { is_of_kind(db, entry.part.id, chapter.kind.id) }
  }

  Book { cars: cars.in_order(user, db), chapters }
}

fn tallies_by_part(user: User, db: State) -> Map<Text, Map<Text, Tally>> {
  claim every car: Text, part: Text, outcome: Outcome {
    (result.get(part)?.get(car) else Tally {}).count(outcome)
      == times_reported(db.reports.entries(), car, part, outcome)
  }

  var tallies = Map<Text, Map<Text, Tally>>()
  saved = access.reports(db, user)
  for done, ((car_id, part_id, _), report) in saved {
    invariant every car: Text, part: Text, outcome: Outcome {
      (tallies.get(part)?.get(car) else Tally {}).count(outcome)
        == times_reported(saved[..done], car, part, outcome)
    }

    tallies.get_or_insert(part_id, Map()).get_or_insert(car_id, Tally {}).add(report.outcome)
  }

  tallies
}

fn leads_by_part(db: State) -> Map<Text, Map<Text, List<Text>>> {
  claim every car: Text, part: Text {
    if result.get(part)?.get(car) is some(partners) {
      partners.size > 0 and are_backers(db, partners, car, part)
    }
  }

  claim every car: Text, part: Text, kind: Text, partner: Text {
    if db.cars.has(car)
        and db.kinds.has(kind)
        and is_of_kind(db, part, kind)
        and backs(db, partner, car, part) {
      result.get(part)?.get(car) is not none
    }
  }

  var leads = Map<Text, Map<Text, List<Text>>>()
  for lead in evidence.all_leads(db) {
    leads.get_or_insert(lead.part_id, Map())[lead.car_id] = lead.partner_ids
  }

  leads
}
