// The whole workshop's knowledge, as a book with a chapter for each kind and an entry for each
// part. The grid, the map and the cars' screens are all drawn from it.
import server/backend { User }
import ../share/tally { Tally }
import ./access
import ./cars { Car }
import ./evidence
import ./kinds { Kind }
import ./parts { Part }
import ./state { State }

// `tallies` goes by the id of each car that the part has been tried on. `leads` goes by the id of
// each car that it's a lead for, and has the ids of the partners behind that.
pub data Entry { part: Part, tallies: Map<Text, Tally>, leads: Map<Text, List<Text>> }

pub data Chapter { kind: Kind, entries: List<Entry> }
pub data Book { cars: List<Car>, chapters: List<Chapter> }

export query whole(user: User, db: State) -> Book {
  all_parts = parts.in_order(user, db)
  (tallies, leads) = (tallies_by_part(user, db), leads_by_part(db))
  chapters = kinds.in_order(user, db).map(kind => {
    of_kind = all_parts.filter(part => part.details.kind_id == kind.id)
    entries = of_kind.map(part => Entry {
      part,
      tallies: tallies.get(part.id) else Map(),
      leads: leads.get(part.id) else Map(),
    })

    Chapter { kind, entries }
  })

  Book { cars: cars.in_order(user, db), chapters }
}

fn tallies_by_part(user: User, db: State) -> Map<Text, Map<Text, Tally>> {
  var tallies = Map<Text, Map<Text, Tally>>()
  for ((car_id, part_id, _), report) in access.reports(db, user) {
    tallies.get_or_insert(part_id, Map()).get_or_insert(car_id, Tally {}).add(report.outcome)
  }

  tallies
}

fn leads_by_part(db: State) -> Map<Text, Map<Text, List<Text>>> {
  var leads = Map<Text, Map<Text, List<Text>>>()
  for lead in evidence.all_leads(db) {
    leads.get_or_insert(lead.part_id, Map())[lead.car_id] = lead.partner_ids
  }

  leads
}
