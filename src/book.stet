// The whole workshop's knowledge, as a book with a chapter for each kind and an entry for each
// part. The grid, the map and the cars' screens are all drawn from it.
import server/backend { User }
import ../share/tally { Tally }
import ./access
import ./cars { Car }
import ./kinds { Kind }
import ./parts { Part }
import ./state { State }

// `tallies` goes by the id of each car that the part has been tried on.
pub data Entry { part: Part, tallies: Map<Text, Tally> }
pub data Chapter { kind: Kind, entries: List<Entry> }
pub data Book { cars: List<Car>, chapters: List<Chapter> }

export query whole(user: User, db: State) -> Book {
  (all_parts, tallies) = (parts.in_order(user, db), tallies_by_part(user, db))
  chapters = kinds.in_order(user, db).map(kind => {
    of_kind = all_parts.filter(part => part.details.kind_id == kind.id)
    entries = of_kind.map(part => Entry { part, tallies: tallies.get(part.id) else Map() })
    Chapter { kind, entries }
  })

  Book { cars: cars.in_order(user, db), chapters }
}

fn tallies_by_part(user: User, db: State) -> Map<Text, Map<Text, Tally>> {
  var tallies = Map<Text, Map<Text, Tally>>()
  for ((car_id, part_id, _), report) in access.reports(db, user) {
    tallies.get_or_insert(part_id, Map()).get_or_insert(car_id, Tally {}).add(report.outcome)
  }

  tallies
}
