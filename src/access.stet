// Who may see and do what. Everyone who is signed in may read every row, so a function that only
// reads takes a User as its proof of that. The exports that change the lists take `Staff`.
import calls
import server/backend { User }
import ./rows { Car, Kind, Part }
import ./state { State }

pub fn cars(db: State, _user: User) -> List<(Text, Car)> { db.cars.all().to_list() }
pub fn kinds(db: State, _user: User) -> List<(Text, Kind)> { db.kinds.all().to_list() }
pub fn parts(db: State, _user: User) -> List<(Text, Part)> { db.parts.all().to_list() }

pub fn kind(db: State, id: Str) -> Kind {
  db.kinds.get(id) else fail calls.not_found("That kind of part is no longer listed.")
}

pub fn part(db: State, id: Str) -> Part {
  db.parts.get(id) else fail calls.not_found("That part is no longer listed.")
}
