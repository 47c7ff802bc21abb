// Who may see and do what. Everyone who is signed in may read every row, so a function that only
// reads takes a User as its proof of that. The exports that change the lists take `Staff`.
import server/backend { User }
import ./rows { Car }
import ./state { State }

pub fn cars(db: State, _user: User) -> List<(Text, Car)> { db.cars.all().to_list() }
