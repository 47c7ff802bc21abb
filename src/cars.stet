// The list of car models, which senior mechanics keep.
import calls { Edit, Seen }
import unicode
import extra/text_order
import server/backend { Staff, Tx, User }
import ../share/spelling { name_key }
import ./access
import ./hidden_text
import ./holds
import ./reminders
import ./rows { Name, Notes, Year }
import ./state { State }

pub type Paint = rows.Paint

// What a senior mechanic types in.
pub data CarDetails { year: Year, model: Name, paint: Paint = :turquoise, notes: Notes = "" }

pub data Car { key id: Text, name: Text, details: CarDetails }

pub fn shown(id: Str, saved: rows.Car) -> Car {
  rows.Car { year, model, paint, notes } = saved
  Car { id, name: saved.name(), details: CarDetails { year, model, paint, notes } }
}

// Gives the oldest cars first.
pub fn in_order(user: User, db: State) -> List<Car> {
  claim every id: Text {
    db.cars.has(id) == any car in result { car.id == id }
  }

  var cars = access.cars(db, user).map(((id, saved)) => shown(id, saved))
  text_order.sort_by(edit cars, car => car.name)
  cars
}

export mutation add(_: Staff, edit db: State, edit tx: Tx, details: CarDetails) -> Text {
  id = tx.new_id()
  car = to_save(db, id, details)
  db.cars.insert(id, car)
  id
}

export mutation update(
  _: Staff,
  edit db: State,
  edit tx: Tx,
  id: Text,
  change: Edit<CarDetails>,
) -> CarDetails {
  saved = access.car(db, id)
  car = to_save(db, id, change.over(shown(id, saved).details))
  is_renamed = car.year != saved.year or car.model != saved.model
  if is_renamed and db.car_has_results(id) {
    fail calls.invalid("Mechanics have reported on this car, so it can't be renamed.")
  }

  holds.end_expired(edit db, tx.now)
  if is_renamed and db.car_has_holds(id) {
    fail calls.invalid("A spare is held for this car, so it can't be renamed.")
  }

  db.cars.put(id, car)
  if is_renamed { reminders.remove_for_car(edit db, id) }
  shown(id, car).details
}

export mutation remove(_: Staff, edit db: State, edit tx: Tx, seen: Seen<Car>) {
  id = seen.value.id
  seen.check_unchanged(shown(id, access.car(db, id)))
  if db.car_has_results(id) {
    fail calls.invalid("Mechanics have reported on this car, so it can't be removed.")
  }

  holds.end_expired(edit db, tx.now)
  if db.car_has_holds(id) {
    fail calls.invalid("A spare is held for this car, so it can't be removed.")
  }

  db.cars.remove(id)
  reminders.remove_for_car(edit db, id)
}

// Tidies what was typed, and refuses a new name if another car has it.
fn to_save(db: State, id: Str, details: CarDetails) -> rows.Car {
  CarDetails { year, model, paint, notes } = details
  car = rows.Car { year, model: unicode.trim(model), paint, notes }
  saved = db.cars.get(id)
  hidden_text.check_name(car.model, saved?.model)
  is_new_name = saved?.year != car.year or saved?.model != car.model
  key = name_key(car.name())
  is_own = saved is some(own) and name_key(own.name()) == key
  if is_new_name and db.cars.count_by(it => it.name, key) > Int(is_own) {
    fail calls.invalid("That car is already listed.", field: "model")
  }

  car
}
