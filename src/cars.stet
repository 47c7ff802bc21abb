// The list of car models, which senior mechanics keep.
import calls { Edit, Seen }
import unicode
import extra/text_order
import server/backend { Staff, Tx, User }
import ../share/spelling { name_key }
import ./access
import ./hidden_text
import ./holds
import ./namesakes
import ./reminders
import ./rows { Name, Notes, Year }
import ./state { State }

pub type Paint = rows.Paint

// What a senior mechanic types in.
pub data CarDetails { year: Year, model: Name, paint: Paint = :turquoise, notes: Notes = "" }

pub data Car { key id: Text, name: Text, details: CarDetails }

pub fn shown(id: Str, saved: rows.Car) -> Car {
  rows.Car { year, model, paint, notes } = saved
  Car { id, name: saved.name(), details: CarDetails { year, model, paint, notes } }
}

// Gives the oldest cars first.
pub fn in_order(user: User, db: State) -> List<Car> {
  claim every id: Text {
    db.cars.has(id) == any car in result { car.id == id }
  }

  var cars = access.cars(db, user).map(((id, saved)) => shown(id, saved))
  text_order.sort_by(edit cars, car => car.name)
  cars
}

export mutation add(_: Staff, edit db: State, edit tx: Tx, details: CarDetails) -> Text {
  (id, car) = (tx.new_id(), tidied(details))
  check_new_name(db, id, car, was: none)
  db.cars.insert(id, car)
  id
}

export mutation update(
  _: Staff,
  edit db: State,
  edit tx: Tx,
  id: Text,
  change: Edit<CarDetails>,
) -> CarDetails {
  saved = access.car(db, id)
  car = tidied(change.over(shown(id, saved).details))
  holds.end_expired(edit db, tx.now)
  is_renamed = car.year != saved.year or car.model != saved.model
  if is_renamed {
    check_new_name(db, id, car, was: saved)
    check_unlocked(db, id, :rename)
    reminders.remove_for_car(edit db, id)
  }

  db.cars.put(id, car)
  shown(id, car).details
}

export mutation remove(_: Staff, edit db: State, edit tx: Tx, seen: Seen<Car>) {
  id = seen.value.id
  seen.check_unchanged(shown(id, access.car(db, id)))
  holds.end_expired(edit db, tx.now)
  check_unlocked(db, id, :remove)
  db.cars.remove(id)
  reminders.remove_for_car(edit db, id)
}

fn tidied(details: CarDetails) -> rows.Car {
  CarDetails { year, model, paint, notes } = details
  rows.Car { year, model: unicode.trim(model), paint, notes }
}

fn check_new_name(db: State, id: Str, car: rows.Car, was: rows.Car?) {
  hidden_text.check_name(car.model, was?.model)
  same_name = db.cars.all_with_key(it => it.name, name_key(car.name())).keys()
  if namesakes.has_other(same_name, id) {
    fail calls.invalid("That car is already listed.", field: "model")
  }
}

type Attempt = rename | remove

// Each refusal is written out, so that `stet build` can tell if it has no Spanish.
fn check_unlocked(db: State, id: Str, attempt: Attempt) {
  if db.car_has_results(id) {
    fail match attempt {
      :rename => calls.invalid("Mechanics have reported on this car, so it can't be renamed.")
      :remove => calls.invalid("Mechanics have reported on this car, so it can't be removed.")
    }
  }

  if db.car_has_holds(id) {
    fail match attempt {
      :rename => calls.invalid("A spare is held for this car, so it can't be renamed.")
      :remove => calls.invalid("A spare is held for this car, so it can't be removed.")
    }
  }
}
