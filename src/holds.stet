// Holding a spare for a car.
import calls { Seen }
import server/backend { Tx, User }
import ./access
import ./fits
import ./reminders
import ./reports { Fit }
import ./rows { Hold, Line, LineKey, SpareCount }
import ./state { State }

const lifetime = 48h
const max_holds = 10

// Holds one of an owner's free spares, and returns the hold's id.
export mutation add(
  user: User,
  edit db: State,
  edit tx: Tx,
  seen: Seen<Fit>,
  owner_id: Text,
) -> Text {
  Fit { car_id, part_id, .. } = seen.value
  seen.check_unchanged(reports.fit(db, car_id, part_id))
  if fits.is_misfit(user, db, car_id, part_id) {
    fail calls.invalid("That part is reported not to fit this car.")
  }

  // A proof doesn't know that this can't be the id of a hold that's about to be cleared away.
  id = tx.new_id()
  if db.holds.has(id) { panic("an id is never used twice") }
  end_expired(edit db, tx.now)
  hold = Hold { part_id, owner_id, car_id, holder_id: tx.user_id, ends_at: tx.now + lifetime }
  if db.holds.count_by(it => it.result_key, hold.result_key()) > 0 {
    fail calls.invalid("You already hold one of these for this car.")
  }

  if db.holds_on(hold.line()) >= (db.lines.get(hold.line())?.count else 0) {
    fail calls.invalid("That spare is gone.")
  }

  if db.holds.count_by(it => it.holder, tx.user_id) >= max_holds {
    fail calls.invalid("You can have up to ten holds. Cancel one first.")
  }

  db.holds.insert(id, hold)
  id
}

export mutation cancel(_: User, edit db: State, edit tx: Tx, id: Text) {
  _ = access.hold(db, tx, id)
  db.holds.remove(id)
}

spec fn count_of(db: State, key: LineKey) -> Int { db.lines.row(key)?.count else 0 }

export mutation hand_over(_: User, edit db: State, edit tx: Tx, id: Text) {
  // It takes exactly one spare, from the hold's own line, and ends just that hold.
  claim if succeeds {
    old db.holds.row(id) is some(held)
      and held.owner_id == old tx.user_id
      and old tx.now < held.ends_at
      and count_of(db, (held.part_id, held.owner_id))
        == count_of(old db, (held.part_id, held.owner_id)) - 1
      and db.lines.differs_only_at(old db.lines, (held.part_id, held.owner_id))
  }

  // A second request then finds no hold, and so takes nothing.
  claim if succeeds {
    db.holds.row(id) is none and db.holds.differs_only_at(old db.holds, id)
  }

  hold = access.hold_to_hand_over(db, tx, id)
  line = db.lines.get(hold.line()) else panic("a line with a hold isn't removed")
  db.holds.remove(id)
  match SpareCount.of(line.count - 1) {
    some(count) => db.lines.put(hold.line(), Line { ..line, count })
    none => db.lines.remove(hold.line())
  }

  reminders.add_unless_reported(edit db, hold.result_key())
}

// The job that brings open screens up to date when a hold runs out.
pub fn expire(edit db: State, edit tx: Tx, id: Str) { remove_if_ended(edit db, tx.now, id) }

// That job can be late, so a change calls this before it counts holds.
pub fn end_expired(edit db: State, now: Moment) {
  for id in db.holds.all_by(it => it.ends.index).through(now).keys() {
    remove_if_ended(edit db, now, id)
  }
}

fn remove_if_ended(edit db: State, now: Moment, id: Str) {
  if db.holds.get(id) is some(hold) and not hold.is_running(now) { db.holds.remove(id) }
}

// For someone who has been disabled. It ends the holds by them, and those on their lines.
pub fn end_all_of(edit db: State, person_id: Str) {
  for id in db.holds.all_with_key(it => it.holder, person_id).keys() { db.holds.remove(id) }
  for id in db.holds.all_with_key(it => it.owner, person_id).keys() { db.holds.remove(id) }
}
