// After a handover, the holder is reminded to say how the part fitted.
import server/backend { Tx, User }
import ./access
import ./rows { ReportKey }
import ./state { State }

pub fn add_unless_reported(edit db: State, result_key: ReportKey) {
  if not db.reports.has(result_key) { db.reminders.put(result_key, ()) }
}

export mutation dismiss(_: User, edit db: State, edit tx: Tx, car_id: Text, part_id: Text) {
  db.reminders.remove(access.own_key(tx, car_id, part_id))
}

pub fn remove_for_car(edit db: State, id: Str) {
  keys = db.reminders.all().under(id).keys()
  for done, key in keys {
    invariant db.reminders.count_in(:under(id)) == keys.size - done

    db.reminders.remove(key)
  }
}

pub fn remove_for_part(edit db: State, id: Str) {
  keys = db.reminders.all_with_key(it => it.part, id).keys()
  for done, key in keys {
    invariant db.reminders.rows_with(it => it.part, id).size() == keys.size - done

    db.reminders.remove(key)
  }
}

pub fn remove_for_holder(edit db: State, id: Str) {
  for key in db.reminders.all_with_key(it => it.holder, id).keys() { db.reminders.remove(key) }
}
