// The parts of `State.rules` and `State.invariants` that are about spares and holds.
import server/saved_state { Checks, Tx }
import ./roles { Role }
import ./rows { LineKey }
import ./state { State }

pub fn check_change(before: State, after: State, edit tx: Tx) {
  check_lines(before, after, edit tx)
  check_holds(before, after, edit tx)
  check_reminders(before, after, edit tx)

  // The tables began empty, so it's enough that no change is the first to break this.
  is_covered = after.holds.all_new_values(
    before.holds,
    hold => hold.line(),
    key => has_enough(after, key),
  )
    and after.lines.all_changes(before.lines, (key, _, _) => {
      has_enough(after, key) or not has_enough(before, key)
    })

  kept_covered = tx.keeps_rule("no line has more holds than spares", is_covered)
  proved require kept_covered

  // Leads come from these tables alone.
  same_book = after.reports.all_changes(before.reports, (_, _, _) => false)
    and after.cars.all_changes(before.cars, (_, _, _) => false)
    and after.kinds.all_changes(before.kinds, (_, _, _) => false)
    and after.parts.all_changes(before.parts, (_, _, _) => false)

  // A hold that has run out has already ended, so any change may clear its row away.
  same_spares = after.lines.all_changes(before.lines, (_, _, _) => false)
    and after.holds.all_changes(before.holds, (_, was, now) => {
      now is none and was is some(hold) and hold.ends_at <= tx.now
    })

  kept_book =
    tx.keeps_rule("spares and holds never change a result or a lead", same_spares or same_book)
  proved require kept_book
}

fn check_lines(before: State, after: State, edit tx: Tx) {
  lines = after.lines
  is_senior = tx.role >= Role.senior.rank()

  only_own_lines = lines.all_changes(before.lines, ((_, owner_id), _, now) => {
    owner_id == tx.user_id or (now is none and is_senior)
  })

  kept_lines = tx.keeps_rule("nobody can add or change another's line", only_own_lines)
  proved require kept_lines

  // This one isn't proved, since it rests on the library's accounts.
  follows_accounts = lines.all_changes(before.lines, ((_, owner_id), _, now) => {
    if is_disabled(tx, owner_id) { now is none } else { owner_id == tx.user_id }
  })

  tx.guard_rule("only a disabling removes another's line, and none comes back", follows_accounts)
}

fn check_holds(before: State, after: State, edit tx: Tx) {
  holds = after.holds

  is_own = holds.all_changes(before.holds, (_, was, now) => {
    hold = now else return true
    was is none and hold.holder_id == tx.user_id and hold.ends_at == tx.now + 48h
  })

  kept_own = tx.keeps_rule("a hold is made by its holder for 48 hours, and isn't edited", is_own)
  proved require kept_own

  may_fit = holds.all_changes(before.holds, (_, _, now) => {
    hold = now else return true
    not is_misfit(before, hold.car_id, hold.part_id)
  })

  kept_fit = tx.keeps_rule("no part is newly held for a car that it's reported not to fit", may_fit)
  proved require kept_fit

  are_few = holds.all_changes(before.holds, (_, _, now) => {
    hold = now else return true
    holds.count_by(it => it.holder, hold.holder_id) <= 10
      and holds.count_by(it => it.result_key, (hold.car_id, hold.part_id, hold.holder_id)) <= 1
  })

  kept_few = tx.keeps_rule("nobody has over ten holds, or two for one car and part", are_few)
  proved require kept_few

  // This one isn't proved, since it rests on the library's accounts.
  is_ended_fairly = holds.all_changes(before.holds, (_, was, now) => {
    hold = was else (now else return true)
    is_lapsed = is_disabled(tx, hold.holder_id) or is_disabled(tx, hold.owner_id)
    if was is none { return not is_lapsed }
    is_lapsed
      or hold.ends_at <= tx.now
      or tx.user_id == hold.holder_id
      or tx.user_id == hold.owner_id
  })

  tx.guard_rule("only its two people, a disabling or time can end a hold", is_ended_fairly)
}

fn check_reminders(before: State, after: State, edit tx: Tx) {
  same_cars = after.cars.all_changes(before.cars, (id, was, now) => {
    was is none
      or (was?.year, was?.model) == (now?.year, now?.model)
      or after.reminders.count_under(id) == 0
  })

  same_parts = after.parts.all_changes(before.parts, (id, was, now) => {
    was is none
      or (was?.donor, was?.name) == (now?.donor, now?.name)
      or after.reminders.count_by(it => it.part, id) == 0
  })

  kept_names =
    tx.keeps_rule("no reminder outlasts the name of its car or its part", same_cars and same_parts)
  proved require kept_names
}

fn is_misfit(db: State, car_id: Text, part_id: Text) -> Bool {
  claim result == any mechanic: Text {
    db.reports.row((car_id, part_id, mechanic))?.outcome == :no_fit
  }

  results = db.reports.all().under((car_id, part_id)).to_list()
  prove every (key, report) in results { db.reports.row((car_id, part_id, key.2)) == report }
  results.any(((_, report)) => report.outcome == :no_fit)
}

fn is_disabled(tx: Tx, id: Str) -> Bool { tx.members.get(id)?.disabled == true }

pub fn check_rows(before: State, after: State, edit checks: Checks) {
  is_listed = after.lines.all_changes(before.lines, ((part_id, _), was, _) => {
    was is not none or after.parts.has(part_id)
  })

  kept_listed = checks.keeps_rule("a line names a listed part", is_listed)
  proved require kept_listed

  is_wanted = after.reminders.all_changes(before.reminders, (key, _, now) => {
    now is none or not after.reports.has(key)
  })
    and after.reports.all_changes(before.reports, (key, was, _) => {
      was is not none or not after.reminders.has(key)
    })

  kept_wanted = checks.keeps_rule("nobody is reminded of a result that they've given", is_wanted)
  proved require kept_wanted
}

fn has_enough(db: State, key: LineKey) -> Bool {
  db.holds.count_by(it => it.line, key) <= (db.lines.get(key)?.count else 0)
}
