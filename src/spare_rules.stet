// The parts of `State.rules` and `State.invariants` that are about spares. state.tests breaks each
// one on purpose.
import server/saved_state { Checks, Tx }
import ./roles { Role }
import ./state { State }

pub fn check_change(before: State, after: State, edit tx: Tx) {
  lines = after.lines
  is_senior = tx.role >= Role.senior.rank()

  only_own_lines = lines.all_changes(before.lines, ((_, owner_id), _, now) => {
    owner_id == tx.user_id or (now is none and is_senior)
  })

  kept_lines = tx.keeps_rule("nobody can add or change another's line", only_own_lines)
  proved require kept_lines

  // This one isn't proved, since it rests on the library's accounts.
  follows_accounts = lines.all_changes(before.lines, ((_, owner_id), _, now) => {
    if is_disabled(tx, owner_id) { now is none } else { owner_id == tx.user_id }
  })

  tx.guard_rule("only a disabling removes another's line, and none comes back", follows_accounts)

  // Leads come from these tables alone.
  same_book = after.reports.all_changes(before.reports, (_, _, _) => false)
    and after.cars.all_changes(before.cars, (_, _, _) => false)
    and after.kinds.all_changes(before.kinds, (_, _, _) => false)
    and after.parts.all_changes(before.parts, (_, _, _) => false)
  same_spares = lines.all_changes(before.lines, (_, _, _) => false)
  kept_book = tx.keeps_rule("spares never change a result or a lead", same_spares or same_book)
  proved require kept_book
}

fn is_disabled(tx: Tx, id: Str) -> Bool { tx.members.get(id)?.disabled == true }

pub fn check_rows(before: State, after: State, edit checks: Checks) {
  is_listed = after.lines.all_changes(before.lines, ((part_id, _), was, _) => {
    was is not none or after.parts.has(part_id)
  })

  kept_listed = checks.keeps_rule("a line names a listed part", is_listed)
  proved require kept_listed
}
