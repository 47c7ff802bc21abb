// The parts of `State.rules` and `State.invariants` that are about results.
import server/saved_state { Checks, Tx }
import ./state { State }

pub fn check_change(before: State, after: State, edit tx: Tx) {
  only_own_results = after.reports.all_changes(before.reports, (key, _, _) => key.2 == tx.user_id)
  kept_results = tx.keeps_rule("nobody can touch another mechanic's result", only_own_results)
  proved require kept_results
}

pub fn check_rows(before: State, after: State, edit checks: Checks) {
  State { names, cars, parts, reports, .. } = after

  is_listed = reports.all_changes(before.reports, ((car_id, part_id, _), was, _) => {
    was is not none or (cars.has(car_id) and parts.has(part_id))
  })

  kept_listed = checks.keeps_rule("a result names a listed car and a listed part", is_listed)
  proved require kept_listed

  is_signed = reports.all_changes(before.reports, ((_, _, mechanic_id), was, _) => {
    was is not none or names.has(mechanic_id)
  })

  kept_signed = checks.keeps_rule("a result's mechanic has a name", is_signed)
  proved require kept_signed
}
