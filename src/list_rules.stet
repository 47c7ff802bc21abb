// The parts of `State.rules` and `State.invariants` that are about the lists of cars, kinds and
// parts.
import server/saved_state { Checks, Tx }
import ../share/spelling { name_key }
import ./roles { Role }
import ./state { State }

pub fn check_change(before: State, after: State, edit tx: Tx) {
  State { cars, kinds, parts, .. } = after
  is_senior = tx.role >= Role.senior.rank()

  same_lists = cars.all_changes(before.cars, (_, _, _) => false)
    and kinds.all_changes(before.kinds, (_, _, _) => false)
    and parts.all_changes(before.parts, (_, _, _) => false)
  kept_lists = tx.keeps_rule("only a senior mechanic can change the lists", is_senior or same_lists)
  proved require kept_lists

  check_names(before, after, edit tx)
  check_locks(before, after, edit tx)
}

fn check_names(before: State, after: State, edit tx: Tx) {
  State { cars, kinds, parts, .. } = after

  is_listed_once = cars.all_new_values(
    before.cars,
    car => name_key(car.name()),
    key => cars.count_by(it => it.name, key) == 1,
  )
    and kinds.all_new_values(
      before.kinds,
      kind => name_key(kind.name),
      key => kinds.count_by(it => it.name, key) == 1,
    )
    and parts.all_new_values(
      before.parts,
      part => part.name_keys(),
      keys => parts.count_by(it => it.name, keys) == 1,
    )
  kept_once = tx.keeps_rule("no car, kind or part gets the same name as another", is_listed_once)
  proved require kept_once
}

// Renaming a car or a part would change what other mechanics' results say. These count the rows
// themselves, so that they don't share a mistake with the mutations' helpers.
fn check_locks(before: State, after: State, edit tx: Tx) {
  State { cars, parts, holds, .. } = after

  same_cars = cars.all_changes(before.cars, (id, was, now) => {
    before.reports.count_under(id) + holds.count_by(it => it.car, id) == 0
      or was is none
      or (was?.year, was?.model) == (now?.year, now?.model)
  })

  kept_cars = tx.keeps_rule("a car with results or a hold isn't renamed or removed", same_cars)
  proved require kept_cars

  same_parts = parts.all_changes(before.parts, (id, was, now) => {
    before.reports.count_by(it => it.part, id) + before.lines.count_under(id) == 0
      or was is none
      or (was?.donor, was?.name) == (now?.donor, now?.name)
  })

  kept_parts = tx.keeps_rule("a part with results or spares isn't renamed or removed", same_parts)
  proved require kept_parts
}

pub fn check_rows(before: State, after: State, edit checks: Checks) {
  State { kinds, parts, .. } = after

  has_kind = parts.all_new_values(before.parts, part => part.kind_id, id => kinds.has(id))
    and kinds.all_changes(before.kinds, (id, _, _) => {
      kinds.has(id) or parts.count_by(it => it.kind, id) == 0
    })

  kept_kinds = checks.keeps_rule("every part is of a listed kind", has_kind)
  proved require kept_kinds
}
