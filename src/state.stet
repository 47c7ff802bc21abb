// What the server saves, and the rules that it follows. Rows are held in memory, and each change is
// synced to a log on disk before the reply is sent.
import server/members
import server/saved_state { Tx }
import server/store { InMemory, Table }
import ../share/spelling { name_key }
import ./person_names { is_plain, look }
import ./roles { Role }
import ./rows {
  Car, CarIndexes, Hold, HoldIndexes, InvitationIndexes, Kind, KindIndexes, Line, LineIndexes,
  LineKey, NameIndexes, OpenInvitation, Part, PartIndexes, ReminderIndexes, Report, ReportIndexes,
  ReportKey, Reservation, ReservationIndexes, UserName,
}
import ./spare_rules

// None of these rows is private. Anyone who is signed in may read them all, apart from holds and
// reminders, which src/access.stet gives only to the people concerned.
pub type State {
  // By user id. Show these to others, and not email addresses.
  pub names: Table<Text, UserName, InMemory, NameIndexes> = Table(),
  pub reserved_names: Table<Reservation, (), InMemory, ReservationIndexes> = Table(),
  // By the id of whoever is invited. Those that an earlier release sent aren't here.
  pub invitations: Table<Text, OpenInvitation, InMemory, InvitationIndexes> = Table(),
  pub cars: Table<Text, Car, InMemory, CarIndexes> = Table(),
  pub kinds: Table<Text, Kind, InMemory, KindIndexes> = Table(),
  pub parts: Table<Text, Part, InMemory, PartIndexes> = Table(),
  pub reports: Table<ReportKey, Report, InMemory, ReportIndexes> = Table(),
  pub lines: Table<LineKey, Line, InMemory, LineIndexes> = Table(),
  pub holds: Table<Text, Hold, InMemory, HoldIndexes> = Table(),
  pub reminders: Table<ReportKey, (), InMemory, ReminderIndexes> = Table(),
}

pub State is store.Tables

pub fn State.car_has_results(self, id: Str) -> Bool { @reports.count_under(id) > 0 }
pub fn State.part_has_results(self, id: Str) -> Bool { @reports.count_by(it => it.part, id) > 0 }
pub fn State.part_has_spares(self, id: Str) -> Bool { @lines.count_under(id) > 0 }

// These three count the holds that have run out too, unless `holds.end_expired` is called first.
pub fn State.car_has_holds(self, id: Str) -> Bool { @holds.count_by(it => it.car, id) > 0 }
pub fn State.holds_on(self, line: LineKey) -> Int { @holds.count_by(it => it.line, line) }

// Whether others see this person's name on anything.
pub fn State.is_known_by_name(self, id: Str) -> Bool {
  @reports.count_by(it => it.mechanic, id) > 0
    or @lines.count_by(it => it.owner, id) > 0
    or @holds.count_by(it => it.holder, id) > 0
}

// Whether the sender's account, as it is now, could send this person's invitation.
pub fn could_invite(accounts: members.Members, sender_id: Str, invited_id: Str) -> Bool {
  sender = accounts.get(sender_id) else return false
  invited = accounts.get(invited_id) else return false
  not sender.disabled and sender.role >= roles.with_rank(invited.role).least_inviter().rank()
}

pub const database = saved_state.Database<State>.new()

// Users sign in with an email address that they've shown is theirs. Their session is in a cookie.
pub const store_options: saved_state.Options = saved_state.Options {
  members: members.Options {
    token_transport: :cookie,
    names: :confirmed_emails,
    top_role: Role.admin.rank(),  // An admin who leaves can then be removed by another.
  },
}

pub State is saved_state.Stored {
  keeps_members = true
  keeps_jobs = true
  staff_role = Role.senior.rank()  // The lowest rank for an export that takes `Staff`.

  // This runs after every change, whichever mutation, job or sign-up made it. If a rule is broken,
  // nothing is saved. state.tests breaks each one on purpose.
  fn rules(before: State, after: State, edit tx: Tx) {
    // A new table won't compile until it's listed here.
    State {
      names,
      reserved_names,
      invitations,
      cars,
      kinds,
      parts,
      reports,
      lines,
      holds,
      reminders: _,
    } = after

    is_senior = tx.role >= Role.senior.rank()

    only_own_name = names.all_changes(before.names, (member_id, _, _) => member_id == tx.user_id)
    kept_naming =
      tx.keeps_rule("only a senior mechanic can name someone else", only_own_name or is_senior)
    proved require kept_naming

    same_signature = names.all_changes(before.names, (id, was, now) => {
      before.reports.count_by(it => it.mechanic, id) == 0
        or was is none
        or (id == tx.user_id and now is not none)
    })

    kept_signature = tx.keeps_rule(
      "a name with results is changed only by its owner, and isn't removed",
      same_signature,
    )
    proved require kept_signature

    is_distinct = names.all_changes(before.names, (_, _, now) => {
      name = now else return true
      is_plain(name) and names.count_by(it => it.look, look(name)) == 1
    })

    kept_distinct = tx.keeps_rule("nobody gets a name that could pass for another's", is_distinct)
    proved require kept_distinct

    is_set_aside = names.all_changes(before.names, (id, was, _) => {
      name = was else return true
      signed = before.reports.count_by(it => it.mechanic, id)
        + lines.count_by(it => it.owner, id)
        + holds.count_by(it => it.holder, id)
      signed == 0 or reserved_names.has((id, name))
    })

    kept_set_aside = tx.keeps_rule(
      "a name that's given up with results, spares or holds is reserved",
      is_set_aside,
    )
    proved require kept_set_aside

    is_lasting = reserved_names.all_changes(before.reserved_names, ((id, name), _, now) => {
      now is not none or names.get(id) == name
    })

    kept_lasting = tx.keeps_rule("a name stays reserved until its owner takes it back", is_lasting)
    proved require kept_lasting

    is_unreserved = names.all_changes(before.names, (id, _, now) => {
      name = now else return true
      reserved_names.all_with_key(it => it.look, look(name)).keys().all(((owner, _)) => owner == id)
    })

    kept_unreserved =
      tx.keeps_rule("nobody gets a name like one that another has reserved", is_unreserved)
    proved require kept_unreserved

    // An invitation's row goes when it's accepted or withdrawn, and a withdrawal takes the account
    // too. This one isn't proved, since it rests on the library's accounts.
    is_backed = invitations.all_changes(before.invitations, (id, was, now) => {
      invitation = now else (was else return true)
      tx.members.get(id) is none or could_invite(tx.members, invitation.sender_id, id)
    })

    tx.guard_rule("an invitation is sent or accepted only while its sender may send it", is_backed)

    few_invitations = invitations.all_new_values(
      before.invitations,
      invitation => invitation.sender_id,
      id => invitations.count_by(it => it.sender, id) <= 100,
    )
    kept_few = tx.keeps_rule("nobody is made the sender of over 100 invitations", few_invitations)
    proved require kept_few

    same_lists = cars.all_changes(before.cars, (_, _, _) => false)
      and kinds.all_changes(before.kinds, (_, _, _) => false)
      and parts.all_changes(before.parts, (_, _, _) => false)
    kept_lists =
      tx.keeps_rule("only a senior mechanic can change the lists", is_senior or same_lists)
    proved require kept_lists

    is_listed_once = cars.all_new_values(
      before.cars,
      car => name_key(car.name()),
      key => cars.count_by(it => it.name, key) == 1,
    )
      and kinds.all_new_values(
        before.kinds,
        kind => name_key(kind.name),
        key => kinds.count_by(it => it.name, key) == 1,
      )
      and parts.all_new_values(
        before.parts,
        part => part.name_keys(),
        keys => parts.count_by(it => it.name, keys) == 1,
      )
    kept_once = tx.keeps_rule("no car, kind or part gets the same name as another", is_listed_once)
    proved require kept_once

    only_own_results = reports.all_changes(before.reports, (key, _, _) => key.2 == tx.user_id)
    kept_results = tx.keeps_rule("nobody can touch another mechanic's result", only_own_results)
    proved require kept_results

    // Renaming a car or a part would be a way round the rule above. These count the results
    // themselves, so that they don't share a mistake with the mutations' helpers.
    same_cars = cars.all_changes(before.cars, (id, was, now) => {
      before.reports.count_under(id) + holds.count_by(it => it.car, id) == 0
        or was is none
        or (was?.year, was?.model) == (now?.year, now?.model)
    })

    kept_cars = tx.keeps_rule("a car with results or a hold isn't renamed or removed", same_cars)
    proved require kept_cars

    same_parts = parts.all_changes(before.parts, (id, was, now) => {
      before.reports.count_by(it => it.part, id) + before.lines.count_under(id) == 0
        or was is none
        or (was?.donor, was?.name) == (now?.donor, now?.name)
    })

    kept_parts = tx.keeps_rule("a part with results or spares isn't renamed or removed", same_parts)
    proved require kept_parts

    spare_rules.check_change(before, after, edit tx)
  }

  // These hold of all the rows, and a new release tests them on those that it starts with.
  fn invariants(before: State, after: State, edit checks: saved_state.Checks) {
    State {
      names,
      reserved_names: _,
      invitations: _,
      cars,
      kinds,
      parts,
      reports,
      lines: _,
      holds: _,
      reminders: _,
    } = after

    has_kind = parts.all_new_values(before.parts, part => part.kind_id, id => kinds.has(id))
      and kinds.all_changes(before.kinds, (id, _, _) => {
        kinds.has(id) or parts.count_by(it => it.kind, id) == 0
      })

    kept_kinds = checks.keeps_rule("every part is of a listed kind", has_kind)
    proved require kept_kinds

    is_listed = reports.all_changes(before.reports, ((car_id, part_id, _), was, _) => {
      was is not none or (cars.has(car_id) and parts.has(part_id))
    })

    kept_listed = checks.keeps_rule("a result names a listed car and a listed part", is_listed)
    proved require kept_listed

    is_signed = reports.all_changes(before.reports, ((_, _, mechanic_id), was, _) => {
      was is not none or names.has(mechanic_id)
    })

    kept_signed = checks.keeps_rule("a result's mechanic has a name", is_signed)
    proved require kept_signed

    spare_rules.check_rows(before, after, edit checks)
  }
}

// The rule for reserved names and the mutations both go by this index, so it mustn't miss any.
pub proof fn every_reservation_is_found(db: State, reserved: Reservation) {
  claim if db.reserved_names.row(reserved) is not none {
    db.reserved_names.all_with_key(it => it.look, look(reserved.1)).keys().has(reserved)
  }
}
