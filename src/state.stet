// What the server saves, and the rules that it follows. Rows are held in memory, and each change is
// synced to a log on disk before the reply is sent.
import server/members
import server/saved_state { Tx }
import server/store { InMemory, Table }
import ./list_rules
import ./people_rules
import ./person_names { look }
import ./roles { Role }
import ./rows {
  Car, CarIndexes, Hold, HoldIndexes, InvitationIndexes, Kind, KindIndexes, Line, LineIndexes,
  LineKey, NameIndexes, OpenInvitation, Part, PartIndexes, ReminderIndexes, Report, ReportIndexes,
  ReportKey, Reservation, ReservationIndexes, UserName,
}
import ./spare_rules

// None of these rows is private. Anyone who is signed in may read them all, apart from holds and
// reminders, which src/access.stet gives only to the people concerned.
pub type State {
  // By user id. Show these to others, and not email addresses.
  pub names: Table<Text, UserName, InMemory, NameIndexes> = Table(),
  pub reserved_names: Table<Reservation, (), InMemory, ReservationIndexes> = Table(),
  // By the id of whoever is invited. Those that an earlier release sent aren't here.
  pub invitations: Table<Text, OpenInvitation, InMemory, InvitationIndexes> = Table(),
  pub cars: Table<Text, Car, InMemory, CarIndexes> = Table(),
  pub kinds: Table<Text, Kind, InMemory, KindIndexes> = Table(),
  pub parts: Table<Text, Part, InMemory, PartIndexes> = Table(),
  pub reports: Table<ReportKey, Report, InMemory, ReportIndexes> = Table(),
  pub lines: Table<LineKey, Line, InMemory, LineIndexes> = Table(),
  pub holds: Table<Text, Hold, InMemory, HoldIndexes> = Table(),
  pub reminders: Table<ReportKey, (), InMemory, ReminderIndexes> = Table(),
}

pub State is store.Tables

pub fn State.car_has_results(self, id: Str) -> Bool { @reports.count_under(id) > 0 }
pub fn State.part_has_results(self, id: Str) -> Bool { @reports.count_by(it => it.part, id) > 0 }
pub fn State.part_has_spares(self, id: Str) -> Bool { @lines.count_under(id) > 0 }

// These three count the holds that have run out too, unless `holds.end_expired` is called first.
pub fn State.car_has_holds(self, id: Str) -> Bool { @holds.count_by(it => it.car, id) > 0 }
pub fn State.holds_on(self, line: LineKey) -> Int { @holds.count_by(it => it.line, line) }

// Whether others see this person's name on anything.
pub fn State.is_known_by_name(self, id: Str) -> Bool {
  @reports.count_by(it => it.mechanic, id) > 0
    or @lines.count_by(it => it.owner, id) > 0
    or @holds.count_by(it => it.holder, id) > 0
}

// Whether the sender's account, as it is now, could send this person's invitation.
pub fn could_invite(accounts: members.Members, sender_id: Str, invited_id: Str) -> Bool {
  sender = accounts.get(sender_id) else return false
  invited = accounts.get(invited_id) else return false
  not sender.disabled and sender.role >= roles.with_rank(invited.role).least_inviter().rank()
}

pub const database = saved_state.Database<State>.new()

// Users sign in with an email address that they've shown is theirs. Their session is in a cookie.
pub const store_options: saved_state.Options = saved_state.Options {
  members: members.Options {
    token_transport: :cookie,
    names: :confirmed_emails,
    top_role: Role.admin.rank(),  // An admin who leaves can then be removed by another.
  },
}

pub State is saved_state.Stored {
  keeps_members = true
  keeps_jobs = true
  staff_role = Role.senior.rank()  // The lowest rank for an export that takes `Staff`.

  // This runs after every change, whichever mutation, job or sign-up made it. If a rule is broken,
  // nothing is saved. state.tests breaks each one on purpose.
  //
  // The rules about results are here, and each other subject has a file. A function that calls a
  // group of rules needs a `proved require` of its own, or the group can't be proved of the routes.
  fn rules(before: State, after: State, edit tx: Tx) {
    // A new table won't compile until it's listed here, so that it isn't left without rules.
    State {
      names: _,
      reserved_names: _,
      invitations: _,
      cars: _,
      kinds: _,
      parts: _,
      reports,
      lines: _,
      holds: _,
      reminders: _,
    } = after

    only_own_results = reports.all_changes(before.reports, (key, _, _) => key.2 == tx.user_id)
    kept_results = tx.keeps_rule("nobody can touch another mechanic's result", only_own_results)
    proved require kept_results

    people_rules.check_change(before, after, edit tx)
    list_rules.check_change(before, after, edit tx)
    spare_rules.check_change(before, after, edit tx)
  }

  // These hold of all the rows, and a new release tests them on those that it starts with.
  fn invariants(before: State, after: State, edit checks: saved_state.Checks) {
    State { names, cars, parts, reports, .. } = after

    is_listed = reports.all_changes(before.reports, ((car_id, part_id, _), was, _) => {
      was is not none or (cars.has(car_id) and parts.has(part_id))
    })

    kept_listed = checks.keeps_rule("a result names a listed car and a listed part", is_listed)
    proved require kept_listed

    is_signed = reports.all_changes(before.reports, ((_, _, mechanic_id), was, _) => {
      was is not none or names.has(mechanic_id)
    })

    kept_signed = checks.keeps_rule("a result's mechanic has a name", is_signed)
    proved require kept_signed

    list_rules.check_rows(before, after, edit checks)
    spare_rules.check_rows(before, after, edit checks)
  }
}

// The rule for reserved names and the mutations both go by this index, so it mustn't miss any.
pub proof fn every_reservation_is_found(db: State, reserved: Reservation) {
  claim if db.reserved_names.row(reserved) is not none {
    db.reserved_names.all_with_key(it => it.look, look(reserved.1)).keys().has(reserved)
  }
}
