// What staff and admins do to other people's accounts. Each can change those of a lower rank, and
// admins can also demote or disable each other. Nobody can change their own, so an admin is always
// left.
//
// Nothing here sets a password or an address, since whoever can do that can sign in as anyone, and
// read what's private to them. People choose their own passwords, by a link that's mailed to them.
import calls
import server/backend { After, Staff, Tx }
import server/members
import server/password_reset
import ./account
import ./account { UserName }
import ./account_mail
import ./roles
import ./roles { Role }
import ./rows { OpenInvitation, max_open_invitations }
import ./spares
import ./state { could_invite, database, State }

// If the role went to whoever joined first, a stranger could take over a new server. If no admin
// can sign in, a new ADMIN_EMAIL adds another, who can then disable the old ones.
pub fn add_first_admin() {
  members.add_admin_from_env_with(
    "ADMIN_EMAIL",
    "ADMIN_PASSWORD",
    database,
    Role.admin.rank(),
    (draft, admin) => name_new_admin(edit draft.state, admin.id),
  )
}

// The first is "Admin", and any later ones are "Admin 2" and so on.
fn name_new_admin(edit db: State, id: Str) {
  var name: UserName = "Admin", number = 1
  while account.objection_to(db, id, name) is not none {
    number += 1
    name = "Admin {number}"
  }

  db.names.insert(id, name)
}

pub data Person {
  key id: Text,
  name: Text,
  email: Text,
  role: Role,
  is_invited: Bool,
  is_disabled: Bool,
  may_change: Bool,
}

export query list(staff: Staff) -> List<Person> {
  database.members().list().items.map(member => Person {
    id: member.id,
    name: account.name_of(database.state(), member.id),
    email: member.name,
    role: roles.with_rank(member.role),
    is_invited: member.invited,
    is_disabled: member.disabled,
    may_change: member.role < staff.role
      or (member.role == staff.role and staff.role >= Role.admin.rank() and member.id != staff.id),
  })
}

// Adds a member, and mails them a link. Until they've used it, inviting them again sends a new one.
// Checking the mail settings needs a port, which a transaction can't use. So this returns `After`,
// and Invitation's `save` is the transaction.
export mutation invite(_: Staff, name: UserName, email: Text, role: Role) -> After<Invitation, ()> {
  account_mail.check_can_send()
  After(Invitation { name, email, role })
}

data Invitation { name: UserName, email: Text, role: Role }

Invitation is backend.Change {
  fn save(self, staff: Staff, edit db: State, edit tx: Tx) {
    roles.check_at_least(staff.role, @role.least_inviter())
    member = password_reset.invite(edit tx, @email, members.as_staff(staff), database)
    members.set_role(edit tx, member.id, @role.rank(), members.as_staff(staff), database)
    check_unknown(db, member.id)
    account.give_name(edit db, member.id, @name)
    make_sender(edit db, member.id, tx.user_id)
  }
}

fn make_sender(edit db: State, invited_id: Str, sender_id: Str) {
  if db.invitations.get(invited_id)?.sender_id == sender_id { return }
  if db.invitations.count_by(it => it.sender, sender_id) >= max_open_invitations {
    fail calls.invalid("You can have up to 100 open invitations. Withdraw one first.")
  }

  db.invitations.put(invited_id, OpenInvitation { sender_id })
}

export mutation withdraw(staff: Staff, edit db: State, edit tx: Tx, id: Text) {
  withdraw_invitation(staff, edit db, edit tx, id)
}

// Removes someone who hasn't accepted, which ends their link and frees their name and address.
fn withdraw_invitation(staff: Staff, edit db: State, edit tx: Tx, id: Str) {
  members.withdraw_invitation(edit tx, id, members.as_staff(staff), database)
  check_unknown(db, id)
  db.names.remove(id)
  db.invitations.remove(id)
}

// Withdraws the open invitations that their sender could no longer send. Call it after disabling or
// demoting anyone.
fn withdraw_lapsed(staff: Staff, edit db: State, edit tx: Tx, sender_id: Str) {
  for id in db.invitations.all_with_key(it => it.sender, sender_id).keys() {
    invariant every key: Text {
      db.names.row(key) is none or db.names.row(key) == old db.names.row(key)
    }

    if not could_invite(tx.members, sender_id, id) {
      withdraw_invitation(staff, edit db, edit tx, id)
    }
  }
}

// An invitation that's still open may be renamed or withdrawn, since its name is on nothing.
fn check_unknown(db: State, invited_id: Str) {
  if db.is_known_by_name(invited_id) { panic("nobody can save anything before they've accepted") }
}

// Whoever changes the role of an open invitation becomes its sender.
export mutation set_role(staff: Staff, edit db: State, edit tx: Tx, id: Text, role: Role) {
  roles.check_at_least(staff.role, :admin)
  if tx.members.get(id) is some(member) and member.invited and member.role != role.rank() {
    make_sender(edit db, id, tx.user_id)
  }

  members.set_role(edit tx, id, role.rank(), members.as_staff(staff), database)
  withdraw_lapsed(staff, edit db, edit tx, id)
}

// For someone who has left. They're signed out and can't sign in. Their results stay, and their
// spares and holds go.
export mutation set_disabled(
  staff: Staff,
  edit db: State,
  edit tx: Tx,
  id: Text,
  is_disabled: Bool,
) {
  if is_disabled {
    members.disable(edit tx, id, members.as_staff(staff), database)
    spares.remove_all_of(edit db, id)
    withdraw_lapsed(staff, edit db, edit tx, id)
  } else {
    members.enable(edit tx, id, members.as_staff(staff), database)
  }
}
