// The parts of `State.rules` that are about people's names and invitations.
import server/saved_state { Tx }
import ./person_names { is_plain, look }
import ./roles { Role }
import ./state { State, could_invite }

pub fn check_change(before: State, after: State, edit tx: Tx) {
  is_senior = tx.role >= Role.senior.rank()
  only_own_name = after.names.all_changes(before.names, (id, _, _) => id == tx.user_id)
  kept_naming =
    tx.keeps_rule("only a senior mechanic can name someone else", only_own_name or is_senior)
  proved require kept_naming

  check_names(before, after, edit tx)
  check_reserved_names(before, after, edit tx)
  check_invitations(before, after, edit tx)
}

fn check_names(before: State, after: State, edit tx: Tx) {
  names = after.names

  same_signature = names.all_changes(before.names, (id, was, now) => {
    before.reports.count_by(it => it.mechanic, id) == 0
      or was is none
      or (id == tx.user_id and now is not none)
  })

  kept_signature = tx.keeps_rule(
    "a name with results is changed only by its owner, and isn't removed",
    same_signature,
  )
  proved require kept_signature

  is_distinct = names.all_changes(before.names, (_, _, now) => {
    name = now else return true
    is_plain(name) and names.count_by(it => it.look, look(name)) == 1
  })

  kept_distinct = tx.keeps_rule("nobody gets a name that could pass for another's", is_distinct)
  proved require kept_distinct
}

fn check_reserved_names(before: State, after: State, edit tx: Tx) {
  State { names, reserved_names, lines, holds, .. } = after

  is_set_aside = names.all_changes(before.names, (id, was, _) => {
    name = was else return true
    signed = before.reports.count_by(it => it.mechanic, id)
      + lines.count_by(it => it.owner, id)
      + holds.count_by(it => it.holder, id)
    signed == 0 or reserved_names.has((id, name))
  })

  kept_set_aside =
    tx.keeps_rule("a name that's given up with results, spares or holds is reserved", is_set_aside)
  proved require kept_set_aside

  is_lasting = reserved_names.all_changes(before.reserved_names, ((id, name), _, now) => {
    now is not none or names.get(id) == name
  })

  kept_lasting = tx.keeps_rule("a name stays reserved until its owner takes it back", is_lasting)
  proved require kept_lasting

  is_unreserved = names.all_changes(before.names, (id, _, now) => {
    name = now else return true
    reserved_names.all_with_key(it => it.look, look(name)).keys().all(((owner, _)) => owner == id)
  })

  kept_unreserved =
    tx.keeps_rule("nobody gets a name like one that another has reserved", is_unreserved)
  proved require kept_unreserved
}

fn check_invitations(before: State, after: State, edit tx: Tx) {
  invitations = after.invitations

  // An invitation's row goes when it's accepted or withdrawn, and a withdrawal takes the account
  // too. This one isn't proved, since it rests on the library's accounts.
  is_backed = invitations.all_changes(before.invitations, (id, was, now) => {
    invitation = now else (was else return true)
    tx.members.get(id) is none or could_invite(tx.members, invitation.sender_id, id)
  })

  tx.guard_rule("an invitation is sent or accepted only while its sender may send it", is_backed)

  few_invitations = invitations.all_new_values(
    before.invitations,
    invitation => invitation.sender_id,
    id => invitations.count_by(it => it.sender, id) <= 100,
  )
  kept_few = tx.keeps_rule("nobody is made the sender of over 100 invitations", few_invitations)
  proved require kept_few
}
