// Joining, signing in, and a user's own account.
import calls { Edit }
import error
import server/backend { Password, Session, Tx, User }
import ../share/joining { anyone_may_join }
import ./account_mail
import ./holds
import ./namesakes
import ./person_names { is_plain, look }
import ./roles { Role }
import ./rows
import ./state { database, State }

pub type UserName = rows.UserName

pub fn name_of(db: State, user_id: Str) -> Text { db.names.get(user_id) else "" }

// Results are signed with a name, so it's refused if it could pass for one that someone else has,
// or has reserved.
pub fn objection_to(db: State, user_id: Str, name: Str) -> error.Sentence? {
  if not is_plain(name) {
    return "Type the name in Latin letters, with no symbols or hidden characters."
  }

  same_name = db.names.all_with_key(it => it.look, look(name)).keys()
  if namesakes.has_other(same_name, user_id) { return "Someone else goes by that name." }

  // Someone who shared their name in an earlier release keeps it when the other gives it up.
  if db.names.get(user_id) == name { return none }
  reservations = db.reserved_names.all_with_key(it => it.look, look(name)).keys()
  if reservations.any(((owner_id, _)) => owner_id != user_id) {
    return "Someone used to go by that name."
  }

  none
}

// Readers remember whose results, spares and holds were whose, so their owner reserves their old
// name.
pub fn give_name(edit db: State, user_id: Str, name: UserName) {
  if objection_to(db, user_id, name) is some(objection) { fail calls.invalid("{objection}") }
  if db.names.get(user_id) is some(given_up) and db.is_known_by_name(user_id) {
    db.reserved_names.put((user_id, given_up), ())
  }

  db.reserved_names.remove((user_id, name))
  db.names.put(user_id, name)
}

export query my_name(user: User, db: State) -> UserName {
  db.names.get(user.id) else panic("every account is made with a name")
}

export mutation rename(_: User, edit db: State, edit tx: Tx, change: Edit<UserName>) -> UserName {
  saved = db.names.get(tx.user_id) else panic("every account is made with a name")
  name = change.over(saved)
  holds.end_expired(edit db, tx.now)
  give_name(edit db, tx.user_id, name)
  name
}

export query is_senior(user: User) -> Bool { user.role >= Role.senior.rank() }
export query is_admin(user: User) -> Bool { user.role >= Role.admin.rank() }

// The page calls this twice: the first call mails a code, and the second brings it. Without that, a
// stranger could take someone's address, and be given their records by staff who go by it. The
// function that's passed last runs in the transaction that adds the user. It can refuse them or
// save rows.
export mutation join(
  edit session: Session,
  name: UserName,
  email: Text,
  password: Password,
  code: Text?,
) by anyone {
  safe to repeat

  if not anyone_may_join { fail calls.forbidden("You need an invitation to join.") }
  account_mail.check_can_send()
  backend.sign_up_with_code(edit session, email, password, code, database, (draft, user) => {
    if objection_to(draft.state, user.id, name) is some(objection) {
      fail error.bad_request(objection)
    }

    draft.state.names.insert(user.id, name)
  })
}

export mutation sign_in(edit session: Session, email: Text, password: Password) by anyone {
  safe to repeat

  backend.sign_in(edit session, email, password, database)
}

export mutation change_password(
  edit session: Session,
  user: User,
  old_password: Password,
  new_password: Password,
) {
  backend.change_password(edit session, user, old_password, new_password, database, (_, _) => {})
}
