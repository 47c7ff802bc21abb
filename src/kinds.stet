// The kinds of part, which senior mechanics keep.
import calls { Edit, Seen }
import unicode
import extra/text_order
import server/backend { Staff, Tx, User }
import ../share/spelling { name_key }
import ./access
import ./hidden_text
import ./namesakes
import ./rows { Name }
import ./state { State }

pub data Kind { key id: Text, name: Name }

pub fn in_order(user: User, db: State) -> List<Kind> {
  claim every id: Text {
    db.kinds.has(id) == any kind in result { kind.id == id }
  }

  var kinds = access.kinds(db, user).map(((id, saved)) => Kind { id, name: saved.name })
  text_order.sort_by(edit kinds, kind => kind.name)
  kinds
}

export mutation add(_: Staff, edit db: State, edit tx: Tx, name: Name) -> Text {
  id = tx.new_id()
  kind = to_save(db, id, name)
  db.kinds.insert(id, kind)
  id
}

export mutation rename(_: Staff, edit db: State, id: Text, name: Edit<Name>) -> Name {
  kind = to_save(db, id, name.over(access.kind(db, id).name))
  db.kinds.put(id, kind)
  kind.name
}

export mutation remove(_: Staff, edit db: State, seen: Seen<Kind>) {
  id = seen.value.id
  seen.check_unchanged(Kind { id, name: access.kind(db, id).name })
  if db.parts.count_by(it => it.kind, id) > 0 {
    fail calls.invalid("That kind still has parts. Move them to another kind first.")
  }

  db.kinds.remove(id)
}

// Tidies what was typed, and refuses a new name if another kind has it.
fn to_save(db: State, id: Str, name: Name) -> rows.Kind {
  (kind, saved) = (rows.Kind { name: unicode.trim(name) }, db.kinds.get(id))
  hidden_text.check_name(kind.name, saved?.name)
  same_name = db.kinds.all_with_key(it => it.name, name_key(kind.name)).keys()
  if saved?.name != kind.name and namesakes.has_other(same_name, id) {
    fail calls.invalid("That kind is already listed.")
  }

  kind
}
