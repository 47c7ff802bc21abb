// The list of donor parts, which senior mechanics keep.
import calls { Edit, Seen }
import unicode
import extra/text_order
import server/backend { Staff, Tx, User }
import ./access
import ./hidden_text
import ./reminders
import ./rows { Name, Notes }
import ./state { State }

// What a senior mechanic types in.
pub data PartDetails { kind_id: Text, donor: Name, name: Name, notes: Notes = "" }

pub data Part { key id: Text, label: Text, details: PartDetails }

pub fn shown(id: Str, saved: rows.Part) -> Part {
  rows.Part { kind_id, donor, name, notes } = saved
  Part { id, label: saved.label(), details: PartDetails { kind_id, donor, name, notes } }
}

pub fn in_order(user: User, db: State) -> List<Part> {
  claim every id: Text {
    db.parts.has(id) == any part in result { part.id == id }
  }

  claim every part in result { db.parts.row(part.id)?.kind_id == part.details.kind_id }

  var parts = access.parts(db, user).map(((id, saved)) => shown(id, saved))
  text_order.sort_by(edit parts, part => part.label)
  parts
}

export mutation add(_: Staff, edit db: State, edit tx: Tx, details: PartDetails) -> Text {
  id = tx.new_id()
  part = to_save(db, id, details)
  db.parts.insert(id, part)
  id
}

export mutation update(
  _: Staff,
  edit db: State,
  id: Text,
  change: Edit<PartDetails>,
) -> PartDetails {
  saved = access.part(db, id)
  part = to_save(db, id, change.over(shown(id, saved).details))
  is_renamed = part.donor != saved.donor or part.name != saved.name
  if is_renamed and db.part_has_results(id) {
    fail calls.invalid("Mechanics have reported on this part, so it can't be renamed.")
  }

  if is_renamed and db.part_has_spares(id) {
    fail calls.invalid("Someone has spares of this part, so it can't be renamed.")
  }

  db.parts.put(id, part)
  if is_renamed { reminders.remove_for_part(edit db, id) }
  shown(id, part).details
}

export mutation remove(_: Staff, edit db: State, seen: Seen<Part>) {
  id = seen.value.id
  seen.check_unchanged(shown(id, access.part(db, id)))
  if db.part_has_results(id) {
    fail calls.invalid("Mechanics have reported on this part, so it can't be removed.")
  }

  if db.part_has_spares(id) {
    fail calls.invalid("Someone has spares of this part, so it can't be removed.")
  }

  db.parts.remove(id)
  reminders.remove_for_part(edit db, id)
}

// Tidies what was typed, and refuses it if its kind has gone or another part has its new name.
fn to_save(db: State, id: Str, details: PartDetails) -> rows.Part {
  PartDetails { kind_id, donor, name, notes } = details
  _ = access.kind(db, kind_id)
  part = rows.Part { kind_id, donor: unicode.trim(donor), name: unicode.trim(name), notes }
  saved = db.parts.get(id)
  hidden_text.check_name(part.donor, saved?.donor)
  hidden_text.check_name(part.name, saved?.name)
  is_new_name = saved?.donor != part.donor or saved?.name != part.name
  is_own = saved is some(own) and own.name_keys() == part.name_keys()
  if is_new_name and db.parts.count_by(it => it.name, part.name_keys()) > Int(is_own) {
    fail calls.invalid("That part is already listed for this donor.", field: "name")
  }

  part
}
