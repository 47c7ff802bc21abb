// The list of donor parts, which senior mechanics keep.
import calls { Edit, Seen }
import unicode
import extra/text_order
import server/backend { Staff, Tx, User }
import ./access
import ./hidden_text
import ./namesakes
import ./reminders
import ./rows { Name, Notes }
import ./state { State }

// What a senior mechanic types in.
pub data PartDetails { kind_id: Text, donor: Name, name: Name, notes: Notes = "" }

pub data Part { key id: Text, label: Text, details: PartDetails }

pub fn shown(id: Str, saved: rows.Part) -> Part {
  rows.Part { kind_id, donor, name, notes } = saved
  Part { id, label: saved.label(), details: PartDetails { kind_id, donor, name, notes } }
}

pub fn in_order(user: User, db: State) -> List<Part> {
  claim every id: Text {
    db.parts.has(id) == any part in result { part.id == id }
  }

  claim every part in result { db.parts.row(part.id)?.kind_id == part.details.kind_id }

  var parts = access.parts(db, user).map(((id, saved)) => shown(id, saved))
  text_order.sort_by(edit parts, part => part.label)
  parts
}

export mutation add(_: Staff, edit db: State, edit tx: Tx, details: PartDetails) -> Text {
  (id, part) = (tx.new_id(), tidied(details))
  _ = access.kind(db, part.kind_id)
  check_new_name(db, id, part, was: none)
  db.parts.insert(id, part)
  id
}

export mutation update(
  _: Staff,
  edit db: State,
  id: Text,
  change: Edit<PartDetails>,
) -> PartDetails {
  saved = access.part(db, id)
  part = tidied(change.over(shown(id, saved).details))
  _ = access.kind(db, part.kind_id)
  is_renamed = part.donor != saved.donor or part.name != saved.name
  if is_renamed {
    check_new_name(db, id, part, was: saved)
    check_unlocked(db, id, :rename)
    reminders.remove_for_part(edit db, id)
  }

  db.parts.put(id, part)
  shown(id, part).details
}

export mutation remove(_: Staff, edit db: State, seen: Seen<Part>) {
  id = seen.value.id
  seen.check_unchanged(shown(id, access.part(db, id)))
  check_unlocked(db, id, :remove)
  db.parts.remove(id)
  reminders.remove_for_part(edit db, id)
}

fn tidied(details: PartDetails) -> rows.Part {
  PartDetails { kind_id, donor, name, notes } = details
  rows.Part { kind_id, donor: unicode.trim(donor), name: unicode.trim(name), notes }
}

fn check_new_name(db: State, id: Str, part: rows.Part, was: rows.Part?) {
  hidden_text.check_name(part.donor, was?.donor)
  hidden_text.check_name(part.name, was?.name)
  same_name = db.parts.all_with_key(it => it.name, part.name_keys()).keys()
  if namesakes.has_other(same_name, id) {
    fail calls.invalid("That part is already listed for this donor.", field: "name")
  }
}

type Attempt = rename | remove

// Each refusal is written out, so that `stet build` can tell if it has no Spanish.
fn check_unlocked(db: State, id: Str, attempt: Attempt) {
  if db.part_has_results(id) {
    fail match attempt {
      :rename => calls.invalid("Mechanics have reported on this part, so it can't be renamed.")
      :remove => calls.invalid("Mechanics have reported on this part, so it can't be removed.")
    }
  }

  if db.part_has_spares(id) {
    fail match attempt {
      :rename => calls.invalid("Someone has spares of this part, so it can't be renamed.")
      :remove => calls.invalid("Someone has spares of this part, so it can't be removed.")
    }
  }
}
