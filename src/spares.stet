// The spares that people have. No change here names an owner, so none can reach someone else's.
import calls { Edit, Seen }
import extra/text_order
import server/backend { Tx, User }
import ./access
import ./account
import ./holds
import ./parts
import ./reminders
import ./rows { Line, SpareCount, SpareNote }
import ./state { State }

// A part as its owner saw it, so that spares aren't recorded for one that has just been renamed.
pub data NamedPart { key id: Text, label: Text }

// What an owner types in.
pub data Stock { count: SpareCount, note: SpareNote = "" }

// A line, as everyone sees it.
pub data SignedStock { key owner_id: Text, owner: Text, stock: Stock }

pub fn named_part(db: State, id: Str) -> NamedPart {
  NamedPart { id, label: access.part(db, id).label() }
}

pub fn stock_of(line: Line) -> Stock { Stock { count: line.count, note: line.note } }

export query listed_parts(user: User, db: State) -> List<NamedPart> {
  parts.in_order(user, db).map(part => NamedPart { id: part.id, label: part.label })
}

// Every line, by the id of its part, and then in the order of the owners' names.
export query by_part(user: User, db: State) -> Map<Text, List<SignedStock>> {
  var found = Map<Text, List<SignedStock>>()
  for ((part_id, owner_id), line) in access.lines(db, user) {
    signed = SignedStock { owner_id, owner: account.name_of(db, owner_id), stock: stock_of(line) }
    found.get_or_insert(part_id, []).push(signed)
  }

  for _, edit lines in found { text_order.sort_by(edit lines, line => line.owner) }
  found
}

export mutation add(_: User, edit db: State, edit tx: Tx, seen: Seen<NamedPart>, stock: Stock) {
  seen.check_unchanged(named_part(db, seen.value.id))
  key = access.own_line_key(tx, seen.value.id)
  if db.lines.has(key) {
    fail calls.invalid("You've already recorded spares of this part. Change those instead.")
  }

  db.lines.insert(key, Line { count: stock.count, note: stock.note })
}

export mutation revise(
  _: User,
  edit db: State,
  edit tx: Tx,
  part_id: Text,
  change: Edit<Stock>,
) -> Stock {
  (key, saved) = access.own_line(db, tx, part_id)
  stock = change.over(stock_of(saved))
  holds.end_expired(edit db, tx.now)
  if stock.count < db.holds_on(key) {
    fail calls.invalid("More than that are held. Cancel a hold first.", field: "count")
  }

  db.lines.put(key, Line { count: stock.count, note: stock.note })
  stock
}

export mutation remove(_: User, edit db: State, edit tx: Tx, part_id: Text, seen: Seen<Stock>) {
  (key, saved) = access.own_line(db, tx, part_id)
  seen.check_unchanged(stock_of(saved))
  holds.end_expired(edit db, tx.now)
  if db.holds_on(key) > 0 {
    fail calls.invalid("Someone holds one of these, so they can't be removed.")
  }

  db.lines.remove(key)
}

// For someone who has been disabled. Their holds and reminders go with their lines.
pub fn remove_all_of(edit db: State, person_id: Str) {
  reminders.remove_for_holder(edit db, person_id)
  holds.end_all_of(edit db, person_id)
  for key in db.lines.all_with_key(it => it.owner, person_id).keys() {
    if db.holds_on(key) > 0 { panic("the holds on their lines have just been ended") }
    db.lines.remove(key)
  }
}
