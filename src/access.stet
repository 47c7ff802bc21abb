// Who may see and do what. Everyone who is signed in may read every row but holds and reminders, so
// a function that only reads takes a User as its proof of that. The exports that change the lists
// take `Staff`.
import calls
import server/backend { Tx, User }
import ./rows { Car, Hold, Kind, Line, LineKey, Part, Report, ReportKey }
import ./state { State }

pub fn cars(db: State, _user: User) -> List<(Text, Car)> { db.cars.all().to_list() }
pub fn kinds(db: State, _user: User) -> List<(Text, Kind)> { db.kinds.all().to_list() }
pub fn parts(db: State, _user: User) -> List<(Text, Part)> { db.parts.all().to_list() }

pub fn parts_of(db: State, _user: User, kind_id: Str) -> List<(Text, Part)> {
  claim every (id, _) in result { db.parts.row(id)?.kind_id == kind_id }

  db.parts.all_with_key(it => it.kind, kind_id).to_list()
}

pub fn car(db: State, id: Str) -> Car {
  db.cars.get(id) else fail calls.not_found("That car is no longer listed.")
}

pub fn kind(db: State, id: Str) -> Kind {
  db.kinds.get(id) else fail calls.not_found("That kind of part is no longer listed.")
}

pub fn part(db: State, id: Str) -> Part {
  db.parts.get(id) else fail calls.not_found("That part is no longer listed.")
}

pub fn reports(db: State, _user: User) -> List<(ReportKey, Report)> { db.reports.all().to_list() }

pub fn reports_on(db: State, _user: User, car_id: Str, part_id: Str) -> List<(ReportKey, Report)> {
  claim result.all_distinct(((key, _)) => key.2)
  claim every (key, report) in result { db.reports.row((car_id, part_id, key.2)) == report }
  claim every mechanic: Text {
    if db.reports.row((car_id, part_id, mechanic)) is not none {
      any (key, _) in result { key.2 == mechanic }
    }
  }

  db.reports.all().under((car_id, part_id)).to_list()
}

// Where the caller's own result is kept. It's the only one that they may change.
pub fn own_key(tx: Tx, car_id: Str, part_id: Str) -> ReportKey { (car_id, part_id, tx.user_id) }

pub fn own_report(db: State, tx: Tx, car_id: Str, part_id: Str) -> (ReportKey, Report) {
  key = own_key(tx, car_id, part_id)
  report =
    db.reports.get(key) else fail calls.not_found("You have no result for this part on this car.")
  (key, report)
}

pub fn lines(db: State, _user: User) -> List<(LineKey, Line)> { db.lines.all().to_list() }

pub fn lines_of(db: State, _user: User, part_id: Str) -> List<(LineKey, Line)> {
  db.lines.all().under(part_id).to_list()
}

pub fn own_lines(db: State, user: User) -> List<(LineKey, Line)> {
  db.lines.all_with_key(it => it.owner, user.id).to_list()
}

// Where the caller's own line is kept. It's the only one that they may change.
pub fn own_line_key(tx: Tx, part_id: Str) -> LineKey { (part_id, tx.user_id) }

pub fn own_line(db: State, tx: Tx, part_id: Str) -> (LineKey, Line) {
  key = own_line_key(tx, part_id)
  (key, db.lines.get(key) else fail calls.not_found("You have no spares of this part."))
}

// How many of a line's spares are held. Everyone may know that, but not by whom.
pub fn held_count(db: State, _user: User, now: Moment, line: LineKey) -> Int {
  db.holds.all_with_key(it => it.line, line).values().count(hold => hold.is_running(now))
}

pub fn own_holds(db: State, user: User, now: Moment) -> List<(Text, Hold)> {
  running(db.holds.all_with_key(it => it.holder, user.id).to_list(), now)
}

pub fn holds_on_own_lines(db: State, user: User, now: Moment) -> List<(Text, Hold)> {
  running(db.holds.all_with_key(it => it.owner, user.id).to_list(), now)
}

fn running(holds: [(Text, Hold)], now: Moment) -> List<(Text, Hold)> {
  holds.filter(((_, it)) => it.is_running(now)).sorted_by(((_, it)) => it.ends_at)
}

// A running hold, for its holder or the spare's owner. Anyone else is told that it has ended.
pub fn hold(db: State, tx: Tx, id: Str) -> Hold {
  if db.holds.get(id) is some(found)
      and found.is_running(tx.now)
      and (found.holder_id == tx.user_id or found.owner_id == tx.user_id) {
    return found
  }

  fail calls.not_found("That hold has ended.")
}

pub fn hold_to_hand_over(db: State, tx: Tx, id: Str) -> Hold {
  found = hold(db, tx, id)
  if found.owner_id != tx.user_id {
    fail calls.forbidden("Only its owner can hand a spare over.")
  }

  found
}

pub fn own_reminders(db: State, user: User) -> List<ReportKey> {
  db.reminders.all_with_key(it => it.holder, user.id).keys()
}
