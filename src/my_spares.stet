// One person's spares, and the holds and reminders that concern them.
import extra/text_order
import server/backend { Now, User }
import ./access
import ./account
import ./fits
import ./reports { Fit }
import ./rows { Hold }
import ./spares { NamedPart, Stock }
import ./state { State }

// `is_misfit` says that the part is now reported not to fit the car.
pub data ShownHold {
  key id: Text,
  fit: Fit,
  owner: Text,
  holder: Text,
  ends_at: Moment,
  is_misfit: Bool,
}

pub data OwnLine { part: NamedPart, stock: Stock, holds: List<ShownHold> }

// `note` is the line's, which may say where to collect the spare.
pub data OwnHold { hold: ShownHold, note: Text }

// The holds that end soonest come first.
pub data MySpares { lines: List<OwnLine>, holds: List<OwnHold>, reminders: List<Fit> }

export query whole(user: User, db: State, now: Now) -> MySpares {
  on_lines = access.holds_on_own_lines(db, user, now).map(((id, it)) => shown(user, db, id, it))
  var lines = access.own_lines(db, user).map((((part_id, _), line)) => OwnLine {
    part: spares.named_part(db, part_id),
    stock: spares.stock_of(line),
    holds: on_lines.filter(hold => hold.fit.part_id == part_id),
  })

  // A line with a hold has someone waiting on it, so those come first.
  text_order.sort_by(edit lines, line => line.part.label)
  lines.sort_by(line => line.holds.is_empty())

  holds = access.own_holds(db, user, now).map(((id, hold)) => OwnHold {
    hold: shown(user, db, id, hold),
    note: (db.lines.get(hold.line()) else panic("a line with a hold isn't removed")).note,
  })

  var reminders = access.own_reminders(db, user).map(key => reports.fit(db, key.0, key.1))
  text_order.sort_by(edit reminders, fit => fit.part)
  MySpares { lines, holds, reminders }
}

// The number in the navigation.
export query waiting(user: User, db: State, now: Now) -> Int {
  access.holds_on_own_lines(db, user, now).size + access.own_reminders(db, user).size
}

fn shown(user: User, db: State, id: Str, hold: Hold) -> ShownHold {
  ShownHold {
    id,
    fit: reports.fit(db, hold.car_id, hold.part_id),
    owner: account.name_of(db, hold.owner_id),
    holder: account.name_of(db, hold.holder_id),
    ends_at: hold.ends_at,
    is_misfit: fits.is_misfit(user, db, hold.car_id, hold.part_id),
  }
}
