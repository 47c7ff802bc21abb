// The rows that the server saves. A form shows the message that follows each `where`.
//
// No index of names is unique, since earlier releases saved pairs that now count as the same, and
// the store wouldn't open on those rows. `State.rules` stops any more.
import unicode
import server/store
import ../share/spelling { name_key }
import ../share/tally { Outcome }
import ./person_names

pub type UserName = Text
  where not it.is_blank() and it.char_count() <= 100, "Enter a name of up to 100 characters."

pub type Name = Text
  where not unicode.trim(it).is_empty() and it.char_count() <= 60,
    "Enter a name of up to 60 characters."

pub type Notes = Text where it.char_count() <= 1_000, "Keep the notes to 1,000 characters."

// ## People

pub data NameIndexes { look: store.Index<Text> }

pub NameIndexes is store.Indexes<Text, UserName> {
  fn add_keys(edit self, _id: Text, name: UserName) { @look.add(person_names.look(name)) }
}

// A person's id, and a name that they gave up while they had results, spares or holds. Two people
// who shared a name in an earlier release can both come to reserve it.
pub type Reservation = (Text, Text)

pub data ReservationIndexes { look: store.Index<Text> }

pub ReservationIndexes is store.Indexes<Reservation, ()> {
  fn add_keys(edit self, reservation: Reservation, _row: ()) {
    @look.add(person_names.look(reservation.1))
  }
}

// An invitation that hasn't been accepted. Its sender is whoever last sent it or changed its role.
pub data OpenInvitation { sender_id: Text }

// Disabling someone withdraws all of theirs in one request, so they can't be left to pile up.
pub const max_open_invitations = 100

pub data InvitationIndexes { sender: store.Index<Text> }

pub InvitationIndexes is store.Indexes<Text, OpenInvitation> {
  fn add_keys(edit self, _id: Text, invitation: OpenInvitation) {
    @sender.add(invitation.sender_id)
  }
}

// ## Cars

pub type Year = Int where 1886 <= it <= 2100, "Enter the whole year, such as 1955."

// A car is drawn in this color, which makes it easy to find in the grid.
pub type Paint = turquoise | flamingo | cherry | mango | lime | cobalt | violet | cream

pub data Car { year: Year, model: Name, paint: Paint, notes: Notes }

pub fn Car.name(self) -> Text { "{@year} {@model}" }

pub data CarIndexes { name: store.Index<Text> }

pub CarIndexes is store.Indexes<Text, Car> {
  fn add_keys(edit self, _id: Text, car: Car) { @name.add(name_key(car.name())) }
}

// ## Parts

// A family of parts that do the same job, such as water pumps. Leads never cross from one to
// another.
pub data Kind { name: Name }

pub data KindIndexes { name: store.Index<Text> }

pub KindIndexes is store.Indexes<Text, Kind> {
  fn add_keys(edit self, _id: Text, kind: Kind) { @name.add(name_key(kind.name)) }
}

// `donor` is the vehicle that the part comes from.
pub data Part { kind_id: Text, donor: Name, name: Name, notes: Notes }

pub fn Part.label(self) -> Text { "{@donor} · {@name}" }

pub fn Part.name_keys(self) -> (Text, Text) { (name_key(@donor), name_key(@name)) }

pub data PartIndexes { kind: store.Index<Text>, name: store.Index<(Text, Text)> }

pub PartIndexes is store.Indexes<Text, Part> {
  fn add_keys(edit self, _id: Text, part: Part) {
    @kind.add(part.kind_id)
    @name.add(part.name_keys())
  }
}

// ## Results

// The ids of the car, the part and the mechanic. Each mechanic has a row of their own, so saving
// one person's result can't replace another's.
pub type ReportKey = (Text, Text, Text)

// `at` is when it was last changed.
pub data Report { outcome: Outcome, note: Notes, at: Moment }

pub data ReportIndexes { part: store.Index<Text>, mechanic: store.Index<Text> }

pub ReportIndexes is store.Indexes<ReportKey, Report> {
  fn add_keys(edit self, key: ReportKey, _report: Report) {
    @part.add(key.1)
    @mechanic.add(key.2)
  }
}

// ## Spares

pub type SpareCount = Int where 1 <= it <= 99, "Enter a number from 1 to 99."
pub type SpareNote = Text where it.char_count() <= 200, "Keep the note to 200 characters."

// The ids of the part and its owner, so each person has one line for a part.
pub type LineKey = (Text, Text)

pub data Line { count: SpareCount, note: SpareNote }

pub data LineIndexes { owner: store.Index<Text> }

pub LineIndexes is store.Indexes<LineKey, Line> {
  fn add_keys(edit self, key: LineKey, _line: Line) { @owner.add(key.1) }
}

// One spare that's kept for a car. A hold has an id of its own, so that a late request about it
// can't reach a newer one between the same people.
pub data Hold { part_id: Text, owner_id: Text, car_id: Text, holder_id: Text, ends_at: Moment }

pub fn Hold.line(self) -> LineKey { (@part_id, @owner_id) }

// Where its holder's result would be.
pub fn Hold.result_key(self) -> ReportKey { (@car_id, @part_id, @holder_id) }

// Its row may still be there for a moment after it has run out.
pub fn Hold.is_running(self, now: Moment) -> Bool { now < @ends_at }

pub data HoldIndexes {
  line: store.Index<LineKey>,
  owner: store.Index<Text>,
  car: store.Index<Text>,
  holder: store.Index<Text>,
  result_key: store.Index<ReportKey>,
  ends: store.Due,
}

pub HoldIndexes is store.Indexes<Text, Hold> {
  fn add_keys(edit self, _id: Text, hold: Hold) {
    @line.add(hold.line())
    @owner.add(hold.owner_id)
    @car.add(hold.car_id)
    @holder.add(hold.holder_id)
    @result_key.add(hold.result_key())
    @ends.add(hold.ends_at)
  }
}

// A reminder has the key of the result that it asks for.
pub data ReminderIndexes { part: store.Index<Text>, holder: store.Index<Text> }

pub ReminderIndexes is store.Indexes<ReportKey, ()> {
  fn add_keys(edit self, key: ReportKey, _row: ()) {
    @part.add(key.1)
    @holder.add(key.2)
  }
}
