// These tests break each rule in `State.rules` on purpose. The mutations never do, so nothing else
// would notice if a rule were weakened or removed.

const chevy = Car { year: 1957, model: "Chevrolet Bel Air", paint: :cherry, notes: "" }
const ford = Car { year: 1956, model: "Ford Fairlane", paint: :lime, notes: "" }
const pump = Part { kind_id: "pumps", donor: "Lada 2107", name: "Water pump", notes: "" }
const no_fit = Report { outcome: :no_fit, note: "", at: Moment.epoch() }
const bolted_on = Report { ..no_fit, outcome: :bolted_on }

// Yoel, who used to go by Yoyo, has reported that the pump doesn't fit the Chevrolet. Cuca has
// 99 spare belts and two fans, and Omar holds one of them for the Dodge. He has been
// handed a belt for the Chevrolet.
fn sample_state() -> State {
  var sample = State {}
  sample.names.insert("dani", "Dani")
  sample.names.insert("yoel", "Yoel")
  sample.reserved_names.insert(("yoel", "Yoyo"), ())
  sample.cars.insert("chevy", chevy)
  sample.kinds.insert("pumps", Kind { name: "Water pumps" })
  sample.parts.insert("pump", pump)
  sample.reports.insert(("chevy", "pump", "yoel"), no_fit)
  sample.names.insert("cuca", "Cuca")
  sample.parts.insert("fan", fan)
  sample.lines.insert(("fan", "cuca"), two_fans)
  sample.parts.insert("belt", Part { ..pump, name: "Belt" })
  sample.lines.insert(("belt", "cuca"), Line { count: 99, note: "" })
  sample.names.insert("omar", "Omar")
  sample.cars.insert("dodge", Car { ..ford, model: "Dodge" })
  sample.holds.insert("omar's", fan_for("omar"))
  sample.reminders.insert(("chevy", "belt", "omar"), ())
  sample
}

// Returns whether the rules let `user_id` make this edit to the sample.
fn is_allowed(user_id: Str, role: Role, make_edit: fn(edit State)) -> Bool {
  before = sample_state()
  var after = copy before, tx = saved_state.fake_tx(user_id, Moment.epoch(), role.rank())
  make_edit(edit after)
  saved_state.run_rules(before, after, edit tx)
  tx.broken_rule is none
}

fn rename_yoel(edit db: State, name: UserName) {
  db.names.put("yoel", name)
  db.reserved_names.put(("yoel", "Yoel"), ())
}

// ## People

test "only a senior mechanic can name someone else" {
  id = each("raul", "dani")
  expect is_allowed(id, :mechanic, db => db.names.put(id, "Raúl"))
  expect not is_allowed("yoel", :mechanic, db => db.names.put(id, "Raúl"))
  expect is_allowed("nena", :senior, db => db.names.put(id, "Raúl"))
}

test "a name with results is changed only by its owner, and isn't removed" {
  (user, role) = (each("yoel", "nena", ""), each(Role.mechanic, Role.senior, Role.admin))
  expect is_allowed(user, role, db => rename_yoel(edit db, "Raúl")) == (user == "yoel")
  expect not is_allowed(user, role, db => db.names.remove("yoel"))
  expect is_allowed(user, role, db => db.names.remove("dani")) == (role != :mechanic)
}

test "nobody gets a name that could pass for another's" {
  name = each("Dani", "DANÍ ", "Danl", "Dani\u{200b}", "D\u{430}ni")
  expect not is_allowed("nena", :admin, db => db.names.put("nena", name))
  expect is_allowed("nena", :admin, db => db.names.put("nena", "Dania"))
  expect is_allowed("dani", :mechanic, db => db.names.put("dani", "DANI"))
}

test "a name that's given up with results is reserved" {
  expect not is_allowed("yoel", :mechanic, db => db.names.put("yoel", "Raúl"))
  expect is_allowed("dani", :mechanic, db => db.names.put("dani", "Raúl"))
}

test "a name stays reserved until its owner takes it back" {
  expect not is_allowed(
    each("yoel", "nena"),
    :admin,
    db => db.reserved_names.remove(("yoel", "Yoyo")),
  )
  expect is_allowed("yoel", :mechanic, db => {
    rename_yoel(edit db, "Yoyo")
    db.reserved_names.remove(("yoel", "Yoyo"))
  })
}

test "nobody gets a name like one that another has reserved" {
  (id, name) = (each("dani", "raul"), each("Yoyo", "Y0-YÓ"))
  expect not is_allowed(id, :admin, db => db.names.put(id, name))
  expect is_allowed("yoel", :mechanic, db => rename_yoel(edit db, name))
}

test "an invitation is sent or accepted only while its sender may send it" {
  (role, offered) =
    (each(Role.mechanic, Role.senior, Role.admin), each(Role.mechanic, Role.senior, Role.admin))
  is_disabled = each(false, true)
  var tx = saved_state.fake_tx("", Moment.epoch())
  (sender_id, invited_id) =
    (add_member(edit tx, "raul", role), add_member(edit tx, "omar", offered))
  if is_disabled {
    members.disable(edit tx, sender_id, members.allowed_by_app(), database)
  }

  var before = State {}
  is_accepting = each(false, true)
  if is_accepting {
    before.invitations.insert(invited_id, OpenInvitation { sender_id })
  }

  var after = copy before
  if is_accepting {
    after.invitations.remove(invited_id)
  } else {
    after.invitations.insert(invited_id, OpenInvitation { sender_id })
  }

  saved_state.run_rules(before, after, edit tx)
  has_rank = role is :admin or (role is :senior and offered is :mechanic)
  expect (tx.broken_rule is none) == (has_rank and not is_disabled)
}

test "nobody is made the sender of over 100 invitations" {
  count = each(100, 101)
  is_accepted = is_allowed("nena", :senior, db => {
    for n in 0..count {
      db.invitations.put("guest-{n}", OpenInvitation { sender_id: "nena" })
    }
  })

  expect is_accepted == (count == 100)
}

fn add_member(edit tx: Tx, name: Str, role: Role) -> Text {
  member = members.add_account(edit tx, name, members.no_password(), database)
  members.set_role(edit tx, member.id, role.rank(), members.allowed_by_app(), database)
  member.id
}

// ## The lists

test "only a senior mechanic can change the lists" {
  role = each(Role.mechanic, Role.senior, Role.admin)
  may = role != :mechanic
  expect is_allowed("nena", role, db => db.cars.put("ford", ford)) == may
  expect is_allowed("nena", role, db => db.cars.put("chevy", Car { ..chevy, notes: "V8" })) == may
  expect is_allowed("nena", role, db => db.kinds.put("pumps", Kind { name: "Pumps" })) == may
  expect is_allowed("nena", role, db => db.parts.put("pump", Part { ..pump, notes: "Iron" })) == may
}

test "no car, kind or part gets the same name as another" {
  (gap, is_other) = each((" ", false), ("-", false), (" x ", true))
  car = Car { ..chevy, model: "Chevrolet Bel{gap}Air" }
  (kind, part) = (Kind { name: "Water{gap}pumps" }, Part { ..pump, donor: "Lada{gap}2107" })
  expect is_allowed("nena", :senior, db => db.cars.put("new", car)) == is_other
  expect is_allowed("nena", :senior, db => db.kinds.put("new", kind)) == is_other
  expect is_allowed("nena", :senior, db => db.parts.put("new", part)) == is_other
}

test "every part is of a listed kind" {
  expect not is_allowed("nena", :senior, db => db.kinds.remove("pumps"))
  expect not is_allowed("nena", :senior, db => db.parts.put("pump", Part { ..pump, kind_id: "?" }))
}

test "a car with results isn't renamed or removed" {
  renamed = each(Car { ..chevy, year: 1955 }, Car { ..chevy, model: "Chevrolet 210" })
  expect not is_allowed("nena", :admin, db => db.cars.put("chevy", renamed))
  expect not is_allowed("nena", :admin, db => db.cars.remove("chevy"))
}

test "a part with results isn't renamed or removed" {
  renamed = each(Part { ..pump, donor: "Volga" }, Part { ..pump, name: "Fuel pump" })
  expect not is_allowed("nena", :admin, db => db.parts.put("pump", renamed))
  expect not is_allowed("nena", :admin, db => db.parts.remove("pump"))
}

// ## Results

test "nobody can touch another mechanic's result" {
  (user, role) = (each("yoel", "nena", ""), each(Role.mechanic, Role.senior, Role.admin))
  is_author = user == "yoel"
  expect is_allowed(user, role, db => db.reports.put(("chevy", "pump", "yoel"), bolted_on))
    == is_author
  expect is_allowed(user, role, db => db.reports.remove(("chevy", "pump", "yoel"))) == is_author
  expect not is_allowed(user, role, db => db.reports.put(("chevy", "pump", "dani"), bolted_on))
}

test "a result names a listed car and a listed part" {
  expect is_allowed("dani", :mechanic, db => db.reports.put(("chevy", "pump", "dani"), bolted_on))
  expect not is_allowed("dani", :mechanic, db => db.reports.put(("?", "pump", "dani"), bolted_on))
  expect not is_allowed("dani", :mechanic, db => db.reports.put(("chevy", "?", "dani"), bolted_on))
}

test "a result's mechanic has a name" {
  id = each("raul", "")
  expect not is_allowed(id, :admin, db => db.reports.put(("chevy", "pump", id), bolted_on))
}

// ## Spares

const two_fans = Line { count: 2, note: "" }
const fan = Part { ..pump, name: "Fan" }

test "only its owner can add, change or remove a line" {
  (user, role) = (each("cuca", "nena", ""), each(Role.mechanic, Role.senior, Role.admin))
  is_owner = user == "cuca"
  expect is_allowed(user, role, db => db.lines.put(("pump", "cuca"), two_fans)) == is_owner
  expect is_allowed(user, role, db => db.lines.put(("fan", "cuca"), Line { count: 3, note: "" }))
    == is_owner
  expect is_allowed(user, role, db => db.lines.remove(("belt", "cuca"))) == is_owner
}

test "a line names a listed part, which isn't then renamed or removed" {
  expect not is_allowed("cuca", :mechanic, db => db.lines.put(("?", "cuca"), two_fans))
  expect not is_allowed("nena", :admin, db => db.parts.put("fan", Part { ..fan, donor: "Volga" }))
  expect not is_allowed("nena", :admin, db => db.parts.remove("fan"))
}

test "a name that's given up with spares or a hold is reserved" {
  id = each("cuca", "omar")
  expect not is_allowed(id, :mechanic, db => db.names.put(id, "Raúl"))
}

test "spares and holds never change a result or a lead" {
  expect not is_allowed("dani", :mechanic, db => {
    db.holds.put("new", fan_for("dani"))
    db.reports.put(("dodge", "fan", "dani"), bolted_on)
  })

  expect not is_allowed("yoel", :mechanic, db => {
    db.lines.put(("pump", "yoel"), two_fans)
    db.reports.put(("chevy", "pump", "yoel"), bolted_on)
  })
}

// ## Holds

fn fan_for(holder_id: Str) -> Hold {
  Hold {
    part_id: "fan",
    owner_id: "cuca",
    car_id: "dodge",
    holder_id,
    ends_at: Moment.epoch() + 48h,
  }
}

test "a hold is made by its holder for 48 hours, and isn't edited" {
  hold = fan_for("dani")
  expect is_allowed("dani", :mechanic, db => db.holds.put("new", hold))
  expect not is_allowed("cuca", :admin, db => db.holds.put("new", hold))
  expect not is_allowed("dani", :admin, db => db.holds.put("omar's", hold))
  longer = Hold { ..hold, ends_at: hold.ends_at + 1s }
  expect not is_allowed("dani", :mechanic, db => db.holds.put("new", longer))
}

test "no part is newly held for a car that it's reported not to fit" {
  car_id = each("chevy", "dodge")
  is_accepted = is_allowed("cuca", :mechanic, db => {
    db.lines.put(("pump", "cuca"), two_fans)
    db.holds.put("new", Hold { ..fan_for("cuca"), part_id: "pump", car_id })
  })

  expect is_accepted == (car_id == "dodge")
}

test "nobody has over ten holds, or two for one car and part" {
  expect not is_allowed("omar", :mechanic, db => db.holds.put("new", fan_for("omar")))
  further = each(9, 10)
  is_accepted = is_allowed("omar", :mechanic, db => {
    for n in 0..further {
      db.holds.put("{n}", Hold { ..fan_for("omar"), part_id: "belt", car_id: "car-{n}" })
    }
  })

  expect is_accepted == (further == 9)
}

test "only its two people can end a running hold" {
  user = each("omar", "cuca", "nena", "")
  expect is_allowed(user, :admin, db => db.holds.remove("omar's"))
    == (user == "omar" or user == "cuca")
}

test "no line has more holds than spares" {
  expect not is_allowed("cuca", :mechanic, db => db.lines.remove(("fan", "cuca")))
  expect not is_allowed("dani", :mechanic, db => db.holds.put("new", Hold {
    ..fan_for("dani"),
    owner_id: "?",
  }))

  count = each(1, 2)
  is_accepted = is_allowed("cuca", :mechanic, db => {
    db.lines.put(("fan", "cuca"), Line { count, note: "" })
    db.holds.put("new", fan_for("cuca"))
  })

  expect is_accepted == (count == 2)
}

test "a car with a hold isn't renamed or removed" {
  expect not is_allowed("nena", :admin, db => db.cars.put("dodge", Car { ..ford, model: "DeSoto" }))
  expect not is_allowed("nena", :admin, db => db.cars.remove("dodge"))
}

// ## Reminders

test "nobody is reminded of a result that they've given" {
  id = each("yoel", "dani")
  expect is_allowed("cuca", :mechanic, db => db.reminders.put(("chevy", "pump", id), ()))
    == (id == "dani")
  expect not is_allowed("omar", :mechanic, db => db.reports.put(("chevy", "belt", "omar"), no_fit))
}

type ListChange =
  | new_paint_and_notes
  | new_year
  | model_in_capitals
  | car_removed
  | new_donor
  | new_part_name
  | part_removed

test "no reminder outlasts the name of its car or its part" {
  var before = State {}
  before.cars.insert("ford", ford)
  before.kinds.insert("pumps", Kind { name: "Water pumps" })
  before.parts.insert("pump", pump)
  before.reminders.insert(("ford", "pump", "omar"), ())

  var after = copy before, tx = saved_state.fake_tx("nena", Moment.epoch(), Role.senior.rank())
  (change, is_ended) = (each(ListChange.all), each(false, true))
  match change {
    :new_paint_and_notes => after.cars.put("ford", Car { ..ford, paint: :cream, notes: "V8" })
    :new_year => after.cars.put("ford", Car { ..ford, year: 1955 })
    :model_in_capitals => after.cars.put("ford", Car { ..ford, model: "FORD Fairlane" })
    :car_removed => after.cars.remove("ford")
    :new_donor => after.parts.put("pump", Part { ..pump, donor: "Moskvich" })
    :new_part_name => after.parts.put("pump", Part { ..pump, name: "Fuel pump" })
    :part_removed => after.parts.remove("pump")
  }

  if is_ended { after.reminders.remove(("ford", "pump", "omar")) }
  saved_state.run_rules(before, after, edit tx)
  expect (tx.broken_rule is none) == (is_ended or change is :new_paint_and_notes)
}
