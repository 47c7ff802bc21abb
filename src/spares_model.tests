// Generated steps are taken both on the server and in a plain model of the rules for spares, holds
// and reminders.
import calls { Seen }
import server/scenarios { TestClient, kill, start, wait }
import ./account { signed_in }
import ./finder
import ./holds
import ./main { play }
import ./my_spares
import ./people { id_of }
import ./reminders
import ./reports { Finding }
import ./spares { Stock }
import ./helpers/answers { answer, is_misfit }
import ./helpers/samples { shop_with_every_group }
import ./helpers/shelves { holding, recording, recounting, removing }
import ./helpers/workshop { Workshop }

with scenarios

// Only Cuca reports during a run. Yoel has results wherever a part has been tried.
table Who | shown: Str {
  yoel    | "Yoel"
  cuca    | "Cuca"
  nena    | "Nena"
}

// Nobody has tried anything on the Dodge.
table Auto  | shown: Str {
  ford      | "Ford"
  chevrolet | "Chevrolet"
  dodge     | "Dodge"
}

// The Toyota is a lead for the Ford. It and the Peugeot are proven on the Chevrolet, and nobody has
// tried the Nissan.
table Donor | shown: Str {
  toyota    | "Toyota"
  peugeot   | "Peugeot"
  nissan    | "Nissan"
}

type Small = Int where 0 <= it <= 3

// A count of 0 removes the line. A `Small` after a person picks one of the latest holds, even one
// that has ended. An edit's Bool says that it changes the name as well as the notes.
type Step =
  | set_count(Who, Donor, Small)
  | hold(Who, Auto, Donor, Who)
  | cancel(Who, Small)
  | hand_over(Who, Small)
  | dismiss(Who, Auto, Donor)
  | report_or_withdraw_misfit(Auto, Donor)
  | edit_car(Auto, Bool)
  | edit_part(Donor, Bool)
  | wait_a_day
  | restart
  | disable_and_enable(Who)

type Steps = List<Step> where it.size <= 16

data Held { id: Text, holder: Who, car: Auto, part: Donor, owner: Who, days_left: Int = 2 }

data Model {
  shop: Workshop,
  cuca: TestClient,
  counts: Map<(Who, Donor), Int> = Map(),
  holds: List<Held> = [],
  ids: List<Text> = [],  // of every hold, from the newest
  reminders: List<(Who, Auto, Donor)> = [],
  cuca_said_no: Set<(Auto, Donor)> = Set(),
}

// Each person stays signed in, since a 21st session would end their first.
fn Model.client(self, who: Who) -> TestClient {
  match who {
    :yoel => @shop.yoel
    :cuca => @cuca
    :nena => @shop.nena
  }
}

fn Model.count(self, owner: Who, part: Donor) -> Int { @counts.get((owner, part)) else 0 }

fn Model.free(self, owner: Who, part: Donor) -> Int {
  @count(owner, part) - @holds.count(it => it.owner == owner and it.part == part)
}

fn Model.offers(self, part: Donor) -> List<(Text, Int)> {
  Who.all.map(who => (Text(who.shown), @free(who, part))).filter(it => it.1 > 0).sorted()
}

fn Model.is_holding(self, who: Who, car: Auto, part: Donor) -> Bool {
  @holds.any(it => (it.holder, it.car, it.part) == (who, car, part))
}

fn Model.is_misfit(self, car: Auto, part: Donor) -> Bool {
  (car is :ford and part is :peugeot) or @cuca_said_no.has((car, part))
}

fn Model.has_result(self, who: Who, car: Auto, part: Donor) -> Bool {
  match who {
    :yoel => (car, part) is (:ford, :peugeot) | (:chevrolet, :peugeot) | (:chevrolet, :toyota)
    :cuca => @cuca_said_no.has((car, part))
    :nena => false
  }
}

// A "wouldn't fit" on the Chevrolet also ends the Toyota's lead.
fn Model.is_option(self, car: Auto, part: Donor) -> Bool {
  car is not :dodge
    and part is not :nissan
    and not @is_misfit(car, part)
    and not @is_misfit(:chevrolet, part)
}

fn Model.cars_proven(self, part: Donor) -> Int {
  Auto.all.count(car => @has_result(:yoel, car, part) and not @is_misfit(car, part))
}

fn Model.set_count(edit self, who: Who, part: Donor, count: Small) {
  was = @count(who, part)
  if was == 0 and count == 0 { return }
  reply = if was == 0 {
    answer(@client(who), recording(@shop, part.shown, Stock { count }))
  } else if count == 0 {
    answer(@client(who), removing(@shop, part.shown, Stock { count: was }))
  } else {
    answer(@client(who), recounting(@shop, part.shown, Stock { count: was }, Stock { count }))
  }

  expect (reply == "ok") == (count >= was - @free(who, part))
  if reply == "ok" { @counts[(who, part)] = count }
}

fn Model.hold(edit self, holder: Who, car: Auto, part: Donor, owner: Who) {
  may = not @is_misfit(car, part) and @free(owner, part) > 0 and not @is_holding(holder, car, part)
  id = @client(holder).send(holding(@shop, car.shown, part.shown, owner.shown)) catch _ {
    expect not may
    return
  }

  expect may
  @holds.push(Held { id, holder, car, part, owner })
  @ids.insert(0, id)
}

fn Model.end_hold(edit self, who: Who, age: Int, is_handover: Bool) {
  id = copy @ids.get(age) else return
  call = if is_handover { Server.holds.hand_over(id) } else { Server.holds.cancel(id) }
  ended = copy @holds.first_where(it => {
    it.id == id and (who == it.owner or (who == it.holder and not is_handover))
  })

  expect (answer(@client(who), call) == "ok") == (ended is not none)
  held = ended else return
  @holds.retain(it => it.id != id)
  if not is_handover { return }
  @counts[(held.owner, held.part)] = @count(held.owner, held.part) - 1
  reminder = (held.holder, held.car, held.part)
  if not @has_result(held.holder, held.car, held.part) and not @reminders.has(reminder) {
    @reminders.push(reminder)
  }
}

fn Model.report_or_withdraw_misfit(edit self, car: Auto, part: Donor) {
  if @cuca_said_no.has((car, part)) {
    seen = Seen.of(Finding { outcome: :no_fit })
    @cuca.send(Server.reports.withdraw(@shop.id(car.shown), @shop.id(part.shown), seen))
    _ = @cuca_said_no.swap_remove((car, part))
  } else {
    @cuca.send(@shop.reporting(car.shown, part.shown, :no_fit))
    @cuca_said_no.add((car, part))
    @reminders.retain(it => it != (Who.cuca, car, part))
  }
}

fn Model.edit_car(edit self, car: Auto, is_renaming: Bool) {
  is_locked = Donor.all.any(part => Who.all.any(who => @has_result(who, car, part)))
    or @holds.any(it => it.car == car)
  editing = @shop.editing_car(car.shown, it => {
    it.notes = "{it.notes}."
    if is_renaming { it.year += 1 }
  })

  expect (answer(@shop.nena, editing) == "ok") == not (is_renaming and is_locked)
  if is_renaming and not is_locked { @reminders.retain(it => it.1 != car) }
}

fn Model.edit_part(edit self, part: Donor, is_renaming: Bool) {
  is_locked =
    Who.all.any(who => @count(who, part) > 0 or Auto.all.any(car => @has_result(who, car, part)))
  editing = @shop.editing_part(part.shown, it => {
    it.notes = "{it.notes}."
    if is_renaming { it.name = "{it.name}x" }
  })

  expect (answer(@shop.nena, editing) == "ok") == not (is_renaming and is_locked)
  if is_renaming and not is_locked { @reminders.retain(it => it.2 != part) }
}

fn Model.disable_and_enable(edit self, who: Who) {
  admin = signed_in("admin")
  for is_disabled in [true, false] {
    admin.send(Server.people.set_disabled(id_of(admin, who.shown), is_disabled))
  }

  match who {
    :yoel => @shop.yoel = signed_in(who.shown)
    :cuca => @cuca = signed_in(who.shown)
    :nena => @shop.nena = signed_in(who.shown)
  }

  @counts.retain((line, _) => line.0 != who)
  @holds.retain(it => it.holder != who and it.owner != who)
  @reminders.retain(it => it.0 != who)
}

fn Model.take_step(edit self, step: Step) {
  match step {
    :set_count(who, part, count) => @set_count(who, part, count)
    :hold(holder, car, part, owner) => @hold(holder, car, part, owner)
    :cancel(who, age) => @end_hold(who, age, false)
    :hand_over(who, age) => @end_hold(who, age, true)
    :dismiss(who, car, part) => {
      @client(who).send(Server.reminders.dismiss(@shop.id(car.shown), @shop.id(part.shown)))
      @reminders.retain(it => it != (who, car, part))
    }
    :report_or_withdraw_misfit(car, part) => @report_or_withdraw_misfit(car, part)
    :edit_car(car, is_renaming) => @edit_car(car, is_renaming)
    :edit_part(part, is_renaming) => @edit_part(part, is_renaming)
    :wait_a_day => {
      wait(24h)
      for edit held in @holds { held.days_left -= 1 }
      @holds.retain(it => it.days_left > 0)
    }
    :restart => {
      kill()
      start([])
    }
    :disable_and_enable(who) => @disable_and_enable(who)
  }
}

fn Model.compare_own_screen(self, who: Who) {
  client = @client(who)
  mine = client.send(Server.my_spares.whole())
  expect mine.lines.map(it => (copy it.part.id, Int(it.stock.count))).sorted()
    == Donor.all
      .map(part => (@shop.id(part.shown), @count(who, part)))
      .filter(it => it.1 > 0)
      .sorted()

  on_lines = @holds.filter(it => it.owner == who)
  expect mine.lines.flat_map(line => line.holds.map(it => copy it.id)).sorted()
    == on_lines.map(it => copy it.id).sorted()
  expect mine.holds.map(it => (copy it.hold.id, it.hold.is_misfit))
    == @holds.filter(it => it.holder == who).map(it => (copy it.id, @is_misfit(it.car, it.part)))

  own_reminders = @reminders.filter(it => it.0 == who)
  expect mine.reminders.map(it => (copy it.car_id, copy it.part_id)).sorted()
    == own_reminders.map(it => (@shop.id(it.1.shown), @shop.id(it.2.shown))).sorted()
  expect client.send(Server.my_spares.waiting()) == on_lines.size + own_reminders.size
}

fn Model.compare_options(self, car: Auto) {
  found =
    @shop.nena.send(Server.finder.search(@shop.id(car.shown), @shop.id("Alternators"))) else never
  for part in Donor.all {
    option = found.options.first_where(it => it.part.details.donor == part.shown)
    expect (option is not none) == @is_option(car, part)
    expect found.misfits.any(it => it.part.details.donor == part.shown) == @is_misfit(car, part)
    offers = (option else continue).offers
    expect offers.map(it => (copy it.owner, it.free)) == @offers(part)
  }
}

fn Model.compare_other_spares(self, who: Who, car: Auto) {
  found =
    @client(who).send(Server.finder.search(@shop.id(car.shown), @shop.id("Alternators"))) else never
  listed = Donor.all.filter(part => {
    not @is_option(car, part)
      and not @is_misfit(car, part)
      and (@is_holding(who, car, part) or not @offers(part).is_empty())
  })

  expect found.others.size == listed.size
  for i, part in listed.sorted_by(it => (-@cars_proven(it), it.shown)) {
    other = found.others[i]
    expect other.part.details.donor == part.shown and other.cars_proven == @cars_proven(part)
    expect other.offers.map(it => (copy it.owner, it.free)) == @offers(part)
    expect other.is_held == @is_holding(who, car, part)
  }
}

// Few generated runs would get as far as a hold, so each begins with a reminder and four holds.
const opening: List<Step> = [
  :set_count(:nena, :nissan, 1),
  :hold(:cuca, :dodge, :nissan, :nena),
  :hand_over(:nena, 0),
  :set_count(:yoel, :toyota, 2),
  :set_count(:cuca, :peugeot, 2),
  :hold(:cuca, :ford, :toyota, :yoel),
  :wait_a_day,
  :hold(:yoel, :chevrolet, :peugeot, :cuca),
  :hold(:cuca, :chevrolet, :toyota, :yoel),
  :set_count(:yoel, :nissan, 1),
  :hold(:nena, :ford, :nissan, :yoel),
]

test "spares, holds and reminders follow the model" (steps: Steps) {
  set_time_limit(5m)
  play(() => {
    (shop, cuca) = shop_with_every_group()
    var model = Model { shop, cuca }
    for step in opening { model.take_step(step) }
    for step in steps {
      model.take_step(step)
      for who in Who.all { model.compare_own_screen(who) }
      for car in Auto.all {
        model.compare_options(car)
        for who in Who.all { model.compare_other_spares(who, car) }
      }
    }
  })
}
