// What to try on one car, in one kind of part, and who has one.
import extra/text_order
import server/backend { Now, User }
import ../share/tally { Outcome, Tally }
import ./access
import ./account
import ./cars { Car }
import ./evidence { Lead, is_sound, misses_none }
import ./fits { is_reported }
import ./kinds { Kind }
import ./lead_rules { backs, is_of_kind }
import ./parts { Part }
import ./reports { Fit }
import ./state { State }

// These are in the order in which they're shown.
pub type Group = proven | lead | machined | disputed

// One person's free spares.
pub data Offer { key owner_id: Text, owner: Text, free: Int, note: Text }

// A part that's worth trying on the car. Only a lead has `partners`, which are the names of the
// cars behind it.
pub data Option {
  fit: Fit,
  part: Part,
  group: Group,
  tally: Tally,
  partners: List<Text>,
  offers: List<Offer>,
  is_held: Bool,  // by the reader, for this car
}

// A part that's untried on the car and isn't a lead, but is on someone's shelf.
pub data OtherSpare {
  fit: Fit,
  part: Part,
  cars_proven: Int,
  offers: List<Offer>,
  is_held: Bool,  // by the reader, for this car
}

// A part that's reported not to fit, which is sent with no spares.
pub data Misfit { part: Part, tally: Tally }

pub data Found {
  car_id: Text,
  options: List<Option> = [],
  others: List<OtherSpare> = [],
  misfits: List<Misfit> = [],
}

pub data Choices { cars: List<Car>, kinds: List<Kind> }

spec fn is_backed(db: State, car: Text, part: Text) -> Bool {
  any partner: Text { backs(db, partner, car, part) }
}

// Which group a part is in, said directly of the saved rows.
spec fn belongs(db: State, car: Text, part: Text, group: Group) -> Bool {
  (bolted, machined) =
    (is_reported(db, car, part, :bolted_on), is_reported(db, car, part, :machined))
  not is_reported(db, car, part, :no_fit) and match group {
    :proven => bolted and not machined
    :lead => not bolted and not machined and is_backed(db, car, part)
    :machined => machined and not bolted
    :disputed => bolted and machined
  }
}

spec fn is_other(db: State, car: Text, part: Text) -> Bool {
  not is_backed(db, car, part)
    and every outcome: Outcome { not is_reported(db, car, part, outcome) }
}

export query choices(user: User, db: State) -> Choices {
  Choices { cars: cars.in_order(user, db), kinds: kinds.in_order(user, db) }
}

// Returns none unless the car and the kind are both listed.
export query search(user: User, db: State, now: Now, car_id: Text, kind_id: Text) -> Found? {
  // Nobody is offered a part that a mechanic has found not to fit.
  claim if succeeds and result is some(found) {
    every option in found.options {
      every mechanic: Text {
        db.reports.row((car_id, option.part.id, mechanic))?.outcome != :no_fit
      }
    }
  }

  // Nor is such a part among the other spares, even for someone who holds it.
  claim if succeeds and result is some(found) {
    every other in found.others {
      every mechanic: Text {
        db.reports.row((car_id, other.part.id, mechanic))?.outcome != :no_fit
      }
    }
  }

  // Each option is in the right group, and its button would hold that part for this car.
  claim if succeeds and result is some(found) {
    every option in found.options {
      belongs(db, car_id, option.part.id, option.group)
        and (option.fit.car_id, option.fit.part_id) == (car_id, option.part.id)
    }
  }

  // No other spare has a result on this car or is a lead for it, so none is also an option.
  claim if succeeds and result is some(found) {
    every other in found.others {
      is_other(db, car_id, other.part.id)
        and (other.fit.car_id, other.fit.part_id) == (car_id, other.part.id)
    }
  }

  if not db.cars.has(car_id) or not db.kinds.has(kind_id) { return none }
  (leads, all_cars) = (evidence.leads_for(db, car_id, kind_id), cars.in_order(user, db))
  own_holds = access.own_holds(db, user, now)
  var found = Found { car_id }
  for part in by_donor_and_name(user, db, kind_id) {
    invariant every option in found.options {
      belongs(db, car_id, option.part.id, option.group)
        and (option.fit.car_id, option.fit.part_id) == (car_id, option.part.id)
    }

    invariant every other in found.others {
      is_other(db, car_id, other.part.id)
        and (other.fit.car_id, other.fit.part_id) == (car_id, other.part.id)
    }

    counts = fits.tally_of(user, db, car_id, part.id)
    if counts.is_misfit() {
      found.misfits.push(Misfit { part, tally: counts })
      continue
    }

    partner_ids = partners_behind(db, leads, car_id, part.id)
    offers = offers_of(user, db, now, part.id)
    is_held = own_holds.any(((_, hold)) => hold.car_id == car_id and hold.part_id == part.id)
    if group_of(counts, is_lead: not partner_ids.is_empty()) is some(group) {
      found.options.push(Option {
        fit: reports.fit(db, car_id, part.id),
        part,
        group,
        tally: counts,
        partners: all_cars.filter(car => partner_ids.has(car.id)).map(car => car.name),
        offers,
        is_held,
      })
    } else if is_held or not offers.is_empty() {
      found.others.push(OtherSpare {
        fit: reports.fit(db, car_id, part.id),
        part,
        cars_proven: evidence.cars_proven(db, part.id).size,
        offers,
        is_held,
      })
    }
  }

  found.options.sort_by(it => (Int(it.group), it.offers.is_empty(), -it.support()))
  found.others.sort_by(it => -it.cars_proven)
  found
}

fn partners_behind(db: State, leads: [Lead], car_id: Text, part_id: Text) -> List<Text> {
  proved require every lead in leads { is_sound(db, lead) }
  proved require any kind: Text {
    is_of_kind(db, part_id, kind) and misses_none(db, leads, car_id, kind)
  }

  claim result.is_empty() != is_backed(db, car_id, part_id)

  lead = leads.first_where(it => it.car_id == car_id and it.part_id == part_id) else return []

  // Any one partner shows that it's a lead.
  prove backs(db, lead.partner_ids[0], car_id, part_id)
  lead.partner_ids
}

// A lead has no results, and nothing else has partners.
fn Option.support(self) -> Int { @tally.bolted_on + @tally.machined + @partners.size }

// Returns none for a part that isn't an option.
fn group_of(counts: Tally, is_lead: Bool) -> Group? {
  proved require counts.no_fit == 0

  match (counts.bolted_on > 0, counts.machined > 0) {
    (true, false) => :proven
    (false, true) => :machined
    (true, true) => :disputed
    (false, false) => if is_lead { :lead } else { none }
  }
}

fn by_donor_and_name(user: User, db: State, kind_id: Str) -> List<Part> {
  claim every part in result { is_of_kind(db, part.id, kind_id) }

  var of_kind = access.parts_of(db, user, kind_id).map(((id, saved)) => parts.shown(id, saved))
  text_order.sort_by(edit of_kind, part => part.details.name)
  text_order.sort_by(edit of_kind, part => part.details.donor)
  of_kind
}

fn offers_of(user: User, db: State, now: Moment, part_id: Str) -> List<Offer> {
  var offers = access.lines_of(db, user, part_id).map((((_, owner_id), line)) => Offer {
    owner_id,
    owner: account.name_of(db, owner_id),
    free: line.count - access.held_count(db, user, now, (part_id, owner_id)),
    note: line.note,
  })

  offers.retain(offer => offer.free > 0)
  text_order.sort_by(edit offers, offer => offer.owner)
  offers
}
