// Works out the leads. They're never saved, and come afresh from the results each time, so a lead
// has no way to rest on another. lead_rules.stet has the brief's words, which the claims use.
import ./lead_rules {
  are_backers, are_partners, backs, both_took, is_doubted, is_of_kind, is_proven, is_tried,
}
import ./rows { Report, ReportKey }
import ./state { State }

// Pairs of a car and a part. `doubted` has those with any result but "bolted on".
type Evidence { tried: Set<(Text, Text)> = Set(), doubted: Set<(Text, Text)> = Set() }

// `partner_ids` are the car's partners that the part is proven on.
pub data Lead { car_id: Text, part_id: Text, partner_ids: List<Text> }

spec fn Evidence.is_from(self, db: State) -> Bool {
  every car: Text, part: Text {
    @tried.has((car, part)) == is_tried(db, car, part)
      and @proves(car, part) == is_proven(db, car, part)
  }
}

fn Evidence.new(db: State) -> Evidence {
  claim result.is_from(db)

  reports = db.reports.all().to_list()
  doubts = reports.filter(((_, report)) => report.outcome != :bolted_on)
  found = Evidence { tried: pairs_in(reports), doubted: pairs_in(doubts) }
  prove every car: Text, part: Text { found.tried.has((car, part)) == is_tried(db, car, part) }
  prove every car: Text, part: Text { found.doubted.has((car, part)) == is_doubted(db, car, part) }
  found
}

fn pairs_in(reports: [(ReportKey, Report)]) -> Set<(Text, Text)> {
  claim every car: Text, part: Text {
    result.has((car, part)) == any (key, _) in reports { key.0 == car and key.1 == part }
  }

  Set.of(reports.map(((key, _)) => (key.0, key.1)))
}

fn Evidence.proves(self, car: Text, part: Text) -> Bool {
  @tried.has((car, part)) and not @doubted.has((car, part))
}

// The cars that have taken two or more of the same parts of this kind as `car`.
fn Evidence.partners(self, db: State, car: Text, kind: Text) -> List<Text> {
  proved require @is_from(db)
  claim result.all_distinct(id => id)
  claim every other: Text {
    result.has(other) == (db.cars.has(other) and are_partners(db, car, other, kind))
  }

  own = parts_of(db, kind).filter(part => @proves(car, part))
  cars = db.cars.all().keys()
  var partners = List<Text>()
  for done, other in cars {
    invariant every it: Text {
      partners.has(it) == (cars[..done].has(it) and are_partners(db, car, it, kind))
    }

    shared = own.filter(part => @proves(other, part))
    prove every part: Text { shared.has(part) == both_took(db, car, other, part, kind) }
    prove every part in shared {
      db.parts.contents().has(part) and both_took(db, car, other, part, kind)
    }

    is_partner = other != car and has_two(shared)
    prove is_partner == are_partners(db, car, other, kind)
    if is_partner { partners.push(other) }
  }

  partners
}

fn parts_of(db: State, kind: Text) -> List<Text> {
  claim every part: Text { result.has(part) == is_of_kind(db, part, kind) }

  db.parts.all_with_key(it => it.kind, kind).keys()
}

fn has_two(parts: [Text]) -> Bool {
  claim result == any first in parts {
    any second in parts { first != second }
  }

  parts.first() is some(first) and parts.any(part => part != first)
}

// One car's leads in one kind.
fn Evidence.leads(self, db: State, car: Text, kind: Text) -> List<Lead> {
  proved require @is_from(db)
  claim every lead in result { is_sound(db, lead) }
  claim misses_none(db, result, car, kind)

  partners = @partners(db, car, kind)
  candidates = parts_of(db, kind)
  var leads = List<Lead>()
  for done, part in candidates {
    invariant every lead in leads { is_sound(db, lead) }
    invariant every earlier in candidates[..done] {
      every partner: Text {
        if backs(db, partner, car, earlier) { has_lead(leads, car, earlier) }
      }
    }

    if @tried.has((car, part)) { continue }
    partner_ids = partners.filter(partner => @proves(partner, part))
    prove every partner: Text { partner_ids.has(partner) == backs(db, partner, car, part) }
    if not partner_ids.is_empty() { leads.push(Lead { car_id: car, part_id: part, partner_ids }) }
  }

  leads
}

pub spec fn is_sound(db: State, lead: Lead) -> Bool {
  lead.partner_ids.size > 0 and are_backers(db, lead.partner_ids, lead.car_id, lead.part_id)
}

spec fn has_lead(leads: [Lead], car: Text, part: Text) -> Bool {
  any lead in leads { lead.car_id == car and lead.part_id == part }
}

pub spec fn misses_none(db: State, leads: [Lead], car: Text, kind: Text) -> Bool {
  every part: Text, partner: Text {
    if is_of_kind(db, part, kind) and backs(db, partner, car, part) { has_lead(leads, car, part) }
  }
}

pub fn leads_for(db: State, car: Text, kind: Text) -> List<Lead> {
  claim every lead in result { is_sound(db, lead) }
  claim misses_none(db, result, car, kind)

  Evidence(db).leads(db, car, kind)
}

// The cars that a part is proven on. It reads just that part's results.
pub fn cars_proven(db: State, part: Text) -> Set<Text> {
  claim every car: Text { result.has(car) == is_proven(db, car, part) }

  keys = db.reports.all_with_key(it => it.part, part).keys()
  doubts = keys.filter(key => db.reports.get(key)?.outcome != :bolted_on)
  (tried, doubted) = (cars_in(keys), cars_in(doubts))
  prove every key: ReportKey {
    keys.has(key) == (db.reports.row(key) is not none and key.1 == part)
  }

  prove every car: Text { tried.has(car) == is_tried(db, car, part) }
  prove every car: Text { doubted.has(car) == is_doubted(db, car, part) }
  tried.difference(doubted)
}

fn cars_in(keys: [ReportKey]) -> Set<Text> {
  claim every car: Text {
    result.has(car) == any key in keys { key.0 == car }
  }

  Set.of(keys.map(key => key.0))
}

pub fn all_leads(db: State) -> List<Lead> {
  // Each lead follows the rule and names all its partners, and none that the rule gives is left
  // out.
  claim every lead in result { is_sound(db, lead) }
  claim every car: Text, kind: Text {
    if db.cars.has(car) and db.kinds.has(kind) { misses_none(db, result, car, kind) }
  }

  // Nobody is sent to try a part that a mechanic has found not to fit.
  claim every lead in result {
    every mechanic: Text {
      db.reports.row((lead.car_id, lead.part_id, mechanic))?.outcome != :no_fit
    }
  }

  (found, cars, kinds) = (Evidence(db), db.cars.all().keys(), db.kinds.all().keys())
  var leads = List<Lead>()
  for cars_done, car in cars {
    invariant every lead in leads { is_sound(db, lead) }
    invariant every earlier in cars[..cars_done] {
      every it in kinds { misses_none(db, leads, earlier, it) }
    }

    for kinds_done, kind in kinds {
      invariant every earlier in cars[..cars_done] {
        every it in kinds { misses_none(db, leads, earlier, it) }
      }

      invariant every earlier in kinds[..kinds_done] { misses_none(db, leads, car, earlier) }

      leads.append(found.leads(db, car, kind))
    }
  }

  prove every lead in leads {
    every mechanic: Text {
      db.reports.row((lead.car_id, lead.part_id, mechanic)) is none
    }
  } by {
    lead_rules.lead_has_no_result(db, lead.partner_ids, lead.car_id, lead.part_id)
  }

  leads
}
