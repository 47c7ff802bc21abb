// The brief's rule for leads, said directly of the saved rows. None of this is ever run. The code
// in evidence.stet is proved to agree with it, so keep the two apart.
import ./state { State }

pub spec fn is_tried(db: State, car: Text, part: Text) -> Bool {
  any (key, _) in db.reports.entries() { key.0 == car and key.1 == part }
}

pub spec fn is_doubted(db: State, car: Text, part: Text) -> Bool {
  any (key, report) in db.reports.entries() {
    key.0 == car and key.1 == part and report.outcome != :bolted_on
  }
}

// An undisputed bolt-on fit.
pub spec fn is_proven(db: State, car: Text, part: Text) -> Bool {
  is_tried(db, car, part) and not is_doubted(db, car, part)
}

pub spec fn is_of_kind(db: State, part: Text, kind: Text) -> Bool {
  db.parts.row(part)?.kind_id == kind
}

pub spec fn both_took(db: State, car: Text, other: Text, part: Text, kind: Text) -> Bool {
  is_of_kind(db, part, kind) and is_proven(db, car, part) and is_proven(db, other, part)
}

// Two car models have taken the same two parts of a kind.
pub spec fn are_partners(db: State, car: Text, other: Text, kind: Text) -> Bool {
  car != other and any first, _ in db.parts.contents() {
    any second, _ in db.parts.contents() {
      first != second
        and both_took(db, car, other, first, kind)
        and both_took(db, car, other, second, kind)
    }
  }
}

// Whether `partner` makes `part` a lead for `car`.
pub spec fn backs(db: State, partner: Text, car: Text, part: Text) -> Bool {
  db.cars.has(partner)
    and db.parts.row(part) is some(listed)
    and are_partners(db, car, partner, listed.kind_id)
    and is_proven(db, partner, part)
    and not is_tried(db, car, part)
}

// Every partner that's behind a lead, once each. The leads are ranked by how many there are.
pub spec fn are_backers(db: State, partners: [Text], car: Text, part: Text) -> Bool {
  partners.all_distinct(id => id)
    and every partner: Text { partners.has(partner) == backs(db, partner, car, part) }
}

pub proof fn lead_has_no_result(db: State, partners: [Text], car: Text, part: Text) {
  require partners.size > 0 and are_backers(db, partners, car, part)
  claim every mechanic: Text { db.reports.row((car, part, mechanic)) is none }

  // Any one partner will do, since a partner only backs a part that's untried on the car.
  prove backs(db, partners[0], car, part)
}
