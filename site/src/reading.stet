// Looking things up in the book. The server decides what's a lead, and this only finds the names
// and the results that explain one.
import ../../share/tally { Tally }
import ../../src/book { Book, Chapter, Entry }
import ../../src/cars { Car }
import ../../src/parts { Part }
import ./open_fit { FitIds }

pub fn tally_on(entry: Entry, car: Car) -> Tally { entry.tallies.get(car.id) else Tally {} }

pub fn is_proven(entry: Entry, car: Car) -> Bool {
  tally_on(entry, car).verdict() == :agreed(:bolted_on)
}

// A partner that has taken the part, and the other parts that it shares with the car.
pub data Reason { partner: Car, shared: List<Part> }

// The first reason is the partner that shares the most.
pub data Lead { car: Car, part: Part, reasons: List<Reason> }

pub fn find_lead(known: Book, car_id: Str, part_id: Str) -> Lead? {
  car = try known.cars.first_where(it => it.id == car_id)
  chapter = try known.chapters.first_where(it => it.entries.any(entry => entry.part.id == part_id))
  entry = try chapter.entries.first_where(it => it.part.id == part_id)
  partner_ids = try entry.leads.get(car_id)
  reasons = known.cars
    .filter(it => partner_ids.has(it.id))
    .map(partner => Reason { partner, shared: shared_parts(chapter, car, partner) })
  Lead { car, part: entry.part, reasons: reasons.sorted_by(reason => -reason.shared.size) }
}

fn shared_parts(chapter: Chapter, car: Car, partner: Car) -> List<Part> {
  chapter.entries.filter(it => is_proven(it, car) and is_proven(it, partner)).map(it => it.part)
}

// The leads for one car, or for all if `only_car` is "". Those with the most partners come first.
pub fn ranked_leads(known: Book, only_car: Str) -> List<FitIds> {
  var ranked = List<(Int, FitIds)>()
  for chapter in known.chapters {
    for entry in chapter.entries {
      for car_id, partner_ids in entry.leads {
        if only_car != "" and only_car != car_id { continue }
        ranked.push((partner_ids.size, FitIds { car_id, part_id: entry.part.id }))
      }
    }
  }

  ranked.sorted_by(((partners, _)) => -partners).map(((_, ids)) => ids)
}
