// Why a part is worth trying on a car, as a drawing and in words.
import locale
import ../../src/cars { Car }
import ./car_picture { CarPicture }
import ./marks { PartName }
import ./reading { Lead, Reason }
import ./wires { Slot, Wire, Wires }
import ./words { say }

const most_shared_drawn = 3

pub view LeadReason(lead: Lead) {
  best = lead.reasons.first() else return
  others = lead.reasons[1..].map(reason => reason.partner.name)

  <figure>
    <Drawing lead={lead} reason={best}/>
    <figcaption>
      {say(:lead_reason(best.partner.name, best.shared.size))}
      if not others.is_empty() { " {say(:other_partners(others.size, locale.list(others)))}" }
    </figcaption>
  </figure>
}

// The partner is on the left and the car on the right, with their parts between. The last part is
// the lead.
view Drawing(lead: Lead, reason: Reason) {
  shared = reason.shared[..min(reason.shared.size, most_shared_drawn)]
  (count, middle) = (shared.size + 1, Slot { index: 0, count: 1 })

  <div class="drawing">
    <End car={reason.partner}/>
    <Wires>
      for index in 0..count { <Wire from={middle} to={Slot { index, count }}/> }
    </Wires>
    <ul>
      for part in shared {
        <li class="tone-bolted_on"><PartName part={part}/></li>
      }
      <li class="tone-lead"><PartName part={lead.part}/></li>
    </ul>
    <Wires>
      for index in 0..count {
        <Wire from={Slot { index, count }} to={middle} is_lead={index == shared.size}/>
      }
    </Wires>
    <End car={lead.car}/>
  </div>
}

view End(car: Car) {
  <div class="car"><CarPicture year={car.details.year} paint={car.details.paint}/>{car.name}</div>
}
