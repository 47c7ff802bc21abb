import messages { translate }
import ../../src/book { Entry }
import ../../src/cars { Car }
import ./marks { LeadMark, TallyMark }
import ./open_fit
import ./reading
import ./words { say }

// Shows what's known of a part on a car, after any children, and opens its sheet.
pub view FitButton(car: Car, entry: Entry, children: view(), ...button) {
  (counts, is_lead) = (reading.tally_on(entry, car), entry.leads.has(car.id))
  status = if is_lead { translate("a lead") } else { marks.describe(counts) }

  <button
    class="plain"
    aria-label="{say(:part_on_car(entry.part.label, car.name))}: {status}"
    on.click={open_fit.show(car.id, entry.part.id)}
    ...
  >
    children()
    if is_lead { <LeadMark/> }
    if counts.verdict() is not :untried { <TallyMark counts={counts}/> }
  </button>
}
