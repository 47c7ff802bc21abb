// The lines between two columns of a drawing. The columns are ordinary markup, with rows of equal
// height, so their text wraps and the lines stretch to fit any screen.

// A place in a column, such as the first of three.
pub data Slot { index: Int, count: Int }

fn Slot.percent(self) -> Text { (100.0 * (F64(@index) + 0.5) / F64(@count)).to_fixed(2) }

pub fn curve(from: Slot, to: Slot) -> Text {
  "M0 {from.percent()}C45 {from.percent()} 55 {to.percent()} 100 {to.percent()}"
}

expect curve(Slot { index: 0, count: 1 }, Slot { index: 3, count: 4 })
  == "M0 50.00C45 50.00 55 87.50 100 87.50"

pub view Wires(children: view()) {
  <div class="wires">
    <svg viewBox="0 0 100 100" preserveAspectRatio="none" aria-hidden="true">children()</svg>
  </div>
}

// A proven swap is a solid line, and a lead is a dashed one.
pub view Wire(from: Slot, to: Slot, is_lead: Bool = false) {
  <path
    class="wire"
    class.tone-bolted_on={not is_lead}
    class.tone-lead={is_lead}
    d={curve(from, to)}
  />
}
