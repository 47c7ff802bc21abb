// What the results for one part on one car add up to.

pub type Outcome = bolted_on | machined | no_fit

// There's no majority: a single result that differs from the rest makes a dispute.
pub type Verdict = untried | agreed(Outcome) | disputed

// How many mechanics have reported each outcome.
pub data Tally { bolted_on: Int = 0, machined: Int = 0, no_fit: Int = 0 }

pub fn Tally.count(self, outcome: Outcome) -> Int {
  match outcome {
    :bolted_on => @bolted_on
    :machined => @machined
    :no_fit => @no_fit
  }
}

pub fn Tally.add(edit self, outcome: Outcome) {
  // A new result never takes the place of another.
  claim every other: Outcome {
    @count(other) == old @count(other) + (if other == outcome { 1 } else { 0 })
  }

  match outcome {
    :bolted_on => @bolted_on += 1
    :machined => @machined += 1
    :no_fit => @no_fit += 1
  }
}

// One "wouldn't fit" makes the part a misfit for the car, whatever the others say.
pub fn Tally.is_misfit(self) -> Bool { @no_fit > 0 }

// The outcomes that anyone has reported.
pub fn Tally.outcomes(self) -> List<Outcome> {
  // The screens draw a side for each of these, so no side of a dispute is hidden.
  claim every outcome: Outcome { result.has(outcome) == (@count(outcome) > 0) }

  Outcome.all.filter(outcome => @count(outcome) > 0)
}

pub fn Tally.verdict(self) -> Verdict {
  claim every one: Outcome, other: Outcome {
    if one != other and @count(one) > 0 and @count(other) > 0 { result is :disputed }
  }

  claim (result is :untried) == every outcome: Outcome { @count(outcome) <= 0 }

  // An outcome is agreed just when someone has reported it, and nobody has reported another.
  claim every one: Outcome {
    (result == :agreed(one)) == every other: Outcome { (@count(other) > 0) == (other == one) }
  }

  match (@bolted_on > 0, @machined > 0, @no_fit > 0) {
    (false, false, false) => :untried
    (true, false, false) => :agreed(:bolted_on)
    (false, true, false) => :agreed(:machined)
    (false, false, true) => :agreed(:no_fit)
    else => :disputed
  }
}

expect Outcome.all.map(it => Tally { bolted_on: 1, machined: 2, no_fit: 3 }.count(it)) == [1, 2, 3]
expect Tally {}.verdict() == :untried
expect Tally { machined: 2 }.verdict() == :agreed(:machined)
expect Tally { bolted_on: 9, machined: 1 }.verdict() == :disputed
