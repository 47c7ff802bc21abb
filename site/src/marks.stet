// The words, signs and colors for results, which are the same on every screen.
import icons { Icon }
import messages { translate }
import ../../share/tally { Outcome, Tally }
import ../../src/parts { Part }
import ./words { say }

pub fn outcome_name(outcome: Outcome) -> Text {
  match outcome {
    :bolted_on => translate("Bolted on")
    :machined => translate("Needed machining")
    :no_fit => translate("Wouldn't fit")
  }
}

// Gives words such as "2 bolted on, 1 wouldn't fit".
pub fn describe(counts: Tally) -> Text {
  phrases = counts.outcomes().map(outcome => match outcome {
    :bolted_on => say(:count_bolted_on(counts.bolted_on))
    :machined => say(:count_machined(counts.machined))
    :no_fit => say(:count_no_fit(counts.no_fit))
  })

  if phrases.is_empty() { translate("not tried") } else { phrases.join(", ") }
}

// Each outcome has a shape as well as a color, for those who can't tell red from green.
pub view OutcomeIcon(outcome: Outcome) {
  match outcome {
    :bolted_on => <Icon name={icons.check}/>
    :machined => <Icon name={icons.wrench}/>
    :no_fit => <Icon name={icons.x}/>
  }
}

// A block for each outcome that's been reported, so a dispute shows all of its sides.
pub view TallyMark(counts: Tally) {
  <span
    class="mark"
    class.disputed={counts.verdict() is :disputed}
    role="img"
    aria-label={describe(counts)}
  >
    for outcome in counts.outcomes() {
      <span class="tone-{outcome.name}">
        <OutcomeIcon outcome={outcome}/>"{counts.count(outcome)}"
      </span>
    }
  </span>
}

pub view LeadMark() {
  <span class="mark tone-lead"><span><Icon name={icons.lightbulb}/>{translate("Lead")}</span></span>
}

pub view Legend() {
  <ul class="legend">
    for outcome in Outcome.all {
      <li>
        <span class="mark">
          <span class="tone-{outcome.name}"><OutcomeIcon outcome={outcome}/></span>
        </span>
        {outcome_name(outcome)}
      </li>
    }
    <li>
      <TallyMark counts={Tally { bolted_on: 2, no_fit: 1 }}/>{translate("Mechanics disagree")}
    </li>
    <li><LeadMark/>{translate("Worth trying")}</li>
  </ul>
}

pub view PartName(part: Part) {
  <span class="part-name"><b>{part.details.donor}</b> " " <small>{part.details.name}</small></span>
}
