// The sheet for one part on one car, with everyone's results and a form for the user's own.
import avatar { Avatar }
import icons { Icon }
import messages { translate }
import widgets/dialog
import widgets/relative_time { RelativeTime }
import ../../share/tally { Verdict }
import ../../src/book
import ../../src/fits { FitRecord, SignedFinding }
import ./car_picture { CarPicture }
import ./lead_reason { LeadReason }
import ./marks { OutcomeIcon, outcome_name }
import ./open_fit { FitIds }
import ./own_result { NewResult, OwnResult }
import ./reading

pub view FitSheet(ids: FitIds) {
  live found = Server.fits.one(ids.car_id, ids.part_id)

  <dialog.Sheet
    side={:right}
    class="fit-sheet"
    aria-label={translate("Results")}
    on.close={open_fit.close()}
  >
    <button class="ghost icon close" aria-label={translate("Close")} on.click={open_fit.close()}>
      <Icon name={icons.x}/>
    </button>
    <div class="stack">
      if @found.failure is some(error) and (error.kind is :not_found or @found is none) {
        <h2>{error.message}</h2>
      } else if @found is some(record) {
        <Heading record={record}/>
        <p class="verdict">{verdict_text(record.tally.verdict())}</p>
        <Sides record={record}/>
        if record.results.is_empty() { <WhyTry ids={ids}/> }
        if record.mine is some(mine) {
          <OwnResult fit={record.fit} mine={mine}/>
        } else {
          <NewResult fit={record.fit}/>
        }
      } else {
        <span class="spinner" role="status" aria-label={translate("Loading")}></span>
      }
    </div>
  </dialog.Sheet>
}

view Heading(record: FitRecord) {
  <CarPicture year={record.car.details.year} paint={record.car.details.paint}/>
  <hgroup>
    <h2>{record.car.name}</h2>
    <p class="part">{record.part.label}</p>
    if not record.part.details.notes.is_blank() { <p class="note">{record.part.details.notes}</p> }
  </hgroup>
}

fn verdict_text(verdict: Verdict) -> Text {
  match verdict {
    :untried => translate("Nobody has reported on this yet.")
    :agreed(:bolted_on) => translate("A proven swap. It bolted on for everyone who tried it.")
    :agreed(:machined) => translate("It goes on, but only after machining.")
    :agreed(:no_fit) => translate("Nobody who tried it could make it fit.")
    :disputed => translate("Mechanics disagree, so read each side. No lead rests on this.")
  }
}

view WhyTry(ids: FitIds) {
  live known = Server.book.whole()

  if @known is some(known) and reading.find_lead(known, ids.car_id, ids.part_id) is some(lead) {
    <div class="outcome tone-lead">
      <h3><Icon name={icons.lightbulb}/>{translate("Worth trying")}</h3>
      <LeadReason lead={lead}/>
    </div>
  }
}

view Sides(record: FitRecord) {
  for outcome in record.tally.outcomes() {
    <div class="outcome tone-{outcome.name}">
      <h3><OutcomeIcon outcome={outcome}/>{outcome_name(outcome)}</h3>
      <ul>
        for signed in record.results if signed.finding.outcome == outcome {
          <Testimony signed={signed}/>
        }
      </ul>
    </div>
  }
}

view Testimony(signed: SignedFinding) {
  <li>
    <div class="row">
      <Avatar name={signed.mechanic}/>
      <b>{signed.mechanic}</b>
      <small class="muted end"><RelativeTime at={signed.at} is_past={true}/></small>
    </div>
    if not signed.finding.note.is_blank() { <p class="note">{signed.finding.note}</p> }
  </li>
}
