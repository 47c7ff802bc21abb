// Where a mechanic reports their own result, changes it or withdraws it.
import calls
import drafts
import editing { Draft }
import messages { translate }
import widgets/dialog
import widgets/toasts
import ../../share/tally { Outcome }
import ../../src/reports { Finding, Fit }
import ./form_fields { SaveOrCancel }
import ./marks { OutcomeIcon, outcome_name }

pub view NewResult(fit: Fit) {
  live decision = calls.deciding_on(fit)
  var draft = Draft<Finding>.blank()

  <form
    edits={edit @draft}
    key="{fit.car_id}-{fit.part_id}"
    on.submit={
      await Server.reports.add(@decision.seen, form)
      toasts.show(translate("Your result is saved."), kind: :success)
    }
  >
    <FindingFields finding={edit @draft}/>
    // The slash makes this the same draft on every screen that the sheet can lie over.
    <drafts.Autosave name="/new result {fit.car_id}-{fit.part_id}"/>
    <button class="primary">{translate("Save my result")}</button>
  </form>
}

pub view OwnResult(fit: Fit, mine: Finding) {
  live decision = calls.deciding_on(mine)
  var is_editing = false

  if @is_editing {
    <ResultEditor fit={fit} mine={mine} on.close={@is_editing = false}/>
  } else {
    <div class="row">
      <button on.click={@is_editing = true}>{translate("Change my result")}</button>
      <button
        class="ghost"
        on.click={
          question = translate("Withdraw your result and its note?")
          if await dialog.confirm(question, accept: translate("Withdraw"), is_destructive: true) {
            await Server.reports.withdraw(fit.car_id, fit.part_id, @decision.seen)
          }
        }
      >
        {translate("Withdraw my result")}
      </button>
    </div>
  }
}

view ResultEditor(fit: Fit, mine: Finding, on.close) {
  var draft = Draft.of(mine)

  <form
    edits={edit @draft}
    key="{fit.car_id}-{fit.part_id}"
    on.submit={
      await Server.reports.revise(fit.car_id, fit.part_id, form)
      on.close()
    }
  >
    <FindingFields finding={edit @draft}/>
    <drafts.Autosave name="/result {fit.car_id}-{fit.part_id}"/>
    <SaveOrCancel on.cancel={on.close()}/>
  </form>
}

view FindingFields(edit finding: Draft<Finding>) {
  <fieldset name="outcome">
    <legend>{translate("How did it go when you tried it?")}</legend>
    <div class="choices">
      for outcome in Outcome.all {
        <label class="tone-{outcome.name}">
          <input type="radio" value={outcome} checked={edit @finding.outcome}/>
          <OutcomeIcon outcome={outcome}/>
          {outcome_name(outcome)}
        </label>
      }
    </div>
  </fieldset>
  <label>
    {translate("Note for the next mechanic")}
    <textarea
      value={edit @finding.note}
      placeholder={translate("Measurements, what you cut, what to watch for…")}
    ></textarea>
  </label>
}
