// A person's own spares, the holds on those, and the holds that they've made.
import calls
import icons { Icon }
import messages { translate }
import widgets/dialog
import ../../src/holds
import ../../src/my_spares { OwnHold, OwnLine, ShownHold }
import ../../src/reminders
import ../../src/reports { Fit }
import ../../src/spares
import ./hold_details { HoldDetails }
import ./layout { Shell }
import ./list_buttons { EditButton, RemoveButton }
import ./open_fit
import ./spare_form { EditLineDialog, RecordSparesDialog }
import ./words { say }

view SparesScreen() at "/spares" in Shell {
  live mine = await Server.my_spares.whole()
  var is_adding = false
  var edited_id: Text? = none

  <title>{translate("My spares")}</title>
  <main class="flow">
    <header>
      <hgroup>
        <h1>{translate("My spares")}</h1>
        <p>{translate("Everyone sees what you record here, under your name.")}</p>
      </hgroup>
      <button class="primary" on.click={@is_adding = true}>
        <Icon name={icons.plus}/>{translate("Record spares")}
      </button>
    </header>
    if not @mine.reminders.is_empty() {
      <section id="reminders">
        <h2>{translate("How did it fit?")}</h2>
        <div class="cards">
          for fit in @mine.reminders key "{fit.car_id}-{fit.part_id}" { <Reminder fit={fit}/> }
        </div>
      </section>
    }
    <section id="holds">
      <h2>{translate("What you're holding")}</h2>
      if @mine.holds.is_empty() {
        <p class="muted">{translate("You aren't holding any spares.")}</p>
      }
      <div class="cards">
        for own in @mine.holds key own.hold.id { <HoldCard own={own}/> }
      </div>
    </section>
    <section id="lines">
      <h2>{translate("What you have")}</h2>
      if @mine.lines.is_empty() {
        <p class="empty">{translate("You haven't recorded any spares.")}</p>
      }
      <div class="cards">
        for line in @mine.lines key line.part.id {
          <LineCard line={line} on.edit={@edited_id = line.part.id}/>
        }
      </div>
    </section>
    if @is_adding {
      <RecordSparesDialog
        lines={@mine.lines}
        on.edit={(@is_adding, @edited_id) = (false, value)}
        on.close={@is_adding = false}
      />
    }
    if @mine.lines.first_where(it => it.part.id == @edited_id) is some(line) {
      <EditLineDialog line={line} on.close={@edited_id = none}/>
    }
  </main>
}

view Reminder(fit: Fit) {
  square = say(:part_on_car(fit.part, fit.car))

  <article class="card">
    <h3>{square}</h3>
    <div class="row">
      <button
        aria-label="{translate("Report a result")}: {square}"
        on.click={open_fit.show(fit.car_id, fit.part_id)}
      >
        {translate("Report a result")}
      </button>
      <button
        class="ghost"
        aria-label="{translate("Dismiss")}: {square}"
        on.click={await Server.reminders.dismiss(fit.car_id, fit.part_id)}
      >
        {translate("Dismiss")}
      </button>
    </div>
  </article>
}

view HoldCard(own: OwnHold) {
  <article class="card">
    <h3>{own.hold.fit.part}</h3>
    if not own.note.is_blank() { <p class="note">{own.note}</p> }
    <HoldDetails hold={own.hold} summary={say(:held_from(own.hold.owner, own.hold.fit.car))}/>
  </article>
}

view LineCard(line: OwnLine, on.edit) {
  live decision = calls.deciding_on(line.stock)

  <article class="card">
    <div class="title">
      <hgroup><h3>{line.part.label}</h3><p>{say(:count_spares(line.stock.count))}</p></hgroup>
      if line.holds.is_empty() {
        <RemoveButton
          name={line.part.label}
          on.confirm={await Server.spares.remove(line.part.id, @decision.seen)}
        />
      }
      <EditButton name={line.part.label} on.click={on.edit()}/>
    </div>
    if not line.stock.note.is_blank() { <p class="note">{line.stock.note}</p> }
    for hold in line.holds { <HoldOnLine hold={hold}/> }
  </article>
}

view HoldOnLine(hold: ShownHold) {
  summary = say(:held_by(hold.holder, hold.fit.car))

  <HoldDetails hold={hold} summary={summary}>
    <button
      aria-label="{translate("Handed over")}: {hold.fit.part}. {summary}"
      on.click={
        question = say(:ask_if_handed_over(hold.fit.part, hold.holder))
        if await dialog.confirm(question, accept: translate("Yes, handed over")) {
          await Server.holds.hand_over(hold.id)
        }
      }
    >
      <Icon name={icons.check}/>{translate("Handed over")}
    </button>
  </HoldDetails>
}
