// The dialogs in which someone records their spares of a part, or changes them.
import calls
import drafts
import editing { Draft }
import messages { translate }
import widgets/combobox { Option }
import widgets/dialog
import ../../src/my_spares { OwnLine }
import ../../src/spares { NamedPart, Stock }
import ./form_fields { Field, Picker, SaveOrCancel }

// Asks which part, and then how many. If they have a line for that part already, it's opened.
pub view RecordSparesDialog(lines: List<OwnLine>, on.edit: Text, on.close) {
  live listed = Server.spares.listed_parts()
  live all_parts = @listed else []
  var chosen_id: Text? = none

  fn go_on(part_id: Text) {
    if lines.any(line => line.part.id == part_id) { on.edit(part_id) } else { @chosen_id = part_id }
  }

  <dialog.Dialog aria-label={translate("Record spares")} on.close={on.close()}>
    if @all_parts.first_where(it => it.id == @chosen_id) is some(part) {
      <NewLineForm part={part} on.close={on.close()}/>
    } else {
      // allow(unchecked-edit): This only chooses a part, and saves nothing.
      <form on.submit={go_on(form)}>
        <h2>{translate("What do you have?")}</h2>
        <Picker
          label={translate("Part")}
          name="part_id"
          options={@all_parts.map(it => Option { value: it.id, label: it.label })}
        />
        <footer>
          <button type="button" on.click={on.close()}>{translate("Cancel")}</button>
          <button class="primary">{translate("Continue")}</button>
        </footer>
      </form>
    }
  </dialog.Dialog>
}

view NewLineForm(part: NamedPart, on.close) {
  live decision = calls.deciding_on(part)
  var draft = Draft<Stock>.blank()

  <form
    edits={edit @draft}
    key={part.id}
    on.submit={
      await Server.spares.add(@decision.seen, form)
      on.close()
    }
  >
    <h2>{part.label}</h2>
    <StockFields stock={edit @draft}/>
    <drafts.Autosave name="new spares {part.id}"/>
    <SaveOrCancel on.cancel={on.close()}/>
  </form>
}

pub view EditLineDialog(line: OwnLine, on.close) {
  var draft = Draft.of(line.stock)

  <dialog.Dialog aria-label={translate("Change your spares")} on.close={on.close()}>
    <form
      edits={edit @draft}
      key={line.part.id}
      on.submit={
        await Server.spares.revise(line.part.id, form)
        on.close()
      }
    >
      <h2>{line.part.label}</h2>
      <StockFields stock={edit @draft}/>
      <drafts.Autosave name="spares {line.part.id}"/>
      <SaveOrCancel on.cancel={on.close()}/>
    </form>
  </dialog.Dialog>
}

view StockFields(edit stock: Draft<Stock>) {
  <Field
    label={translate("How many you have")}
    inputmode="numeric"
    value={edit @stock.count}
    required
    autofocus
  />
  <label>
    {translate("Note")}
    <textarea
      value={edit @stock.note}
      placeholder={translate("Where and when to collect it")}
    ></textarea>
  </label>
}
