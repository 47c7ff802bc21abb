// The dialogs in which a senior mechanic lists a part or edits one.
import drafts
import editing { Draft }
import messages { translate }
import widgets/dialog
import ../../src/kinds { Kind }
import ../../src/parts { Part, PartDetails }
import ./form_fields { Field, SaveOrCancel }

pub view NewPartDialog(kinds: List<Kind>, on.close) {
  var draft = Draft<PartDetails>.blank()

  <dialog.Dialog aria-label={translate("New part")} on.close={on.close()}>
    <form
      edits={edit @draft}
      key={1}
      on.submit={
        _ = await Server.parts.add(form)
        on.close()
      }
    >
      <h2>{translate("New part")}</h2>
      <PartFields part={edit @draft} kinds={kinds}/>
      <drafts.Autosave name="new part"/>
      <SaveOrCancel on.cancel={on.close()}/>
    </form>
  </dialog.Dialog>
}

pub view EditPartDialog(
  part: Part,
  has_results: Bool,
  has_spares: Bool,
  kinds: List<Kind>,
  on.close,
) {
  var draft = Draft.of(part.details)

  // A new name that was typed before its fields locked couldn't be saved, or typed back.
  task restore_name {
    run while has_results or has_spares
    restart on part

    @draft.donor.set(part.details.donor)
    @draft.name.set(part.details.name)
  }

  <dialog.Dialog aria-label={translate("Edit the part")} on.close={on.close()}>
    <form
      edits={edit @draft}
      key={part.id}
      on.submit={
        await Server.parts.update(part.id, form)
        on.close()
      }
    >
      <h2>{translate("Edit the part")}</h2>
      if has_results {
        <p class="muted">
          {translate("Mechanics have reported on this part, so it can't be renamed.")}
        </p>
      } else if has_spares {
        <p class="muted">{translate("Someone has spares of this part, so it can't be renamed.")}</p>
      }
      <PartFields part={edit @draft} kinds={kinds} is_name_fixed={has_results or has_spares}/>
      <drafts.Autosave name="part {part.id}"/>
      <SaveOrCancel on.cancel={on.close()}/>
    </form>
  </dialog.Dialog>
}

view PartFields(edit part: Draft<PartDetails>, kinds: List<Kind>, is_name_fixed: Bool = false) {
  <Field
    label={translate("Donor vehicle")}
    value={edit @part.donor}
    placeholder="Lada 2107"
    readonly={is_name_fixed}
    required
  />
  <Field
    label={translate("Name of the part")}
    value={edit @part.name}
    placeholder={translate("Alternator, 55 A")}
    readonly={is_name_fixed}
    required
  />
  <label>
    {translate("Kind of part")}
    <select value={edit @part.kind_id} required>
      <option value="">{translate("Choose…")}</option>
      for kind in kinds { <option value={kind.id}>{kind.name}</option> }
    </select>
  </label>
  <label>{translate("Notes")} <textarea value={edit @part.notes}></textarea></label>
}
