// Where a senior mechanic adds, renames and removes the kinds of part.
import calls
import editing { Draft }
import messages { translate }
import ../../src/book { Chapter }
import ../../src/kinds { Kind }
import ./list_buttons { EditButton, RemoveButton }

pub view KindList(chapters: List<Chapter>) {
  <aside class="card stack">
    <hgroup>
      <h2>{translate("Kinds")}</h2>
      <p>{translate("Group the parts that do the same job. Leads stay within a kind.")}</p>
    </hgroup>
    <ul class="list">
      for chapter in chapters key chapter.kind.id {
        <KindRow kind={chapter.kind} has_parts={not chapter.entries.is_empty()}/>
      }
    </ul>
    <form
      class="row"
      key={1}
      on.submit={
        _ = await Server.kinds.add(form)
        form.reset()
      }
    >
      <div>
        <input
          name="name"
          aria-label={translate("New kind")}
          placeholder={translate("New kind")}
          required
        />
      </div>
      <button>{translate("Add")}</button>
    </form>
  </aside>
}

view KindRow(kind: Kind, has_parts: Bool) {
  live decision = calls.deciding_on(kind)
  var is_editing = false

  <li tabindex="-1">
    if @is_editing {
      <KindEditor kind={kind} on.close={@is_editing = false}/>
    } else {
      <p>{kind.name}</p>
      if not has_parts {
        <RemoveButton name={kind.name} on.confirm={await Server.kinds.remove(@decision.seen)}/>
      }
      <EditButton name={kind.name} on.click={@is_editing = true}/>
    }
  </li>
}

view KindEditor(kind: Kind, on.close) {
  var draft = Draft.of(kind.name)

  <form
    class="row"
    edits={edit @draft}
    key={kind.id}
    on.submit={
      await Server.kinds.rename(kind.id, form)
      on.close()
    }
  >
    <div>
      <input aria-label={translate("Name of the kind")} value={edit @draft} required autofocus/>
    </div>
    <button class="primary">{translate("Save")}</button>
    <button type="button" on.click={on.close()}>{translate("Cancel")}</button>
  </form>
}
