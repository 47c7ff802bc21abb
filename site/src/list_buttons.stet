// The buttons with which a senior mechanic changes something that's listed.
import icons { Icon }
import messages { translate }
import widgets/dialog
import ./words { say }

pub view EditButton(name: Text, ...button) {
  <button class="ghost icon" aria-label={say(:edit_named(name))} data-tip={translate("Edit")} ...>
    <Icon name={icons.pencil}/>
  </button>
}

pub view RemoveButton(name: Text, on.confirm) {
  <button
    class="ghost icon"
    aria-label={say(:remove_named(name))}
    data-tip={translate("Remove")}
    on.click={
      question = say(:ask_to_remove(name))
      if await dialog.confirm(question, accept: translate("Remove"), is_destructive: true) {
        await on.confirm()
      }
    }
  >
    <Icon name={icons.trash_2}/>
  </button>
}
