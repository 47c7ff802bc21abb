// What the forms share.
import messages { translate }
import widgets/combobox { Option, SearchableSelect }
import ../../share/spelling { Search, Searchable }

// An input and its label. If what's typed is refused, Stet puts the reason after the label, inside
// the div.
pub view Field(label: Str, ...input) {<div><label>{label} <input .../></label></div>}

pub view SaveOrCancel(on.cancel) {
  <footer>
    <button
      type="button"
      on.click={
        form.reset()
        on.cancel()
      }
    >
      {translate("Cancel")}
    </button>
    <button class="primary">{translate("Save")}</button>
  </footer>
}

// A field for choosing one of many by typing.
pub view Picker(label: Str, name: HtmlName, options: List<Option>, initial: Option? = none) {
  var typed = ""
  live search = Search([@typed])
  live labeled = options.map(it => (it, Searchable([it.label])))
  live matches = @labeled.filter(((_, it)) => @search.finds(it)).map(((option, _)) => option)

  <div>
    <label>
      {label}
      <SearchableSelect
        name={name}
        options={@matches}
        initial={initial}
        on.search={@typed = value}
        placeholder={translate("Type a few letters")}
        required
      />
    </label>
  </div>
}
