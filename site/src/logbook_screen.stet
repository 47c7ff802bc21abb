// Every result, from the newest.
import messages { translate }
import extra/data_table { FilterOption, Query }
import widgets/relative_time { RelativeTime }
import ../../share/tally { Outcome }
import ../../src/logbook { LogEntry }
import ./layout { Shell }
import ./marks { OutcomeIcon, outcome_name }
import ./open_fit

view LogbookScreen(
  edit search: Text = "",
  edit filter: Text = "",
  edit page: Int = 1,
  edit page_size: Int = 25,
  edit mine: Bool = false,
) at "/logbook" in Shell {
  live found = await Server.logbook.page(
    Query { search: @search, filter: @filter, page: @page, page_size: @page_size },
    @mine,
  )
  live query = Query { search: @search, filter: @filter, page: @page, page_size: @page_size }
  live table = data_table.table(
    @found.rows,
    entry => entry.id,
    columns(),
    @query,
    server_total: @found.total,
    is_loading: @found.query != @query,
    on.query: (@search, @filter, _, @page, @page_size) = value.parts(),
  )

  <title>{translate("Logbook")}</title>
  <main class="flow">
    <header>
      <hgroup>
        <h1>{translate("Logbook")}</h1>
        <p>{translate("Every result and its note, from the newest.")}</p>
      </hgroup>
    </header>
    <div class="row">
      <data_table.Search table={@table}/>
      <data_table.Filter table={@table} field="outcome"/>
      <label>
        <input type="checkbox" role="switch" checked={edit @mine}/>{translate("Only mine")}
      </label>
    </div>
    <data_table.Table
      table={@table}
      label={translate("Logbook")}
      empty={translate("No results yet.")}
      cell={Cell}
    />
    <data_table.Footer table={@table}/>
  </main>
}

fn columns() -> List<data_table.Column> {
  options = Outcome.all.map(it => FilterOption { value: it.name, label: outcome_name(it) })
  [
    data_table.column("fit.part", translate("Part and car"), sortable: false, cell_class: "wrap"),
    data_table.column("outcome", translate("Result"), sortable: false, options: options),
    data_table.column("note", translate("Note"), sortable: false, cell_class: "wrap"),
    data_table.column("mechanic", translate("Mechanic"), sortable: false, cell_class: "wrap"),
    data_table.column("at", translate("When"), sortable: false),
  ]
}

view Cell(entry: LogEntry, field: Text) {
  match field {
    "fit.part" => <button
      class="plain"
      on.click={open_fit.show(entry.fit.car_id, entry.fit.part_id)}
    >
      <span class="part-name"><b>{entry.fit.part}</b> " " <small>{entry.fit.car}</small></span>
    </button>
    "outcome" => <span class="badge tone-{entry.outcome.name}">
      <OutcomeIcon outcome={entry.outcome}/>{outcome_name(entry.outcome)}
    </span>
    "note" => if not entry.note.is_blank() { <span class="note">{entry.note}</span> }
    "mechanic" => "{entry.mechanic}"
    else => <RelativeTime at={entry.at} is_past={true}/>
  }
}
