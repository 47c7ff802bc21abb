// The donor parts.
import calls
import fields
import icons { Icon }
import messages { translate }
import extra/data_table { Query }
import ../../share/spelling { Search }
import ../../src/account
import ../../src/book { Book }
import ../../src/parts { Part }
import ../../src/spares { SignedStock }
import ./kind_list { KindList }
import ./layout { Shell }
import ./list_buttons { EditButton, RemoveButton }
import ./part_form { EditPartDialog, NewPartDialog }
import ./reading
import ./words { say }

// `matched_words` has the search's own words, so that the table finds the part under any spelling.
data PartRow { part: Part, kind: Text, tried_on: Int, proven_on: Int, matched_words: Text = "" }

PartRow is fields.Fields

view PartsScreen() at "/parts" in Shell {
  live known = await Server.book.whole()
  live lines = await Server.spares.by_part()
  live is_senior = await Server.account.is_senior()
  live all_kinds = @known.chapters.map(it => it.kind)
  live entries = @known.chapters.flat_map(it => it.entries)
  var is_adding = false
  var edited_id: Text? = none

  <title>{translate("Donor parts")}</title>
  <main class="flow">
    <header>
      <hgroup>
        <h1>{translate("Donor parts")}</h1>
        <p>{translate("What we take from other vehicles.")}</p>
      </hgroup>
      if @is_senior {
        <button class="primary" disabled={@all_kinds.is_empty()} on.click={@is_adding = true}>
          <Icon name={icons.plus}/>{translate("List a part")}
        </button>
      }
    </header>
    <div class="lists">
      <PartTable known={@known} lines={@lines} is_senior={@is_senior} on.edit={@edited_id = value}/>
      if @is_senior { <KindList chapters={@known.chapters}/> }
    </div>
    if @is_adding {
      <NewPartDialog kinds={@all_kinds} on.close={@is_adding = false}/>
    }
    if @entries.first_where(it => it.part.id == @edited_id) is some(entry) {
      <EditPartDialog
        part={entry.part}
        has_results={entry.tallies.size > 0}
        has_spares={@lines.has(entry.part.id)}
        kinds={@all_kinds}
        on.close={@edited_id = none}
      />
    }
  </main>
}

fn columns(is_senior: Bool) -> List<data_table.Column> {
  var shown: List<data_table.Column> = [
    data_table.column("part.details.donor", translate("Donor")),
    data_table.column("part.details.name", translate("Part"), cell_class: "wrap", also_shows: [
      "part.details.notes",
      "matched_words",
    ]),
    data_table.column("kind", translate("Kind"), filter: true),
    data_table.column("proven_on", translate("Cars it's proven on")),
  ]
  if is_senior {
    shown.push(data_table.actions_column(translate("Changes"), 96))
  }

  shown
}

fn rows_of(known: Book) -> List<PartRow> {
  known.chapters.flat_map(chapter => chapter.entries.map(entry => PartRow {
    part: entry.part,
    kind: chapter.kind.name,
    tried_on: entry.tallies.size,
    proven_on: known.cars.count(car => reading.is_proven(entry, car)),
  }))
}

view PartTable(known: Book, lines: Map<Text, List<SignedStock>>, is_senior: Bool, on.edit: Text) {
  var query = Query {}
  live search = Search(@query.search_words())
  live rows = rows_of(known)
  live table = data_table.table(
    @rows.map(row => PartRow { ..row, matched_words: @search.words_in(row.part.label) }),
    row => row.part.id,
    columns(is_senior),
    @query,
    on.query: @query = value,
  )

  <div class="stack parts">
    <div class="row">
      <data_table.Search table={@table}/>
      <data_table.Filter table={@table} field="kind"/>
    </div>
    <data_table.Table
      table={@table}
      label={translate("Donor parts")}
      empty={translate("No parts yet. A senior mechanic adds a kind first, and then its parts.")}
    >
      view cell(row, field) {
        match field {
          "actions" => <PartButtons
            part={row.part}
            is_in_use={row.tried_on > 0 or lines.has(row.part.id)}
            on.edit={on.edit(row.part.id)}
          />
          "part.details.name" => <div>
            {row.part.details.name} <small class="muted">{row.part.details.notes}</small>
            for line in lines.get(row.part.id) else [] { <Owner line={line}/> }
          </div>
          else => "{@table.cell_text(row, field)}"
        }
      }
    </data_table.Table>
    <data_table.Footer table={@table}/>
  </div>
}

view Owner(line: SignedStock) {
  <small class="owner">
    <b>{say(:has_spares(line.owner, line.stock.count))}</b>
    if not line.stock.note.is_blank() { " " <span class="note">{line.stock.note}</span> }
  </small>
}

view PartButtons(part: Part, is_in_use: Bool, on.edit) {
  live decision = calls.deciding_on(part)

  if not is_in_use {
    <RemoveButton name={part.label} on.confirm={await Server.parts.remove(@decision.seen)}/>
  }
  <EditButton name={part.label} on.click={on.edit()}/>
}
