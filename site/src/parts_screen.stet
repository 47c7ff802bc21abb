// The donor parts.
import calls
import fields
import icons { Icon }
import messages { translate }
import extra/data_table
import ../../src/account
import ../../src/kinds { Kind }
import ../../src/parts { Part }
import ./kind_list { KindList }
import ./layout { Shell }
import ./list_buttons { EditButton, RemoveButton }
import ./part_form { EditPartDialog, NewPartDialog }

data PartRow { part: Part, kind: Text }

PartRow is fields.Fields

view PartsScreen() at "/parts" in Shell {
  live all_kinds = await Server.kinds.list()
  live all_parts = await Server.parts.list()
  live is_senior = await Server.account.is_senior()
  var is_adding = false
  var edited_id: Text? = none

  <title>{translate("Donor parts")}</title>
  <main class="flow">
    <header>
      <hgroup>
        <h1>{translate("Donor parts")}</h1>
        <p>{translate("What we take from other vehicles.")}</p>
      </hgroup>
      if @is_senior {
        <button class="primary" disabled={@all_kinds.is_empty()} on.click={@is_adding = true}>
          <Icon name={icons.plus}/>{translate("List a part")}
        </button>
      }
    </header>
    <div class="lists">
      <PartTable
        parts={@all_parts}
        kinds={@all_kinds}
        is_senior={@is_senior}
        on.edit={@edited_id = value}
      />
      if @is_senior { <KindList kinds={@all_kinds} parts={@all_parts}/> }
    </div>
    if @is_adding {
      <NewPartDialog kinds={@all_kinds} on.close={@is_adding = false}/>
    }
    if @all_parts.first_where(part => part.id == @edited_id) is some(part) {
      <EditPartDialog part={part} kinds={@all_kinds} on.close={@edited_id = none}/>
    }
  </main>
}

fn columns(is_senior: Bool) -> List<data_table.Column> {
  var shown: List<data_table.Column> = [
    data_table.column("part.details.donor", translate("Donor")),
    data_table.column("part.details.name", translate("Part"), cell_class: "wrap", also_shows: [
      "part.details.notes",
    ]),
    data_table.column("kind", translate("Kind"), filter: true),
  ]
  if is_senior {
    shown.push(data_table.actions_column(translate("Changes"), 96))
  }

  shown
}

view PartTable(parts: List<Part>, kinds: List<Kind>, is_senior: Bool, on.edit: Text) {
  live rows = kinds.flat_map(kind => {
    parts
      .filter(part => part.details.kind_id == kind.id)
      .map(part => PartRow { part, kind: kind.name })
  })

  live table = data_table.table(@rows, row => row.part.id, columns(is_senior))

  <div class="stack parts">
    <div class="row">
      <data_table.Search table={@table}/>
      <data_table.Filter table={@table} field="kind"/>
    </div>
    <data_table.Table
      table={@table}
      label={translate("Donor parts")}
      empty={translate("No parts yet. A senior mechanic adds a kind first, and then its parts.")}
    >
      view cell(row, field) {
        match field {
          "actions" => <PartButtons part={row.part} on.edit={on.edit(row.part.id)}/>
          "part.details.name" => <div>
            {row.part.details.name} <small class="muted">{row.part.details.notes}</small>
          </div>
          else => "{@table.cell_text(row, field)}"
        }
      }
    </data_table.Table>
    <data_table.Footer table={@table}/>
  </div>
}

view PartButtons(part: Part, on.edit) {
  live decision = calls.deciding_on(part)

  <RemoveButton name={part.label} on.confirm={await Server.parts.remove(@decision.seen)}/>
  <EditButton name={part.label} on.click={on.edit()}/>
}
