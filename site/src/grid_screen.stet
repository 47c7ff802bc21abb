// The first screen: every part against every car.
import fields
import messages { translate }
import extra/data_table { Query }
import ../../share/spelling { Search }
import ../../src/book { Book }
import ../../src/cars { Car }
import ./car_picture { CarPicture }
import ./fit_button { FitButton }
import ./layout { Shell }
import ./marks { Legend, PartName }
import ./report_button { ReportButton }

view GridScreen() at "/" in Shell {
  live known = await Server.book.whole()

  <title>{translate("What fits what")}</title>
  <main class="flow">
    <header>
      <hgroup>
        <h1>{translate("What fits what")}</h1>
        <p>{translate("Press a square to read its results or add yours.")}</p>
      </hgroup>
      <ReportButton known={@known}/>
    </header>
    if @known.cars.is_empty() or @known.chapters.all(chapter => chapter.entries.is_empty()) {
      <div class="empty">
        <p>{translate("The grid appears once a senior mechanic has listed a car and a part.")}</p>
        <div class="row">
          <a class="button" href="/cars">{translate("Go to the cars")}</a>
          <a class="button" href="/parts">{translate("Go to the parts")}</a>
        </div>
      </div>
    } else {
      <Grid known={@known}/>
    }
  </main>
}

// What the table searches, sorts and groups by. The squares are drawn from the part's Entry.
// `matched_words` has the search's own words, so that the table finds the part under any spelling.
data GridRow { id: Text, label: Text, kind: Text, matched_words: Text = "" }

GridRow is fields.Fields

fn rows_of(known: Book, only_disputes: Bool) -> List<GridRow> {
  known.chapters.flat_map(chapter => {
    chapter.entries
      .filter(entry => not only_disputes or entry.tallies.any((_, it) => it.verdict() is :disputed))
      .map(entry => GridRow { id: entry.part.id, label: entry.part.label, kind: chapter.kind.name })
  })
}

fn columns_of(known: Book) -> List<data_table.Column> {
  var columns: List<data_table.Column> = [
    data_table.column("label", translate("Donor part"), width: 144, also_shows: ["matched_words"]),
    data_table.column("kind", translate("Kind"), filter: true, hidden: true),
  ]
  for car in known.cars {
    columns.push(data_table.column(car.id, car.name, width: 106, has_data: false))
  }

  columns
}

view Grid(known: Book) {
  var only_disputes = false
  var query = Query {}
  live cars_by_id = Map.of(known.cars, car => (car.id, car))
  live search = Search(@query.search_words())
  live rows = rows_of(known, @only_disputes)
  live table = data_table.table(
    @rows.map(row => GridRow { ..row, matched_words: @search.words_in(row.label) }),
    row => row.id,
    columns_of(known),
    @query,
    is_paged: false,
    on.query: @query = value,
  )

  <div class="row">
    <data_table.Search table={@table} label={translate("Find a part")}/>
    <data_table.Filter table={@table} field="kind"/>
    <label>
      <input type="checkbox" role="switch" checked={edit @only_disputes}/>
      {translate("Only disagreements")}
    </label>
    <span class="end"><data_table.ColumnChooser table={@table}/></span>
  </div>
  <div class="card frame">
    <data_table.Table
      table={@table}
      label={translate("What fits what")}
      empty={translate("Nobody disagrees about anything.")}
      cards={false}
      class="pin-first fit-grid"
    >
      view header(index, column) {
        if @cars_by_id.get(column.field) is some(car) {
          <CarHeader car={car}/>
        } else {
          <data_table.Header table={@table} index={index} column={column}/>
        }
      }
      view body() {
        <GridBody table={@table} known={known} cars_by_id={@cars_by_id}/>
      }
    </data_table.Table>
  </div>
  <Legend/>
}

view GridBody(table: data_table.table<GridRow>, known: Book, cars_by_id: Map<Text, Car>) {
  live entries = Map.of(known.chapters.flat_map(it => it.entries), entry => (entry.part.id, entry))
  live by_kind = data_table.grouping(table, "kind")

  for index, line in @by_kind.lines key @by_kind.key_of(line) row_height 48 {
    if line is :heading(at) and @by_kind.groups.get(at) is some(group) {
      <data_table.GroupRow
        table={table}
        index={index}
        group={group}
        on.fold={@by_kind.set_folded(group, value)}
      />
    } else if line is :row(at) and table.row_at(at) is some(shown) {
      <data_table.TableRow table={table} index={index} row={shown}>
        view cell(row, field) {
          if @entries.get(row.id) is some(entry) {
            if cars_by_id.get(field) is some(car) {
              <FitButton car={car} entry={entry} class="square"/>
            } else if field == "label" {
              <PartName part={entry.part}/>
            } else {
              "{table.cell_text(row, field)}"
            }
          }
        }
      </data_table.TableRow>
    }
  }
}

view CarHeader(car: Car) {
  <th scope="col">
    <a class="car" href="/cars/{car.id}">
      <CarPicture year={car.details.year} paint={car.details.paint}/>
      {car.name}
    </a>
  </th>
}
