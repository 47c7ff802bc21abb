// Three people and what they've listed and reported. samples.tests has some ready to use.
import calls { Edit, ExportCall, Seen }
import server/scenarios { TestClient }
import ../../share/tally { Outcome }
import ../book
import ../cars { Car, CarDetails }
import ../fits { FitRecord }
import ../kinds
import ../parts { Part, PartDetails }
import ../people { invited }
import ../reports { Finding }

// Nena is the senior mechanic. `ids` goes by the first word of a model, a donor or a kind.
pub data Workshop {
  yoel: TestClient,
  dani: TestClient,
  nena: TestClient,
  ids: Map<Text, Text> = Map(),
}

// Lists the cars and the chart's parts, and reports the results in its cells.
pub fn workshop_with(listed: [CarDetails], chart: Str) -> Workshop {
  var shop = Workshop {
    yoel: invited("Yoel").0,
    dani: invited("Dani").0,
    nena: invited("Nena", :senior).0,
  }

  for car in listed {
    shop.ids[first_word(car.model)] = shop.nena.send(Server.cars.add(car))
  }

  lines = chart.lines().map(line => line.split('|').list().map(cell => Text(cell.trim())))
  for cells in lines[1..] {
    shop.list_part(kind: cells[0], donor: cells[1], name: cells[2])
    for column in 3..cells.size {
      shop.report_each(lines[0][column], first_word(cells[1]), letters: cells[column])
    }
  }

  shop
}

fn first_word(text: Str) -> Text { text.cut(' ').0 }

fn Workshop.list_part(edit self, kind: Str, donor: Str, name: Str) {
  if not @ids.has(first_word(kind)) { @ids[first_word(kind)] = @nena.send(Server.kinds.add(kind)) }
  details = PartDetails { kind_id: @id(first_word(kind)), donor, name }
  @ids[first_word(donor)] = @nena.send(Server.parts.add(details))
}

fn Workshop.report_each(self, car: Str, part: Str, letters: Str) {
  mechanics = [@yoel, @dani, @nena]
  for i, letter in letters.bytes {
    if letter != '-' { mechanics[i].send(@reporting(car, part, outcome_of(letter))) }
  }
}

table outcome_of(letter: u8) -> Outcome {
  'B'  => :bolted_on
  'M'  => :machined
  else => :no_fit
}

pub fn Workshop.id(self, word: Str) -> Text { @ids.get(word) else panic("it isn't listed") }

pub fn Workshop.record(self, car: Str, part: Str) -> FitRecord {
  @nena.send(Server.fits.one(@id(car), @id(part)))
}

pub fn Workshop.car(self, word: Str) -> Car {
  copy @nena.send(Server.book.whole()).cars.first_where(it => it.id == @id(word)) else never
}

pub fn Workshop.part(self, word: Str) -> Part {
  entries = @nena.send(Server.book.whole()).chapters.flat_map(it => it.entries)
  entries.first_where(it => it.part.id == @id(word))?.part else never
}

// The call that edits a car, for a senior mechanic to send.
pub fn Workshop.editing_car(self, car: Str, change: fn(edit CarDetails)) -> ExportCall<CarDetails> {
  was = @car(car).details
  var now = copy was
  change(edit now)
  Server.cars.update(@id(car), Edit.of(was, now))
}

pub fn Workshop.editing_part(
  self,
  part: Str,
  change: fn(edit PartDetails),
) -> ExportCall<PartDetails> {
  was = @part(part).details
  var now = copy was
  change(edit now)
  Server.parts.update(@id(part), Edit.of(was, now))
}

// The call that reports a result, for any mechanic to send.
pub fn Workshop.reporting(
  self,
  car: Str,
  part: Str,
  outcome: Outcome,
  note: Str = "",
) -> ExportCall<()> {
  Server.reports.add(Seen.of(@record(car, part).fit), Finding { outcome, note })
}

// Who has reported what, as in "Dani machined".
pub fn Workshop.said(self, car: Str, part: Str) -> List<Text> {
  @record(car, part).results.map(it => "{it.mechanic} {it.finding.outcome.name}").sorted()
}
