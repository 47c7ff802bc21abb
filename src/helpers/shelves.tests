// The calls for spares and holds, and what the server then says of them.
import calls { Edit, ExportCall, Seen }
import server/scenarios { TestClient }
import ../finder
import ../holds
import ../my_spares
import ../people { id_of }
import ../spares { NamedPart, Stock }
import ./workshop { Workshop }

pub fn recording(shop: Workshop, part: Str, stock: Stock) -> ExportCall<()> {
  listed = shop.part(part)
  Server.spares.add(Seen.of(NamedPart { id: listed.id, label: listed.label }), stock)
}

pub fn recounting(shop: Workshop, part: Str, was: Stock, now: Stock) -> ExportCall<Stock> {
  Server.spares.revise(shop.id(part), Edit.of(was, now))
}

pub fn removing(shop: Workshop, part: Str, seen: Stock) -> ExportCall<()> {
  Server.spares.remove(shop.id(part), Seen.of(seen))
}

pub fn holding(shop: Workshop, car: Str, part: Str, owner: Str = "Yoel") -> ExportCall<Text> {
  Server.holds.add(Seen.of(shop.record(car, part).fit), id_of(shop.nena, owner))
}

pub const one = Stock { count: 1 }
pub const two = Stock { count: 2 }
pub const three = Stock { count: 3 }

// Yoel records one spare, and hands it over.
pub fn hand_one(shop: Workshop, holder: TestClient, car: Str, part: Str) {
  shop.yoel.send(recording(shop, part, one))
  shop.yoel.send(Server.holds.hand_over(holder.send(holding(shop, car, part))))
}

// Who has how many, as in "Yoel 2".
pub fn owners(shop: Workshop, part: Str) -> List<Text> {
  lines = copy shop.nena.send(Server.spares.by_part()).get(shop.id(part)) else return []
  lines.map(line => "{line.owner} {line.stock.count}")
}

// Who has how many free, for an alternator that's one of the car's options.
pub fn offered(shop: Workshop, car: Str, part: Str) -> List<Text> {
  found = shop.nena.send(Server.finder.search(shop.id(car), shop.id("Alternators"))) else never
  option = found.options.first_where(it => it.part.id == shop.id(part)) else panic("not an option")
  option.offers.map(offer => "{offer.owner} {offer.free}")
}

// The part and the car of each, as in "Kia · Alternator, 1958 Dodge".
pub fn reminders_of(person: TestClient) -> List<Text> {
  person.send(Server.my_spares.whole()).reminders.map(fit => "{fit.part}, {fit.car}")
}
