// The workshop that the scenes about spares and holds start from.
import calls { Edit, ExportCall, Seen }
import server/scenarios { TestClient }
import ./cars { CarDetails }
import ./finder
import ./holds
import ./people { id_of, invited }
import ./spares { NamedPart, Stock }
import ./workshop { Workshop, workshop_with }

const models = [
  CarDetails { year: 1956, model: "Ford Fairlane", paint: :lime },
  CarDetails { year: 1957, model: "Chevrolet Bel Air", paint: :cherry },
]

// A cell has Yoel's result, and then Dani's. The Toyota is a lead for the Ford.
const results = """
  Kind        | Donor    | Part       | Ford | Chevrolet
  Alternators | Lada     | Alternator | BB   | B
  Alternators | Hyundai  | Alternator | B    | B
  Alternators | Toyota   | Alternator |      | B
  Alternators | Peugeot  | Alternator | BN   | B
  Alternators | Kia      | Alternator | BM   |
  Alternators | Volga    | Alternator |      |
  Alternators | Nissan   | Alternator |      |
  Brakes      | Mercedes | Caliper    | B    |
  """

// Also returns Cuca, who has no results.
pub fn open_yard() -> (Workshop, TestClient) {
  shop = workshop_with(models, results)
  shop.dani.send(shop.reporting("Ford", "Volga", :machined))
  (shop, invited("Cuca").0)
}

// Returns "ok", or else the refusal.
pub fn answer<T: Copy + Owned>(sender: TestClient, call: ExportCall<T>) -> Text {
  _ = sender.send(call) catch refusal { return refusal.message }
  "ok"
}

pub fn recording(shop: Workshop, part: Str, stock: Stock) -> ExportCall<()> {
  listed = shop.record("Ford", part).part
  Server.spares.add(Seen.of(NamedPart { id: listed.id, label: listed.label }), stock)
}

pub fn recounting(shop: Workshop, part: Str, was: Stock, now: Stock) -> ExportCall<Stock> {
  Server.spares.revise(shop.id(part), Edit.of(was, now))
}

pub fn removing(shop: Workshop, part: Str, seen: Stock) -> ExportCall<()> {
  Server.spares.remove(shop.id(part), Seen.of(seen))
}

pub fn holding(shop: Workshop, car: Str, part: Str, owner: Str = "Yoel") -> ExportCall<Text> {
  Server.holds.add(Seen.of(shop.record(car, part).fit), id_of(shop.nena, owner))
}

pub const one = Stock { count: 1 }
pub const two = Stock { count: 2 }
pub const three = Stock { count: 3 }

// Who has how many, as in "Yoel 2".
pub fn owners(shop: Workshop, part: Str) -> List<Text> {
  lines = copy shop.nena.send(Server.spares.by_part()).get(shop.id(part)) else return []
  lines.map(line => "{line.owner} {line.stock.count}")
}

// Who has how many free, for an alternator that's one of the car's options.
pub fn offered(shop: Workshop, car: Str, part: Str) -> List<Text> {
  found = shop.nena.send(Server.finder.search(shop.id(car), shop.id("Alternators"))) else never
  option = found.options.first_where(it => it.part.id == shop.id(part)) else panic("not an option")
  option.offers.map(offer => "{offer.owner} {offer.free}")
}
