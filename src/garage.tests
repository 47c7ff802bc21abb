// A workshop whose names have digits and hyphens, and in which a car and a part have no results.
import server/scenarios { TestClient }
import ./cars { CarDetails }
import ./people { invited }
import ./workshop { Workshop, workshop_with }

const models = [
  CarDetails { year: 1956, model: "Ford Fairlane" },
  CarDetails { year: 1957, model: "Chevrolet Bel Air" },
  CarDetails { year: 1958, model: "Dodge" },
]

// These results are Yoel's.
const results = """
  Kind        | Donor         | Part       | Ford | Chevrolet
  Alternators | Lada 2107     | Alternator | B    | B
  Alternators | Peugeot 405   | Alternator |      | B
  Alternators | Volga GAZ-24  | Alternator |      | B
  Alternators | Nissan Patrol | Alternator |      |
  Brakes      | Mercedes W123 | Caliper    | B    |
  """

// Also returns Cuca, who has no results.
pub fn open_garage() -> (Workshop, TestClient) {
  shop = workshop_with(models, results)
  shop.dani.send(shop.reporting("Ford", "Peugeot", :no_fit))
  (shop, invited("Cuca").0)
}
