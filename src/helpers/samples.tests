// The workshops that the scenes start from. A cell in a chart has Yoel's result, then Dani's, then
// Nena's: Bolted on, Machined, No fit, or a dash for none.
import server/scenarios { TestClient }
import ../cars { CarDetails }
import ../people { invited }
import ./workshop { Workshop, workshop_with }

pub const plymouth = CarDetails { year: 1948, model: "Plymouth Deluxe", paint: :cobalt }
pub const buick = CarDetails { year: 1953, model: "Buick Special", paint: :flamingo }
pub const ford = CarDetails { year: 1956, model: "Ford Fairlane", paint: :lime }
pub const chevrolet = CarDetails { year: 1957, model: "Chevrolet Bel Air", paint: :cherry }
pub const dodge = CarDetails { year: 1958, model: "Dodge" }

// The quickest to set up. Nobody has tried its one part on its one car.
pub fn shop_with_one_square() -> Workshop {
  chart = """
    Kind        | Donor        | Part       | Buick
    Alternators | Toyota Hilux | Alternator |
    """

  workshop_with([buick], chart)
}

// For results and leads. In alternators, the Ford is a partner of both the Chevrolet and the
// Plymouth. That makes just two leads: the Toyota for the Ford, and the Hyundai for the Chevrolet.
// The other cells are there to tempt a wrong one.
pub fn shop_with_two_leads() -> Workshop {
  chart = """
    Kind        | Donor         | Part       | Plymouth | Buick | Ford | Chevrolet
    Alternators | Hyundai H100  | Alternator | B        |       | B    |
    Alternators | Lada 2107     | Alternator | B        | B     | BB   | BBB
    Alternators | Peugeot 405   | Alternator |          |       | N    | B
    Alternators | Toyota Hilux  | Alternator |          |       |      | B
    Alternators | Volga GAZ-24  | Alternator | BBN      | M     | B    | B
    Brakes      | Kia Bongo     | Drum       |          | B     |      |
    Brakes      | Mercedes W123 | Caliper    |          | B     |      | B
    Brakes      | Nissan Patrol | Booster    |          | B     |      | BM
    """

  workshop_with([plymouth, buick, ford, chevrolet], chart)
}

// For spares and holds. The Ford has an alternator in every group of Find a part, and its lead is
// the Toyota. The Dodge and the Nissan are untried. This also returns Cuca, who has no results.
pub fn shop_with_every_group() -> (Workshop, TestClient) {
  chart = """
    Kind        | Donor    | Part       | Ford | Chevrolet | Dodge
    Alternators | Lada     | Alternator | BB   | B         |
    Alternators | Hyundai  | Alternator | B    | B         |
    Alternators | Toyota   | Alternator |      | B         |
    Alternators | Peugeot  | Alternator | BN   | B         |
    Alternators | Kia      | Alternator | BM   |           |
    Alternators | Volga    | Alternator | -M   |           |
    Alternators | Nissan   | Alternator |      |           |
    Brakes      | Mercedes | Caliper    | B    |           |
    """

  (workshop_with([ford, chevrolet, dodge], chart), invited("Cuca").0)
}

// Its donors' names have digits and a hyphen, which suits searching and renaming, and it has no
// leads. The Dodge and the Nissan are untried. This also returns Cuca, who has no results.
pub fn shop_with_numbered_donors() -> (Workshop, TestClient) {
  chart = """
    Kind        | Donor         | Part       | Ford | Chevrolet | Dodge
    Alternators | Lada 2107     | Alternator | B    | B         |
    Alternators | Peugeot 405   | Alternator | -N   | B         |
    Alternators | Volga GAZ-24  | Alternator |      | B         |
    Alternators | Nissan Patrol | Alternator |      |           |
    Brakes      | Mercedes W123 | Caliper    | B    |           |
    """

  (workshop_with([ford, chevrolet, dodge], chart), invited("Cuca").0)
}
