// Which spellings of a car, a kind or a part count as the same.
import server/scenarios
import ./account { signed_in }
import ./cars { CarDetails }
import ./kinds
import ./main { play }
import ./parts { PartDetails }

const car_is_listed = "That car is already listed."
const part_is_listed = "That part is already listed for this donor."

test "a hyphen or a missing space doesn't list a car or a part twice" with scenarios {
  play(() => {
    admin = signed_in("admin")
    kind_id = admin.send(Server.kinds.add("Alternators"))
    peugeot = PartDetails { kind_id, donor: "Peugeot 405", name: "Alternator" }
    _ = admin.send(Server.parts.add(peugeot))
    _ = admin.send(Server.cars.add(CarDetails { year: 1957, model: "Bel Air" }))

    for donor in ["Peugeot-405", "Peugeot405"] {
      expect admin.send(Server.parts.add(PartDetails { ..peugeot, donor })) fails e
        and e.message == part_is_listed
    }

    expect admin.send(Server.cars.add(CarDetails { year: 1957, model: "Bel-Air" })) fails e
      and e.message == car_is_listed
  })
}

test "a space between two digits makes another bore, and a hyphen there is that space"
    with scenarios {
  play(() => {
    admin = signed_in("admin")
    kind_id = admin.send(Server.kinds.add("Brakes"))
    lada = PartDetails { kind_id, donor: "Lada 2107", name: "Cylinder 1-1/16" }
    for name in ["Cylinder 11/16", "Cylinder 1 1/16"] {
      _ = admin.send(Server.parts.add(PartDetails { ..lada, name }))
    }

    expect admin.send(Server.parts.add(lada)) fails e and e.message == part_is_listed
  })
}
