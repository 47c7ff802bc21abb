import test_tabs { css }
import server/scenarios { anonymous }
import ./account { joined, signed_in }
import ./main { play }

with scenarios

const bel_air = CarDetails { year: 1957, model: "Chevrolet Bel Air" }

test "the cars are listed from the oldest" with test_tabs {
  play(() => {
    admin = signed_in("admin")
    _ = admin.send(Server.cars.add(bel_air))
    _ = admin.send(Server.cars.add(CarDetails { year: 1948, model: " Plymouth Deluxe " }))
    tab = joined("yoel").open_tab("/")
    expect tab.texts(css("main h2")) == ["1948 Plymouth Deluxe", "1957 Chevrolet Bel Air"]
  })
}

test "a car can't be listed twice, however it's spelled" {
  play(() => {
    admin = signed_in("admin")
    _ = admin.send(Server.cars.add(bel_air))
    expect admin.send(Server.cars.add(CarDetails {
      ..bel_air,
      model: "chevrolet  BEL aír",
    })) fails e and e.message == "That car is already listed."

    _ = admin.send(Server.cars.add(CarDetails { ..bel_air, year: 1955 }))
  })
}

test "a mechanic can't list a car, and a visitor can't see any" {
  play(() => {
    expect joined("yoel").send(Server.cars.add(bel_air)) fails e and e.kind is :forbidden
    expect anonymous().send(Server.cars.list()) fails e and e.kind is :signed_out
  })
}
