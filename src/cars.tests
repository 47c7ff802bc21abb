import test_tabs { css }
import server/scenarios { anonymous, becomes_true }
import ./account { joined, signed_in }
import ./main { play }
import ./people { invited }

with scenarios

const bel_air = CarDetails { year: 1957, model: "Chevrolet Bel Air" }

test "the cars are listed from the oldest" with test_tabs {
  play(() => {
    admin = signed_in("admin")
    _ = admin.send(Server.cars.add(bel_air))
    _ = admin.send(Server.cars.add(CarDetails { year: 1948, model: " Plymouth Deluxe " }))
    tab = joined("yoel").open_tab("/cars")
    expect tab.texts(css("main h2")) == ["1948 Plymouth Deluxe", "1957 Chevrolet Bel Air"]
  })
}

test "a senior mechanic lists a car, and is told of a mistake in its year" with test_tabs {
  play(() => {
    (nena, yoel) = (invited("nena", :senior).0.open_tab("/cars"), joined("yoel").open_tab("/cars"))
    expect yoel.is_visible("No cars yet. A senior mechanic lists them here.")
    expect not yoel.is_visible("List a car")

    nena.click("List a car")
    nena.type("Year", "57")
    nena.type("Make and model", "Chevrolet Bel Air")
    nena.click("Cherry")
    nena.click("Save")
    expect nena.is_visible("Enter the whole year, such as 1955.")
    nena.type("Year", "1957")
    nena.click("Save")
    expect becomes_true(2s, () => yoel.texts(css("main h2")) == ["1957 Chevrolet Bel Air"])
    expect yoel.attribute(css("main .body"), "fill") == "#d2363c"
  })
}

test "a car can't be listed twice, however it's spelled" {
  play(() => {
    admin = signed_in("admin")
    _ = admin.send(Server.cars.add(bel_air))
    expect admin.send(Server.cars.add(CarDetails {
      ..bel_air,
      model: "chevrolet  BEL aír",
    })) fails e and e.message == "That car is already listed."

    _ = admin.send(Server.cars.add(CarDetails { ..bel_air, year: 1955 }))
  })
}

test "a mechanic can't list a car, and a visitor can't see any" {
  play(() => {
    expect joined("yoel").send(Server.cars.add(bel_air)) fails e and e.kind is :forbidden
    expect anonymous().send(Server.cars.list()) fails e and e.kind is :signed_out
  })
}
