import test_tabs { css }
import server/scenarios { anonymous, becomes_true, wait }
import ./account { joined, signed_in }
import ./book
import ./main { play }
import ./people { invited }
import ./helpers/answers { answer, has_hidden_character }
import ./helpers/samples { shop_with_every_group, shop_with_one_square, shop_with_two_leads }
import ./helpers/shelves { holding, one, recording }

with scenarios

const bel_air = CarDetails { year: 1957, model: "Chevrolet Bel Air" }

test "the cars are listed from the oldest" with test_tabs {
  play(() => {
    admin = signed_in("admin")
    _ = admin.send(Server.cars.add(bel_air))
    _ = admin.send(Server.cars.add(CarDetails { year: 1948, model: " Plymouth Deluxe " }))
    tab = joined("yoel").open_tab("/cars")
    expect tab.texts(css("main h2")) == ["1948 Plymouth Deluxe", "1957 Chevrolet Bel Air"]
  })
}

test "a senior mechanic lists a car, and is told of a mistake in its year" with test_tabs {
  play(() => {
    (nena, yoel) = (invited("nena", :senior).0.open_tab("/cars"), joined("yoel").open_tab("/cars"))
    expect yoel.is_visible("No cars yet. A senior mechanic lists them here.")
    expect not yoel.is_visible("List a car")

    nena.click("List a car")
    nena.type("Year", "57")
    nena.type("Make and model", "Chevrolet Bel Air")
    nena.click("Cherry")
    nena.click("Save")
    expect nena.is_visible("Enter the whole year, such as 1955.")
    nena.type("Year", "1957")
    nena.click("Save")
    expect becomes_true(2s, () => yoel.texts(css("main h2")) == ["1957 Chevrolet Bel Air"])
    expect yoel.attribute(css("main .body"), "fill") == "#d2363c"
  })
}

test "a car can't be listed twice, however it's spelled" {
  play(() => {
    admin = signed_in("admin")
    _ = admin.send(Server.cars.add(bel_air))
    expect admin.send(Server.cars.add(CarDetails {
      ..bel_air,
      model: "chevrolet  BEL aír",
    })) fails e and e.message == "That car is already listed."

    _ = admin.send(Server.cars.add(CarDetails { ..bel_air, year: 1955 }))
  })
}

test "a mechanic can't list a car, and a visitor can't see any" {
  play(() => {
    expect joined("yoel").send(Server.cars.add(bel_air)) fails e and e.kind is :forbidden
    expect anonymous().send(Server.book.whole()) fails e and e.kind is :signed_out
  })
}

test "each car's card counts its parts, and its screen sorts them" with test_tabs {
  play(() => {
    tab = shop_with_two_leads().yoel.open_tab("/cars")
    badges = [1, 2, 3, 4].map(n => tab.texts(css("li:nth-child({n}) .badge")).join(", "))
    expect badges
      == ["2 proven, 1 disputed", "4 proven", "3 proven, 1 lead", "5 proven, 1 lead, 1 disputed"]

    tab.click("1956 Ford Fairlane")
    expect tab.texts(css("#shelf-proven b")) == ["Hyundai H100", "Lada 2107", "Volga GAZ-24"]
    expect tab.texts(css("#shelf-lead b")) == ["Toyota Hilux"]
    expect tab.texts(css("#shelf-no_fit b")) == ["Peugeot 405"]
    expect tab.texts(css("h2 span")) == ["3", "1", "1"]
    expect not tab.is_visible("Edit 1956 Ford Fairlane")

    for (car, shelf) in [("1948 Plymouth Deluxe", "disputed"), ("1953 Buick Special", "machined")] {
      tab.click("Cars")
      tab.click(car)
      expect tab.texts(css("#shelf-{shelf} b")) == ["Volga GAZ-24"]
    }
  })
}

test "a senior mechanic corrects a new car's name, and then removes it" with test_tabs {
  play(() => {
    admin = signed_in("admin")
    tab = admin.open_tab("/cars/{admin.send(Server.cars.add(bel_air))}")
    expect tab.is_visible("Nobody has reported on this car yet.")
    tab.click("Edit 1957 Chevrolet Bel Air")
    tab.type("Year", "1955")
    tab.click("Save")
    tab.click("Remove 1955 Chevrolet Bel Air")
    tab.click("Remove")
    expect tab.address() == "/cars" and admin.send(Server.book.whole()).cars.is_empty()
  })
}

test "a car with results can be repainted by a senior mechanic, but not renamed or removed" {
  play(() => {
    shop = shop_with_two_leads()
    ford = shop.record("Ford", "Lada").car
    was = ford.details
    for renamed in [CarDetails { ..was, year: 1958 }, CarDetails { ..was, model: "Edsel" }] {
      expect shop.nena.send(Server.cars.update(ford.id, Edit.of(was, renamed))) fails e
        and e.message == "Mechanics have reported on this car, so it can't be renamed."
    }

    removing = Server.cars.remove(Seen.of(ford))
    expect shop.nena.send(removing) fails e and e.message.ends_with("so it can't be removed.")
    expect shop.yoel.send(removing) fails e and e.kind is :forbidden

    repainting = Server.cars.update(ford.id, Edit.of(was, CarDetails { ..was, paint: :mango }))
    expect shop.yoel.send(repainting) fails e and e.kind is :forbidden
    expect shop.nena.send(repainting).paint is :mango
  })
}

test "a new name is refused for itself first, and then for a result before a hold" {
  play(() => {
    (shop, _) = shop_with_every_group()
    shop.yoel.send(recording(shop, "Lada", one))
    _ = shop.dani.send(holding(shop, "Ford", "Lada"))
    for (year, model, refusal) in [
      (1958, "Dodge\u{200b}", has_hidden_character),
      (1958, "Dodge", "That car is already listed."),
      (1956, "Edsel", "Mechanics have reported on this car, so it can't be renamed."),
    ] {
      renaming = shop.editing_car("Ford", it => { (it.year, it.model) = (year, model) })
      expect answer(shop.nena, renaming) == refusal
    }

    expect answer(shop.nena, Server.cars.remove(Seen.of(shop.car("Ford"))))
      == "Mechanics have reported on this car, so it can't be removed."
  })
}

test "a result that locks a car's name in mid-edit doesn't stop its notes being saved"
    with test_tabs {
  play(() => {
    shop = shop_with_one_square()
    tab = shop.nena.open_tab("/cars/{shop.id("Buick")}")
    tab.click("Edit 1953 Buick Special")
    tab.type(each("Year", "Make and model"), each("1955", ""))
    tab.type("Notes", "Straight eight")
    shop.yoel.send(shop.reporting("Buick", "Toyota", :no_fit))
    wait(3s)
    tab.click("Save")
    car = shop.record("Buick", "Toyota").car
    expect (car.name, car.details.notes) == ("1953 Buick Special", "Straight eight")
  })
}
