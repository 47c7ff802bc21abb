import calls { Edit }
import server/scenarios { kill, start, wait }
import ./account { signed_in }
import ./cars { CarDetails }
import ./main { play }
import ./people { id_of }
import ./reports { Finding }
import ./spares { Stock }
import ./helpers/accounts { rename }
import ./helpers/answers { answer, has_ended, is_gone, is_misfit, is_reserved, race, race_for }
import ./helpers/samples { shop_with_every_group }
import ./helpers/shelves {
  holding, offered, one, owners, recording, recounting, removing, three, two,
}

with scenarios

test "any part but a misfit can be held, and only once for each car" {
  play(() => {
    (shop, _) = shop_with_every_group()
    for owner in [shop.yoel, shop.nena] { owner.send(recording(shop, "Peugeot", three)) }
    shop.yoel.send(recording(shop, "Nissan", two))
    expect answer(shop.dani, holding(shop, "Ford", "Peugeot")) == is_misfit
    expect answer(shop.dani, holding(shop, "Ford", "Nissan")) == "ok"
    expect answer(shop.dani, holding(shop, "Ford", "Lada")) == is_gone

    _ = shop.dani.send(holding(shop, "Chevrolet", "Peugeot"))
    expect offered(shop, "Chevrolet", "Peugeot") == ["Nena 3", "Yoel 2"]
    for owner in ["Yoel", "Nena"] {
      expect answer(shop.dani, holding(shop, "Chevrolet", "Peugeot", owner))
        == "You already hold one of these for this car."
    }

    // An option of each group can be held, even by the spare's owner.
    for part in ["Lada", "Toyota", "Volga", "Kia"] {
      shop.yoel.send(recording(shop, part, one))
      _ = shop.yoel.send(holding(shop, "Ford", part))
    }
  })
}

test "of two people after the last spare, one gets it and the other is told that it's gone" {
  play(() => {
    (shop, cuca) = shop_with_every_group()
    shop.yoel.send(recording(shop, "Hyundai", one))
    answers = race_for([shop.dani, cuca], holding(shop, "Ford", "Hyundai"))
    expect answers.sorted() == [is_gone, "ok"]
    expect offered(shop, "Ford", "Hyundai") == []
  })
}

test "a line isn't lowered or removed at the moment that its last spare is held" {
  play(() => {
    (shop, cuca) = shop_with_every_group()
    shop.yoel.send(recording(shop, "Hyundai", two))
    _ = cuca.send(holding(shop, "Ford", "Hyundai"))
    statuses = race([
      shop.dani.new_call(holding(shop, "Ford", "Hyundai")),
      shop.yoel.new_call(recounting(shop, "Hyundai", two, one)),
      shop.yoel.new_call(removing(shop, "Hyundai", two)),
    ])

    expect statuses[..2].sorted() == [200, 400] and statuses[2] != 200
    expect owners(shop, "Hyundai") == [if statuses[0] == 200 { "Yoel 2" } else { "Yoel 1" }]
  })
}

test "a hold outlasts a restart, and ends when 48 hours have passed" {
  play(() => {
    (shop, cuca) = shop_with_every_group()
    shop.yoel.send(recording(shop, "Hyundai", one))
    id = shop.dani.send(holding(shop, "Ford", "Hyundai"))
    kill()
    start([])
    wait(47h + 59m)
    expect offered(shop, "Ford", "Hyundai") == []
    expect answer(shop.yoel, removing(shop, "Hyundai", one))
      == "Someone holds one of these, so they can't be removed."

    is_down = each(false, true)
    if is_down { kill() }
    wait(1m)
    if is_down { start([]) }
    expect offered(shop, "Ford", "Hyundai") == ["Yoel 1"]
    expect answer(shop.dani, Server.holds.cancel(id)) == has_ended
    _ = cuca.send(holding(shop, "Ford", "Hyundai"))
  })
}

test "only its holder or the spare's owner can cancel a hold" {
  play(() => {
    (shop, cuca) = shop_with_every_group()
    shop.yoel.send(recording(shop, "Toyota", two))
    ids = [shop.dani, cuca].map(holder => holder.send(holding(shop, "Ford", "Toyota")))
    expect answer(shop.yoel, recounting(shop, "Toyota", two, one))
      == "More than that are held. Cancel a hold first."
    _ = shop.yoel.send(recounting(shop, "Toyota", two, Stock { count: 2, note: "Calle 23" }))
    for other in [shop.dani, shop.nena, signed_in("admin")] {
      expect answer(other, Server.holds.cancel(ids[1])) == has_ended
    }

    shop.dani.send(Server.holds.cancel(ids[0]))
    expect offered(shop, "Ford", "Toyota") == ["Yoel 1"]
    shop.yoel.send(Server.holds.cancel(ids[1]))
    expect offered(shop, "Ford", "Toyota") == ["Yoel 2"]
  })
}

test "an eleventh hold is refused until one of the ten is cancelled or runs out" {
  play(() => {
    (shop, _) = shop_with_every_group()
    for part in ["Lada", "Hyundai", "Toyota", "Peugeot", "Kia", "Volga", "Mercedes"] {
      shop.yoel.send(recording(shop, part, two))
    }

    shop.yoel.send(shop.reporting("Chevrolet", "Kia", :machined))
    first = shop.dani.send(holding(shop, "Ford", "Mercedes"))
    wait(1h)
    for part in ["Lada", "Hyundai", "Toyota", "Kia"] {
      for car in ["Ford", "Chevrolet"] { _ = shop.dani.send(holding(shop, car, part)) }
    }

    _ = shop.dani.send(holding(shop, "Ford", "Volga"))
    eleventh = holding(shop, "Chevrolet", "Peugeot")
    expect answer(shop.dani, eleventh) == "You can have up to ten holds. Cancel one first."
    if each(false, true) { wait(47h) } else { shop.dani.send(Server.holds.cancel(first)) }
    expect answer(shop.dani, eleventh) == "ok"
    expect answer(shop.dani, holding(shop, "Ford", "Mercedes"))
      .starts_with("You can have up to ten")
  })
}

test "a hold stays when its part stops being an option, and keeps its car's and holder's names" {
  play(() => {
    (shop, cuca) = shop_with_every_group()
    shop.yoel.send(shop.reporting("Dodge", "Nissan", :machined))
    shop.yoel.send(recording(shop, "Nissan", one))
    _ = cuca.send(holding(shop, "Dodge", "Nissan"))

    (car_id, part_id) = (shop.id("Dodge"), shop.id("Nissan"))
    shop.yoel.send(Server.reports.withdraw(car_id, part_id, Seen.of(Finding {
      outcome: :machined,
    })))

    _ = shop.nena.send(shop.editing_part("Nissan", it => { it.kind_id = shop.id("Brakes") }))

    renaming = shop.editing_car("Dodge", it => { it.year = 1951 })
    expect answer(shop.nena, renaming) == "A spare is held for this car, so it can't be renamed."
    expect answer(shop.nena, Server.cars.remove(Seen.of(shop.car("Dodge"))))
      == "A spare is held for this car, so it can't be removed."
    expect rename(cuca, "Cuca Valdés") == "ok" and rename(shop.dani, "Cuca") == is_reserved

    wait(48h)
    expect rename(cuca, "Cuquita") == "ok" and rename(shop.dani, "Cuca Valdés") == "ok"
    _ = shop.nena.send(renaming)
    shop.nena.send(Server.cars.remove(Seen.of(shop.car("Dodge"))))
  })
}

test "disabling someone ends the holds by them and on their lines, for good" {
  play(() => {
    (shop, cuca) = shop_with_every_group()
    shop.yoel.send(recording(shop, "Hyundai", one))
    shop.dani.send(recording(shop, "Lada", one))
    _ = shop.dani.send(holding(shop, "Ford", "Hyundai"))
    id = cuca.send(holding(shop, "Ford", "Lada", "Dani"))
    for is_disabled in [true, false] {
      shop.nena.send(Server.people.set_disabled(id_of(shop.nena, "Dani"), is_disabled))
      expect offered(shop, "Ford", "Hyundai") == ["Yoel 1"] and owners(shop, "Lada") == []
      expect answer(cuca, Server.holds.cancel(id)) == has_ended
      expect shop.said("Ford", "Lada") == ["Dani bolted_on", "Yoel bolted_on"]
    }
  })
}
