// What becomes of a reminder when its car or its part is edited.
import calls { Edit, ExportCall }
import test_tabs { css }
import server/scenarios { TestClient, kill, start }
import ./holds
import ./main { play }
import ./helpers/answers { answer }
import ./helpers/samples { shop_with_numbered_donors }
import ./helpers/screens { badge }
import ./helpers/shelves { holding, one, recording, reminders_of, two }

with scenarios, test_tabs

test "renaming a part ends its reminders for good, and other edits keep them" {
  play(() => {
    (shop, _) = shop_with_numbered_donors()
    for part in ["Nissan", "Lada"] {
      shop.yoel.send(recording(shop, part, one))
      shop.yoel.send(Server.holds.hand_over(shop.dani.send(holding(shop, "Dodge", part))))
    }

    _ = shop.nena.send(shop.editing_part("Nissan", it => { it.notes = "70 A" }))
    _ = shop.nena.send(shop.editing_part("Nissan", it => { it.kind_id = shop.id("Brakes") }))
    _ = shop.nena.send(shop.editing_part("Nissan", it => { it.donor = " Nissan Patrol " }))
    _ = shop.nena.send(shop.editing_car("Dodge", it => { it.paint = :cherry }))
    expect reminders_of(shop.dani).size == 2

    (donor, name) =
      each(("Moskvich", "Alternator"), ("Nissan Patrol", "Dynamo"), ("NISSAN-Patrol", "Alternator"))
    _ = shop.nena.send(shop.editing_part("Nissan", it => { (it.donor, it.name) = (donor, name) }))
    tab = shop.dani.open_tab("/spares")
    expect tab.texts(css("#reminders h3")) == ["Lada 2107 · Alternator on the 1958 Dodge"]
    expect badge(tab) == ["1"]

    _ = shop.nena.send(shop.editing_part("Nissan", it => {
      (it.donor, it.name) = ("Nissan Patrol", "Alternator")
    }))

    kill()
    start([])
    expect reminders_of(shop.dani) == ["Lada 2107 · Alternator, 1958 Dodge"]
  })
}

test "renaming a car ends just its own reminders, unless it's refused" {
  play(() => {
    (shop, cuca) = shop_with_numbered_donors()
    shop.yoel.send(recording(shop, "Lada", two))
    for (holder, car) in [(shop.dani, "Dodge"), (cuca, "Ford")] {
      shop.yoel.send(Server.holds.hand_over(holder.send(holding(shop, car, "Lada"))))
    }

    clash = shop.editing_car("Dodge", it => { (it.year, it.model) = (1956, "Ford Fairlane") })
    expect answer(shop.nena, clash) == "That car is already listed."
    expect reminders_of(shop.dani).size == 1 and reminders_of(cuca).size == 1

    (year, model) = each((1959, "Dodge"), (1958, "DeSoto"), (1958, "dodge"))
    _ = shop.nena.send(shop.editing_car("Dodge", it => { (it.year, it.model) = (year, model) }))
    expect reminders_of(shop.dani) == []
    expect reminders_of(cuca) == ["Lada 2107 · Alternator, 1956 Ford Fairlane"]
  })
}
