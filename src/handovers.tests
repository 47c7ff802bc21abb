import calls { Seen }
import test_tabs { css, wait }
import server/scenarios { TestClient, kill, start }
import ./account { signed_in }
import ./book
import ./cars
import ./holds
import ./main { play }
import ./my_spares
import ./parts
import ./people { id_of }
import ./reminders
import ./reports { Finding }
import ./helpers/answers { answer, has_ended, race }
import ./helpers/samples { shop_with_every_group }
import ./helpers/screens { badge }
import ./helpers/shelves {
  hand_one, holding, offered, one, owners, recording, reminders_of, three, two,
}

with scenarios

const lada_for_ford = "Lada · Alternator, 1956 Ford Fairlane"

test "a handover takes one spare, changes no result, and reminds its holder" with test_tabs {
  play(() => {
    (shop, cuca) = shop_with_every_group()
    known = shop.nena.send(Server.book.whole())
    shop.yoel.send(recording(shop, "Toyota", two))
    ids = [shop.dani, cuca].map(holder => holder.send(holding(shop, "Ford", "Toyota")))
    yoel = shop.yoel.open_tab("/spares")
    expect badge(yoel) == ["2"]
    yoel.click("Edit Toyota · Alternator")
    yoel.type("How many you have", "1")
    yoel.click("Save")
    expect yoel.is_visible("More than that are held. Cancel a hold first.")
    yoel.click("Cancel")

    expect answer(shop.dani, Server.holds.hand_over(ids[0]))
      == "Only its owner can hand a spare over."
    for other in [shop.dani, shop.nena, signed_in("admin")] {
      expect answer(other, Server.holds.hand_over(ids[1])) == has_ended
    }

    yoel.set_network(:lost_reply(1), only: "/_calls/holds/hand_over")
    yoel.click(css(".hold button[aria-label*=Dani]", text: "Handed over"))
    yoel.click("Yes, handed over")
    wait(10s)
    expect answer(shop.yoel, Server.holds.hand_over(ids[0])) == has_ended
    expect yoel.texts(css("#lines :is(hgroup p, .hold p:first-child)"))
      == ["1 spare", "Held by Cuca for the 1956 Ford Fairlane"]
    expect offered(shop, "Ford", "Toyota") == [] and shop.nena.send(Server.book.whole()) == known

    dani = shop.dani.open_tab("/spares")
    expect badge(dani) == ["1"]
    dani.click("Report a result: Toyota · Alternator on the 1956 Ford Fairlane")
    dani.click("Bolted on")
    dani.click("Save my result")
    expect badge(dani) == [] and dani.count(css("#reminders")) == 0

    shop.yoel.send(Server.holds.hand_over(ids[1]))
    expect owners(shop, "Toyota") == []
    tab = cuca.open_tab("/spares")
    tab.click("Dismiss: Toyota · Alternator on the 1956 Ford Fairlane")
    expect reminders_of(cuca) == [] and shop.said("Ford", "Toyota") == ["Dani bolted_on"]
  })
}

test "a late handover is refused, and doesn't reach a newer hold by the same person" {
  play(() => {
    (shop, cuca) = shop_with_every_group()
    shop.yoel.send(recording(shop, "Hyundai", one))
    late = Server.holds.hand_over(cuca.send(holding(shop, "Ford", "Hyundai")))
    scenarios.wait(48h)
    expect answer(shop.yoel, late) == has_ended
    _ = cuca.send(holding(shop, "Ford", "Hyundai"))
    expect answer(shop.yoel, late) == has_ended
    expect owners(shop, "Hyundai") == ["Yoel 1"] and reminders_of(cuca) == []
  })
}

test "of two handovers and a cancellation at the same moment, just one counts" {
  play(() => {
    (shop, cuca) = shop_with_every_group()
    shop.yoel.send(recording(shop, "Lada", three))
    id = cuca.send(holding(shop, "Ford", "Lada"))
    statuses = race([
      cuca.new_call(Server.holds.cancel(id)),
      shop.yoel.new_call(Server.holds.hand_over(id)),
      shop.yoel.new_call(Server.holds.hand_over(id)),
    ])

    expect statuses.sorted() == [200, 404, 404]
    expect offered(shop, "Ford", "Lada") == [if statuses[0] == 200 { "Yoel 3" } else { "Yoel 2" }]
    expect reminders_of(cuca).is_empty() == (statuses[0] == 200)
  })
}

test "a handover takes exactly one, even if the server crashes or its disk fails" {
  set_time_limit(3m)
  play(() => {
    (shop, cuca) = shop_with_every_group()
    shop.yoel.send(recording(shop, "Lada", three))
    handing_over = Server.holds.hand_over(cuca.send(holding(shop, "Ford", "Lada")))
    same_call = shop.yoel.with_header("idempotency-key", "during-a-power-cut")
    _ = simulate(() => same_call.post_call(handing_over))
    same_call.send(handing_over)
    kill()
    start([])
    same_call.send(handing_over)
    expect offered(shop, "Ford", "Lada") == ["Yoel 2"] and owners(shop, "Lada") == ["Yoel 2"]
    expect reminders_of(cuca) == [lada_for_ford]
  })
}

test "a square has one reminder, and none for a holder who has a result in it" {
  play(() => {
    (shop, cuca) = shop_with_every_group()
    for holder in [cuca, cuca, shop.dani] { hand_one(shop, holder, "Ford", "Lada") }
    shop.yoel.send(Server.reminders.dismiss(shop.id("Ford"), shop.id("Lada")))
    expect reminders_of(cuca) == [lada_for_ford] and reminders_of(shop.dani) == []

    cuca.send(shop.reporting("Ford", "Lada", :machined))
    seen = Seen.of(Finding { outcome: :machined })
    cuca.send(Server.reports.withdraw(shop.id("Ford"), shop.id("Lada"), seen))
    expect reminders_of(cuca) == []
  })
}

test "a reminder goes with its car, its part or its holder's account" {
  play(() => {
    (shop, cuca) = shop_with_every_group()
    shop.yoel.send(shop.reporting("Dodge", "Nissan", :machined))
    hand_one(shop, cuca, "Dodge", "Nissan")
    hand_one(shop, cuca, "Ford", "Lada")
    seen = Seen.of(Finding { outcome: :machined })
    shop.yoel.send(Server.reports.withdraw(shop.id("Dodge"), shop.id("Nissan"), seen))
    expect cuca.send(Server.my_spares.waiting()) == 2

    record = shop.record("Dodge", "Nissan")
    shop.nena.send(
      each(Server.cars.remove(Seen.of(record.car)), Server.parts.remove(Seen.of(record.part)))
    )
    expect reminders_of(cuca) == [lada_for_ford]
    for is_disabled in [true, false] {
      shop.nena.send(Server.people.set_disabled(id_of(shop.nena, "Cuca"), is_disabled))
    }

    expect reminders_of(signed_in("Cuca")) == []
  })
}
