import server/scenarios { anonymous, kill, start }
import ./account { signed_in }
import ./fits
import ./main { play }
import ./parts { PartDetails }
import ./people { invited }
import ./helpers/answers { race }
import ./helpers/samples { shop_with_one_square, shop_with_two_leads }

with scenarios

const bolted_on = Finding { outcome: :bolted_on }
const machined = Finding { outcome: :machined }

test "a mechanic's calls reach only their own result, whatever their rank" {
  play(() => {
    shop = shop_with_two_leads()
    (buick, lada) = (shop.id("Buick"), shop.id("Lada"))
    revising = Server.reports.revise(buick, lada, Edit.of(bolted_on, machined))
    withdrawing = Server.reports.withdraw(buick, lada, Seen.of(bolted_on))
    for other in [shop.dani, shop.nena, signed_in("admin")] {
      expect other.send(revising) fails e
        and e.message == "You have no result for this part on this car."
      expect other.send(withdrawing) fails e and e.kind is :not_found
    }

    shop.dani.send(shop.reporting("Buick", "Lada", :bolted_on))
    _ = shop.dani.send(revising)
    expect shop.said("Buick", "Lada") == ["Dani machined", "Yoel bolted_on"]
    shop.yoel.send(withdrawing)
    expect shop.said("Buick", "Lada") == ["Dani machined"]
  })
}

test "three mechanics report at the same moment, and all three results stand" {
  play(() => {
    shop = shop_with_one_square()
    statuses = race([
      shop.yoel.new_call(shop.reporting("Buick", "Toyota", :bolted_on)),
      shop.dani.new_call(shop.reporting("Buick", "Toyota", :machined)),
      shop.nena.new_call(shop.reporting("Buick", "Toyota", :no_fit)),
    ])

    expect statuses == [200, 200, 200]
    expect shop.said("Buick", "Toyota") == ["Dani machined", "Nena no_fit", "Yoel bolted_on"]
  })
}

test "a device that's out of date doesn't replace its owner's newer result" {
  play(() => {
    shop = shop_with_two_leads()
    (buick, volga) = (shop.id("Buick"), shop.id("Volga"))
    expect shop.yoel.send(shop.reporting("Buick", "Volga", :no_fit)) fails e
      and e.message.starts_with("You've already reported on this.")
    late_edit = Edit.of(bolted_on, Finding { outcome: :no_fit })
    expect shop.yoel.send(Server.reports.revise(buick, volga, late_edit)) fails e
      and e.code == "changed_elsewhere"
    expect shop.yoel.send(Server.reports.withdraw(buick, volga, Seen.of(bolted_on))) fails e
      and e.code == "changed_elsewhere"
    expect shop.said("Buick", "Volga") == ["Yoel machined"]
  })
}

test "a part with results can be moved to another kind, but not renamed or removed" {
  play(() => {
    shop = shop_with_two_leads()
    lada = shop.record("Buick", "Lada").part
    was = lada.details
    for renamed in [
      PartDetails { ..was, donor: "Fiat 125" },
      PartDetails { ..was, name: "Starter" },
    ] {
      expect shop.nena.send(Server.parts.update(lada.id, Edit.of(was, renamed))) fails e
        and e.message.starts_with("Mechanics have reported on this part")
    }

    expect shop.nena.send(Server.parts.remove(Seen.of(lada))) fails e
      and e.message.starts_with("Mechanics have reported on this part")
    moved = PartDetails { ..was, kind_id: shop.id("Brakes"), notes: "Moved" }
    expect shop.nena.send(Server.parts.update(lada.id, Edit.of(was, moved))) == moved
  })
}

test "a result isn't saved for a part that has just been renamed or removed" {
  play(() => {
    var shop = shop_with_two_leads()
    drum = PartDetails { kind_id: shop.id("Brakes"), donor: "Fiat 125", name: "Drum" }
    shop.ids["Fiat"] = shop.nena.send(Server.parts.add(drum))
    late_report = shop.reporting("Ford", "Fiat", :bolted_on)

    _ = shop.nena.send(
      Server.parts.update(shop.id("Fiat"), Edit.of(drum, PartDetails { ..drum, name: "Disc" }))
    )
    expect shop.yoel.send(late_report) fails e and e.code == "changed_elsewhere"
    shop.nena.send(Server.parts.remove(Seen.of(shop.record("Ford", "Fiat").part)))
    expect shop.yoel.send(late_report) fails e and e.message == "That part is no longer listed."
  })
}

test "a result outlasts a restart, a second try and its author's leaving" {
  play(() => {
    (shop, (raul, raul_id)) = (shop_with_two_leads(), invited("Raul"))
    reporting = shop.reporting("Buick", "Toyota", :no_fit)
    same_call = raul.with_header("idempotency-key", "first-report")
    same_call.send(reporting)
    kill()
    start([])
    same_call.send(reporting)
    shop.nena.send(Server.people.set_disabled(raul_id, true))
    expect shop.said("Buick", "Toyota") == ["Raul no_fit"]

    for outsider in [raul, anonymous()] {
      expect outsider.send(shop.reporting("Ford", "Kia", :no_fit)) fails e and e.kind is :signed_out
      expect outsider.send(Server.fits.one(shop.id("Ford"), shop.id("Kia"))) fails e
        and e.kind is :signed_out
    }
  })
}

test "a result is saved beside the others, even if the server crashes or its disk fails" {
  set_time_limit(3m)
  play(() => {
    shop = shop_with_two_leads()
    reporting = shop.reporting("Buick", "Lada", :no_fit)
    same_call = shop.dani.with_header("idempotency-key", "during-a-power-cut")
    _ = simulate(() => same_call.post_call(reporting))
    same_call.send(reporting)
    expect shop.said("Buick", "Lada") == ["Dani no_fit", "Yoel bolted_on"]
  })
}
