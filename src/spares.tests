import json
import server/scenarios { anonymous }
import ./account { signed_in }
import ./main { play }
import ./parts { PartDetails }
import ./people { id_of }
import ./helpers/accounts { rename }
import ./helpers/answers { answer, is_reserved, race }
import ./helpers/samples { shop_with_every_group }
import ./helpers/shelves { one, owners, recording, recounting, removing, three, two }

with scenarios

test "each person has one line for a part, which only they can change or remove" {
  play(() => {
    (shop, _) = shop_with_every_group()
    shop.yoel.send(recording(shop, "Nissan", two))
    expect answer(shop.yoel, recording(shop, "Nissan", one)).starts_with("You've already recorded")
    for other in [shop.dani, shop.nena, signed_in("admin")] {
      expect answer(other, recounting(shop, "Nissan", two, one))
        == "You have no spares of this part."
      expect answer(other, removing(shop, "Nissan", two)) == "You have no spares of this part."
    }

    shop.dani.send(recording(shop, "Nissan", two))
    expect shop.dani.send(recounting(shop, "Nissan", two, three)) == three
    expect owners(shop, "Nissan") == ["Dani 3", "Yoel 2"]
    shop.yoel.send(removing(shop, "Nissan", two))
    expect owners(shop, "Nissan") == ["Dani 3"]
    expect anonymous().send(Server.spares.by_part()) fails e and e.kind is :signed_out
  })
}

test "a count is from 1 to 99, and a note has up to 200 characters" {
  play(() => {
    (shop, _) = shop_with_every_group()
    seen = json.encode(Map.of([("id", shop.id("Kia")), ("label", "Kia · Alternator")], it => it))
    for (count, length, status) in [(0, 0, 400), (100, 0, 400), (1, 201, 400), (99, 200, 200)] {
      stock = "\{\"count\": {count}, \"note\": \"{"ñ".repeat(length)}\"}"
      reply = shop.yoel.post("/_calls/spares/add", "\{\"seen\": {seen}, \"stock\": {stock}}")
      expect reply.status() == status
    }

    expect owners(shop, "Kia") == ["Yoel 99"]
  })
}

test "a screen that's out of date doesn't record, change or remove a line" {
  play(() => {
    (shop, _) = shop_with_every_group()
    (late, was) = (recording(shop, "Nissan", one), shop.record("Ford", "Nissan").part.details)
    renaming = Edit.of(was, PartDetails { ..was, name: "Starter" })
    _ = shop.nena.send(Server.parts.update(shop.id("Nissan"), renaming))
    expect shop.yoel.send(late) fails e and e.code == "changed_elsewhere"

    shop.yoel.send(recording(shop, "Nissan", one))
    expect shop.yoel.send(recounting(shop, "Nissan", two, three)) fails e
      and e.code == "changed_elsewhere"
    expect shop.yoel.send(removing(shop, "Nissan", two)) fails e and e.code == "changed_elsewhere"
    expect owners(shop, "Nissan") == ["Yoel 1"]
  })
}

test "spares keep a part's name, and reserve the one that their owner gives up" {
  play(() => {
    (shop, cuca) = shop_with_every_group()
    cuca.send(recording(shop, "Nissan", one))
    nissan = shop.record("Ford", "Nissan").part
    was = nissan.details
    for renamed in [PartDetails { ..was, donor: "Datsun" }, PartDetails { ..was, name: "Fan" }] {
      expect answer(shop.nena, Server.parts.update(nissan.id, Edit.of(was, renamed)))
        == "Someone has spares of this part, so it can't be renamed."
    }

    expect answer(shop.nena, Server.parts.remove(Seen.of(nissan)))
      == "Someone has spares of this part, so it can't be removed."
    moved = PartDetails { ..was, kind_id: shop.id("Brakes") }
    expect shop.nena.send(Server.parts.update(nissan.id, Edit.of(was, moved))) == moved

    expect rename(cuca, "Cuca Valdés") == "ok"
    expect rename(shop.dani, "Cuca") == is_reserved
    expect owners(shop, "Nissan") == ["Cuca Valdés 1"]
    cuca.send(removing(shop, "Nissan", one))
    shop.nena.send(Server.parts.remove(Seen.of(shop.record("Ford", "Nissan").part)))
  })
}

test "someone who is disabled has no line, even one that they recorded at that moment" {
  play(() => {
    (shop, _) = shop_with_every_group()
    for owner in [shop.yoel, shop.dani] { owner.send(recording(shop, "Lada", one)) }
    statuses = race([
      shop.dani.new_call(recording(shop, "Kia", one)),
      shop.nena.new_call(Server.people.set_disabled(id_of(shop.nena, "Dani"), true)),
    ])

    expect statuses == [200, 200] or statuses == [401, 200]
    expect owners(shop, "Lada") == ["Yoel 1"] and owners(shop, "Kia") == []
  })
}
