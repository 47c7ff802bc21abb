import test_tabs { css }
import server/scenarios { TestClient, wait }
import ./account { joined, signed_in }
import ./book
import ./kinds { Kind }
import ./main { play }
import ./people { invited }
import ./helpers/answers { answer, has_hidden_character }
import ./helpers/samples { shop_with_every_group, shop_with_one_square, shop_with_two_leads }
import ./helpers/shelves { one, recording }

with scenarios

// Lists a kind and a part of that kind, and returns the part.
fn list_pump(senior: TestClient) -> Part {
  kind_id = senior.send(Server.kinds.add("Water pumps"))
  _ = senior.send(Server.parts.add(PartDetails { kind_id, donor: "Lada 2107", name: "Water pump" }))
  copy listed(senior)[0]
}

fn listed(reader: TestClient) -> List<Part> {
  reader.send(Server.book.whole()).chapters.flat_map(it => it.entries.map(entry => entry.part))
}

test "a kind or a part can't be listed twice" {
  play(() => {
    admin = signed_in("admin")
    pump = list_pump(admin).details
    expect admin.send(Server.kinds.add(" WATER pumps")) fails e
      and e.message == "That kind is already listed."
    expect admin.send(Server.parts.add(PartDetails { ..pump, donor: "lada  2107" })) fails e
      and e.message == "That part is already listed for this donor."
    _ = admin.send(Server.parts.add(PartDetails { ..pump, donor: "Lada Niva" }))
    _ = admin.send(Server.parts.add(PartDetails { ..pump, name: "Heater pump" }))
  })
}

test "a kind goes only once it's empty, and then no part can be put in it" {
  play(() => {
    admin = signed_in("admin")
    pump = list_pump(admin)
    removing = Server.kinds.remove(Seen.of(Kind { id: pump.details.kind_id, name: "Water pumps" }))
    expect admin.send(removing) fails e and e.message.starts_with("That kind still has parts.")
    admin.send(Server.parts.remove(Seen.of(pump)))
    admin.send(removing)
    expect admin.send(Server.parts.add(pump.details)) fails e
      and e.message == "That kind of part is no longer listed."
  })
}

test "a part isn't edited or removed from a screen that's out of date" {
  play(() => {
    admin = signed_in("admin")
    pump = list_pump(admin)
    noted = PartDetails { ..pump.details, notes: "Four bolts" }
    _ = admin.send(Server.parts.update(pump.id, Edit.of(pump.details, noted)))

    late_edit = Edit.of(pump.details, PartDetails { ..pump.details, name: "Pump" })
    expect admin.send(Server.parts.update(pump.id, late_edit)) fails e
      and e.code == "changed_elsewhere"
    expect admin.send(Server.parts.remove(Seen.of(pump))) fails e and e.code == "changed_elsewhere"
    expect listed(admin).map(part => part.details) == [noted]
  })
}

test "a new name is refused for itself first, and then for a result before spares" {
  play(() => {
    (shop, _) = shop_with_every_group()
    shop.yoel.send(recording(shop, "Lada", one))
    for (donor, refusal) in [
      ("Kia\u{200b}", has_hidden_character),
      ("Kia", "That part is already listed for this donor."),
      ("Fiat", "Mechanics have reported on this part, so it can't be renamed."),
    ] {
      expect answer(shop.nena, shop.editing_part("Lada", it => { it.donor = donor })) == refusal
    }

    expect answer(shop.nena, Server.parts.remove(Seen.of(shop.part("Lada"))))
      == "Mechanics have reported on this part, so it can't be removed."
  })
}

test "the longest names can be saved, in any alphabet" {
  play(() => {
    admin = signed_in("admin")
    for letter in ["ñ", "🚕", "힣"] {
      name = letter.repeat(60)
      kind_id = admin.send(Server.kinds.add(name))
      _ = admin.send(Server.parts.add(PartDetails { kind_id, donor: name, name }))
    }

    expect listed(admin).size == 3
  })
}

test "the largest edit fits in a request" {
  play(() => {
    admin = signed_in("admin")
    (name, notes) = ("🚕".repeat(60), each("🚕", "\u{1}").repeat(1000))
    was = PartDetails { kind_id: admin.send(Server.kinds.add(name)), donor: name, name, notes }
    now = PartDetails { ..was, name: "🚖".repeat(60) }
    id = admin.send(Server.parts.add(was))
    expect admin.send(Server.parts.update(id, Edit.of(was, now))) == now
  })
}

test "moving a part to another kind moves the leads that rest on it" {
  play(() => {
    shop = shop_with_two_leads()
    lada = shop.record("Ford", "Lada").part
    moved = PartDetails { ..lada.details, kind_id: shop.id("Brakes") }
    _ = shop.nena.send(Server.parts.update(lada.id, Edit.of(lada.details, moved)))
    entries = shop.yoel.send(Server.book.whole()).chapters.flat_map(it => it.entries)
    leads = entries.flat_map(entry => entry.leads.keys().map(car_id => (entry.part.id, car_id)))
    expect leads == [(shop.id("Kia"), shop.id("Chevrolet"))]
  })
}

// ## Through the page

test "a senior mechanic lists a kind and a part, edits both, and removes them" with test_tabs {
  play(() => {
    tab = invited("nena", :senior).0.open_tab("/parts")
    expect tab.is_disabled("List a part")
    tab.type("New kind", "Pumps")
    tab.click("Add")
    tab.click("List a part")
    tab.type("Donor vehicle", "Lada 2107")
    tab.type("Name of the part", "Pump")
    tab.type("Kind of part", "Pumps")
    tab.click("Save")
    expect tab.texts(css("tbody td"))[..3] == ["Lada 2107", "Pump", "Pumps"]
    expect not tab.is_visible("Remove Pumps")

    tab.click("Edit Pumps")
    tab.type("Name of the kind", "Water pumps")
    tab.click("Save")
    tab.click("Edit Lada 2107 · Pump")
    tab.type("Donor vehicle", "Lada Niva")
    tab.click("Save")
    expect tab.texts(css("tbody td"))[..3] == ["Lada Niva", "Pump", "Water pumps"]

    for name in ["Lada Niva · Pump", "Water pumps"] {
      tab.click("Remove {name}")
      tab.click("Remove")
      expect not tab.is_visible("Edit {name}")
    }
  })
}

test "a mechanic sees the parts, and can't change them even without the page" with test_tabs {
  play(() => {
    (pump, yoel) = (list_pump(signed_in("admin")), joined("yoel"))
    tab = yoel.open_tab("/parts")
    expect tab.texts(css("tbody td")) == ["Lada 2107", "Water pump", "Water pumps", "0"]
    expect not tab.is_visible("List a part") and not tab.is_visible("New kind")

    kind = Kind { id: pump.details.kind_id, name: "Water pumps" }
    replies = [
      yoel.post_call(Server.kinds.add("Radiators")),
      yoel.post_call(Server.kinds.rename(kind.id, Edit.of(kind.name, "Pumps"))),
      yoel.post_call(Server.kinds.remove(Seen.of(kind))),
      yoel.post_call(Server.parts.add(PartDetails { ..pump.details, donor: "Volga" })),
      yoel.post_call(Server.parts.update(pump.id, Edit.of(pump.details, pump.details))),
      yoel.post_call(Server.parts.remove(Seen.of(pump))),
    ]
    expect replies.all(reply => reply.status() == 403)
  })
}

test "the list counts only proven swaps, and locks a part that has results" with test_tabs {
  play(() => {
    tab = shop_with_two_leads().nena.open_tab("/parts")
    expect tab.texts(css("tbody td:nth-child(4)")) == ["2", "4", "1", "1", "2", "1", "2", "1"]
    expect not tab.is_visible("Remove Kia Bongo · Drum")
    tab.click("Edit Kia Bongo · Drum")
    expect tab.attribute("Donor vehicle", "readonly") is not none
  })
}

test "a result that locks a part's name in mid-edit doesn't stop its notes being saved"
    with test_tabs {
  play(() => {
    shop = shop_with_one_square()
    tab = shop.nena.open_tab("/parts")
    tab.click("Edit Toyota Hilux · Alternator")
    tab.type(each("Donor vehicle", "Name of the part"), each("Other", ""))
    tab.type("Notes", "Four bolts")
    shop.yoel.send(shop.reporting("Buick", "Toyota", :no_fit))
    wait(3s)
    tab.click("Save")
    part = shop.record("Buick", "Toyota").part
    expect (part.label, part.details.notes) == ("Toyota Hilux · Alternator", "Four bolts")
  })
}
