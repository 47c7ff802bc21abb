import server/scenarios { TestClient }
import ./account { signed_in }
import ./kinds { Kind }
import ./main { play }

with scenarios

// Lists a kind and a part of that kind, and returns the part.
fn list_pump(senior: TestClient) -> Part {
  kind_id = senior.send(Server.kinds.add("Water pumps"))
  _ = senior.send(Server.parts.add(PartDetails { kind_id, donor: "Lada 2107", name: "Water pump" }))
  copy senior.send(Server.parts.list())[0]
}

test "a kind or a part can't be listed twice" {
  play(() => {
    admin = signed_in("admin")
    pump = list_pump(admin).details
    expect admin.send(Server.kinds.add(" WATER pumps")) fails e
      and e.message == "That kind is already listed."
    expect admin.send(Server.parts.add(PartDetails { ..pump, donor: "lada  2107" })) fails e
      and e.message == "That part is already listed for this donor."
    _ = admin.send(Server.parts.add(PartDetails { ..pump, donor: "Lada Niva" }))
    _ = admin.send(Server.parts.add(PartDetails { ..pump, name: "Heater pump" }))
  })
}

test "a kind goes only once it's empty, and then no part can be put in it" {
  play(() => {
    admin = signed_in("admin")
    pump = list_pump(admin)
    removing = Server.kinds.remove(Seen.of(Kind { id: pump.details.kind_id, name: "Water pumps" }))
    expect admin.send(removing) fails e and e.message.starts_with("That kind still has parts.")
    admin.send(Server.parts.remove(Seen.of(pump)))
    admin.send(removing)
    expect admin.send(Server.parts.add(pump.details)) fails e
      and e.message == "That kind of part is no longer listed."
  })
}

test "a part isn't edited or removed from a screen that's out of date" {
  play(() => {
    admin = signed_in("admin")
    pump = list_pump(admin)
    noted = PartDetails { ..pump.details, notes: "Four bolts" }
    _ = admin.send(Server.parts.update(pump.id, Edit.of(pump.details, noted)))

    late_edit = Edit.of(pump.details, PartDetails { ..pump.details, name: "Pump" })
    expect admin.send(Server.parts.update(pump.id, late_edit)) fails e
      and e.code == "changed_elsewhere"
    expect admin.send(Server.parts.remove(Seen.of(pump))) fails e and e.code == "changed_elsewhere"
    expect admin.send(Server.parts.list()).map(part => part.details) == [noted]
  })
}
