import calls { Edit }
import test_tabs { open_tab }
import server/scenarios { TestClient, anonymous, checkpoint, kill, start, wait }
import ./account { mailed_code, signed_in }
import ./main { play }
import ./people
import ./reset
import ./roles { Role }
import ./helpers/accounts { all_names }
import ./helpers/answers { race }
import ./helpers/imitations { imitations }

// Returns someone whom the admin has invited, and their account's id.
pub fn invited(name: Str, role: Role = :mechanic) -> (TestClient, Text) {
  (admin, since) = (signed_in("admin"), checkpoint())
  admin.send(Server.people.invite(name, "{name.lower_ascii()}@example.com", role))
  anonymous().send(Server.reset.set_password(mailed_code(name, since), "a-password"))
  (signed_in(name), id_of(admin, name))
}

pub fn id_of(staff: TestClient, name: Str) -> Text {
  everyone = staff.send(Server.people.list())
  copy (everyone.first_where(it => it.email == "{name.lower_ascii()}@example.com")
    else panic("not listed")).id
}

test "an admin invites a senior mechanic, demotes them, and disables them"
    with scenarios, test_tabs {
  play(() => {
    (office, since) = (signed_in("admin").open_tab("/account"), checkpoint())
    office.click("Your menu")
    office.click("People")
    office.type("Their name", "ann")
    office.type("Their email", "ann@example.com")
    office.type("Their role", "senior")
    office.click("Invite")
    anonymous().send(Server.reset.set_password(mailed_code("ann", since), "a-password"))

    ann = signed_in("ann")
    expect ann.send(Server.people.list()).size == 2
    office.click("Edit ann@example.com")
    office.click(test_tabs.role(:menuitemradio, "Mechanic"))
    expect ann.send(Server.people.list()) fails e and e.kind is :forbidden
    office.click("Edit ann@example.com")
    office.click("Disable")
    office.click(test_tabs.css("dialog button", text: "Disable"))
    expect ann.send(Server.people.list()) fails e and e.kind is :signed_out
  })
}

test "a senior mechanic can't give a role, or change their equals or an admin" with scenarios {
  play(() => {
    ((ann, _), _) = (invited("ann", :senior), invited("bo", :senior))
    inviting = Server.people.invite("cy", "cy@example.com", :senior)
    expect ann.send(inviting) fails e and e.kind is :forbidden
    for person in ann.send(Server.people.list()) {
      expect ann.send(Server.people.set_disabled(person.id, true)) fails e and e.kind is :forbidden
    }
  })
}

test "an admin can disable another, even the first, but not themselves" with scenarios {
  play(() => {
    ((ann, ann_id), first) = (invited("ann", :admin), signed_in("admin"))
    ann.send(Server.people.set_disabled(id_of(ann, "admin"), true))
    expect first.send(Server.people.list()) fails e and e.kind is :signed_out
    expect ann.send(Server.people.set_disabled(ann_id, true)) fails e and e.kind is :forbidden
  })
}

test "a senior mechanic can't take a name off its results by way of an invitation" with scenarios {
  play(() => {
    ((ann, _), (bo, bo_id)) = (invited("ann", :senior), invited("bo"))
    expect ann.send(Server.people.invite("someone else", "bo@example.com", :mechanic)) fails _
    expect ann.send(Server.people.withdraw(bo_id)) fails _
    expect bo.send(Server.account.my_name()) == "bo"
  })
}

test "nobody becomes a second Yoel, by an invitation or by changing their name" with scenarios {
  play(() => {
    (admin, _, (dani, _)) = (signed_in("admin"), invited("Yoel"), invited("Dani"))
    since = checkpoint()
    for name in imitations {
      inviting = Server.people.invite(name, "other@example.com", :mechanic)
      expect admin.send(inviting) fails e and e.kind is :invalid
      expect dani.send(Server.account.rename(Edit.of("Dani", name))) fails e and e.kind is :invalid
    }

    wait(1m)
    expect since.outgoing_calls("MAIL other@example.com").is_empty()
    expect all_names(admin) == ["Admin", "Dani", "Yoel"]
  })
}

test "the form for inviting says why a name is refused" with scenarios, test_tabs {
  play(() => {
    office = signed_in("admin").open_tab("/people")
    office.type("Their email", "yoel@example.com")
    for (name, answer) in [
      ("admin", "Someone else goes by that name."),
      ("Yoel\u{200b}", "Type the name in Latin letters, with no symbols or hidden characters."),
      ("Yoel Peña", "The invitation is on its way."),
    ] {
      office.type("Their name", name)
      office.click("Invite")
      expect office.is_visible(answer)
    }
  })
}

test "someone who is invited or disabled keeps their name, and a withdrawal frees it"
    with scenarios {
  play(() => {
    (admin, (_, yoel_id)) = (signed_in("admin"), invited("Yoel"))
    admin.send(Server.people.set_disabled(yoel_id, true))
    for name in ["Raul", "Raul", "Raúl"] {
      admin.send(Server.people.invite(name, "raul@example.com", :mechanic))
    }

    for name in ["Yoel", "Raul"] {
      expect admin.send(Server.people.invite(name, "other@example.com", :mechanic)) fails e
        and e.message == "Someone else goes by that name."
    }

    admin.send(Server.people.withdraw(id_of(admin, "raul")))
    admin.send(Server.people.invite("Raul", "other@example.com", :mechanic))
    expect all_names(admin) == ["Admin", "Raul", "Yoel"]
  })
}

test "when a name is asked for twice at the same moment, just one person gets it" with scenarios {
  play(() => {
    admin = signed_in("admin")
    statuses = race([
      admin.new_call(Server.account.rename(Edit.of("Admin", "Yoel"))),
      admin.new_call(Server.people.invite("Yoel", "yoel@example.com", :mechanic)),
    ])

    expect statuses.sorted() == [200, 400]
    expect all_names(admin).count(name => name == "Yoel") == 1
  })
}

test "each admin that the settings add has a name of their own" with scenarios {
  play(() => {
    _ = invited("admin2")
    kill()
    start(["ADMIN_EMAIL=spare@example.com"])
    expect all_names(signed_in("spare")) == ["Admin", "Admin 3", "admin2"]
  })
}

test "someone who had over 100 invitations before the limit can send those again, but no more" {
  var db = State {}
  for n in 0..150 {
    db.invitations.insert("guest-{n}", OpenInvitation { sender_id: "nena" })
  }

  expect make_sender(edit db, "guest-7", "nena") succeeds
  expect make_sender(edit db, "pepe", "nena") fails _
}
