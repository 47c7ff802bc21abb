// What becomes of an open invitation when its sender is disabled or demoted.
import server/scenarios { TestClient, anonymous, checkpoint, kill, start }
import ./account { mailed_code, signed_in }
import ./main { play }
import ./people { all_names, invited }
import ./reset
import ./roles { Role }

with scenarios

// Returns the code in the link that's mailed.
fn invite(sender: TestClient, name: Str, role: Role = :mechanic) -> Text {
  since = checkpoint()
  sender.send(Server.people.invite(name, "{name.lower_ascii()}@example.com", role))
  mailed_code(name, since)
}

// Follows a link, and returns whether it worked.
fn accept(code: Str) -> Bool {
  anonymous().send(Server.reset.set_password(code, "a-password")) catch refusal {
    expect refusal.code == "bad-link"
    return false
  }

  true
}

test "disabling an admin withdraws their open invitations for good" {
  play(() => {
    (admin, (raul, raul_id)) = (signed_in("admin"), invited("Raul", :admin))
    omar = invite(raul, "Omar", :admin)
    expect accept(invite(raul, "Luz"))

    admin.send(Server.people.set_disabled(raul_id, true))
    expect not accept(omar)
    expect all_names(admin) == ["Admin", "Luz", "Raul"]
    expect signed_in("Luz").send(Server.account.my_name()) == "Luz"

    admin.send(Server.people.set_disabled(raul_id, false))
    expect not accept(omar)
    expect accept(invite(admin, "Omar", :admin))
  })
}

test "a demotion withdraws just the invitations that the new role couldn't send" {
  play(() => {
    (admin, (tito, tito_id)) = (signed_in("admin"), invited("Tito", :admin))
    (ana, pepe, cuca) = (invite(tito, "Ana", :senior), invite(tito, "Pepe"), invite(tito, "Cuca"))

    admin.send(Server.people.set_role(tito_id, :senior))
    expect not accept(ana)
    expect accept(pepe)

    admin.send(Server.people.set_role(tito_id, :mechanic))
    expect not accept(cuca)
    expect signed_in("Pepe").send(Server.account.my_name()) == "Pepe"
  })
}

test "an invitation belongs to whoever sent it last, even after a restart" {
  play(() => {
    (admin, (nena, nena_id)) = (signed_in("admin"), invited("Nena", :senior))
    (_, cuca) = (invite(nena, "Pepe"), invite(nena, "Cuca"))
    pepe = invite(admin, "Pepe")
    kill()
    start([])

    admin.send(Server.people.set_disabled(nena_id, true))
    expect not accept(cuca)
    expect accept(pepe)
  })
}
