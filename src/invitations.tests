// What becomes of an open invitation when its sender is disabled or demoted.
import calls
import server/scenarios { TestClient, anonymous, checkpoint, kill, start }
import ./account { mailed_code, signed_in }
import ./main { play }
import ./people { id_of, invited }
import ./reset
import ./roles { Role }
import ./helpers/accounts { accept, all_names }
import ./helpers/answers { race }

with scenarios

// Returns the code in the link that's mailed.
fn invite(sender: TestClient, name: Str, role: Role = :mechanic) -> Text {
  since = checkpoint()
  sender.send(Server.people.invite(name, "{name.lower_ascii()}@example.com", role))
  mailed_code(name, since)
}

test "disabling an admin withdraws their open invitations for good" {
  play(() => {
    (admin, (raul, raul_id)) = (signed_in("admin"), invited("Raul", :admin))
    omar = invite(raul, "Omar", :admin)
    expect accept(invite(raul, "Luz"))

    admin.send(Server.people.set_disabled(raul_id, true))
    expect not accept(omar)
    expect all_names(admin) == ["Admin", "Luz", "Raul"]
    expect signed_in("Luz").send(Server.account.my_name()) == "Luz"

    admin.send(Server.people.set_disabled(raul_id, false))
    expect not accept(omar)
    expect accept(invite(admin, "Omar", :admin))
  })
}

test "a demotion withdraws just the invitations that the new role couldn't send" {
  play(() => {
    (admin, (tito, tito_id)) = (signed_in("admin"), invited("Tito", :admin))
    (ana, pepe, cuca) = (invite(tito, "Ana", :senior), invite(tito, "Pepe"), invite(tito, "Cuca"))

    admin.send(Server.people.set_role(tito_id, :senior))
    expect not accept(ana)
    expect accept(pepe)

    admin.send(Server.people.set_role(tito_id, :mechanic))
    expect not accept(cuca)
    expect signed_in("Pepe").send(Server.account.my_name()) == "Pepe"
  })
}

test "an invitation belongs to whoever sent it last, even after a restart" {
  play(() => {
    (admin, (nena, nena_id)) = (signed_in("admin"), invited("Nena", :senior))
    (_, cuca) = (invite(nena, "Pepe"), invite(nena, "Cuca"))
    pepe = invite(admin, "Pepe")
    kill()
    start([])

    admin.send(Server.people.set_disabled(nena_id, true))
    expect not accept(cuca)
    expect accept(pepe)
  })
}

// ## The limit

const too_many = "You can have up to 100 open invitations. Withdraw one first."

// Returns the first one's code.
fn invite_many(sender: TestClient, count: Int) -> Text {
  code = invite(sender, "First")
  for n in 1..count { sender.send(inviting("Guest{n}")) }
  code
}

fn inviting(name: Str) -> calls.ExportCall<()> {
  Server.people.invite(name, "{name.lower_ascii()}@example.com", :mechanic)
}

test "a 101st open invitation is refused until one is accepted or withdrawn" {
  set_time_limit(2m)
  play(() => {
    (admin, (nena, nena_id)) = (signed_in("admin"), invited("Nena", :senior))
    first = invite_many(nena, 100)
    nena.send(inviting("Guest7"))
    expect nena.send(inviting("Pepe")) fails e and e.message == too_many

    expect accept(first)
    nena.send(inviting("Pepe"))
    expect nena.send(inviting("Luz")) fails e and e.message == too_many
    nena.send(Server.people.withdraw(id_of(nena, "Pepe")))
    nena.send(inviting("Luz"))

    expect open_invitations(admin).size == 100
    admin.send(Server.people.set_disabled(nena_id, true))
    expect all_names(admin) == ["Admin", "First", "Nena"]
  })
}

test "someone at the limit can't take over another's invitation, by either route" {
  set_time_limit(2m)
  play(() => {
    (admin, (raul, _)) = (signed_in("admin"), invited("Raul", :admin))
    (pepe, pepe_id) = (invite(admin, "Pepe"), id_of(admin, "Pepe"))
    _ = invite_many(raul, 100)
    for taking_over in [inviting("Pepe"), Server.people.set_role(pepe_id, :senior)] {
      expect raul.send(taking_over) fails e and e.message == too_many
    }

    raul.send(Server.people.set_role(id_of(admin, "Guest7"), :senior))
    expect accept(pepe)
  })
}

// ## At the same moment

test "an invitation that's sent just as its sender loses the right doesn't stay open" {
  play(() => {
    (admin, (nena, nena_id)) = (signed_in("admin"), invited("Nena", :senior))
    ousting =
      each(Server.people.set_disabled(nena_id, true), Server.people.set_role(nena_id, :mechanic))
    statuses = race([
      nena.new_call(Server.people.invite("Pepe", "pepe@example.com", :mechanic)),
      admin.new_call(ousting),
    ])

    expect statuses[1] == 200
    expect all_names(admin) == ["Admin", "Nena"]
  })
}

test "someone who accepts just as their sender is disabled is either in, or refused and gone" {
  play(() => {
    (admin, (nena, nena_id)) = (signed_in("admin"), invited("Nena", :senior))
    statuses = race([
      anonymous().new_call(Server.reset.set_password(invite(nena, "Pepe"), "a-password")),
      admin.new_call(Server.people.set_disabled(nena_id, true)),
    ])

    expect statuses[1] == 200 and open_invitations(admin) == []
    expect all_names(admin).has("Pepe") == (statuses[0] == 200)
  })
}

fn open_invitations(staff: TestClient) -> List<Text> {
  staff.send(Server.people.list()).filter(it => it.is_invited).map(it => it.name).sorted()
}

// ## Against a model

type Sender = raul | tito
type Guest = ana | luz | omar

type Step =
  | send(Sender, Guest, Role)
  | change_role(Sender, Guest, Role)
  | follow_link(Guest)
  | withdraw(Guest)
  | give_role(Sender, Role)
  | disable_and_enable(Sender)

type Steps = List<Step> where it.size <= 10

data Offer { sender: Sender, role: Role, code: Text }

data Model {
  admin: TestClient,
  open: Map<Guest, Offer> = Map(),
  codes: List<Text> = [],  // every one that has been mailed
}

table could_send(sender: Role, offered: Role) -> Bool {
  :admin  | _         => true
  :senior | :mechanic => true
  _       | _         => false
}

// Takes a step both on the server and in the model. Only a sender's own calls may be refused.
fn Model.take_step(edit self, step: Step) {
  match step {
    :send(sender, guest, role) => {
      code = invite(signed_in(sender.name), guest.name, role) catch _ { return }
      @codes.push(code)
      @open[guest] = Offer { sender, role, code }
    }
    :change_role(sender, guest, role) => {
      offer = copy @open.get(guest) else return
      change = Server.people.set_role(id_of(@admin, guest.name), role)
      signed_in(sender.name).send(change) catch _ { return }
      if role != offer.role { @open[guest] = Offer { ..offer, sender, role } }
    }
    :follow_link(guest) => {
      offer = @open.swap_remove(guest) else return
      expect accept(offer.code)
    }
    :withdraw(guest) => {
      _ = @open.swap_remove(guest) else return
      @admin.send(Server.people.withdraw(id_of(@admin, guest.name)))
    }
    :give_role(sender, role) => {
      @admin.send(Server.people.set_role(id_of(@admin, sender.name), role))
      @open.retain((_, offer) => offer.sender != sender or could_send(role, offer.role))
    }
    :disable_and_enable(sender) => {
      id = id_of(@admin, sender.name)
      for is_disabled in [true, false] { @admin.send(Server.people.set_disabled(id, is_disabled)) }
      @open.retain((_, offer) => offer.sender != sender)
    }
  }
}

// Raul and Tito begin as admins, and Raul has invited one guest in each role.
fn compare_with_model(steps: [Step]) {
  play(() => {
    var model = Model { admin: signed_in("admin") }
    for sender in Sender.all { _ = invited(sender.name, :admin) }
    for i, guest in Guest.all { model.take_step(:send(:raul, guest, Role.all[i])) }
    for step in steps {
      model.take_step(step)
      expect open_invitations(model.admin) == model.open.keys().map(it => Text(it.name)).sorted()
    }

    for code in model.codes {
      expect accept(code) == model.open.any((_, it) => it.code == code)
    }
  })
}

test "a link works just while its sender has kept the right to send it" (steps: Steps) {
  set_time_limit(5m)
  compare_with_model(steps)
}

test "changing an invitation's role takes it over, and choosing the role that it has doesn't" {
  sender = each(Sender.raul, Sender.tito)
  compare_with_model([
    :change_role(:tito, :luz, each(Role.mechanic, Role.senior, Role.admin)),
    each(Step.disable_and_enable(sender), Step.give_role(sender, :senior)),
  ])
}
