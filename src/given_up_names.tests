// Who may have a name once its owner has changed to another.
import calls { Edit, Seen }
import test_tabs { css }
import server/scenarios { TestClient, kill, start }
import ./account { UserName, signed_in }
import ./main { play }
import ./people { invited }
import ./reports { Finding }
import ./helpers/accounts { rename }
import ./helpers/answers { answer, is_reserved, race }
import ./helpers/samples { shop_with_every_group, shop_with_one_square }
import ./helpers/shelves { hand_one, reminders_of }
import ./helpers/workshop { Workshop }

with scenarios

// There's just one guest, so this renames any earlier one.
fn invite_guest(staff: TestClient, name: Str) -> Text {
  answer(staff, Server.people.invite(name, "guest@example.com", :mechanic))
}

test "a name that's given up with results is kept for its owner" {
  play(() => {
    shop = shop_with_one_square()
    shop.yoel.send(shop.reporting("Buick", "Toyota", :no_fit))
    shop.dani.send(shop.reporting("Buick", "Toyota", :bolted_on))
    expect rename(shop.yoel, "Yoel Prieto") == "ok"
    kill()
    start([])

    for name in ["Yoel", "Y0EL"] { expect rename(shop.dani, name) == is_reserved }
    expect invite_guest(shop.nena, "Yoel") == is_reserved
    expect rename(shop.yoel, "Yoel") == "ok"
    expect rename(shop.dani, "Yoel Prieto") == is_reserved
    expect shop.said("Buick", "Toyota") == ["Dani bolted_on", "Yoel no_fit"]
  })
}

test "a name that's given up with no results is free" {
  play(() => {
    expect rename(invited("Cuca").0, "Cuca Valdés") == "ok"
    expect rename(invited("Dani").0, "Cuca") == "ok"
  })
}

test "a reminder reserves no name, and stays with its holder" {
  play(() => {
    (shop, cuca) = shop_with_every_group()
    hand_one(shop, cuca, "Ford", "Lada")
    expect rename(cuca, "Cuquita") == "ok"
    expect reminders_of(cuca) == ["Lada · Alternator, 1956 Ford Fairlane"]
    expect invite_guest(shop.nena, "Cuca") == "ok"
  })
}

test "the form says that someone used to go by the name, in either language" with test_tabs {
  play(() => {
    shop = shop_with_one_square()
    shop.yoel.send(shop.reporting("Buick", "Toyota", :no_fit))
    expect rename(shop.yoel, "Yoel Prieto") == "ok"

    (language, refusal) = each(("en", is_reserved), ("es", "Otra persona usaba ese nombre antes."))
    (tab, field) = (shop.dani.open_tab("/account?lang={language}"), css("[autocomplete=name]"))
    tab.type(field, "Yoel")
    tab.press_in(field, "enter")
    expect tab.is_visible(refusal)
  })
}

test "an admin whom the settings add doesn't get a reserved name" {
  play(() => {
    (shop, admin) = (shop_with_one_square(), signed_in("admin"))
    admin.send(shop.reporting("Buick", "Toyota", :no_fit))
    expect rename(admin, "Ramón") == "ok"
    kill()
    start(["ADMIN_EMAIL=spare@example.com"])
    expect signed_in("spare").send(Server.account.my_name()) == "Admin 2"
  })
}

test "a name can't be taken at the moment that it's given up" {
  play(() => {
    shop = shop_with_one_square()
    shop.yoel.send(shop.reporting("Buick", "Toyota", :no_fit))
    statuses = race([
      shop.yoel.new_call(Server.account.rename(Edit.of("Yoel", "Yoel Prieto"))),
      shop.dani.new_call(Server.account.rename(Edit.of("Dani", "Yoel"))),
    ])

    expect statuses == [200, 400]
  })
}

// ## Against a model

type Who = yoel | dani

table Spelling | typed: Str    | passes_for: Str {
  yoel         | "Yoel"        | "Yoel"
  y0el         | "Y0EL"        | "Yoel"
  prieto       | "Yoel Prieto" | "Yoel Prieto"
  hyphenated   | "Yoel-Priéto" | "Yoel Prieto"
  dani         | "Dani"        | "Dani"
  cuca         | "Cuca"        | "Cuca"
  pepe         | "Pepe"        | "Pepe"
}

type Step = change_name(Who, Spelling) | invite(Spelling) | report_or_withdraw(Who)
type Steps = List<Step> where it.size <= 14

// The guest is `none`.
data Model {
  names: Map<Who?, Spelling> = Map(),
  reserved: Set<(Who, Spelling)> = Set(),
  with_results: Set<Who> = Set(),
}

// Returns "ok", or else the refusal.
fn Model.ask_for(edit self, who: Who?, wanted: Spelling) -> Text {
  for other, name in @names {
    if other != who and name.passes_for == wanted.passes_for {
      return "Someone else goes by that name."
    }
  }

  for (other, name) in @reserved {
    if some(other) != who and name.passes_for == wanted.passes_for { return is_reserved }
  }

  if who is some(owner) {
    if @with_results.has(owner) { @reserved.add((owner, @names.get(who) else never)) }
    _ = @reserved.swap_remove((owner, wanted))
  }

  @names[who] = wanted
  "ok"
}

// Takes a step both on the server and in the model.
fn Model.take_step(edit self, shop: Workshop, step: Step) {
  (clients, finding) = ([shop.yoel, shop.dani], Finding { outcome: :no_fit })
  match step {
    :change_name(who, name) => expect rename(clients[Int(who)], name.typed) == @ask_for(who, name)
    :invite(name) => expect invite_guest(shop.nena, name.typed) == @ask_for(none, name)
    :report_or_withdraw(who) if @with_results.has(who) => {
      clients[Int(who)].send(
        Server.reports.withdraw(shop.id("Buick"), shop.id("Toyota"), Seen.of(finding))
      )
      _ = @with_results.swap_remove(who)
    }
    :report_or_withdraw(who) => {
      clients[Int(who)].send(shop.reporting("Buick", "Toyota", finding.outcome))
      @with_results.add(who)
    }
  }
}

// Yoel begins with a result, and Dani with none. At the end, a guest is offered every name.
fn compare_with_model(steps: [Step]) {
  play(() => {
    shop = shop_with_one_square()
    var model = Model {}
    model.names[Who.yoel] = :yoel
    model.names[Who.dani] = :dani
    model.take_step(shop, :report_or_withdraw(:yoel))
    for step in steps { model.take_step(shop, step) }
    for name in Spelling.all { model.take_step(shop, :invite(name)) }
  })
}

test "a name is refused just when it passes for one that another has or has reserved" (
  steps: Steps,
) {
  set_time_limit(5m)

  // Few generated runs give a name up, so each ends with both people trying to.
  compare_with_model(steps + [:change_name(:yoel, :cuca), :change_name(:dani, :pepe)])
}

test "a name stays reserved after its owner's results have gone, unless they took it back" {
  compare_with_model([
    :change_name(:yoel, :prieto),
    :change_name(:yoel, :yoel),
    :report_or_withdraw(:yoel),
    :change_name(:yoel, :cuca),
  ])
}
