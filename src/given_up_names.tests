// Who may have a name once its owner has changed to another.
import calls { Edit }
import server/scenarios { TestClient, kill, start }
import ./account { UserName }
import ./main { play }
import ./people { invited }
import ./workshop { small_workshop }

with scenarios

const is_reserved = "Someone used to go by that name."

// Returns the refusal, if there is one.
fn rename(person: TestClient, name: Str) -> Text? {
  change = Edit<UserName>.of(person.send(Server.account.my_name()), name)
  _ = person.send(Server.account.rename(change)) catch refusal { return refusal.message }
  none
}

// Returns the refusal, if there is one. There's just one guest, so this renames any earlier one.
fn invite_guest(staff: TestClient, name: Str) -> Text? {
  staff.send(Server.people.invite(name, "guest@example.com", :mechanic)) catch refusal {
    return refusal.message
  }

  none
}

test "a name that's given up with results is kept for its owner" {
  play(() => {
    shop = small_workshop()
    shop.yoel.send(shop.reporting("Buick", "Toyota", :no_fit))
    shop.dani.send(shop.reporting("Buick", "Toyota", :bolted_on))
    expect rename(shop.yoel, "Yoel Prieto") is none
    kill()
    start([])

    for name in ["Yoel", "Y0EL"] { expect rename(shop.dani, name) == is_reserved }
    expect invite_guest(shop.nena, "Yoel") == is_reserved
    expect rename(shop.yoel, "Yoel") is none
    expect rename(shop.dani, "Yoel Prieto") == is_reserved
    expect shop.said("Buick", "Toyota") == ["Dani bolted_on", "Yoel no_fit"]
  })
}

test "a name that's given up with no results is free" {
  play(() => {
    expect rename(invited("Cuca").0, "Cuca Valdés") is none
    expect rename(invited("Dani").0, "Cuca") is none
  })
}
