// People's names and invitations. A scene gets its people from account.tests and people.tests.
import calls { Edit }
import server/scenarios { TestClient, anonymous }
import ../account { UserName }
import ../people
import ../reset
import ./answers { answer }

// Returns "ok", or else the refusal.
pub fn rename(person: TestClient, name: Str) -> Text {
  change = Edit<UserName>.of(person.send(Server.account.my_name()), name)
  answer(person, Server.account.rename(change))
}

// Follows a link, and returns whether it worked.
pub fn accept(code: Str) -> Bool {
  anonymous().send(Server.reset.set_password(code, "a-password")) catch refusal {
    expect refusal.code == "bad-link"
    return false
  }

  true
}

pub fn all_names(staff: TestClient) -> List<Text> {
  staff.send(Server.people.list()).map(person => person.name).sorted()
}
