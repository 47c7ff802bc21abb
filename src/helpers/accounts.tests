// People's names and invitations. A scene gets its people from account.tests and people.tests.
import calls { Edit }
import server/scenarios { TestClient, anonymous }
import ../account { UserName }
import ../people
import ../reset

// Returns the refusal, if there is one.
pub fn rename(person: TestClient, name: Str) -> Text? {
  change = Edit<UserName>.of(person.send(Server.account.my_name()), name)
  _ = person.send(Server.account.rename(change)) catch refusal { return refusal.message }
  none
}

// Follows a link, and returns whether it worked.
pub fn accept(code: Str) -> Bool {
  anonymous().send(Server.reset.set_password(code, "a-password")) catch refusal {
    expect refusal.code == "bad-link"
    return false
  }

  true
}

pub fn all_names(staff: TestClient) -> List<Text> {
  staff.send(Server.people.list()).map(person => person.name).sorted()
}
