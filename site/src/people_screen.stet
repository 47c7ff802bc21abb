// The senior mechanics' list of accounts. For anyone else the query is refused, and they get the
// error page.
import avatar { Avatar }
import icons { Icon }
import messages { translate }
import widgets/dialog
import widgets/menus
import widgets/toasts
import ../../src/account
import ../../src/people { Person }
import ../../src/roles { Role }
import ./form_fields { Field }
import ./layout { Shell }
import ./words { say }

view PeopleScreen() at "/people" in Shell {
  live everyone = await Server.people.list()
  live is_admin = await Server.account.is_admin()

  <title>{translate("People")}</title>
  <main class="flow">
    <header>
      <hgroup>
        <h1>{translate("People")}</h1>
        <p>
          {translate(
            "If you disable someone who has left, their results stay. Their spares and holds go."
          )}
        </p>
      </hgroup>
    </header>
    <div class="columns">
      <ul class="list wide">
        for person in @everyone { <PersonRow person={person} is_admin={@is_admin}/> }
      </ul>
      <InviteForm is_admin={@is_admin}/>
    </div>
  </main>
}

fn role_name(role: Role) -> Text {
  match role {
    :mechanic => translate("Mechanic")
    :senior => translate("Senior mechanic")
    :admin => translate("Admin")
  }
}

view InviteForm(is_admin: Bool) {
  <form
    class="card"
    on.submit={
      await Server.people.invite(form)
      form.reset()
      toasts.show(translate("The invitation is on its way."), kind: :success)
    }
  >
    <h2>{translate("Invite someone")}</h2>
    <Field label={translate("Their name")} name="name" required autocomplete="off"/>
    <Field label={translate("Their email")} name="email" type="email" required autocomplete="off"/>
    <label>
      {translate("Their role")}
      <select name="role">
        for role in Role.all.filter(it => is_admin or it is :mechanic) key role {
          <option value={role}>{role_name(role)}</option>
        }
      </select>
    </label>
    if is_admin {
      <p class="muted">
        {translate("An admin can demote or disable any other admin, including you.")}
      </p>
    }
    <button class="primary">{translate("Invite")}</button>
  </form>
}

view PersonRow(person: Person, is_admin: Bool) {
  <li tabindex="-1">
    <Avatar name={person.name}/>
    <div>{person.name} <small>"{role_name(person.role)} · {person.email}"</small></div>
    if person.is_invited { <span class="badge">{translate("Invited")}</span> }
    if person.is_disabled { <span class="badge danger">{translate("Disabled")}</span> }
    if person.may_change { <PersonMenu person={person} is_admin={is_admin}/> }
  </li>
}

view PersonMenu(person: Person, is_admin: Bool) {
  <menus.Menu class="ghost icon" aria-label={say(:edit_named(person.email))}>
    view label() { <Icon name={icons.ellipsis}/> }
    for role in Role.all if is_admin {
      <menus.RadioItem
        checked={role == person.role}
        on.click={await Server.people.set_role(person.id, role)}
      >
        {role_name(role)}
      </menus.RadioItem>
    }
    <DisableOrEnable person={person}/>
    if person.is_invited {
      <menus.MenuItem on.click={await Server.people.withdraw(person.id)}>
        {translate("Withdraw the invitation")}
      </menus.MenuItem>
    }
  </menus.Menu>
}

// This keeps the meaning that it had when the menu opened, so it can't turn into its opposite under
// a finger. If someone else has got there first, a press changes nothing.
view DisableOrEnable(person: Person) {
  var is_enabling = person.is_disabled

  if @is_enabling {
    <menus.MenuItem on.click={await Server.people.set_disabled(person.id, false)}>
      {translate("Enable")}
    </menus.MenuItem>
  } else {
    <menus.MenuItem
      on.click={
        is_sure = await dialog.confirm(
          say(:ask_to_disable(person.name)),
          detail: translate(
            "Their spares, holds and open invitations go for good. Their results stay."
          ),
          accept: translate("Disable"),
          is_destructive: true,
        )

        if is_sure { await Server.people.set_disabled(person.id, true) }
      }
    >
      {translate("Disable")}
    </menus.MenuItem>
  }
}
