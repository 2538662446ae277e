// The manager's list of accounts. For anyone else the query is refused, and they get the error
// page.
import avatar { Avatar }
import icons { Icon }
import widgets/dialog
import widgets/menus
import widgets/toasts
import ../../src/people { Person }
import ../../share/roles { Role }
import ./layout { Field, Shell }

view PeopleScreen() at "/people" in Shell {
  live everyone = await Server.people.list()

  <title>"People"</title>
  <main class="flow">
    <header>
      <hgroup><h1>"People"</h1><p>"Only those who are invited can sign in."</p></hgroup>
    </header>
    <div class="columns">
      <div class="wide">
        <ul class="list">
          for person in @everyone { <PersonRow person={person}/> }
        </ul>
      </div>
      <div><InvitationForm/></div>
    </div>
  </main>
}

view InvitationForm() {
  <form
    class="card"
    on.submit={
      await Server.people.invite(form)
      form.reset()
      toasts.show("The invitation is on its way.", kind: :success)
    }
  >
    <h2>"Invite someone"</h2>
    <Field label="Their name" name="name" required autocomplete="off"/>
    <Field label="Their email" name="email" type="email" required autocomplete="off"/>
    <fieldset name="role">
      <legend>"Their role"</legend>
      for role in Role.all {
        <label>
          <input type="radio" name="role" value={role.name} aria-label={role.label} required/>
          {role.label}
          <small>{role.summary}</small>
        </label>
      }
    </fieldset>
    <button class="primary">"Invite"</button>
  </form>
}

view PersonRow(person: Person) {
  <li tabindex="-1">
    <Avatar name={person.name}/>
    <div>
      {person.name}
      <small>{person.email}</small>
      if person.is_invited {
        <small class="sender">
          if person.invited_by is some(name) { "Invited by {name}" } else { "Sender not known" }
        </small>
      }
    </div>
    if person.is_invited { <span class="badge warning">"Invited"</span> }
    if person.is_disabled { <span class="badge danger">"Disabled"</span> }
    <span class="badge">{person.role.label}</span>
    <PersonMenu person={person}/>
  </li>
}

view PersonMenu(person: Person) {
  action set_role(role: Role) {
    skip if running

    if role is :manager {
      is_sure = await dialog.confirm(
        "Make {person.name} a manager?",
        detail: "They'll see every offer and conversation, and could demote or disable you.",
        accept: "Make them a manager",
      )

      if not is_sure { return }
    }

    await Server.people.set_role(person.id, role)
  }

  <menus.Menu
    class="ghost icon"
    aria-label="Change {person.email}"
    disabled={not person.may_change}
  >
    view label() { <Icon name={icons.ellipsis}/> }
    for role in Role.all if role != person.role {
      <menus.MenuItem on.click={set_role(role)}>"Make {role.name}"</menus.MenuItem>
    }
    <menus.MenuItem on.click={Server.people.set_disabled(person.id, not person.is_disabled)}>
      if person.is_disabled { "Enable" } else { "Disable" }
    </menus.MenuItem>
    if person.is_invited {
      <menus.MenuItem on.click={Server.people.withdraw(person.id)}>
        "Withdraw the invitation"
      </menus.MenuItem>
    }
  </menus.Menu>
}
