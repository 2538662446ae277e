// The manager's list of accounts. For anyone else the query is refused, and they get the error
// page.
import avatar { Avatar }
import icons { Icon }
import widgets/dialog
import widgets/menus
import widgets/toasts
import ../../src/people { Person }
import ../../share/roles { Role }
import ./layout { Field, Shell }

view PeopleScreen() at "/people" in Shell {
  live everyone = await Server.people.list()

  <title>"People"</title>
  <main class="flow">
    <header>
      <hgroup><h1>"People"</h1><p>"Only those who are invited can sign in."</p></hgroup>
    </header>
    <div class="columns">
      <div class="wide">
        <ul class="list">
          for person in @everyone { <PersonRow person={person}/> }
        </ul>
      </div>
      <div><InvitationForm/></div>
    </div>
  </main>
}

view InvitationForm() {
  <form
    class="card"
    on.submit={
      await Server.people.invite(form)
      form.reset()
      toasts.show("The invitation is on its way.", kind: :success)
    }
  >
    <h2>"Invite someone"</h2>
    <Field label="Their name" name="name" required autocomplete="off"/>
    <Field label="Their email" name="email" type="email" required autocomplete="off"/>
    <fieldset name="role">
      <legend>"Their role"</legend>
      for role in Role.all {
        <label>
          <input type="radio" name="role" value={role.name} aria-label={role.label} required/>
          {role.label}
          <small>{role.summary}</small>
        </label>
      }
    </fieldset>
    <button class="primary">"Invite"</button>
  </form>
}

view PersonRow(person: Person) {
  <li tabindex="-1">
    <Avatar name={person.name}/>
    <div>
      {person.name}
      <small>{person.email}</small>
      if person.is_invited {
        <small class="sender">
          if person.invited_by is some(name) { "Invited by {name}" } else { "Sender not known" }
        </small>
      }
    </div>
    if person.is_invited { <span class="badge warning">"Invited"</span> }
    if person.is_disabled { <span class="badge danger">"Disabled"</span> }
    <span class="badge">{person.role.label}</span>
    <PersonMenu person={person}/>
  </li>
}

view PersonMenu(person: Person) {
  var asking: Loss? = none

  action set_role(role: Role) {
    skip if running

    if role.rank() < person.role.rank() {
      @asking = :demotion(role)
      return
    }

    if role is :manager {
      is_sure = await dialog.confirm(
        "Make {person.name} a manager?",
        detail: "They'll see every offer and conversation, and could demote or disable you.",
        accept: "Make them a manager",
      )

      if not is_sure { return }
    }

    await Server.people.set_role(person.id, role)
  }

  <menus.Menu
    class="ghost icon"
    aria-label="Change {person.email}"
    disabled={not person.may_change}
  >
    view label() { <Icon name={icons.ellipsis}/> }
    for role in Role.all if role != person.role {
      <menus.MenuItem on.click={set_role(role)}>"Make {role.name}"</menus.MenuItem>
    }
    if person.is_disabled {
      <menus.MenuItem on.click={Server.people.set_disabled(person.id, false)}>
        "Enable"
      </menus.MenuItem>
    } else {
      <menus.MenuItem on.click={@asking = :disabling}>"Disable"</menus.MenuItem>
    }
    if person.is_invited {
      <menus.MenuItem on.click={Server.people.withdraw(person.id)}>
        "Withdraw the invitation"
      </menus.MenuItem>
    }
  </menus.Menu>
  if @asking is some(loss) {
    <LossDialog person={person} loss={loss} on.close={@asking = none}/>
  }
}

type Loss = disabling | demotion(Role)

// Unlike with `dialog.confirm`, its numbers follow other people's changes. It doesn't refuse when
// they change, or someone could hold off their own removal by sending invitations.
view LossDialog(person: Person, loss: Loss, on.close) {
  (title, accept) = match loss {
    :disabling => ("Disable {person.name}?", Text("Disable them"))
    :demotion(role) => ("Make {person.name} a {role.name}?", "Make them a {role.name}")
  }

  fn confirm() {
    match loss {
      :disabling => await Server.people.set_disabled(person.id, true)
      :demotion(role) => await Server.people.set_role(person.id, role)
    }

    await on.close()
  }

  <dialog.AlertDialog aria-label={title} on.close={on.close()}>
    <h2>{title}</h2>
    <form on.submit={await confirm()}>
      if person.players > 0 and loss is not :demotion(:scout) {
        <p>
          "{person.players.with_noun("player", "players")} would be left with no scout. "
          if person.has_prospects {
            "Any scout could then take on the prospects and read their conversations. "
          }
          "Undoing this won't give the players back."
        </p>
      }
      if person.invitations > 0 {
        <p>"{person.invitations.with_noun("invitation", "invitations")} would be withdrawn."</p>
      }
      <footer>
        <button type="button" on.click={on.close()}>"Cancel"</button>
        <button class="danger">{accept}</button>
      </footer>
    </form>
  </dialog.AlertDialog>
}
