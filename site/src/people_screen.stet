// The organizers' list of accounts. Anyone else's query is refused, and they get the error page.
import avatar { Avatar }
import icons { Icon }
import widgets/menus
import widgets/toasts
import ../../share/press { Press }
import ../../src/people { Outcome, Person }
import ../../src/roles { Role }
import ./layout { LabeledInput, Shell }

view PeopleScreen() at "/people" in Shell {
  live everyone = await Server.people.list()

  <title>"People"</title>
  <main class="flow">
    <h1>"People"</h1>
    <div class="columns">
      <div class="wide stack">
        newcomers = @everyone.filter(person => person.is_at_gate)
        if not newcomers.is_empty() {
          <h2>"Waiting to be let in"</h2>
          <ul class="list newcomers" tabindex="-1">
            for person in newcomers { <NewcomerRow person={person}/> }
          </ul>
        }
        <h2>"The society"</h2>
        <ul class="list members" tabindex="-1">
          for person in @everyone if not person.is_at_gate { <MemberRow person={person}/> }
        </ul>
      </div>
      <InvitationForm/>
    </div>
  </main>
}

view NewcomerRow(person: Person) {
  <li>
    <Avatar name={person.name}/>
    <div>{person.name} <small>{person.email}</small></div>
    <button
      class="ghost"
      aria-label="Turn {person.email} away"
      on.click={tell(person, await Server.people.answer_at_gate(person.id, :turn_away, Press()))}
    >
      "Turn away"
    </button>
    <button
      aria-label="Let {person.email} in"
      on.click={tell(person, await Server.people.answer_at_gate(person.id, :let_in, Press()))}
    >
      "Let in"
    </button>
  </li>
}

view MemberRow(person: Person) {
  <li>
    <Avatar name={person.name}/>
    <div>{person.name} <small>{person.email}</small></div>
    if person.is_invited { <span class="badge">"Invited"</span> }
    if person.is_disabled {
      <span class="badge danger">"Disabled"</span>
    } else if person.role is :organizer {
      <span class="badge primary">"Organizer"</span>
    }
    if person.may_change { <MemberMenu person={person}/> }
  </li>
}

view MemberMenu(person: Person) {
  fn enable() {
    _ = await Server.people.set_disabled(person.id, false, Press())

    // Only an earlier release could have disabled an invitee.
    if person.is_invited {
      toasts.show(
        "{person.name}'s link ended when they were disabled, so invite them again.",
        duration: 0s,
      )
    }
  }

  <menus.Menu class="ghost icon" aria-label="Change {person.email}">
    view label() { <Icon name={icons.ellipsis}/> }
    for role in [Role.walker, Role.organizer] if role != person.role key role {
      <menus.MenuItem
        on.click={tell(person, await Server.people.set_role(person.id, role, Press()))}
      >
        "Make {role.name}"
      </menus.MenuItem>
    }
    if person.is_disabled {
      <menus.MenuItem on.click={await enable()}>"Enable"</menus.MenuItem>
    } else if not person.is_invited {
      <menus.MenuItem
        on.click={tell(person, await Server.people.set_disabled(person.id, true, Press()))}
      >
        "Disable"
      </menus.MenuItem>
    }
    if person.is_invited {
      <menus.MenuItem on.click={await Server.people.withdraw(person.id)}>
        "Withdraw the invitation"
      </menus.MenuItem>
    }
  </menus.Menu>
}

// These stay until they're dismissed, since the organizer didn't ask for what they report.
fn tell(person: Person, outcome: Outcome) {
  if outcome.new_name is some(name) {
    toasts.show("{person.email} is now called {name}, since their name was taken.", duration: 0s)
  }

  if not outcome.withdrawn.is_empty() {
    whom = outcome.withdrawn.map(it => "{it.name} ({it.email})").join(", ")
    (noun, verb) = if outcome.withdrawn.size == 1 {
      ("invitation", "was")
    } else {
      ("invitations", "were")
    }

    toasts.show("{person.name}'s {noun} to {whom} {verb} withdrawn.", duration: 0s)
  }
}

view InvitationForm() {
  <form
    class="card invitation"
    on.submit={
      await Server.people.invite(form, _press: Press())
      form.reset()
      toasts.show("The invitation is on its way.", kind: :success)
    }
  >
    <h2>"Invite someone"</h2>
    <LabeledInput label="Their name" name="name" required autocomplete="off"/>
    <LabeledInput label="Their email" name="email" type="email" required autocomplete="off"/>
    <label>
      "Their role"
      <select name="role">
        <option value={Role.walker}>"Walker"</option>
        <option value={Role.organizer}>"Organizer"</option>
      </select>
    </label>
    <small class="muted">"An organizer can demote or disable any other, including you."</small>
    <button class="primary">"Invite"</button>
  </form>
}
