// The facilitators' list of accounts. For anyone else the query is refused, and they get the error
// page.
import avatar { Avatar }
import icons { Icon }
import widgets/menus
import widgets/toasts
import ../../src/people { Person }
import ../../src/roles { Role }
import ./layout { Field, Shell }

const given_roles: [Role] = [:speaker, :committee, :facilitator]

table role_title(role: Role) -> Str {
  :waiting     => "Waiting"
  :speaker     => "Speaker"
  :committee   => "Committee member"
  :facilitator => "Facilitator"
}

pub fn is_waiting(person: Person) -> Bool { person.role is :waiting and not person.is_disabled }

view PeopleScreen() at "/people" in Shell {
  live everyone = await Server.people.list()

  <title>"People"</title>
  <hgroup>
    <h1>"People"</h1>
    <p>"Invite people, or give them this site's address and let them in when they've joined."</p>
  </hgroup>
  <div class="columns">
    <ul class="list wide">
      for person in @everyone.sorted_by(it => not is_waiting(it)) { <PersonRow person={person}/> }
    </ul>
    <InviteForm/>
  </div>
}

view InviteForm() {
  <form
    class="card"
    on.submit={
      await Server.people.invite(form)
      form.reset()
      toasts.show("The invitation is on its way.", kind: :success)
    }
  >
    <h2>"Invite someone"</h2>
    <Field label="Their name" name="name" required autocomplete="off"/>
    <Field label="Their email" name="email" type="email" required autocomplete="off"/>
    <label>
      "Their role"
      <select name="role">
        for role in given_roles key role { <option value={role}>{role_title(role)}</option> }
      </select>
    </label>
    <small class="muted">
      "Everyone can spell. Committee members also draft alphabets. Facilitators also run rounds, and can change anyone else's role, including yours."
    </small>
    <button class="primary">"Invite"</button>
  </form>
}

view PersonRow(person: Person) {
  <li tabindex="-1">
    <Avatar name={person.name}/>
    <div>{person.name} <small>{person.email}</small></div>
    if person.is_invited { <span class="badge warning">"Invited"</span> }
    if person.is_disabled { <span class="badge danger">"Disabled"</span> }
    if is_waiting(person) {
      <button
        aria-label="Let in {person.email}"
        on.click={await Server.people.set_role(person.id, :speaker)}
      >
        "Let in"
      </button>
    } else {
      <span class="badge">{role_title(person.role)}</span>
    }
    if person.may_change { <PersonMenu person={person}/> } else { <small class="you">"You"</small> }
  </li>
}

view PersonMenu(person: Person) {
  <menus.Menu class="ghost icon" aria-label="Change {person.email}">
    view label() { <Icon name={icons.ellipsis}/> }
    for role in given_roles.filter(it => it != person.role) key role {
      <menus.MenuItem on.click={await Server.people.set_role(person.id, role)}>
        "Make {role_title(role).lower_ascii()}"
      </menus.MenuItem>
    }
    <menus.MenuItem on.click={await Server.people.set_disabled(person.id, not person.is_disabled)}>
      if person.is_disabled { "Enable" } else { "Disable" }
    </menus.MenuItem>
    if person.is_invited {
      <menus.MenuItem on.click={await Server.people.withdraw(person.id)}>
        "Withdraw invitation"
      </menus.MenuItem>
    }
  </menus.Menu>
}
