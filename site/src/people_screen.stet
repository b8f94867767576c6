// The staff's list of accounts. For anyone else the query is refused, and they get the error page.
import avatar { Avatar }
import icons { Icon }
import widgets/menus { Menu, MenuItem }
import widgets/toasts
import ../../share/roles { Role }
import ../../src/account
import ../../src/people { Person }
import ./layout { Field, Shell }

view PeopleScreen() at "/people" in Shell {
  live everyone = await Server.people.list()
  live me = await Server.account.me()

  <title>"People"</title>
  <h1>"People"</h1>
  <div class="two-columns">
    <div class="card">
      <ul class="list">
        for person in @everyone {
          <PersonRow person={person} may_give_roles={@me.is_owner}/>
        }
      </ul>
    </div>
    <InvitationForm may_give_roles={@me.is_owner}/>
  </div>
}

view InvitationForm(may_give_roles: Bool) {
  <form
    class="card"
    on.submit={
      await Server.people.invite(form)
      form.reset()
      toasts.show("Their invitation is on its way.", kind: :success)
    }
  >
    <h2>"Invite someone"</h2>
    <Field label="Their name" name="name" required autocomplete="off"/>
    <Field label="Their email" name="email" type="email" required autocomplete="off"/>
    <label>
      "Their role"
      <select name="role">
        for role in Role.all.filter(it => may_give_roles or it is :worker) key role {
          <option value={role}>{role.label}</option>
        }
      </select>
    </label>
    if may_give_roles {
      <p class="muted">
        "A worker sees no figures, and a mechanic sees them all. An owner can demote or disable any other owner, including you."
      </p>
    }
    <button class="primary">"Invite"</button>
  </form>
}

view PersonRow(person: Person, may_give_roles: Bool) {
  <li tabindex="-1">
    <Avatar name={person.name}/>
    <div class="typed">
      {person.name}
      <small>{person.email}</small>
    </div>
    if person.is_invited { <span class="badge warning">"Invited"</span> }
    if person.is_disabled { <span class="badge danger">"Disabled"</span> }
    <span class="badge">{person.role.label}</span>
    <Menu class="ghost icon" aria-label="Change {person.email}" disabled={not person.may_change}>
      view label() { <Icon name={icons.ellipsis}/> }
      for role in Role.all.filter(it => may_give_roles and it != person.role) key role {
        <MenuItem on.click={await Server.people.set_role(person.id, role)}>
          "Make {role.name}"
        </MenuItem>
      }
      <MenuItem on.click={await Server.people.set_disabled(person.id, not person.is_disabled)}>
        if person.is_disabled { "Enable" } else { "Disable" }
      </MenuItem>
      if person.is_invited {
        <MenuItem on.click={await Server.people.withdraw(person.id)}>
          "Withdraw the invitation"
        </MenuItem>
      }
    </Menu>
  </li>
}
