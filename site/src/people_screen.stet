// The stewards' list of accounts. For anyone else the query is refused, and they get the error
// page.
import avatar { Avatar }
import icons { Icon }
import widgets/menus
import ../../src/account
import ../../src/people { Person }
import ../../src/roles { Role }
import ./invite_form { InviteForm }
import ./layout { Shell }

view PeopleScreen() at "/people" in Shell {
  live everyone = await Server.people.list()
  live is_admin = await Server.account.is_admin()

  <title>"Accounts"</title>
  <main class="flow">
    <header>
      <hgroup>
        <h1>"Accounts"</h1>
        <p>"Disabling an account stops its owner from signing in, but doesn't move them out."</p>
      </hgroup>
    </header>
    <div class="with-aside">
      <section class="stack">
        <h2>"Everyone with an account"</h2>
        <ul class="list card">
          for person in @everyone { <PersonRow person={person} is_admin={@is_admin}/> }
        </ul>
      </section>
      <section class="stack">
        <h2>"Invite someone"</h2>
        <InviteForm may_give_roles={@is_admin}/>
      </section>
    </div>
  </main>
}

view PersonRow(person: Person, is_admin: Bool) {
  <li tabindex="-1">
    <Avatar name={person.name}/>
    <div><strong>{person.name}</strong><small>{person.email}</small></div>
    if person.role is not :member { <span class="badge primary">{person.role.name}</span> }
    if person.is_invited { <span class="badge">"invited"</span> }
    if person.is_disabled { <span class="badge danger">"disabled"</span> }
    if person.may_change { <AccountMenu person={person} is_admin={is_admin}/> }
  </li>
}

view AccountMenu(person: Person, is_admin: Bool) {
  <menus.Menu class="ghost icon" aria-label="Change {person.email}">
    view label() { <Icon name={icons.ellipsis}/> }
    for role in Role.all.filter(it => is_admin and it != person.role) key role {
      <menus.MenuItem on.click={await Server.people.set_role(person.id, role)}>
        "Make {role.name}"
      </menus.MenuItem>
    }
    <menus.MenuItem on.click={await Server.people.set_disabled(person.id, not person.is_disabled)}>
      if person.is_disabled { "Enable" } else { "Disable" }
    </menus.MenuItem>
    if person.is_invited {
      <menus.MenuItem on.click={await Server.people.withdraw(person.id)}>
        "Withdraw invitation"
      </menus.MenuItem>
    }
  </menus.Menu>
}
