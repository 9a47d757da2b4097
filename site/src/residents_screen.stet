// Who lives here and who used to. A steward also records moves here.
import avatar { Avatar }
import locale
import widgets/dialog
import ../../src/account
import ../../src/residents { FormerResident, Resident }
import ./invite_form { InviteForm }
import ./layout { Shell }

view ResidentsScreen() at "/housemates" in Shell {
  live me = await Server.account.me()
  live household = await Server.residents.list()

  <title>"Housemates"</title>
  <main class="flow">
    <header>
      <hgroup>
        <h1>"Housemates"</h1>
        <p>
          "Only the people who live here now can vote. " "Votes are closed, and this list is kept, by {locale.list(@household.stewards)}."
        </p>
      </hgroup>
    </header>
    <div class="with-aside">
      <div class="stack roomy">
        <CurrentList people={@household.current} may_move={@me.is_steward}/>
        if not @household.former.is_empty() {
          <FormerList people={@household.former} may_move={@me.is_steward}/>
        }
      </div>
      if @me.is_steward {
        <aside class="stack roomy">
          <OutsiderList/>
          <section class="stack">
            <h2>"Invite someone"</h2><InviteForm may_give_roles={false}/>
          </section>
        </aside>
      }
    </div>
  </main>
}

view CurrentList(people: [Resident], may_move: Bool) {
  <section class="stack current">
    <h2>"Living here " <span class="count">"{people.size}"</span></h2>
    if people.is_empty() {
      <p class="empty">"Nobody has moved in yet. If you live here, move yourself in too."</p>
    } else {
      <ul class="list card">
        for person in people { <ResidentRow person={person} may_move={may_move}/> }
      </ul>
    }
  </section>
}

view ResidentRow(person: Resident, may_move: Bool) {
  var is_asking = false

  <li>
    <Person name={person.name} email={person.email} note="Since {locale.date(person.moved_in)}"/>
    if may_move {
      <button
        class="small"
        aria-label="Move out {person.email else person.name}"
        on.click={@is_asking = true}
      >
        "Move out…"
      </button>
    }
    if @is_asking {
      <MoveOutDialog person={person} on.close={@is_asking = false}/>
    }
  </li>
}

view MoveOutDialog(person: Resident, on.close) {
  <dialog.Dialog aria-label="Has {person.name} moved out?" on.close={on.close()}>
    <div class="stack">
      <h2>"Has {person.name} moved out?"</h2>
      if person.email is some(email) { <p class="muted">{email}</p> }
      <p>"They won't be able to vote, and their ballots in open votes won't count."</p>
      if person.rules_at_stake.is_empty() {
        <p class="alert">"Every rule that's in force will stay in force."</p>
      } else {
        <p class="alert warning">
          "{person.rules_at_stake.size.with_noun("rule", "rules")} will stop at once, and need a fresh vote:"
        </p>
        for i, title in person.rules_at_stake key i { <p class="rule-title">{title}</p> }
      }
      <div class="row">
        <button class="end" autofocus on.click={on.close()}>"Cancel"</button>
        <button class="danger" on.click={await Server.residents.move_out(person.id)}>
          "Move out"
        </button>
      </div>
    </div>
  </dialog.Dialog>
}

view FormerList(people: [FormerResident], may_move: Bool) {
  <section class="stack former">
    <h2>"Moved out"</h2>
    <ul class="list card">
      for person in people {
        <li>
          <Person
            name={person.name}
            email={person.email}
            note="Left {locale.date(person.moved_out)}"
          />
          if may_move {
            <button
              class="small"
              aria-label="Move {person.email else person.name} back in"
              on.click={await Server.residents.move_in(person.id)}
            >
              "Move back in"
            </button>
          }
        </li>
      }
    </ul>
  </section>
}

view OutsiderList() {
  live outsiders = Server.residents.outsiders()

  people = @outsiders else return

  if people.is_empty() { return }
  <section class="stack outsiders">
    <h2>"Not moved in"</h2>
    <ul class="list card">
      for person in people {
        <li>
          <Person name={person.name} email={person.email}/>
          <button
            class="small"
            aria-label="Move in {person.email}"
            on.click={await Server.residents.move_in(person.id)}
          >
            "Move in"
          </button>
        </li>
      }
    </ul>
    <small class="muted">
      "Anyone can create an account, so check the address. You can disable a stranger's in "
      <a href="/people">"Accounts"</a> "."
    </small>
  </section>
}

view Person(name: Str, email: Text?, note: Text? = none) {
  <Avatar name={name}/>
  <div>
    <strong>{name}</strong>
    if email is some(address) { <small>{address}</small> }
    if note is some(text) { <small>{text}</small> }
  </div>
}
