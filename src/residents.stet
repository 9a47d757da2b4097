// The list of who lives here, which the stewards keep.
import calls
import time { Date }
import server/backend { Now, Staff, Tx, User }
import ./access { Viewer }
import ./account
import ./roles { Role }
import ./rule { Rule }
import ./state { database, State }

// `rules_at_stake` has the titles of the rules that would need a fresh vote if they moved out
// today. Only a steward is sent `email`, to tell apart people who have the same name.
pub data Resident {
  key id: Text,
  name: Text,
  email: Text?,
  moved_in: Date,
  rules_at_stake: List<Text>,
}

pub data FormerResident { key id: Text, name: Text, email: Text?, moved_out: Date }

// Those who have lived here longest come first, and so do those who left most recently.
pub data Household { current: List<Resident>, former: List<FormerResident>, stewards: List<Text> }

export query list(user: User, now: Now) -> Household {
  db = database.state()
  viewer = access.viewer(db, user)
  rules = viewer.rules(db).map(((_, saved)) => saved)
  today = db.house.date_at(now)
  current = db.residents.all().map(row => Resident {
    id: row.key(),
    name: account.name_of(db, row.key()),
    email: email_for(viewer, row.key()),
    moved_in: row.value(),
    rules_at_stake: at_stake(rules, db.resident_ids(), row.key(), today),
  })

  former = db.departures.all().map(row => FormerResident {
    id: row.key(),
    name: account.name_of(db, row.key()),
    email: email_for(viewer, row.key()),
    moved_out: row.value(),
  })

  Household {
    current: current.sorted_by(person => (person.moved_in, person.name[..])),
    former: former.sorted_by(person => person.moved_out).reversed(),
    stewards: steward_names(db),
  }
}

fn email_for(viewer: Viewer, id: Str) -> Text? {
  if viewer.is_steward { database.members().get(id)?.name } else { none }
}

fn at_stake(rules: [Rule], residents: [Text], leaver_id: Str, today: Date) -> List<Text> {
  staying = residents.filter(id => id != leaver_id)
  falling = rules.filter(saved => {
    saved.term is some(latest)
      and latest.standing(residents, today) is :in_force
      and latest.standing(staying, today) is :lost_support
  })

  falling.map(saved => Text(saved.wording.title))
}

fn steward_names(db: State) -> List<Text> {
  accounts = database.members().list().items
  stewards = accounts.filter(it => it.role >= Role.steward.rank() and not it.disabled)
  stewards.map(it => account.name_of(db, it.id)).sorted()
}

// Anyone can join under any name, so a steward goes by the address, which has been confirmed.
pub data Outsider { key id: Text, name: Text, email: Text }

// The people who have a working account and have never lived here.
export query outsiders(_: Staff) -> List<Outsider> {
  db = database.state()
  database.members()
    .list().items
    .filter(
      member => not (member.disabled or db.residents.has(member.id) or db.departures.has(member.id))
    )
    .map(member => Outsider {
      id: member.id,
      name: account.name_of(db, member.id),
      email: member.name,
    })
}

// Two stewards may record the same move, and the second then changes nothing.
export mutation move_in(_: Staff, edit db: State, edit tx: Tx, id: Text) {
  // They then live here, and nobody else has moved.
  claim if succeeds {
    db.residents.has(id) and db.residents.differs_only_at(old db.residents, id)
  }

  if tx.members.get(id) is none { fail calls.not_found("That account no longer exists.") }
  db.move_in(id, tx)
}

export mutation move_out(_: Staff, edit db: State, edit tx: Tx, id: Text) {
  // They then don't live here, and nobody else has moved.
  claim not db.residents.has(id) and db.residents.differs_only_at(old db.residents, id)

  db.move_out(id, tx)
}
