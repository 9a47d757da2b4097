// The list of who lives here, which the stewards keep.
import calls
import time { Date }
import server/backend { Now, Staff, User }
import ./access
import ./account
import ./state { database, State }

pub data Resident { key id: Text, name: Text, moved_in: Date }
pub data FormerResident { key id: Text, name: Text, moved_out: Date }

// Those who have lived here longest come first, and so do those who left most recently.
pub data Household { current: List<Resident>, former: List<FormerResident> }

export query list(user: User, db: State) -> Household {
  _ = access.viewer(db, user)
  current = db.residents.all().map(row => Resident {
    id: row.key(),
    name: account.name_of(db, row.key()),
    moved_in: row.value(),
  })

  former = db.departures.all().map(row => FormerResident {
    id: row.key(),
    name: account.name_of(db, row.key()),
    moved_out: row.value(),
  })

  Household {
    current: current.sorted_by(person => (person.moved_in, person.name[..])),
    former: former.sorted_by(person => person.moved_out).reversed(),
  }
}

// Anyone can join under any name, so a steward goes by the address, which has been confirmed.
pub data Outsider { key id: Text, name: Text, email: Text }

// The people who have a working account and have never lived here.
export query outsiders(_: Staff) -> List<Outsider> {
  db = database.state()
  database.members()
    .list().items
    .filter(
      member => not (member.disabled or db.residents.has(member.id) or db.departures.has(member.id))
    )
    .map(member => Outsider {
      id: member.id,
      name: account.name_of(db, member.id),
      email: member.name,
    })
}

// Two stewards may record the same move, and the second then changes nothing.
export mutation move_in(_: Staff, edit db: State, now: Now, id: Text) {
  if not db.names.has(id) { fail calls.not_found("That account no longer exists.") }
  db.move_in(id, now)
}

export mutation move_out(_: Staff, edit db: State, now: Now, id: Text) { db.move_out(id, now) }
