// The list of who lives here, which the stewards keep.
import time { Date }
import server/backend { User }
import ./access
import ./account
import ./state { State }

pub data Resident { key id: Text, name: Text, moved_in: Date }

// Those who have been here longest come first.
export query list(user: User, db: State) -> List<Resident> {
  _ = access.viewer(db, user)
  residents = db.residents.all().map(row => Resident {
    id: row.key(),
    name: account.name_of(db, row.key()),
    moved_in: row.value(),
  })

  residents.sorted_by(resident => (resident.moved_in, resident.name[..]))
}
