// Every change to who lives here, for the house to read.
import fields
import time { Date }
import server/backend { User }
import ./access
import ./account
import ./state { Direction, State }

// `name` and `steward` are the names that they had when the move was recorded.
pub data MoveView {
  number: Int,
  name: Text,
  name_today: Text,
  direction: Direction,
  day: Date,
  steward: Text,
  steward_today: Text,
}

pub MoveView is fields.Fields

spec fn MoveView.matches_its_record(self, db: State, key: (Text, Int)) -> Bool {
  saved = db.saved_move(key) else return false
  @number == key.1
    and @name == saved.name
    and @direction == saved.direction
    and @day == saved.day
    and @steward == saved.steward_name
}

export query list(user: User, db: State) -> List<MoveView> {
  // Just those who may read the minutes may read this.
  claim if db.has_only_house_moves() { succeeds == access.may_read(db, user) }

  // Each move is listed as it was recorded, and there are no more entries than moves.
  claim if succeeds {
    result.size == db.moves.size() and every key in db.moves.all().keys() {
      any shown in result { shown.matches_its_record(db, key) }
    }
  }

  // The latest comes first.
  claim if succeeds {
    every i in 1..result.size { result[i - 1].number >= result[i].number }
  }

  viewer = access.viewer(db, user)
  moves = db.moves.all().keys().map(((id, number)) => {
    saved = viewer.move(db, id, number)
    MoveView {
      number,
      name: saved.name,
      name_today: account.name_of(db, id),
      direction: saved.direction,
      day: saved.day,
      steward: saved.steward_name,
      steward_today: account.name_of(db, saved.steward_id),
    }
  })

  moves.sorted_by(it => it.number).reversed()
}
