// The house's name and time zone.
import calls { Edit }
import tzdata
import server/backend { Staff, Tx, User }
import ./access
import ./state { House, HouseName, State }

// The time zone is none while the form's picker is blank.
pub data Settings { name: HouseName, time_zone: Text? }

fn Settings.new(house: House) -> Settings {
  Settings { name: house.name, time_zone: house.time_zone }
}

export query settings(user: User, db: State) -> Settings {
  _ = access.viewer(db, user)
  Settings(db.house)
}

export query time_zones(_: Staff) -> List<Text> { tzdata.names() }

export mutation change(_: Staff, edit db: State, edit tx: Tx, typed: Edit<Settings>) -> Settings {
  chosen = typed.over(Settings(db.house))
  time_zone = chosen.time_zone else ""
  if tzdata.load(time_zone) is none { fail calls.invalid("Choose a time zone from the list.") }
  changed = House { name: chosen.name, time_zone }
  if db.book.size() > 0 and changed.date_at(tx.now) < db.house.date_at(tx.now) {
    // A zone that's a whole day behind never catches up with the house's date.
    advice = if db.house.offset_at(tx.now) - changed.offset_at(tx.now) >= 24h {
      "It's 24 hours or more behind, so go by way of a zone in between, such as UTC."
    } else {
      "Try again after midnight there."
    }

    fail calls.invalid("That time zone would turn the house's date back. {advice}")
  }

  db.house = changed
  Settings(db.house)
}
