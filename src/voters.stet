// Who voted which way, by today's names, in a vote that's open or closed.
import ./account
import ./state { State }
import ./vote { Tally }

// A Tally, with names in place of ids.
pub data Voters { yes: List<Text>, no: List<Text>, abstained: List<Text>, silent: List<Text> }

pub fn Voters.new(db: State, tally: Tally) -> Voters {
  Voters {
    yes: names(db, tally.yes),
    no: names(db, tally.no),
    abstained: names(db, tally.abstained),
    silent: names(db, tally.silent),
  }
}

pub fn names(db: State, ids: [Text]) -> List<Text> {
  ids.map(id => account.name_of(db, id)).sorted()
}
