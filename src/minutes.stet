// Every vote that the house has closed.
import fields
import time { Date }
import server/backend { User }
import ./access
import ./rule { Topic }
import ./state { State }
import ./vote { Outcome }

pub data Minute {
  rule_id: Text,
  number: Int,
  title: Text,
  topic: Topic,
  closed_on: Date,
  outcome: Outcome,
  yes: Int,
  no: Int,
  months: Int?,  // the length of the term that the vote gave
}

pub Minute is fields.Fields

// The newest comes first.
export query list(user: User, db: State) -> List<Minute> {
  var minutes = List<Minute>()
  for (rule_id, saved) in access.viewer(db, user).rules(db) {
    for i, closed in saved.closed_votes {
      minutes.push(Minute {
        rule_id,
        number: i + 1,
        title: saved.wording.title,
        topic: saved.wording.topic,
        closed_on: closed.closed_on,
        outcome: closed.outcome,
        yes: closed.tally.yes.size,
        no: closed.tally.no.size,
        months: closed.granted.map(it => Int(it.months)),
      })
    }
  }

  minutes.sorted_by(it => it.closed_on).reversed()
}
