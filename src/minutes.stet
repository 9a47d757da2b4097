// Every vote that the house has closed.
import fields
import time { Date }
import server/backend { User }
import ./access
import ./rule { Topic }
import ./state { State }
import ./vote { Outcome }

pub data Minute {
  rule_id: Text,
  number: Int,
  title: Text,
  topic: Topic,
  closed_on: Date,
  outcome: Outcome,
  yes: Int,
  no: Int,
  uncounted: Int,
  months: Int?,  // the length of the term that the vote gave
  is_confirmation: Bool,
}

pub Minute is fields.Fields

spec fn Minute.matches_its_record(self, db: State) -> Bool {
  saved = db.saved_rule(@rule_id) else return false
  closed = saved.closed_votes.get(@number - 1) else return false
  @title == saved.wording.title
    and @topic == saved.wording.topic
    and @closed_on == closed.closed_on
    and @outcome == closed.outcome
    and @yes == closed.tally.yes.size
    and @no == closed.tally.no.size
    and @uncounted == closed.uncounted.size
    and @is_confirmation == closed.is_confirmation
    and if closed.granted is some(granted) {
      @months == some(Int(granted.months))
    } else {
      @months is none
    }
}

spec fn times_listed(minutes: [Minute], id: Text, number: Int) -> Int {
  minutes.count(it => it.rule_id == id and it.number == number)
}

spec fn is_closed(db: State, id: Text, number: Int) -> Bool {
  db.saved_rule(id) is some(saved) and 1 <= number <= saved.closed_votes.size
}

// The latest day comes first. A record doesn't say when in its day the vote was closed.
export query list(user: User, db: State) -> List<Minute> {
  claim if db.has_only_house_rules() { succeeds == access.may_read(db, user) }

  // Each closed vote is listed once, as it was recorded, and nothing else is.
  claim if succeeds {
    every id: Text {
      every number: Int {
        times_listed(result, id, number) == Int(is_closed(db, id, number))
      }
    }
  }

  claim if succeeds {
    every minute in result { minute.matches_its_record(db) }
  }

  var minutes = List<Minute>()
  rules = access.viewer(db, user).rules(db)
  for at, (rule_id, saved) in rules {
    invariant every minute in minutes { minute.matches_its_record(db) }
    invariant every id: Text {
      every number: Int {
        times_listed(minutes, id, number)
          == if is_closed(db, id, number) { rules[..at].count(it => it.0 == id) } else { 0 }
      }
    }

    spec earlier = minutes
    for i, closed in saved.closed_votes {
      invariant every minute in minutes { minute.matches_its_record(db) }
      invariant every id: Text {
        every number: Int {
          times_listed(minutes, id, number)
            == times_listed(earlier, id, number) + Int(id == rule_id and 1 <= number <= i)
        }
      }

      minutes.push(Minute {
        rule_id,
        number: i + 1,
        title: saved.wording.title,
        topic: saved.wording.topic,
        closed_on: closed.closed_on,
        outcome: closed.outcome,
        yes: closed.tally.yes.size,
        no: closed.tally.no.size,
        uncounted: closed.uncounted.size,
        months: closed.granted.map(it => Int(it.months)),
        is_confirmation: closed.is_confirmation,
      })
    }
  }

  minutes.sorted_by(it => it.closed_on).reversed()
}
