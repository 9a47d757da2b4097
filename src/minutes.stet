// Every vote that the house has closed.
import fields
import time { Date }
import server/backend { User }
import ./access
import ./motion { Subject }
import ./rule { ClosedVote, Rule, Topic, Wording }
import ./state { State }
import ./vote { Outcome }

// A motion has the title and topic of the rule that it was made on, and is numbered apart from that
// rule's own votes.
pub data Minute {
  rule_id: Text,
  subject: Subject,
  number: Int,
  title: Text,
  proposed_title: Text? = none,  // of an amendment, unless that's the same
  topic: Topic,
  closed_on: Date,
  outcome: Outcome,
  yes: Int,
  no: Int,
  uncounted: Int,
  months: Int?,  // the length of the term that the vote gave
  is_confirmation: Bool,
}

pub Minute is fields.Fields

fn Minute.new(
  rule_id: Str,
  wording: Wording,
  subject: Subject,
  number: Int,
  closed: ClosedVote,
) -> Minute {
  Minute {
    rule_id,
    subject,
    number,
    title: wording.title,
    topic: wording.topic,
    closed_on: closed.closed_on,
    outcome: closed.outcome,
    yes: closed.tally.yes.size,
    no: closed.tally.no.size,
    uncounted: closed.uncounted.size,
    months: closed.granted.map(it => Int(it.months)),
    is_confirmation: closed.is_confirmation,
  }
}

// It's none if there's no such record, or it had another subject.
spec fn Minute.record_in(self, saved: Rule) -> ClosedVote? {
  if @subject is :rule { return saved.closed_votes.get(@number - 1) }
  closed = try saved.closed_motions.get(@number - 1)
  if (closed.motion is :repeal(_)) == (@subject is :repeal) { closed.vote } else { none }
}

spec fn Minute.matches_its_record(self, db: State) -> Bool {
  saved = db.saved_rule(@rule_id) else return false
  closed = @record_in(saved) else return false
  @title == saved.wording.title
    and @has_its_proposed_title(saved)
    and @topic == saved.wording.topic
    and @closed_on == closed.closed_on
    and @outcome == closed.outcome
    and @yes == closed.tally.yes.size
    and @no == closed.tally.no.size
    and @uncounted == closed.uncounted.size
    and @is_confirmation == closed.is_confirmation
    and if closed.granted is some(granted) {
      @months == some(Int(granted.months))
    } else {
      @months is none
    }
}

spec fn Minute.has_its_proposed_title(self, saved: Rule) -> Bool {
  if @subject is not :amendment { return @proposed_title is none }
  saved.closed_motions.get(@number - 1)?.motion is some(:amendment(proposed))
    and (@proposed_title else @title) == proposed.title
    and @proposed_title != some(@title)
}

// Which of a rule's votes is meant.
type VoteId = own(number: Int) | motion(number: Int)

spec fn times_listed(minutes: [Minute], id: Text, vote_id: VoteId) -> Int {
  minutes.count(it => it.rule_id == id and it.vote_id() == vote_id)
}

spec fn Minute.vote_id(self) -> VoteId {
  if @subject is :rule { :own(@number) } else { :motion(@number) }
}

spec fn is_closed(db: State, id: Text, vote_id: VoteId) -> Bool {
  saved = db.saved_rule(id) else return false
  match vote_id {
    :own(number) => 1 <= number <= saved.closed_votes.size
    :motion(number) => 1 <= number <= saved.closed_motions.size
  }
}

// The latest day comes first. A record doesn't say when in its day the vote was closed.
export query list(user: User, db: State) -> List<Minute> {
  claim if db.has_only_house_rules() { succeeds == access.may_read(db, user) }

  // Each closed vote is listed once, as it was recorded, and nothing else is.
  claim if succeeds {
    every id: Text {
      every vote_id: VoteId {
        times_listed(result, id, vote_id) == Int(is_closed(db, id, vote_id))
      }
    }
  }

  claim if succeeds {
    every minute in result { minute.matches_its_record(db) }
  }

  var minutes = List<Minute>()
  rules = access.viewer(db, user).rules(db)
  for at, (rule_id, saved) in rules {
    invariant every minute in minutes { minute.matches_its_record(db) }
    invariant every id: Text {
      every vote_id: VoteId {
        times_listed(minutes, id, vote_id)
          == if is_closed(db, id, vote_id) { rules[..at].count(it => it.0 == id) } else { 0 }
      }
    }

    spec earlier = minutes
    for i, closed in saved.closed_votes {
      invariant every minute in minutes { minute.matches_its_record(db) }
      invariant every id: Text {
        every vote_id: VoteId {
          times_listed(minutes, id, vote_id)
            == times_listed(earlier, id, vote_id)
              + Int(id == rule_id and vote_id is :own(number) and 1 <= number <= i)
        }
      }

      minutes.push(Minute(rule_id, saved.wording, :rule, i + 1, closed))
    }

    spec with_own = minutes
    for i, closed in saved.closed_motions {
      invariant every minute in minutes { minute.matches_its_record(db) }
      invariant every id: Text {
        every vote_id: VoteId {
          times_listed(minutes, id, vote_id)
            == times_listed(with_own, id, vote_id)
              + Int(id == rule_id and vote_id is :motion(number) and 1 <= number <= i)
        }
      }

      subject: Subject = if closed.motion is :repeal(_) { :repeal } else { :amendment }
      var minute = Minute(rule_id, saved.wording, subject, i + 1, closed.vote)
      if closed.motion is :amendment(proposed) and proposed.title != minute.title {
        minute.proposed_title = proposed.title
      }

      minutes.push(minute)
    }
  }

  minutes.sorted_by(it => it.closed_on).reversed()
}
