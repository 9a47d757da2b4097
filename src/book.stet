// The rules that have passed, and where each stands today.
import time { Date }
import server/backend { Now, User }
import ./access { Viewer }
import ./account
import ./motion { Motion }
import ./rule { Rule, Wording }
import ./state { State }
import ./term { Standing }

pub data Supporter { key id: Text, name: Text, lives_here: Bool }

// Where a rule's next vote has got to. It's `rejected` if its last vote was, unless the rule's
// standing already says that it was voted down.
pub type Renewal = not_due | due | rejected | vote_open

pub data RuleView {
  key id: Text,
  wording: Wording,
  standing: Standing,
  months: Int,
  starts: Date,
  last_day: Date,
  days_left: Int,
  supporters: List<Supporter>,
  spare_supporters: Int,
  renewal: Renewal,
  may_call_vote: Bool,
  open_motion: Motion?,
  may_propose_motion: Bool,
}

// Returns none for a rule that has never passed.
pub fn describe(db: State, viewer: Viewer, id: Str, saved: Rule, today: Date) -> RuleView? {
  claim (result is none) == (saved.term is none)
  claim if result is some(shown) and saved.term is some(running) {
    shown.id == id
      and shown.wording == saved.wording
      and shown.standing == running.standing(db.resident_ids(), today)
  }

  // The house is told the length and the dates of the term that's saved.
  claim if result is some(shown) and saved.term is some(running) {
    shown.months == running.months
      and shown.starts == running.starts
      and time.days_between(shown.last_day, running.lapses) == 1
  }

  // The page offers to call a vote just where that would be accepted.
  claim if result is some(shown) {
    shown.may_call_vote
      == (viewer.is_resident and saved.open_vote is none and saved.is_due(db.resident_ids(), today))
  }

  latest = try saved.term
  residents = db.resident_ids()
  supporters = latest.supporters.map(person => Supporter {
    id: person,
    name: account.name_of(db, person),
    lives_here: residents.has(person),
  })

  renewal = renewal_of(saved, residents, today)
  RuleView {
    id,
    wording: saved.wording,
    standing: latest.standing(residents, today),
    months: latest.months,
    starts: latest.starts,
    last_day: latest.last_day(),
    days_left: latest.days_left(today),
    supporters: supporters.sorted_by(it => (not it.lives_here, it.name[..])),
    spare_supporters: latest.spare_supporters(residents),
    renewal,
    may_call_vote: viewer.is_resident and renewal is :due | :rejected,
    open_motion: saved.open_motion?.motion,
    may_propose_motion: viewer.is_resident and saved.open_motion is none and not saved.is_retired(),
  }
}

fn renewal_of(saved: Rule, residents: [Text], today: Date) -> Renewal {
  if saved.open_vote is not none { return :vote_open }
  if not saved.is_due(residents, today) { return :not_due }
  if saved.term?.voted_down_on is not none { return :due }
  if saved.last_vote_was_rejected() { :rejected } else { :due }
}

pub data Book {
  house_name: Text,
  today: Date,
  in_force: List<RuleView>,  // The one that ends soonest comes first.
  lost_support: List<RuleView>,
  lapsed: List<RuleView>,   // or voted down. The one that ended last comes first.
  retired: List<RuleView>,  // in that order too
}

fn Book.new(house_name: Str, today: Date, rules: [RuleView]) -> Book {
  claim result.today == today
  claim every heading: Heading {
    is_permutation(result.under(heading), rules.filter(it => heading_for(it.standing) == heading))
  }

  by_end = rules.sorted_by(it => match it.standing {
    :voted_down(day) => day
    :retired(ending) => ending.day
    else => it.last_day
  })

  Book {
    house_name,
    today,
    in_force: by_end.filter(it => it.standing is :in_force),
    lost_support: by_end.filter(it => it.standing is :lost_support),
    lapsed: by_end.filter(it => it.standing is :lapsed | :voted_down(_)).reversed(),
    retired: by_end.filter(it => it.standing is :retired(_)).reversed(),
  }
}

type Heading = in_force | lost_support | lapsed | retired

spec fn heading_for(standing: Standing) -> Heading {
  match standing {
    :in_force => :in_force
    :lost_support => :lost_support
    :lapsed | :voted_down(_) => :lapsed
    :retired(_) => :retired
  }
}

spec fn Book.under(self, heading: Heading) -> [RuleView] {
  match heading {
    :in_force => @in_force
    :lost_support => @lost_support
    :lapsed => @lapsed
    :retired => @retired
  }
}

// It's none if there's no such rule, or it has never passed.
spec fn standing_of(db: State, id: Text, today: Date) -> Standing? {
  db.saved_rule(id)?.term?.standing(db.resident_ids(), today)
}

export query read(user: User, db: State, now: Now) -> Book {
  claim if db.has_only_house_rules() { succeeds == access.may_read(db, user) }
  claim if succeeds { result.today == db.house.date_at(now) }

  // Each rule that has passed is listed once, under the heading for where it stands, and nothing
  // else is.
  claim if succeeds {
    every heading: Heading {
      every id: Text {
        result.under(heading).count(it => it.id == id)
          == Int(standing_of(db, id, result.today) is some(it) and heading_for(it) == heading)
      }
    }
  }

  // Each is shown in its own words, with where it stands.
  claim if succeeds {
    every heading: Heading {
      every shown in result.under(heading) {
        db.saved_rule(shown.id)?.wording == some(shown.wording)
          and standing_of(db, shown.id, result.today) == some(shown.standing)
      }
    }
  }

  viewer = access.viewer(db, user)
  today = db.house.date_at(now)
  Book(db.house.name, today, passed_rules(db, viewer, today))
}

fn passed_rules(db: State, viewer: Viewer, today: Date) -> List<RuleView> {
  proved require viewer.reads_the_house()
  claim if db.has_only_house_rules() { succeeds }
  claim if succeeds {
    every id: Text {
      result.count(it => it.id == id) == Int(db.saved_rule(id)?.term is not none)
    }
  }

  claim if succeeds {
    every shown in result {
      db.saved_rule(shown.id)?.wording == some(shown.wording)
        and standing_of(db, shown.id, today) == some(shown.standing)
    }
  }

  rules = viewer.rules(db)
  var passed = List<RuleView>()
  for at, (rule_id, saved) in rules {
    invariant every id: Text {
      passed.count(it => it.id == id)
        == if db.saved_rule(id)?.term is none { 0 } else { rules[..at].count(it => it.0 == id) }
    }

    if describe(db, viewer, rule_id, saved, today) is some(shown) { passed.push(shown) }
  }

  passed
}
