// The rules that have passed, and where each stands today.
import time { Date }
import server/backend { Now, User }
import ./access { Viewer }
import ./account
import ./rule { Rule, Wording }
import ./state { State }
import ./term { Standing }

pub data Supporter { key id: Text, name: Text, lives_here: Bool }

// Where a rule's next vote has got to. It's `turned_down` if the house voted not to renew the rule.
pub type Renewal = not_due | due | turned_down | vote_open

pub data RuleView {
  key id: Text,
  wording: Wording,
  standing: Standing,
  months: Int,
  starts: Date,
  last_day: Date,
  days_left: Int,
  supporters: List<Supporter>,
  spare_supporters: Int,
  renewal: Renewal,
  may_call_vote: Bool,
}

// Returns none for a rule that has never passed.
pub fn describe(db: State, viewer: Viewer, id: Str, saved: Rule, today: Date) -> RuleView? {
  latest = try saved.term
  residents = db.resident_ids()
  supporters = latest.supporters.map(person => Supporter {
    id: person,
    name: account.name_of(db, person),
    lives_here: residents.has(person),
  })

  renewal = renewal_of(saved, residents, today)
  RuleView {
    id,
    wording: saved.wording,
    standing: latest.standing(residents, today),
    months: latest.months,
    starts: latest.starts,
    last_day: latest.last_day(),
    days_left: latest.days_left(today),
    supporters: supporters.sorted_by(it => (not it.lives_here, it.name[..])),
    spare_supporters: latest.spare_supporters(residents),
    renewal,
    may_call_vote: viewer.is_resident and renewal is :due | :turned_down,
  }
}

fn renewal_of(saved: Rule, residents: [Text], today: Date) -> Renewal {
  if saved.open_vote is not none { return :vote_open }
  if not saved.is_due(residents, today) { return :not_due }
  if saved.closed_votes.last()?.outcome is some(:rejected) { :turned_down } else { :due }
}

pub data Book {
  house_name: Text,
  today: Date,
  in_force: List<RuleView>,  // The one that ends soonest comes first.
  lost_support: List<RuleView>,
  lapsed: List<RuleView>,  // The one that ended last comes first.
}

export query read(user: User, db: State, now: Now) -> Book {
  viewer = access.viewer(db, user)
  today = db.house.date_at(now)
  rules = viewer.rules(db)
    .filter_map(((id, saved)) => describe(db, viewer, id, saved, today))
    .sorted_by(it => it.last_day)
  Book {
    house_name: db.house.name,
    today,
    in_force: rules.filter(it => it.standing is :in_force),
    lost_support: rules.filter(it => it.standing is :lost_support),
    lapsed: rules.filter(it => it.standing is :lapsed).reversed(),
  }
}
