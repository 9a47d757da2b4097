// The votes that are open, as the page shows them.
import time { Date }
import server/backend { Now, User }
import ./access { Viewer }
import ./account
import ./rule { Rule, Wording }
import ./state { State }
import ./term { Standing }
import ./vote { Choice, Outcome, Tally }

// A Tally, with names in place of ids.
pub data Voters { yes: List<Text>, no: List<Text>, abstained: List<Text>, silent: List<Text> }

pub fn Voters.new(db: State, tally: Tally) -> Voters {
  Voters {
    yes: names(db, tally.yes),
    no: names(db, tally.no),
    abstained: names(db, tally.abstained),
    silent: names(db, tally.silent),
  }
}

pub fn names(db: State, ids: [Text]) -> List<Text> {
  ids.map(id => account.name_of(db, id)).sorted()
}

// What a steward goes by in closing a vote.
pub data Count { rule_id: Text, number: Int, tally: Tally }

pub data VoteView {
  count: Count,
  voters: Voters,
  outcome_so_far: Outcome,
  wording: Wording,
  standing: Standing?,  // It's none for a new rule.
  caller: Text,
  called_on: Date,
  is_confirmation: Bool,  // if it passes today
  months_if_passed: Int,
  starts_if_passed: Date,
  last_day_if_passed: Date,
  my_choice: Choice?,
  may_vote: Bool,
  may_close: Bool,
  may_withdraw: Bool,
}

// Returns none if the rule has no open vote.
pub fn describe(db: State, viewer: Viewer, id: Str, saved: Rule, today: Date) -> VoteView? {
  open = try saved.open_vote
  residents = db.resident_ids()
  tally = vote.count(open.ballots, residents)
  at_stake = term.next(saved.term, tally.yes, today)
  VoteView {
    count: Count { rule_id: id, number: saved.open_vote_number(), tally },
    voters: Voters(db, tally),
    outcome_so_far: tally.outcome(),
    wording: saved.wording,
    standing: saved.term?.standing(residents, today),
    caller: account.name_of(db, open.caller_id),
    called_on: open.called_on,
    is_confirmation: term.is_too_early_to_renew(saved.term, today),
    months_if_passed: at_stake.months,
    starts_if_passed: at_stake.starts,
    last_day_if_passed: at_stake.last_day(),
    my_choice: open.ballots.get(viewer.id),
    may_vote: viewer.is_resident,
    may_close: viewer.is_steward,
    may_withdraw: saved.term is none and viewer.may_withdraw(saved),
  }
}

// The one that has been open longest comes first.
export query list(user: User, db: State, now: Now) -> List<VoteView> {
  viewer = access.viewer(db, user)
  today = db.house.date_at(now)
  viewer.rules(db)
    .filter_map(((id, saved)) => describe(db, viewer, id, saved, today))
    .sorted_by(it => it.called_on)
}
