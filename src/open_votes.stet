// The votes that are open, as the page shows them.
import time { Date }
import server/backend { Now, User }
import ./access { Viewer }
import ./account
import ./motion { Motion }
import ./rule { OpenVote, Rule, Wording }
import ./state { State }
import ./term { Standing, Term }
import ./vote { Choice, Outcome, Tally }
import ./voters { Voters }

// Which vote this is, and how it stands. A steward goes by that in closing it. `motion` is none for
// a rule's own vote, and those are numbered apart from its motions.
pub data Count { rule_id: Text, motion: Motion?, number: Int, tally: Tally }

// For a motion, the term is the one that a replacement would get.
pub data VoteView {
  count: Count,
  voters: Voters,
  outcome_so_far: Outcome,
  wording: Wording,
  standing: Standing?,           // It's none for a new rule.
  would_overtake: Bool = false,  // the rule's own vote
  caller: Text,
  called_on: Date,
  is_confirmation: Bool,  // if it passes today
  months_if_passed: Int,
  starts_if_passed: Date,
  last_day_if_passed: Date,
  my_choice: Choice?,
  may_vote: Bool,
  may_close: Bool,
  may_withdraw: Bool = false,
}

// A rule's own vote comes before its motion.
pub fn on_rule(db: State, viewer: Viewer, id: Str, saved: Rule, today: Date) -> List<VoteView> {
  var votes = List<VoteView>()
  if saved.open_vote is some(open) {
    var own = describe(db, viewer, id, saved, open, saved.open_vote_number(), saved.term, today)
    own.may_withdraw = saved.term is none and viewer.may_withdraw(saved)
    votes.push(own)
  }

  if saved.open_motion is some(open) {
    var on_motion =
      describe(db, viewer, id, saved, open.vote, saved.open_motion_number(), none, today)
    on_motion.count.motion = open.motion
    on_motion.would_overtake = saved.open_vote is not none
    on_motion.may_withdraw = viewer.may_withdraw_motion(open.vote)
    votes.push(on_motion)
  }

  votes
}

// What both kinds of vote have. If this one passes, the term that it gives follows `previous_term`.
fn describe(
  db: State,
  viewer: Viewer,
  id: Str,
  saved: Rule,
  open: OpenVote,
  number: Int,
  previous_term: Term?,
  today: Date,
) -> VoteView {
  residents = db.resident_ids()
  tally = vote.count(open.ballots, residents)
  at_stake = term.next(previous_term, tally.yes, today)
  VoteView {
    count: Count { rule_id: id, motion: none, number, tally },
    voters: Voters(db, tally),
    outcome_so_far: tally.outcome(),
    wording: saved.wording,
    standing: saved.term?.standing(residents, today),
    caller: account.name_of(db, open.caller_id),
    called_on: open.called_on,
    is_confirmation: term.is_too_early_to_renew(previous_term, today),
    months_if_passed: at_stake.months,
    starts_if_passed: at_stake.starts,
    last_day_if_passed: at_stake.last_day(),
    my_choice: open.ballots.get(viewer.id),
    may_vote: viewer.is_resident,
    may_close: viewer.is_steward,
  }
}

// The one that has been open longest comes first.
export query list(user: User, db: State, now: Now) -> List<VoteView> {
  viewer = access.viewer(db, user)
  today = db.house.date_at(now)
  viewer.rules(db)
    .flat_map(((id, saved)) => on_rule(db, viewer, id, saved, today))
    .sorted_by(it => it.called_on)
}
