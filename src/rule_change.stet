// What may happen to a saved rule. `State.rules` asks these questions about every rule that a
// change adds or edits, whichever mutation made it. Keep them apart from the code that they check,
// so that they would notice a mistake there.
import time { Date }
import ../share/term_lengths { renewal_days }
import ./motion { ClosedMotion }
import ./rule { ClosedVote, OpenVote, Rule }
import ./term { Term }
import ./vote { Choice }

// For a new rule, `before` has its words, and no votes, motions or term. One that an amendment
// makes isn't asked about until its next change, since `State.rules` says just what it has to be.
pub data RuleChange {
  before: Rule,
  after: Rule,
  user_id: Text,
  is_steward: Bool,
  residents: List<Text>,
  today: Date,
}

// Removing a rule breaks this too.
pub const record_is_fixed: Literal = "a rule's words and its closed votes never change"

// The first of the store's rules that this change breaks, if any. Each question is below, under the
// same heading.
pub fn RuleChange.first_breach(self) -> Literal? {
  // Proposals and the record
  if not @keeps_the_record() { return record_is_fixed }
  if not @begins_as_a_proposal() { return "a new rule is its proposer's, and is put to a vote" }

  // Votes
  if not @opens_fairly() {
    return "only a resident opens a vote, on a rule that's new or due"
  }

  if not @casts_only_own_ballot() { return "only current residents vote, each for themselves" }
  if not @closes_fairly() { return "only a steward closes a vote" }
  if not @records_the_ballots() {
    return "a vote's record has its count, outcome, closer and date"
  }

  // Terms
  if not @uses_up_a_vote() { return "each new term uses up an open vote" }
  if not @waits_its_turn() { return "no term starts before the one before it has run out" }
  if not @doubles_the_term() { return "a term starts at a month, and doubles up to a year" }
  if not @starts_in_time() { return "a term starts when it's passed, or follows on" }
  if not @follows_the_ballots() { return "a term's supporters are the residents who passed it" }
  if not @records_the_term() { return "a vote's record has the term that the rule got" }

  // Motions
  if not @opens_a_motion_fairly() {
    return "only a resident opens a motion, and it would change something"
  }

  if not @closes_a_motion_fairly() { return "only a steward closes a motion" }
  if not @records_the_motion() {
    return "a motion's record has what was proposed, and how it went"
  }

  if not @ignores_a_failed_motion() {
    return "a motion that doesn't pass changes nothing about its rule"
  }

  if not @gives_an_amendment_a_month() {
    return "only an amendment that passes gives a term, of a month from that day"
  }

  // Retiring a rule
  if not @keeps_a_retired_rule_out() {
    return "a retired rule is never in force again, and has no open vote"
  }

  if not @retires_by_a_motion() {
    return "a rule is retired exactly when a motion on it passes, and only once"
  }

  if not @overtakes_fairly() {
    return "a vote is overtaken exactly when a motion on its rule passes"
  }

  // Voting a rule down
  if not @keeps_a_rejected_rule_out() { return "no move can bring back a rule that was rejected" }
  if not @votes_down_fairly() {
    return "a rule is voted down on the day that it's rejected without its supporters"
  }

  none
}

// For a function to claim of the change that it makes.
pub spec fn RuleChange.is_accepted(self) -> Bool {
  opaque
  @first_breach() is none
}

// ## Proposals and the record

fn RuleChange.keeps_the_record(self) -> Bool {
  (closed_count, motion_count) = (@before.closed_votes.size, @before.closed_motions.size)
  @after.wording == @before.wording
    and @after.proposer_id == @before.proposer_id
    and @after.proposed_on == @before.proposed_on
    and @after.replaces_id == @before.replaces_id
    and @after.closed_votes.size >= closed_count
    and @after.closed_votes[..closed_count] == @before.closed_votes
    and @after.closed_motions.size >= motion_count
    and @after.closed_motions[..motion_count] == @before.closed_motions
}

fn RuleChange.begins_as_a_proposal(self) -> Bool {
  not @is_new()
    or (@after.proposer_id == @user_id
      and @after.proposed_on == @today
      and @after.open_vote is not none)
}

fn RuleChange.is_new(self) -> Bool {
  @before.term is none and @before.open_vote is none and @before.closed_votes.is_empty()
}

// ## Votes

fn RuleChange.opens_fairly(self) -> Bool {
  open = @after.open_vote else return true
  if @before.open_vote is some(earlier) {
    return open.caller_id == earlier.caller_id and open.called_on == earlier.called_on
  }

  open.caller_id == @user_id
    and open.called_on == @today
    and @residents.has(@user_id)
    and (@is_new() or @before.is_due(@residents, @today))
}

fn RuleChange.casts_only_own_ballot(self) -> Bool {
  @keeps_other_ballots(@before.open_vote, @after.open_vote)
    and @keeps_other_ballots(@before.open_motion?.vote, @after.open_motion?.vote)
}

fn RuleChange.closes_fairly(self) -> Bool {
  is_vote_dropped = @before.open_vote is not none and @after.open_vote is none
  if not is_vote_dropped and @after.closed_votes.size == @before.closed_votes.size { return true }
  if not @closes_the_open_vote() { return false }
  if @new_record()?.outcome is not some(:withdrawn) { return @is_steward }
  @before.term is none and @before.proposer_id == @user_id and @residents.has(@user_id)
}

fn RuleChange.records_the_ballots(self) -> Bool {
  closed = @new_record() else return true
  open = @before.open_vote else return false
  @is_record_of(open, closed)
}

fn RuleChange.keeps_other_ballots(self, before: OpenVote?, after: OpenVote?) -> Bool {
  open = after else return true
  earlier = before?.ballots else Map<Text, Choice>()
  earlier.all((id, _) => open.ballots.has(id))
    and open.ballots.all(
      (id, choice) => earlier.get(id) == some(choice) or (id == @user_id and @residents.has(id))
    )
}

fn RuleChange.is_record_of(self, open: OpenVote, closed: ClosedVote) -> Bool {
  tally = vote.count(open.ballots, @residents)
  closed.closer_id == @user_id
    and closed.closed_on == @today
    and closed.tally == tally
    and closed.uncounted == vote.uncounted(open.ballots, @residents)
    and (closed.outcome == tally.outcome() or closed.outcome is :withdrawn | :overtaken)
}

fn RuleChange.closes_the_open_vote(self) -> Bool {
  @before.open_vote is not none
    and @after.open_vote is none
    and @after.closed_votes.size == @before.closed_votes.size + 1
}

// The vote that this change closed, if any.
fn RuleChange.new_record(self) -> read ClosedVote? {
  @after.closed_votes.get(@before.closed_votes.size)
}

// ## Terms

// Closing a vote uses it up, so there's nothing left for a second close to extend a term with.
fn RuleChange.uses_up_a_vote(self) -> Bool { @keeps_the_term() or @closes_the_open_vote() }

// A term keeps its length and its dates, unless it's followed by one that starts after it has run
// out.
fn RuleChange.waits_its_turn(self) -> Bool {
  earlier = @before.term else return true
  latest = @after.term else return false
  latest.starts >= earlier.lapses
    or (latest.months, latest.starts, latest.lapses)
      == (earlier.months, earlier.starts, earlier.lapses)
}

// This and `starts_in_time` don't call `term.next`, so that they would notice a mistake there.
fn RuleChange.doubles_the_term(self) -> Bool {
  if not @gives_a_term() { return true }
  granted = @after.term else return false
  if @is_early() { return granted.months == @before.term?.months }
  months = if @before.term is some(earlier) { min(2 * earlier.months, 12) } else { 1 }
  granted.months == months and granted.has_its_length()
}

fn RuleChange.starts_in_time(self) -> Bool {
  if not @gives_a_term() { return true }
  starts = @after.term?.starts else return false
  earlier = @before.term else return starts == @today
  if @today >= earlier.lapses { return starts == @today }
  starts == if @is_early() { earlier.starts } else { earlier.lapses }
}

fn RuleChange.follows_the_ballots(self) -> Bool {
  if not @gives_a_term() { return true }
  open = @before.open_vote else return false
  granted = @after.term else return false
  tally = vote.count(open.ballots, @residents)
  tally.outcome() is :passed and granted.supporters == tally.yes
}

fn RuleChange.records_the_term(self) -> Bool {
  closed = @new_record() else return true
  if closed.outcome is not :passed { return closed.granted is none and not closed.is_confirmation }
  closed.granted == @after.term and closed.is_confirmation == @is_early()
}

// Whether a vote that passes is a confirmation.
fn RuleChange.is_early(self) -> Bool {
  @before.term is some(earlier) and time.days_between(@today, earlier.lapses) > renewal_days
}

// The record counts too, or a vote could pass and leave the old term in place unnoticed.
fn RuleChange.gives_a_term(self) -> Bool {
  not @keeps_the_term() or @new_record()?.outcome is some(:passed)
}

// This leaves out whether it's voted down or retired, which `votes_down_fairly` and
// `retires_by_a_motion` ask about.
fn RuleChange.keeps_the_term(self) -> Bool {
  earlier = @before.term else return @after.term is none
  @after.term is some(latest)
    and latest
      == Term { ..earlier, voted_down_on: latest.voted_down_on, retirement: latest.retirement }
}

// ## Motions

fn RuleChange.opens_a_motion_fairly(self) -> Bool {
  open = @after.open_motion else return true
  if @before.open_motion is some(earlier) {
    return open.motion == earlier.motion
      and open.vote.caller_id == earlier.vote.caller_id
      and open.vote.called_on == earlier.vote.called_on
  }

  open.vote.caller_id == @user_id
    and open.vote.called_on == @today
    and @residents.has(@user_id)
    and open.motion != :amendment(@before.wording)
}

fn RuleChange.closes_a_motion_fairly(self) -> Bool {
  is_dropped = @before.open_motion is not none and @after.open_motion is none
  if @after.closed_motions.size != @before.closed_motions.size + Int(is_dropped) { return false }
  closed = @new_motion_record() else return true
  if closed.vote.outcome is not :withdrawn { return @is_steward }
  @before.open_motion?.vote.caller_id == @user_id and @residents.has(@user_id)
}

fn RuleChange.records_the_motion(self) -> Bool {
  closed = @new_motion_record() else return true
  open = @before.open_motion else return false
  closed.motion == open.motion
    and closed.proposer_id == open.vote.caller_id
    and closed.proposed_on == open.vote.called_on
    and @is_record_of(open.vote, closed.vote)
}

fn RuleChange.ignores_a_failed_motion(self) -> Bool {
  closed = @new_motion_record() else return true
  closed.vote.outcome is :passed
    or (@after.term == @before.term and @after.open_vote == @before.open_vote)
}

// This doesn't call `term.next` either.
fn RuleChange.gives_an_amendment_a_month(self) -> Bool {
  closed = @new_motion_record() else return true
  if closed.vote.is_confirmation { return false }
  makes_a_rule = closed.motion is :amendment(_) and closed.vote.outcome is :passed
  granted = closed.vote.granted else return not makes_a_rule
  makes_a_rule
    and granted.months == 1
    and granted.starts == @today
    and granted.has_its_length()
    and granted.supporters == closed.vote.tally.yes
    and granted.standing(@residents, @today) is :in_force
}

// The motion that this change closed, if any.
fn RuleChange.new_motion_record(self) -> read ClosedMotion? {
  @after.closed_motions.get(@before.closed_motions.size)
}

// ## Retiring a rule

// Once the house has ended a rule, no move or vote can bring it back. Like
// `keeps_a_rejected_rule_out`, this goes by where it would stand with all of its supporters here.
fn RuleChange.keeps_a_retired_rule_out(self) -> Bool {
  if @before.term?.retirement is none and not @passes_a_motion() { return true }
  latest = @after.term else return false
  latest.standing(latest.supporters, @today) is not :in_force
    and @after.open_vote is none
    and @after.open_motion is none
}

fn RuleChange.retires_by_a_motion(self) -> Bool {
  if not @passes_a_motion() { return @after.term?.retirement == @before.term?.retirement }
  ending = @after.term?.retirement else return false
  @before.term?.retirement is none
    and ending.day == @today
    and (ending.replacement_id is none) == (@before.open_motion?.motion is some(:repeal(_)))
}

fn RuleChange.overtakes_fairly(self) -> Bool {
  if @new_motion_record()?.vote.outcome is some(:overtaken) { return false }
  (@new_record()?.outcome is some(:overtaken))
    == (@before.open_vote is not none and @passes_a_motion())
}

fn RuleChange.passes_a_motion(self) -> Bool { @new_motion_record()?.vote.outcome is some(:passed) }

// ## Voting a rule down

// If the house rejects a rule that's out of force, no move can bring it back, and only a vote that
// passes changes that. This goes by where the rule would stand, and not by what's saved about it.
fn RuleChange.keeps_a_rejected_rule_out(self) -> Bool {
  earlier = @before.term else return true
  latest = @after.term else return true

  // The most that moves can do for a rule is to bring back all of its supporters.
  if latest.standing(latest.supporters, @today) is not :in_force { return true }
  match @new_record()?.outcome {
    some(:passed) => true
    some(:rejected) => earlier.standing(@residents, @today) is :in_force
    else => earlier.standing(earlier.supporters, @today) is :in_force
  }
}

fn RuleChange.votes_down_fairly(self) -> Bool {
  day = @after.term?.voted_down_on
  match (@new_record()?.outcome, @before.term?.standing(@residents, @today)) {
    (some(:passed), _) => day is none
    (some(:rejected), some(:lost_support)) => day == some(@today)
    else => day == @before.term?.voted_down_on
  }
}
