// A house rule, and the votes that it goes through. access.stet says who may take each step.
import calls
import time { Date }
import ../share/term_lengths { renewal_days }
import ./motion { ClosedMotion, Motion, OpenMotion }
import ./rule_change { RuleChange }
import ./term { Retirement, Term }
import ./vote { Choice, Outcome, Tally }

const already_closed = "That vote has already been closed, so nothing was changed."
const already_retired = "This rule is retired. Its words can be copied into a new proposal."

pub type Topic = guests | noise | chores | other

pub type Title = Text
  where not it.is_blank() and it.char_count() <= 120, "State the rule in up to 120 characters."

pub type Details = Text where it.char_count() <= 1_000, "Keep the details to 1,000 characters."

pub data Wording { topic: Topic, title: Title, details: Details }

pub data OpenVote { caller_id: Text, called_on: Date, ballots: Map<Text, Choice> = Map() }

// `granted` is the term that the vote gave the rule, if it passed. After a confirmation, that has
// the length and the dates that it had before.
pub data ClosedVote {
  closer_id: Text,
  closed_on: Date,
  tally: Tally,
  outcome: Outcome,
  granted: Term?,
  is_confirmation: Bool = false,
  uncounted: List<Text> = [],  // the ids of the voters who had moved out
}

// Its record, with the outcome that its ballots give, and no term. Every record starts here.
fn OpenVote.counted(self, closer_id: Str, residents: [Text], today: Date) -> ClosedVote {
  tally = vote.count(@ballots, residents)
  outcome = tally.outcome()
  ClosedVote {
    closer_id,
    closed_on: today,
    tally,
    outcome,
    granted: none,
    uncounted: vote.uncounted(@ballots, residents),
  }
}

// Its record, if it ends without the ballots deciding it.
fn OpenVote.ended_as(
  self,
  outcome: Outcome,
  closer_id: Str,
  residents: [Text],
  today: Date,
) -> ClosedVote {
  ClosedVote { ..@counted(closer_id, residents, today), outcome }
}

// A rule's own votes are kept apart from its motions, and one of each can be open. Only a rule that
// has passed can have a motion open, and one that's retired has nothing open.
pub data Rule {
  wording: Wording,
  proposer_id: Text,
  proposed_on: Date,
  term: Term? = none,  // The latest one. It's none until the rule has passed a vote.
  open_vote: OpenVote?,
  closed_votes: List<ClosedVote> = [],  // oldest first
  open_motion: OpenMotion? = none,
  closed_motions: List<ClosedMotion> = [],  // oldest first
  replaces_id: Text? = none,                // if it was made by amending another rule
}
  where (term is not none or open_motion is none)
    and (term?.retirement is none or (open_vote is none and open_motion is none))

pub fn Rule.is_retired(self) -> Bool { @term?.retirement is not none }

// This is about its own votes, and not its motions. It's only voted down as well if it had lost its
// supporters by then.
pub fn Rule.last_vote_was_rejected(self) -> Bool {
  @closed_votes.last()?.outcome is some(:rejected)
}

pub fn Rule.new(take wording: Wording, proposer_id: Str, today: Date) -> Rule {
  // The store's rules check the other fields, but can't see which words were asked for.
  claim result.wording == old wording

  first_vote = OpenVote { caller_id: proposer_id, called_on: today }
  Rule { wording, proposer_id, proposed_on: today, open_vote: first_vote }
}

// A rule's votes are numbered from 1, and a request names the one that it's for. So a request that
// comes late, or comes twice, can't land on the next vote.
pub fn Rule.open_vote_number(self) -> Int { @closed_votes.size + 1 }

pub fn Rule.find_open_vote(self, number: Int) -> OpenVote {
  if @open_vote is some(open) and number == @open_vote_number() { return open }
  fail calls.invalid(already_closed)
}

pub fn Rule.cast(edit self, number: Int, voter_id: Str, choice: Choice) {
  // A ballot is accepted just while its own vote is open, and is recorded as it was cast.
  claim succeeds == (old @open_vote is not none and number == (old @closed_votes).size + 1)
  claim if succeeds { @differs_by_ballot(old self, voter_id, choice) }

  var open = @find_open_vote(number)
  open.ballots[voter_id] = choice
  @open_vote = open
}

// It has this ballot, and is otherwise as it was `before`.
pub spec fn Rule.differs_by_ballot(self, before: Rule, voter_id: Text, choice: Choice) -> Bool {
  before.open_vote is some(earlier)
    and @open_vote is some(open)
    and identical(self, Rule { ..before, open_vote: OpenVote { ..earlier, ballots: open.ballots } })
    and every id: Text {
      open.ballots.get(id) == if id == voter_id { some(choice) } else { earlier.ballots.get(id) }
    }
}

pub fn Rule.close(edit self, number: Int, closer_id: Str, residents: [Text], today: Date) -> Tally {
  // An open vote can be closed, and it then joins the closed ones.
  claim succeeds == (old @open_vote is not none and number == (old @closed_votes).size + 1)
  claim if succeeds { @open_vote is none and @closed_votes.size == number }

  // The current residents' ballots decide it, and one that passes gives the rule its next term.
  claim if succeeds and old @open_vote is some(open) {
    identical(result, vote.count(open.ballots, residents))
  }

  claim if succeeds and result.outcome() is :passed {
    @term is some(new) and identical(new, term.next(old @term, result.yes, today))
  }

  // That keeps its length if it had more than 14 days left, and otherwise doubles.
  claim if succeeds and result.outcome() is :passed and @term is some(new) {
    match old @term {
      some(earlier) if time.days_between(today, earlier.lapses) > 14 => new.months == earlier.months
      some(earlier) => new.has_its_length() and new.months == min(2 * earlier.months, 12)
      none => new.has_its_length() and new.months == 1
    }
  }

  // It leaves a motion open, with its ballots.
  claim identical(@open_motion, old @open_motion)

  // Closing a vote again changes nothing, whatever has happened to the rule in between.
  claim if number <= (old @closed_votes).size { identical(self, old self) }

  // A rule that has just passed is in force.
  claim if succeeds and result.outcome() is :passed {
    @term is some(new) and new.standing(residents, today) is :in_force
  }

  // Rejecting a rule that has lost its supporters votes it down. Any other vote that fails leaves
  // its term alone.
  claim if succeeds and result.outcome() is not :passed {
    if result.outcome() is :rejected
        and old @term is some(earlier)
        and earlier.standing(residents, today) is :lost_support {
      identical(@term, some(Term { ..earlier, voted_down_on: today }))
    } else {
      identical(@term, old @term)
    }
  }

  // The store accepts the change. That's much easier to prove here than for a whole mutation.
  claim if succeeds {
    RuleChange {
      before: old self,
      after: self,
      user_id: closer_id,
      is_steward: true,
      residents,
      today,
    }.is_accepted()
  }

  var closed = @find_open_vote(number).counted(closer_id, residents, today)
  tally = copy closed.tally
  if closed.outcome is :passed {
    closed.is_confirmation = term.is_too_early_to_renew(@term, today)
    closed.granted = term.next(@term, tally.yes, today)
    @term = closed.granted
  }

  if closed.outcome is :rejected
      and edit @term is some(latest)
      and latest.standing(residents, today) is :lost_support {
    latest.voted_down_on = today
  }

  @record_vote(closed)
  tally
}

pub fn Rule.withdraw(edit self, residents: [Text], today: Date) {
  if @term is not none {
    fail calls.invalid("This rule has passed, so it can't be withdrawn.")
  }

  @record_vote(@find_open_vote(1).ended_as(:withdrawn, @proposer_id, residents, today))
}

fn Rule.record_vote(edit self, take closed: ClosedVote) {
  @closed_votes.push(closed)
  @open_vote = none
}

pub fn Rule.is_due(self, residents: [Text], today: Date) -> Bool {
  // The store's rules call this too, so only these claims would notice a mistake in it.
  claim if result and @term is some(running) and running.standing(residents, today) is :in_force {
    time.days_between(today, running.lapses) <= 14
  }

  claim if not result and @term is some(running) {
    running.retirement is not none
      or (running.standing(residents, today) is :in_force
        and time.days_between(today, running.lapses) > 14)
  }

  claim if @term?.retirement is not none { not result }

  @term is some(latest) and not @is_retired() and latest.is_due(residents, today)
}

pub fn Rule.call_vote(edit self, caller_id: Str, residents: [Text], today: Date) {
  // A vote can be called just if none is open, and the rule is out of force or in its last 14 days,
  // but isn't retired.
  claim succeeds
    == (old @open_vote is none
      and old @term is some(latest)
      and latest.retirement is none
      and (latest.standing(residents, today) is not :in_force
        or time.days_between(today, latest.lapses) <= 14))

  // The vote starts with no ballots, and nothing else changes.
  claim if succeeds {
    identical(self, Rule { ..old self, open_vote: OpenVote { caller_id, called_on: today } })
  }

  if @is_retired() { fail calls.invalid(already_retired) }
  if @open_vote is not none { fail calls.invalid("A vote on this rule is already open.") }
  if @term is none {
    fail calls.invalid("This rule never passed. Propose it again instead.")
  }

  if not @is_due(residents, today) {
    fail calls.invalid(
      "This rule isn't due yet. It can be renewed in the last {renewal_days} days of its term."
    )
  }

  @open_vote = OpenVote { caller_id, called_on: today }
}

// ## Motions

// A rule's motions are numbered from 1 too, apart from its own votes.
pub fn Rule.open_motion_number(self) -> Int { @closed_motions.size + 1 }

pub fn Rule.find_open_motion(self, number: Int) -> OpenMotion {
  if @open_motion is some(open) and number == @open_motion_number() { return open }
  fail calls.invalid(already_closed)
}

pub fn Rule.propose_motion(edit self, motion: Motion, proposer_id: Str, today: Date) {
  claim succeeds == (old self).takes(motion)
  claim if succeeds { @differs_by_motion(old self, motion, proposer_id, today) }

  if @term is none {
    fail calls.invalid("This rule hasn't passed, so it can't be amended or repealed.")
  }

  if @is_retired() { fail calls.invalid(already_retired) }
  if @open_motion is not none { fail calls.invalid("A motion on this rule is already open.") }
  if motion == :amendment(@wording) {
    fail calls.invalid("Change the topic, the rule or its details.")
  }

  @open_motion = OpenMotion { motion, vote: OpenVote { caller_id: proposer_id, called_on: today } }
}

// It has passed, isn't retired and has no motion open, and this one would change something.
pub spec fn Rule.takes(self, motion: Motion) -> Bool {
  @term is some(latest)
    and latest.retirement is none
    and @open_motion is none
    and not (motion is :amendment(wording) and wording == @wording)
}

// It has this motion open, with no ballots, and is otherwise as it was `before`.
pub spec fn Rule.differs_by_motion(
  self,
  before: Rule,
  motion: Motion,
  caller_id: Text,
  called_on: Date,
) -> Bool {
  @open_motion is some(open)
    and identical(open, OpenMotion { motion, vote: OpenVote { caller_id, called_on } })
    and identical(before, Rule { ..self, open_motion: none })
}

pub fn Rule.cast_on_motion(edit self, number: Int, voter_id: Str, choice: Choice) {
  claim succeeds == (old @open_motion is not none and number == (old @closed_motions).size + 1)
  claim if succeeds { @differs_by_motion_ballot(old self, voter_id, choice) }

  var open = @find_open_motion(number)
  open.vote.ballots[voter_id] = choice
  @open_motion = open
}

// Its motion has this ballot, and all else is as it was `before`, including its own vote.
pub spec fn Rule.differs_by_motion_ballot(
  self,
  before: Rule,
  voter_id: Text,
  choice: Choice,
) -> Bool {
  before.open_motion is some(earlier)
    and @open_motion is some(open)
    and identical(self, Rule {
      ..before,
      open_motion: OpenMotion {
        ..earlier,
        vote: OpenVote { ..earlier.vote, ballots: open.vote.ballots },
      },
    })
    and every id: Text {
      open.vote.ballots.get(id)
        == if id == voter_id { some(choice) } else { earlier.vote.ballots.get(id) }
    }
}

// If an amendment passes, the caller has to save its `replacement` under `new_id`.
pub fn Rule.close_motion(
  edit self,
  number: Int,
  closer_id: Str,
  residents: [Text],
  today: Date,
  new_id: Str,
) -> Tally {
  // An open motion can be closed once, and the current residents' ballots decide it.
  claim succeeds == (old @open_motion is not none and number == (old @closed_motions).size + 1)
  claim if succeeds {
    @open_motion is none and @closed_motions.size == number
  } else {
    identical(self, old self)
  }

  claim if succeeds and old @open_motion is some(closing) {
    identical(result, vote.count(closing.vote.ballots, residents))
  }

  // The rule is retired just if it passes, and points to a new rule just if there's one to save.
  claim if succeeds { @is_retired() == (result.outcome() is :passed) }
  claim if succeeds and @closed_motions.last() is some(last) {
    if last.motion is :amendment(_) and last.vote.granted is some(granted) {
      @term?.retirement?.replacement_id == new_id and granted.retirement is none
    } else {
      @term?.retirement?.replacement_id is none
    }
  }

  claim if succeeds {
    RuleChange {
      before: old self,
      after: self,
      user_id: closer_id,
      is_steward: true,
      residents,
      today,
    }.is_accepted()
  }

  open = @find_open_motion(number)
  var closed = open.vote.counted(closer_id, residents, today)
  tally = copy closed.tally
  has_passed = closed.outcome is :passed
  var ending = Retirement { day: today, replacement_id: none }
  if has_passed and open.motion is :amendment(_) {
    closed.granted = term.next(none, tally.yes, today)
    ending.replacement_id = new_id
  }

  @record_motion(open, closed)
  if has_passed {
    if @open_vote is some(own) {
      @record_vote(own.ended_as(:overtaken, closer_id, residents, today))
    }

    // This comes last, since a retired rule can have nothing open.
    if edit @term is some(latest) { latest.retirement = ending }
  }

  tally
}

pub fn Rule.withdraw_motion(edit self, number: Int, residents: [Text], today: Date) {
  open = @find_open_motion(number)
  @record_motion(open, open.vote.ended_as(:withdrawn, open.vote.caller_id, residents, today))
}

fn Rule.record_motion(edit self, open: OpenMotion, take closed: ClosedVote) {
  @closed_motions.push(ClosedMotion(open, closed))
  @open_motion = none
}
