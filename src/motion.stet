// A motion to amend or repeal a rule. rule.stet has the steps that one goes through.
import time { Date }
import ./rule { ClosedVote, OpenVote, Rule, Wording }

pub type Reason = Text where it.char_count() <= 1_000, "Keep the reason to 1,000 characters."

pub type Motion = amendment(wording: Wording) | repeal(reason: Reason)

// What a vote is on.
pub type Subject = rule | amendment | repeal

// Its proposer is the vote's caller.
pub data OpenMotion { motion: Motion, vote: OpenVote }

// The term that an amendment's vote granted is the new rule's.
pub data ClosedMotion { motion: Motion, proposer_id: Text, proposed_on: Date, vote: ClosedVote }

pub fn ClosedMotion.new(open: OpenMotion, take vote: ClosedVote) -> ClosedMotion {
  ClosedMotion {
    motion: open.motion,
    proposer_id: open.vote.caller_id,
    proposed_on: open.vote.called_on,
    vote,
  }
}

// The rule that this makes, if it's an amendment that passed. The vote stays with the old rule.
pub fn ClosedMotion.replacement(self, replaces_id: Str) -> Rule? {
  // The store's rules call this too, so only these claims would notice a mistake in it.
  claim (result is not none) == (@motion is :amendment(_) and @vote.granted is not none)
  claim if result is some(new) {
    @motion == :amendment(new.wording) and new.term == @vote.granted
  }

  :amendment(wording) = @motion else return none
  Rule {
    wording,
    proposer_id: @proposer_id,
    proposed_on: @proposed_on,
    term: try @vote.granted,
    open_vote: none,
    replaces_id,
  }
}
