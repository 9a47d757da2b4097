// A motion to amend or repeal a rule. rule.stet has the steps that one goes through.
import time { Date }
import ./rule { ClosedVote, OpenVote, Wording }

pub type Reason = Text where it.char_count() <= 1_000, "Keep the reason to 1,000 characters."

pub type Motion = amendment(wording: Wording) | repeal(reason: Reason)

// Its proposer is the vote's caller.
pub data OpenMotion { motion: Motion, vote: OpenVote }

pub data ClosedMotion { motion: Motion, proposer_id: Text, proposed_on: Date, vote: ClosedVote }
