// Tells an open vote from every other, however its tally changes.
import ../../src/open_votes { Count }

pub type VoteKey = (Text, Bool, Int)

pub fn vote_key(count: Count) -> VoteKey { (count.rule_id, count.motion is none, count.number) }
