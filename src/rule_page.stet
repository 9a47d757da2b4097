// All that there is to know about one rule.
import time { Date }
import server/backend { Now, User }
import ./access { Viewer }
import ./account
import ./book { RuleView }
import ./motion { Motion }
import ./open_votes { VoteView }
import ./rule { ClosedVote, Wording }
import ./state { State }
import ./vote { Outcome }
import ./voters { Voters }

pub data GrantedTerm { months: Int, starts: Date, last_day: Date }

pub data PastVote {
  closer: Text,
  closed_on: Date,
  outcome: Outcome,
  voters: Voters,
  uncounted: List<Text>,
  granted: GrantedTerm?,
  is_confirmation: Bool,
}

fn PastVote.new(db: State, closed: ClosedVote) -> PastVote {
  PastVote {
    closer: account.name_of(db, closed.closer_id),
    closed_on: closed.closed_on,
    outcome: closed.outcome,
    voters: Voters(db, closed.tally),
    uncounted: voters.names(db, closed.uncounted),
    granted: closed.granted.map(it => GrantedTerm {
      months: it.months,
      starts: it.starts,
      last_day: it.last_day(),
    }),
    is_confirmation: closed.is_confirmation,
  }
}

pub data PastMotion { motion: Motion, proposer: Text, proposed_on: Date, vote: PastVote }

pub data RuleLink { id: Text, title: Text }

fn link_to(db: State, viewer: Viewer, rule_id: Text?) -> RuleLink? {
  id = try rule_id
  RuleLink { id, title: viewer.rule(db, id).wording.title }
}

pub data RulePage {
  wording: Wording,
  proposer: Text,
  proposed_on: Date,
  current: RuleView?,  // It's none if the rule has never passed.
  replaces: RuleLink?,
  replaced_by: RuleLink?,
  open_votes: List<VoteView>,
  past_votes: List<PastVote>,      // newest first
  past_motions: List<PastMotion>,  // newest first
}

export query read(user: User, db: State, now: Now, id: Text) -> RulePage {
  viewer = access.viewer(db, user)
  saved = viewer.rule(db, id)
  today = db.house.date_at(now)
  RulePage {
    wording: saved.wording,
    proposer: account.name_of(db, saved.proposer_id),
    proposed_on: saved.proposed_on,
    current: book.describe(db, viewer, id, saved, today),
    replaces: link_to(db, viewer, saved.replaces_id),
    replaced_by: link_to(db, viewer, saved.term?.retirement?.replacement_id),
    open_votes: open_votes.on_rule(db, viewer, id, saved, today),
    past_votes: saved.closed_votes.reversed().map(closed => PastVote(db, closed)),
    past_motions: saved.closed_motions.reversed().map(closed => PastMotion {
      motion: closed.motion,
      proposer: account.name_of(db, closed.proposer_id),
      proposed_on: closed.proposed_on,
      vote: PastVote(db, closed.vote),
    }),
  }
}
