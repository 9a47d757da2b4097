// Calling a vote on every rule that's running out, in one change.
import calls
import time { Date }
import server/backend { Tx, User }
import ./access
import ./rule { OpenVote, Rule }
import ./state { State }

// A rule's vote is opened, or else this is why it's skipped.
pub type Verdict = opened | already_open | rejected | not_due

pub data ComingVote { key rule_id: Text, title: Text, last_day: Date, verdict: Verdict }

// Returns none for a rule that's left alone, and isn't named.
fn consider(id: Str, saved: Rule, residents: [Text], today: Date, ending_by: Date) -> ComingVote? {
  spec scope = Scope { residents, today, ending_by }
  claim (result is not none) == scope.takes_up(saved)
  claim if result is some(told) {
    told.rule_id == id
      and scope.is_true_of(told, saved)
      and (told.verdict is :opened) == scope.gets_a_vote(saved)
  }

  latest = try saved.term
  is_coming = match latest.standing(residents, today) {
    :in_force => latest.last_day() <= ending_by
    :lost_support => true
    :lapsed | :voted_down(_) | :retired(_) => false
  }

  if not is_coming { return none }
  verdict = verdict_on(saved, residents, today)
  ComingVote { rule_id: id, title: saved.wording.title, last_day: latest.last_day(), verdict }
}

fn verdict_on(saved: Rule, residents: [Text], today: Date) -> Verdict {
  if saved.open_vote is not none { return :already_open }
  if saved.last_vote_was_rejected() { return :rejected }

  // However distant a day is chosen, a rule in force has to wait for its last 14 days.
  if saved.is_due(residents, today) { :opened } else { :not_due }
}

// The oldest rule comes first.
export mutation call(user: User, edit db: State, edit tx: Tx, ending_by: Date) -> List<ComingVote> {
  spec called_on = (old db).house.date_at((old tx).now)
  spec may_call = (old db).residents.has(user.id) and ending_by >= called_on
  spec scope = Scope { residents: (old db).resident_ids(), today: called_on, ending_by }

  // Any resident can call them for today or a later day, and nobody else can.
  claim if succeeds { may_call }
  claim if may_call and (old db).has_only_house_rules() { succeeds }

  // Just the right rules get a vote, which is an ordinary one, and no other rule changes.
  claim if succeeds {
    every id: Text {
      if (old db).saved_rule(id) is some(before) and scope.gets_a_vote(before) {
        identical(
          db.saved_rule(id),
          some(Rule { ..before, open_vote: OpenVote { caller_id: user.id, called_on } }),
        )
      } else {
        identical(db.book.row(id), (old db).book.row(id))
      }
    }
  }

  // No ballot is cast, and no vote or motion that was open is changed.
  claim if succeeds {
    every id: Text {
      if (old db).saved_rule(id) is some(before) {
        db.saved_rule(id) is some(after) and keeps_the_ballots(before, after)
      }
    }
  }

  // Nothing is left for a second press to open.
  claim if succeeds {
    every id: Text {
      not (db.saved_rule(id) is some(after) and scope.gets_a_vote(after))
    }
  }

  // Each rule that was taken up is named once, with what became of it, and no other is.
  claim if succeeds {
    every id: Text {
      result.count(it => it.rule_id == id)
        == Int((old db).saved_rule(id) is some(before) and scope.takes_up(before))
    }
  }

  claim if succeeds {
    every told in result {
      (old db).saved_rule(told.rule_id) is some(before) and scope.is_true_of(told, before)
    }
  }

  viewer = access.resident(db, user, "call a vote")
  (residents, today) = (db.resident_ids(), db.house.date_at(tx.now))
  if ending_by < today {
    fail calls.invalid("Choose today or a later day.", field: "ending_by")
  }

  var report = List<ComingVote>()
  rules = viewer.rules(db)
  for at, (rule_id, saved) in rules {
    invariant every id: Text {
      if rules[..at].count(it => it.0 == id) > 0
          and (old db).saved_rule(id) is some(before)
          and scope.gets_a_vote(before) {
        identical(
          db.saved_rule(id),
          some(Rule { ..before, open_vote: OpenVote { caller_id: user.id, called_on } }),
        )
      } else {
        identical(db.book.row(id), (old db).book.row(id))
      }
    }

    invariant every id: Text {
      report.count(it => it.rule_id == id)
        == if (old db).saved_rule(id) is some(before) and scope.takes_up(before) {
          rules[..at].count(it => it.0 == id)
        } else {
          0
        }
    }

    invariant every told in report {
      (old db).saved_rule(told.rule_id) is some(before) and scope.is_true_of(told, before)
    }

    coming = consider(rule_id, saved, residents, today, ending_by) else continue
    if coming.verdict is :opened {
      var called = saved
      called.call_vote(user.id, residents, today)
      db.put_rule(rule_id, called)
    }

    report.push(coming)
  }

  report
}

// ## What the claims mean
// These don't call `consider`, `verdict_on` or `last_vote_was_rejected`, so that they would notice
// a mistake there.

data Scope { residents: List<Text>, today: Date, ending_by: Date }

spec fn Scope.needs_a_fresh_vote(self, saved: Rule) -> Bool {
  saved.term?.standing(@residents, @today) is some(:lost_support)
}

spec fn Scope.takes_up(self, saved: Rule) -> Bool {
  latest = saved.term else return false
  @needs_a_fresh_vote(saved)
    or (latest.standing(@residents, @today) is :in_force
      and time.days_between(@ending_by, latest.lapses) <= 1)
}

spec fn Scope.is_too_early(self, saved: Rule) -> Bool {
  latest = saved.term else return false
  not @needs_a_fresh_vote(saved) and time.days_between(@today, latest.lapses) > 14
}

spec fn was_rejected(saved: Rule) -> Bool { saved.closed_votes.last()?.outcome is some(:rejected) }

spec fn Scope.gets_a_vote(self, saved: Rule) -> Bool {
  @takes_up(saved)
    and saved.open_vote is none
    and not was_rejected(saved)
    and not @is_too_early(saved)
}

spec fn Scope.is_true_of(self, told: ComingVote, before: Rule) -> Bool {
  latest = before.term else return false
  told.title == before.wording.title
    and time.days_between(told.last_day, latest.lapses) == 1
    and match told.verdict {
      :opened => @gets_a_vote(before)
      :already_open => before.open_vote is not none
      :rejected => was_rejected(before)
      :not_due => @is_too_early(before)
    }
}

spec fn keeps_the_ballots(before: Rule, after: Rule) -> Bool {
  identical(after.open_motion, before.open_motion)
    and if before.open_vote is none and after.open_vote is some(new) {
      new.ballots.size == 0
    } else {
      identical(after.open_vote, before.open_vote)
    }
}
