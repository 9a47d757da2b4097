// Calling a vote on every rule that's running out, in one change.
import calls
import time { Date }
import server/backend { Tx, User }
import ./access
import ./rule { Rule }
import ./state { State }

// A rule's vote is opened, or else this is why it's skipped.
pub type Verdict = opened | already_open | rejected | not_due

pub data ComingVote { key rule_id: Text, title: Text, last_day: Date, verdict: Verdict }

// Returns none for a rule that's left alone, and isn't named.
fn consider(id: Str, saved: Rule, residents: [Text], today: Date, ending_by: Date) -> ComingVote? {
  latest = try saved.term
  is_coming = match latest.standing(residents, today) {
    :in_force => latest.last_day() <= ending_by
    :lost_support => true
    :lapsed | :voted_down(_) | :retired(_) => false
  }

  if not is_coming { return none }
  verdict = verdict_on(saved, residents, today)
  ComingVote { rule_id: id, title: saved.wording.title, last_day: latest.last_day(), verdict }
}

fn verdict_on(saved: Rule, residents: [Text], today: Date) -> Verdict {
  if saved.open_vote is not none { return :already_open }
  if saved.closed_votes.last()?.outcome is some(:rejected) { return :rejected }

  // However distant a day is chosen, a rule in force has to wait for its last 14 days.
  if saved.is_due(residents, today) { :opened } else { :not_due }
}

// The oldest rule comes first.
export mutation call(user: User, edit db: State, edit tx: Tx, ending_by: Date) -> List<ComingVote> {
  viewer = access.resident(db, user, "call a vote")
  (residents, today) = (db.resident_ids(), db.house.date_at(tx.now))
  if ending_by < today {
    fail calls.invalid("Choose today or a later day.", field: "ending_by")
  }

  var report = List<ComingVote>()
  for (rule_id, saved) in viewer.rules(db) {
    coming = consider(rule_id, saved, residents, today, ending_by) else continue
    if coming.verdict is :opened {
      var called = saved
      called.call_vote(user.id, residents, today)
      db.put_rule(rule_id, called)
    }

    report.push(coming)
  }

  report
}
