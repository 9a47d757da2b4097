// Proposing to amend or repeal a rule, and casting and closing that vote.
import calls { Seen }
import time { Date }
import server/backend { Staff, Tx, User }
import ./access
import ./motion { Motion, Reason }
import ./open_votes { Count }
import ./roles { Role }
import ./rule { Rule, Wording }
import ./rule_change { RuleChange }
import ./state { State }
import ./vote { Choice, Outcome }
import ./voting

export mutation amend(user: User, edit db: State, edit tx: Tx, id: Text, wording: Wording) {
  claim succeeds == may_propose(old db, user, id, :amendment(wording))
  claim if succeeds {
    has_proposed(old db, db, user, tx.now, id, :amendment(wording))
  }

  propose(user, edit db, tx.now, id, :amendment(wording))
}

export mutation repeal(user: User, edit db: State, edit tx: Tx, id: Text, reason: Reason) {
  claim succeeds == may_propose(old db, user, id, :repeal(reason))
  claim if succeeds { has_proposed(old db, db, user, tx.now, id, :repeal(reason)) }

  propose(user, edit db, tx.now, id, :repeal(reason))
}

fn propose(user: User, edit db: State, now: Moment, id: Text, motion: Motion) {
  var saved = access.resident(db, user, "propose a motion").rule(db, id)
  saved.propose_motion(motion, user.id, db.house.date_at(now))
  db.put_rule(id, saved)
}

// Any resident can propose a motion on a rule that takes it, on any day.
spec fn may_propose(db: State, user: User, id: Text, motion: Motion) -> Bool {
  db.residents.has(user.id) and db.saved_rule(id) is some(saved) and saved.takes(motion)
}

// It's saved as they sent it, and no other rule changes.
spec fn has_proposed(
  before: State,
  after: State,
  user: User,
  now: Moment,
  id: Text,
  motion: Motion,
) -> Bool {
  after.book.differs_only_at(before.book, id)
    and before.saved_rule(id) is some(earlier)
    and after.saved_rule(id) is some(saved)
    and saved.differs_by_motion(earlier, motion, user.id, before.house.date_at(now))
}

export mutation withdraw(user: User, edit db: State, edit tx: Tx, id: Text, number: Int) {
  viewer = access.resident(db, user, "withdraw a motion")
  var saved = viewer.rule(db, id)
  if not viewer.may_withdraw_motion(saved.find_open_motion(number).vote) {
    fail calls.forbidden("Only the person who proposed a motion can withdraw it.")
  }

  saved.withdraw_motion(number, db.resident_ids(), db.house.date_at(tx.now))
  db.put_rule(id, saved)
}

export mutation cast(user: User, edit db: State, id: Text, number: Int, choice: Choice) {
  spec before = (old db).saved_rule(id)

  // Any resident can vote while the motion is open, and their ballot lands on just that.
  claim succeeds
    == ((old db).residents.has(user.id)
      and before is some(it)
      and it.open_motion is not none
      and number == it.closed_motions.size + 1)
  claim if succeeds { db.book.differs_only_at(old db.book, id) }
  claim if succeeds {
    before is some(earlier)
      and db.saved_rule(id) is some(after)
      and after.differs_by_motion_ballot(earlier, user.id, choice)
  }

  var saved = access.resident(db, user, "vote").rule(db, id)
  saved.cast_on_motion(number, user.id, choice)
  db.put_rule(id, saved)
}

export mutation close(steward: Staff, edit db: State, edit tx: Tx, seen: Seen<Count>) -> Outcome {
  // A steward can close a motion just if it's open, and its count is the one that they were shown.
  claim if steward.role >= Role.steward.rank() {
    succeeds
      == ((old db).saved_rule(seen.value.rule_id) is some(before)
        and before.open_motion is some(open)
        and seen.value.motion is not none
        and seen.value.number == before.closed_motions.size + 1
        and seen.value.tally == vote.count(open.vote.ballots, (old db).resident_ids()))
  }

  // The steward is told the outcome of that count, and the rule is retired just if it passed.
  claim if succeeds {
    result == seen.value.tally.outcome()
      and db.saved_rule(seen.value.rule_id) is some(after)
      and after.open_motion is none
      and after.is_retired() == (result is :passed)
  }

  // The house is bound by just what it voted for.
  claim if succeeds and result is :passed {
    makes_the_voted_rule(old db, db, seen.value, (old db).house.date_at(tx.now))
  }

  // The store accepts every close. Its rules are proved from this claim, and not from the body.
  claim if succeeds {
    (old db).saved_rule(seen.value.rule_id) is some(before)
      and db.saved_rule(seen.value.rule_id) is some(after)
      and not before.is_retired()
      and adds_only_its_replacement(old db, db, seen.value.rule_id, after)
      and RuleChange {
        before,
        after,
        user_id: tx.user_id,
        is_steward: true,
        residents: (old db).resident_ids(),
        today: (old db).house.date_at(tx.now),
      }.is_accepted()
  }

  (id, number) = (seen.value.rule_id, seen.value.number)
  var saved = access.viewer(db, User.of_staff(steward)).rule(db, id)
  if seen.value.motion is none { fail calls.invalid("That vote isn't a motion.") }
  new_id = tx.new_id()
  tally =
    saved.close_motion(number, tx.user_id, db.resident_ids(), db.house.date_at(tx.now), new_id)
  voting.check_count(seen, tally)
  if saved.closed_motions[number - 1].replacement(id) is some(new) { db.add_rule(new_id, new) }
  db.put_rule(id, saved)
  tally.outcome()
}

// If the motion was an amendment, the new rule has its words, a month from today, and those who
// voted for it as supporters. This doesn't call `replacement`, so that it would notice a mistake
// there.
spec fn makes_the_voted_rule(before: State, after: State, count: Count, today: Date) -> Bool {
  opaque
  open = before.saved_rule(count.rule_id)?.open_motion else return false
  :amendment(voted) = open.motion else return true
  after.saved_rule(count.rule_id)?.term?.retirement?.replacement_id is some(new_id)
    and after.saved_rule(new_id) is some(new)
    and new.wording == voted
    and new.term is some(first)
    and first.months == 1
    and first.starts == today
    and first.has_its_length()
    and first.supporters == count.tally.yes
    and first.voted_down_on is none
    and first.retirement is none
}

// No rule but `saved` has changed, except that its replacement is new, if it has one.
spec fn adds_only_its_replacement(before: State, after: State, id: Text, saved: Rule) -> Bool {
  new_id =
    saved.term?.retirement?.replacement_id else return after.book.differs_only_at(before.book, id)
  before.book.row(new_id) is none
    and after.saved_rule(new_id) is some(new)
    and identical(saved.closed_motions.last()?.replacement(id), some(new))
    and every other: Text {
      other == id or other == new_id or identical(after.book.row(other), before.book.row(other))
    }
}
