// Proposing a rule, and calling, casting and closing its votes.
import calls { Seen }
import server/backend { Staff, Tx, User }
import ./access
import ./open_votes { Count }
import ./roles { Role }
import ./rule { OpenVote, Rule, Wording }
import ./rule_change { RuleChange }
import ./state { State }
import ./vote { Choice, Outcome, Tally }

// What the form for a proposal starts with, which is the words of the rule that it's `like`.
export query first_words(user: User, db: State, like: Text?) -> Wording? {
  viewer = access.resident(db, user, "propose a rule")
  viewer.rule(db, try like).wording
}

// Returns the new rule's id.
export mutation propose(user: User, edit db: State, edit tx: Tx, wording: Wording) -> Text {
  // Any resident can propose a rule, and it's saved in their words.
  claim succeeds == (old db).residents.has(user.id)
  claim if succeeds {
    (old db).book.row(result) is none and db.book.differs_only_at(old db.book, result)
  }

  claim if succeeds {
    identical(db.saved_rule(result), some(Rule(wording, user.id, (old db).house.date_at(tx.now))))
  }

  _ = access.resident(db, user, "propose a rule")
  id = tx.new_id()
  db.add_rule(id, Rule(wording, user.id, db.house.date_at(tx.now)))
  id
}

export mutation withdraw(user: User, edit db: State, edit tx: Tx, id: Text) {
  viewer = access.resident(db, user, "withdraw a proposal")
  var saved = viewer.rule(db, id)
  if not viewer.may_withdraw(saved) {
    fail calls.forbidden("Only the person who proposed a rule can withdraw it.")
  }

  saved.withdraw(db.resident_ids(), db.house.date_at(tx.now))
  db.put_rule(id, saved)
}

export mutation call_vote(user: User, edit db: State, edit tx: Tx, id: Text) {
  spec before = (old db).saved_rule(id)
  spec today = (old db).house.date_at((old tx).now)

  // Any resident can call a vote on a rule that's due and has none open, and the vote is saved.
  claim succeeds
    == ((old db).residents.has(user.id)
      and before is some(due)
      and due.open_vote is none
      and due.is_due((old db).resident_ids(), today))
  claim if succeeds { db.book.differs_only_at(old db.book, id) }
  claim if succeeds and before is some(due) {
    identical(
      db.saved_rule(id),
      some(Rule { ..due, open_vote: OpenVote { caller_id: user.id, called_on: today } }),
    )
  }

  var saved = access.resident(db, user, "call a vote").rule(db, id)
  saved.call_vote(user.id, db.resident_ids(), db.house.date_at(tx.now))
  db.put_rule(id, saved)
}

export mutation cast(user: User, edit db: State, id: Text, number: Int, choice: Choice) {
  spec before = (old db).saved_rule(id)

  // Any resident can vote while the vote is open, and their ballot is saved as they cast it.
  claim succeeds
    == ((old db).residents.has(user.id)
      and before is some(it)
      and it.open_vote is not none
      and number == it.closed_votes.size + 1)
  claim if succeeds { db.book.differs_only_at(old db.book, id) }
  claim if succeeds {
    before is some(earlier)
      and db.saved_rule(id) is some(after)
      and after.differs_by_ballot(earlier, user.id, choice)
  }

  var saved = access.resident(db, user, "vote").rule(db, id)
  saved.cast(number, user.id, choice)
  db.put_rule(id, saved)
}

export mutation close(steward: Staff, edit db: State, edit tx: Tx, seen: Seen<Count>) -> Outcome {
  // A steward can close a vote just if it's open, and its count is the one that they were shown.
  claim if steward.role >= Role.steward.rank() {
    succeeds
      == ((old db).saved_rule(seen.value.rule_id) is some(before)
        and before.open_vote is some(open)
        and seen.value.motion is none
        and seen.value.number == before.closed_votes.size + 1
        and seen.value.tally == vote.count(open.ballots, (old db).resident_ids()))
  }

  // The steward is told the outcome of that count.
  claim if succeeds { result == seen.value.tally.outcome() }

  // That vote is then closed, and a motion on the rule is as it was.
  claim if succeeds {
    db.saved_rule(seen.value.rule_id) is some(after)
      and after.open_vote is none
      and identical(after.open_motion, (old db).saved_rule(seen.value.rule_id)?.open_motion)
  }

  // The store accepts every close. Its rules are proved from these claims, and not from the body.
  claim if succeeds { db.book.differs_only_at(old db.book, seen.value.rule_id) }
  claim if succeeds {
    (old db).saved_rule(seen.value.rule_id) is some(before)
      and db.saved_rule(seen.value.rule_id) is some(after)
      and RuleChange {
        before,
        after,
        user_id: tx.user_id,
        is_steward: true,
        residents: (old db).resident_ids(),
        today: (old db).house.date_at(tx.now),
      }.is_accepted()
  }

  id = seen.value.rule_id
  var saved = access.viewer(db, User.of_staff(steward)).rule(db, id)
  if seen.value.motion is not none { fail calls.invalid("That vote is a motion.") }
  tally = saved.close(seen.value.number, tx.user_id, db.resident_ids(), db.house.date_at(tx.now))
  check_count(seen, tally)
  db.put_rule(id, saved)
  tally.outcome()
}

// A vote's words can't change, so only its tally is compared.
pub fn check_count(seen: Seen<Count>, tally: Tally) {
  seen.check_unchanged(
    Count { ..seen.value, tally },
    message: "The count has changed, so the vote is still open. Have another look.",
  )
}
