// Proposing to amend or repeal a rule, and casting and closing that vote.
import calls { Seen }
import server/backend { Staff, Tx, User }
import ./access
import ./motion { Motion, Reason }
import ./open_votes { Count }
import ./rule { Wording }
import ./state { State }
import ./vote { Choice, Outcome }
import ./voting

export mutation amend(user: User, edit db: State, edit tx: Tx, id: Text, wording: Wording) {
  propose(user, edit db, tx.now, id, :amendment(wording))
}

export mutation repeal(user: User, edit db: State, edit tx: Tx, id: Text, reason: Reason) {
  propose(user, edit db, tx.now, id, :repeal(reason))
}

fn propose(user: User, edit db: State, now: Moment, id: Text, motion: Motion) {
  var saved = access.resident(db, user, "propose a motion").rule(db, id)
  saved.propose_motion(motion, user.id, db.house.date_at(now))
  db.put_rule(id, saved)
}

export mutation withdraw(user: User, edit db: State, edit tx: Tx, id: Text, number: Int) {
  viewer = access.resident(db, user, "withdraw a motion")
  var saved = viewer.rule(db, id)
  if not viewer.may_withdraw_motion(saved.find_open_motion(number).vote) {
    fail calls.forbidden("Only the person who proposed a motion can withdraw it.")
  }

  saved.withdraw_motion(number, db.resident_ids(), db.house.date_at(tx.now))
  db.put_rule(id, saved)
}

export mutation cast(user: User, edit db: State, id: Text, number: Int, choice: Choice) {
  var saved = access.resident(db, user, "vote").rule(db, id)
  saved.cast_on_motion(number, user.id, choice)
  db.put_rule(id, saved)
}

export mutation close(steward: Staff, edit db: State, edit tx: Tx, seen: Seen<Count>) -> Outcome {
  id = seen.value.rule_id
  var saved = access.viewer(db, User.of_staff(steward)).rule(db, id)
  :motion(number) = seen.value.vote_id else fail calls.invalid("That vote isn't a motion.")
  new_id = tx.new_id()
  tally =
    saved.close_motion(number, tx.user_id, db.resident_ids(), db.house.date_at(tx.now), new_id)
  voting.check_count(seen, tally)
  if saved.closed_motions[number - 1].replacement(id) is some(new) { db.add_rule(new_id, new) }
  db.put_rule(id, saved)
  tally.outcome()
}
