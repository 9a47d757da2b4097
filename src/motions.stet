// Proposing to amend or repeal a rule, and voting on that.
import calls
import server/backend { Tx, User }
import ./access
import ./motion { Motion, Reason }
import ./rule { Wording }
import ./state { State }
import ./vote { Choice }

export mutation amend(user: User, edit db: State, edit tx: Tx, id: Text, wording: Wording) {
  propose(user, edit db, tx.now, id, :amendment(wording))
}

export mutation repeal(user: User, edit db: State, edit tx: Tx, id: Text, reason: Reason) {
  propose(user, edit db, tx.now, id, :repeal(reason))
}

fn propose(user: User, edit db: State, now: Moment, id: Text, motion: Motion) {
  var saved = access.resident(db, user, "propose a motion").rule(db, id)
  saved.propose_motion(motion, user.id, db.house.date_at(now))
  db.put_rule(id, saved)
}

export mutation withdraw(user: User, edit db: State, edit tx: Tx, id: Text, number: Int) {
  viewer = access.resident(db, user, "withdraw a motion")
  var saved = viewer.rule(db, id)
  if not viewer.may_withdraw_motion(saved.find_open_motion(number)) {
    fail calls.forbidden("Only the person who proposed a motion can withdraw it.")
  }

  saved.withdraw_motion(number, db.resident_ids(), db.house.date_at(tx.now))
  db.put_rule(id, saved)
}

export mutation cast(user: User, edit db: State, id: Text, number: Int, choice: Choice) {
  var saved = access.resident(db, user, "vote").rule(db, id)
  saved.cast_on_motion(number, user.id, choice)
  db.put_rule(id, saved)
}
