// Proves that an outsider learns nothing about the house. Nothing calls this code.
import calls { CallError }
import time { Date }
import server/backend { Now, Tx, User }
import ./book
import ./coming_votes
import ./comments
import ./house
import ./minutes
import ./motion { Reason }
import ./motions
import ./moves
import ./open_votes
import ./roles { Role }
import ./rule { Wording }
import ./rule_page
import ./state { CommentText, State }
import ./vote { Choice }
import ./voting

// Each export about the house that takes a `User` and a `State`. Add a case for a new one.
// `residents.list` reads the store through a port, so access.tests covers it instead.
pub type Request =
  | read_book
  | read_rule(id: Text)
  | list_votes
  | list_minutes
  | list_moves
  | list_comments(rule_id: Text)
  | settings
  | first_words(like: Text?)
  | propose(wording: Wording)
  | withdraw(id: Text)
  | call_vote(id: Text)
  | call_coming_votes(ending_by: Date)
  | cast(id: Text, number: Int, choice: Choice)
  | amend(id: Text, wording: Wording)
  | repeal(id: Text, reason: Reason)
  | withdraw_motion(id: Text, number: Int)
  | cast_on_motion(id: Text, number: Int, choice: Choice)
  | add_comment(rule_id: Text, text: CommentText)
  | delete_comment(rule_id: Text, id: Text)

fn send(request: Request, user: User, edit db: State, edit tx: Tx) {
  match request {
    :read_book => _ = book.read(user, db, tx.now)
    :read_rule(id) => _ = rule_page.read(user, db, tx.now, id)
    :list_votes => _ = open_votes.list(user, db, tx.now)
    :list_minutes => _ = minutes.list(user, db)
    :list_moves => _ = moves.list(user, db)
    :list_comments(rule_id) => _ = comments.list(user, db, rule_id)
    :settings => _ = house.settings(user, db)
    :first_words(like) => _ = voting.first_words(user, db, like)
    :propose(wording) => _ = voting.propose(user, edit db, edit tx, wording)
    :withdraw(id) => voting.withdraw(user, edit db, edit tx, id)
    :call_vote(id) => voting.call_vote(user, edit db, edit tx, id)
    :call_coming_votes(ending_by) => _ = coming_votes.call(user, edit db, edit tx, ending_by)
    :cast(id, number, choice) => voting.cast(user, edit db, id, number, choice)
    :amend(id, wording) => motions.amend(user, edit db, edit tx, id, wording)
    :repeal(id, reason) => motions.repeal(user, edit db, edit tx, id, reason)
    :withdraw_motion(id, number) => motions.withdraw(user, edit db, edit tx, id, number)
    :cast_on_motion(id, number, choice) => motions.cast(user, edit db, id, number, choice)
    :add_comment(rule_id, text) => comments.add(user, edit db, edit tx, rule_id, text)
    :delete_comment(rule_id, id) => comments.delete(user, edit db, rule_id, id)
  }
}

fn refusal(request: Request, user: User, edit db: State, edit tx: Tx) -> CallError? {
  send(request, user, edit db, edit tx) catch refused {
    if refused is CallError(reason) { return reason }
  }

  none
}

// Someone who is neither a resident nor a steward is refused, and in the same words whatever the
// house has saved.
pub fn outsider_learns_nothing(
  request: Request,
  user: User,
  edit db: State,
  edit other_db: State,
  edit tx: Tx,
) -> ProofOnly<Bool> fails nothing {
  claim result

  // This doesn't ask access.stet, or a mistake there would change the rule along with the code.
  if user.role >= Role.steward.rank()
      or db.residents.has(user.id)
      or other_db.residents.has(user.id) {
    return proof_only(true)
  }

  first = refusal(request, user, edit db, edit tx)
  second = refusal(request, user, edit other_db, edit tx)
  proof_only(first is not none and identical(first, second))
}
