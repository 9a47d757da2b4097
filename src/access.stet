// Who may see and do what. Queries and mutations ask these functions, and don't test the user
// themselves. What only a steward may do takes `Staff` in place of `User`.
import calls
import server/backend { User }
import server/private_rows { Reader }
import ./roles { Role }
import ./rule { OpenVote, Rule }
import ./state { Comment, Move, State }

// Someone who may read about the house. Only this module can make one.
pub check Viewer {
  pub readonly id: Text,
  pub readonly is_resident: Bool,
  pub readonly is_steward: Bool,
  reader: Reader,
}

// This is true of every Viewer, but a `check` type can't have a claim that says so.
pub spec fn Viewer.reads_the_house(self) -> Bool { @reader.owner == state.row_owner }

pub fn is_steward(user: User) -> Bool { user.role >= Role.steward.rank() }
pub fn is_resident(db: State, user: User) -> Bool { db.residents.has(user.id) }

pub fn may_read(db: State, user: User) -> Bool {
  claim result == (db.residents.has(user.id) or user.role >= Role.steward.rank())

  is_resident(db, user) or is_steward(user)
}

pub fn viewer(db: State, user: User) -> Viewer {
  // Residents and stewards can always read about the house, and nobody else can.
  claim succeeds == (db.residents.has(user.id) or user.role >= Role.steward.rank())
  claim if succeeds { result.reads_the_house() }
  claim if succeeds {
    result.id == user.id
      and result.is_resident == db.residents.has(user.id)
      and result.is_steward == (user.role >= Role.steward.rank())
  }

  if not may_read(db, user) {
    fail calls.forbidden(
      "Only the people who live here can see this. Ask a steward to move you in."
    )
  }

  Viewer {
    id: user.id,
    is_resident: is_resident(db, user),
    is_steward: is_steward(user),
    reader: private_rows.read_as(state.row_owner),
  }
}

// A viewer who also has a say. `action` finishes the sentence that anyone else is told.
pub fn resident(db: State, user: User, action: Str) -> Viewer {
  claim succeeds == db.residents.has(user.id)
  claim if succeeds {
    result.reads_the_house() and result.id == user.id and result.is_resident
  }

  if not is_resident(db, user) { fail calls.forbidden("Only current residents may {action}.") }
  viewer(db, user)
}

pub fn Viewer.rule(self, db: State, id: Str) -> Rule {
  claim if @reads_the_house() {
    if succeeds { identical(db.saved_rule(id), some(result)) } else { db.saved_rule(id) is none }
  }

  state.contents(db.book.get(id), @reader) else fail calls.not_found("There's no such rule.")
}

// Every rule and its id, in the order that they were proposed.
pub fn Viewer.rules(self, db: State) -> List<(Text, Rule)> {
  claim if @reads_the_house() and db.has_only_house_rules() { succeeds }
  claim if succeeds and @reads_the_house() {
    (every id: Text {
      result.count(it => it.0 == id) == Int(db.saved_rule(id) is not none)
    }) and every it in result { identical(db.saved_rule(it.0), some(it.1)) }
  }

  db.book.all().keys().map(id => (id, @rule(db, id)))
}

pub fn Viewer.may_withdraw(self, proposal: Rule) -> Bool {
  @is_resident and proposal.proposer_id == @id
}

pub fn Viewer.may_withdraw_motion(self, open: OpenVote) -> Bool {
  @is_resident and open.caller_id == @id
}

pub fn Viewer.move(self, db: State, id: Str, number: Int) -> Move {
  state.contents(db.moves.get((id, number)), @reader)
    else fail calls.not_found("There's no such move.")
}

pub fn Viewer.comment(self, db: State, rule_id: Str, id: Str) -> Comment? {
  state.contents(db.comments.get((rule_id, id)), @reader)
}

pub fn Viewer.may_delete(self, db: State, comment: Comment) -> Bool {
  comment.author_id == @id or (@is_steward and not db.residents.has(comment.author_id))
}
