// Who may see and do what. Queries and mutations ask these functions, and don't test the user
// themselves. What only a steward may do takes `Staff` in place of `User`.
import calls
import server/backend { User }
import ./roles { Role }
import ./state { State }

// Someone who may read about the house. Only this module can make one.
pub check Viewer { pub readonly id: Text }

pub fn is_steward(user: User) -> Bool { user.role >= Role.steward.rank() }
pub fn is_resident(db: State, user: User) -> Bool { db.residents.has(user.id) }
pub fn may_read(db: State, user: User) -> Bool { is_resident(db, user) or is_steward(user) }

pub fn viewer(db: State, user: User) -> Viewer {
  // Residents and stewards can always read about the house, and nobody else can.
  claim succeeds == (db.residents.has(user.id) or user.role >= Role.steward.rank())

  if not may_read(db, user) {
    fail calls.forbidden(
      "Only the people who live here can see this. Ask a steward to move you in."
    )
  }

  Viewer { id: user.id }
}
