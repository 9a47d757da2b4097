// Who may see and do what. Queries and mutations ask these functions, and don't test the user
// themselves. What only a steward may do takes `Staff` in place of `User`.
import calls
import server/backend { User }
import ./roles { Role }
import ./state { State }

// Someone who may read about the house. Only this module can make one.
pub check Viewer { pub readonly id: Text }

pub fn viewer(db: State, user: User) -> Viewer {
  // Residents and stewards can always read about the house, and nobody else can.
  claim succeeds == (db.residents.has(user.id) or user.role >= Role.steward.rank())

  if not db.residents.has(user.id) and user.role < Role.steward.rank() {
    fail calls.forbidden(
      "Only the people who live here can see this. Ask a steward to move you in."
    )
  }

  Viewer { id: user.id }
}
