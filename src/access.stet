// Who may see and do what. Queries and mutations get their rows from these functions, and don't
// test the user themselves.
import calls
import server/backend { Tx }
import ./roles { Role }

pub fn check_may_assign(tx: Tx) {
  if tx.role < Role.director.rank() { fail calls.forbidden("Only a director can assign new work.") }
}
