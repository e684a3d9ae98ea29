// Who may see and do what. Queries and mutations ask here, and don't test the user themselves.
import calls
import ./roles { Role }

pub fn check_gives_roles(rank: Int) {
  if rank < Role.head_coach.rank() {
    fail calls.forbidden("Only a head coach can give out roles.")
  }
}
