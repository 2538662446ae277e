// Who may see and do what. Queries and mutations get their rows from these functions, and don't
// test the user themselves.
import calls
import server/backend { User }
import ../share/roles { Role }

pub fn can_scout(user: User) -> Bool { user.role >= Role.scout.rank() }
pub fn can_manage(user: User) -> Bool { user.role >= Role.manager.rank() }

pub fn check_can_add(user: User) {
  if not can_scout(user) {
    fail calls.forbidden("Only scouts and the manager enter players.")
  }
}
