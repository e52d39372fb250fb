// Who may see and do what. Queries and mutations get their rows from these functions, and don't
// test the user themselves. An export that's only for leads takes `Staff`.
import calls
import server/backend { User }
import ./roles { Role }

// Someone who has been let in. Only this module can make one, so a query can't skip the check.
pub check Viewer { pub readonly id: Text }

pub fn viewer(user: User) -> Viewer {
  claim succeeds == (user.role >= Role.crew.rank())

  if user.role < Role.crew.rank() {
    fail calls.forbidden("You've joined. Ask your logistics lead to let you in.")
  }

  Viewer { id: user.id }
}

pub fn is_lead(user: User) -> Bool { user.role >= Role.lead.rank() }
