// Who may see and do what. Queries and mutations get their rows from these functions, and don't
// test the user themselves. An export that's only for leads takes `Staff`.
import calls
import time { Date }
import server/backend { Staff, User }
import ../share/meals { Meal }
import ./roles { Role }
import ./state { Pick, State, Town }

// Someone who has been let in. Only this module can make one, so a query can't skip the check.
pub check Viewer { pub readonly id: Text }

pub fn viewer(user: User) -> Viewer {
  claim succeeds == (user.role >= Role.crew.rank())

  if user.role < Role.crew.rank() {
    fail calls.forbidden("You've joined. Ask your logistics lead to let you in.")
  }

  Viewer { id: user.id }
}

pub fn lead(staff: Staff) -> Viewer { Viewer { id: staff.id } }

pub fn is_lead(user: User) -> Bool { user.role >= Role.lead.rank() }

pub fn town(db: State, _viewer: Viewer, night: Date, id: Str) -> Town {
  db.towns.get((night, id)) else fail calls.not_found("That town isn't on tonight's list.")
}

// In the order that they were listed.
pub fn town_ids(db: State, _viewer: Viewer, night: Date) -> List<Text> {
  db.towns.all().under(night).keys().map(key => key.1)
}

pub fn own_pick(db: State, viewer: Viewer, night: Date, town_id: Str) -> Pick? {
  db.picks.get((night, town_id, viewer.id))
}

pub fn own_meal(db: State, viewer: Viewer, night: Date, town_id: Str) -> Meal {
  db.meal_of(night, town_id, town(db, viewer, night, town_id), viewer.id)
}
