// Who may see and do what. Queries and mutations get their rows from these functions, and don't
// test the user themselves.
import calls
import server/backend { User }
import ./roles { Role }
import ./rows { Harvest }
import ./state { State }

// Someone who has been let into a household, or a secretary, who needn't have one. Only this module
// can make a Viewer, so a query can't skip the check or ask as someone else.
pub check Viewer { pub readonly household_id: Text?, pub readonly is_secretary: Bool }

pub fn find_viewer(db: State, user: User) -> Viewer? {
  (household_id, is_secretary) = (db.household_of(user.id), user.role >= Role.secretary.rank())
  if household_id is none and not is_secretary { return none }
  Viewer { household_id, is_secretary }
}

pub fn viewer(db: State, user: User) -> Viewer {
  find_viewer(db, user) else fail calls.forbidden("The village secretary hasn't let you in yet.")
}

// The id of the household that the user acts for.
pub fn own_household(db: State, user: User) -> Text {
  db.household_of(user.id) else fail calls.forbidden("That's only for people in a household.")
}

// A secretary who could walk into a household could confirm days for it.
pub fn check_may_add_to_household(secretary_id: Str, person_id: Str) {
  if secretary_id == person_id {
    fail calls.forbidden("Another secretary has to let you into a household that's already here.")
  }
}

// ## Harvests

// The whole village may see every harvest.
pub fn harvest(db: State, _viewer: Viewer, id: Str) -> Harvest {
  db.harvests.get(id) else fail calls.not_found("There's no such harvest.")
}

pub fn hosted_harvest(db: State, user: User, id: Str) -> Harvest {
  found = harvest(db, viewer(db, user), id)
  if db.household_of(user.id) != found.host_id {
    fail calls.forbidden("Only the host can do that.")
  }

  found
}

pub fn neighbors_harvest(db: State, user: User, id: Str) -> Harvest {
  found = harvest(db, viewer(db, user), id)
  if own_household(db, user) == found.host_id { fail calls.forbidden("That's your own harvest.") }
  found
}
