// The village's households, and the people who sign in for each.
import calls { Edit }
import fields
import server/backend { Now, Staff, Tx, User }
import ../share/values { HouseholdDetails }
import ./access
import ./account
import ./calendar
import ./proposals
import ./rows { Household }
import ./state { State }

pub data Member { key id: Text, name: Text }
pub data ListedHousehold { key id: Text, details: HouseholdDetails, members: List<Member> }

pub ListedHousehold is fields.Fields

fn listed(db: State, id: Str) -> ListedHousehold {
  member_ids = db.residents.all_with_key(it => it.household, id).keys()
  ListedHousehold {
    id,
    details: db.household(id),
    members: member_ids.map(person => Member { id: person, name: account.name_of(db, person) }),
  }
}

// In the order of their names.
export query list(user: User, db: State) -> List<ListedHousehold> {
  _ = access.viewer(db, user)
  db.households.all_by(it => it.name).map(row => listed(db, row.key()))
}

export query ours(user: User, db: State) -> ListedHousehold {
  listed(db, access.own_household(db, user))
}

export mutation update(
  user: User,
  edit db: State,
  now: Now,
  change: Edit<HouseholdDetails>,
) -> HouseholdDetails {
  id = access.own_household(db, user)
  details = change.over(db.household(id))

  // A household keeps a name that it already has, even one that reads as another's.
  if details.name != db.household(id).name { check_name_is_free(db, id, details.name) }
  if db.first_date_over(id, details.hands, calendar.today(now)) is some(date) {
    promised = db.promised_on(id, date).with_noun("hand", "hands")
    fail calls.invalid(
      "You've promised {promised} for {calendar.in_words(date)}. Take some back first.",
      field: "hands",
    )
  }

  db.households.put(id, Household { details })
  details
}

// For someone who has moved, or was let into the wrong household. The household keeps its days.
export mutation take_out(
  _: Staff,
  edit db: State,
  edit tx: Tx,
  household_id: Text,
  person_id: Text,
) {
  access.check_may_take_out(tx.user_id, person_id)
  if db.household_of(person_id) != household_id {
    fail calls.invalid("They're no longer in that household.")
  }

  proposals.propose(edit db, tx, person_id, :take_out, household_id)
}

pub fn check_exists(db: State, id: Str) {
  if not db.households.has(id) { fail calls.not_found("There's no such household.") }
}

pub fn check_name_is_free(db: State, id: Str, name: Str) {
  if db.households_named(name).any(holder => holder != id) {
    fail calls.invalid("There's already a household called {name}.")
  }
}
