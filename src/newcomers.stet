// Anyone can create an account, and then waits for a secretary to let them into a household.
import calls { Seen }
import unicode
import server/backend { Staff, Tx, User }
import ../share/values { HouseholdDetails }
import ./access
import ./account
import ./households
import ./proposals
import ./rows { Application, Household }
import ./state { State }

// Where the user stands in the village. `request` has the details in their application, under the
// name that pages already know.
pub data Standing {
  name: Text,
  household: Text?,
  request: HouseholdDetails?,
  is_in_village: Bool,
  is_secretary: Bool,
}

export query standing(user: User, db: State) -> Standing {
  viewer = access.find_viewer(db, user)
  Standing {
    name: account.name_of(db, user.id),
    household: db.household_of(user.id).map(id => db.household(id).name),
    request: db.applications.get(user.id)?.details,
    is_in_village: viewer is not none,
    is_secretary: viewer?.is_secretary == true,
  }
}

// Asking again replaces the earlier application, and a change ends any proposal that rested on it.
export mutation ask(user: User, edit db: State, edit tx: Tx, details: HouseholdDetails) {
  if db.residents.has(user.id) {
    fail calls.invalid("You've already been let into a household.")
  }

  email = tx.members.get(user.id)?.name else panic("a user has an account")
  application = Application { email, details }
  if db.applications.get(user.id) != application { db.proposals.remove(user.id) }
  db.applications.put(user.id, application)
}

// What the secretary decides on. `namesake_id` is the household that already has the name which
// they gave, and so the one that the desk offers to put them in.
pub data Applicant { person_id: Text, name: Text, details: HouseholdDetails, namesake_id: Text? }

pub data Newcomer { applicant: Applicant, email: Text }

fn applicant(db: State, person_id: Str) -> Applicant {
  application =
    db.applications.get(person_id) else fail calls.invalid("That request has been answered.")
  Applicant {
    person_id,
    name: account.name_of(db, person_id),
    details: application.details,
    namesake_id: namesake(db, application.details.name),
  }
}

// Households that an earlier build saved may read the same, and then the spelling decides.
fn namesake(db: State, name: Str) -> Text? {
  if db.households.find(it => it.name, unicode.name_key(name)) is some((id, _)) { return id }
  db.households_named(name).first()
}

export query waiting(_: Staff, db: State) -> List<Newcomer> {
  var newcomers = List<Newcomer>()
  for (person_id, application) in db.applications.all().to_list() {
    newcomers.push(Newcomer { applicant: applicant(db, person_id), email: application.email })
  }

  newcomers
}

// With no `household_id`, the household that they described is added to the village.
export mutation let_in(
  _: Staff,
  edit db: State,
  edit tx: Tx,
  seen: Seen<Applicant>,
  household_id: Text?,
) {
  person = applicant(db, seen.value.person_id)
  seen.check_unchanged(person)
  home_id = household_id else tx.new_id()
  if household_id is none {
    households.check_name_is_free(db, home_id, person.details.name)
    db.households.insert(home_id, Household { details: person.details })
    proposals.carry_out(edit db, person.person_id, :let_in, home_id)
  } else {
    access.check_may_add_to_household(tx.user_id, person.person_id)
    households.check_exists(db, home_id)
    proposals.propose(edit db, tx, person.person_id, :let_in, home_id)
  }
}

export mutation turn_away(_: Staff, edit db: State, seen: Seen<Applicant>) {
  seen.check_unchanged(applicant(db, seen.value.person_id))
  db.applications.remove(seen.value.person_id)
  db.proposals.remove(seen.value.person_id)
}
