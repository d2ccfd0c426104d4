// The rows that the server saves. None of these types is sent to the page.
import unicode
import server/store
import ../share/values { HouseholdDetails }

pub data Household { details: HouseholdDetails }

pub data HouseholdIndexes { name: store.Index<Text> }

pub HouseholdIndexes is store.Indexes<Text, Household> {
  fn add_keys(edit self, _id: Text, household: Household) {
    @name.add_unique(unicode.name_key(household.details.name))
  }
}

// Someone who signs in for a household.
pub data Resident { household_id: Text }

pub data ResidentIndexes { household: store.Index<Text> }

pub ResidentIndexes is store.Indexes<Text, Resident> {
  fn add_keys(edit self, _id: Text, resident: Resident) { @household.add(resident.household_id) }
}

// A newcomer's account of their household. Anyone can type any name, so the secretary also gets the
// address that they've shown is theirs.
pub data Request { email: Text, details: HouseholdDetails }
