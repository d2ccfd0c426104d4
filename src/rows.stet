// The rows that the server saves. None of these types is sent to the page.
import unicode
import server/store
import ../share/values { HouseholdDetails }

pub data Household { details: HouseholdDetails }

pub data HouseholdIndexes { name: store.Index<Text> }

pub HouseholdIndexes is store.Indexes<Text, Household> {
  fn add_keys(edit self, _id: Text, household: Household) {
    @name.add_unique(unicode.name_key(household.details.name))
  }
}
