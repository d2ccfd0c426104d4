// The village's households.
import server/backend { Staff }
import ../share/values { HouseholdDetails }
import ./state { State }

pub data ListedHousehold { key id: Text, details: HouseholdDetails }

// In the order of their names.
export query list(_: Staff, db: State) -> List<ListedHousehold> {
  db.households
    .all_by(it => it.name)
    .map(row => ListedHousehold { id: row.key(), details: row.value().details })
}
