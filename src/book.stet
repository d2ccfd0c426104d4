// A household's ayni book. Nothing here is saved: it's worked out from the entries that count.
import fields
import time { Date }
import server/backend { User }
import ../share/values { HouseholdDetails }
import ./access { Viewer }
import ./ayni
import ./ayni { Tally }
import ./entries
import ./entries { ShownEntry }
import ./entry { Entry }
import ./households
import ./state { State }

// The viewer's count with each household that it has an entry with, by that household's id.
pub fn tallies(db: State, viewer: Viewer) -> Map<Text, Tally> {
  var found = Map<Text, Tally>()
  for id, shared in entries_by_neighbor(db, viewer) { found[id] = tally_with(id, shared) }
  found
}

fn entries_by_neighbor(db: State, viewer: Viewer) -> Map<Text, List<Entry>> {
  var groups = Map<Text, List<Entry>>()
  for entry in access.own_entries(db, viewer) {
    neighbor_id = if viewer.household_id == entry.host_id { entry.helper_id } else { entry.host_id }
    groups.get_or_insert(neighbor_id, []).push(entry)
  }

  groups
}

fn tally_with(neighbor_id: Str, shared: [Entry]) -> Tally {
  ayni.tally(
    we_worked: counted_days(shared.filter(entry => entry.host_id == neighbor_id)),
    they_worked: counted_days(shared.filter(entry => entry.helper_id == neighbor_id)),
  )
}

fn counted_days(worked: [Entry]) -> List<Date> {
  // Nobody is put in debt by one side's word alone.
  claim every day in result {
    any entry in worked {
      entry.date == day
        and entry.host_word is some(word)
        and word.hands > 0
        and entry.helper_word?.hands == word.hands
    }
  }

  worked.flat_map(entry => List.filled(entry.counted_days() else 0, entry.date))
}

// `since` is the date of the oldest day that either still owes.
pub data Balance { key id: Text, name: Text, they_owe: Int, we_owe: Int, repaid: Int, since: Date? }

pub Balance is fields.Fields

// Every other household, starting with the oldest debt.
pub fn balances(db: State, viewer: Viewer) -> List<Balance> {
  counts = tallies(db, viewer)
  ids = db.households.all_by(it => it.name).keys().filter(id => viewer.household_id != id)
  rows = ids.map(id => balance(id, db.household(id).name, counts.get(id) else Tally {}))
  rows.sorted_by(row => row.since?.day_number() else Int.max_value())
}

fn balance(id: Str, name: Str, tally: Tally) -> Balance {
  Balance {
    id,
    name,
    they_owe: tally.they_owe.size,
    we_owe: tally.we_owe.size,
    repaid: tally.repaid.size,
    since: (tally.they_owe + tally.we_owe).first(),
  }
}

export query neighbors(user: User, db: State) -> List<Balance> {
  _ = access.own_household(db, user)
  balances(db, access.viewer(db, user))
}

// The newest entry comes first.
pub data Page { neighbor: HouseholdDetails, tally: Tally, entries: List<ShownEntry> }

export query with_neighbor(user: User, db: State, id: Text) -> Page {
  viewer = access.viewer(db, user)
  households.check_exists(db, id)
  shared = entries_by_neighbor(db, viewer).get(id) else []
  Page {
    neighbor: db.household(id),
    tally: tally_with(id, shared),
    entries: shared
      .sorted_by(entry => entry.date)
      .reversed()
      .map(entry => entries.shown(db, viewer, entry)),
  }
}
