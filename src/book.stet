// A household's ayni book. Nothing here is saved: it's worked out from the entries that count.
part proofs/book

import fields
import time { Date }
import server/backend { User }
import ../share/values { HouseholdDetails }
import ./access { Viewer }
import ./ayni
import ./ayni { Tally }
import ./entries
import ./entries { ShownEntry }
import ./entry { Entry }
import ./households
import ./state { State }

// The viewer's count with each household that it has an entry with, by that household's id.
pub fn tallies(db: State, viewer: Viewer) -> Map<Text, Tally> {
  claim if viewer.household_id is some(own_id) {
    every id: Text {
      if id != own_id { is_true_tally(result.get(id) else Tally {}, db, own_id, id) }
    }
  }

  found = tally_each(by_neighbor(viewer, access.own_entries(db, viewer)))

  prove every id: Text {
    if viewer.household_id is some(own_id) and id != own_id {
      is_true_tally(found.get(id) else Tally {}, db, own_id, id)
    }
  } by {
    shared_entries_are_enough(found.get(id) else Tally {}, db, viewer, id)
  }

  found
}

fn tally_each(groups: Map<Text, List<Entry>>) -> Map<Text, Tally> {
  claim every id: Text {
    is_tally_of(result.get(id) else Tally {}, id, groups.get(id) else [])
  }

  var found = Map<Text, Tally>()
  for id, shared in groups {
    invariant every other: Text {
      if groups.get(other) is some(group) and not _rest.has(other) {
        found.get(other) is some(tally) and is_tally_of(tally, other, group)
      } else {
        not found.has(other)
      }
    }

    found[id] = tally_with(id, shared)
  }

  found
}

// Every day that has counted between the two households is in it once, on the side that worked it.
pub spec fn is_true_tally(tally: Tally, db: State, own_id: Text, neighbor_id: Text) -> Bool {
  tally.is_settled() and every day: Date {
    tally.our_days().count_of(day)
        == days_worked(access.saved_entries(db), own_id, neighbor_id, day)
      and tally.their_days().count_of(day)
        == days_worked(access.saved_entries(db), neighbor_id, own_id, day)
  }
}

spec fn days_worked(all: [Entry], helper_id: Text, host_id: Text, day: Date) -> Int {
  all.sum(it => if it.helper_id == helper_id and it.host_id == host_id {
    agreed_on(it, day)
  } else {
    0
  })
}

spec fn agreed_on(entry: Entry, day: Date) -> Int {
  if entry.date == day
      and entry.host_word is some(word)
      and entry.helper_word?.hands == word.hands {
    word.hands
  } else {
    0
  }
}

fn by_neighbor(viewer: Viewer, own: [Entry]) -> Map<Text, List<Entry>> {
  claim every id: Text {
    (result.get(id) else []) == own.filter(it => neighbor_in(viewer, it) == id)
  }

  var groups = Map<Text, List<Entry>>()
  for done, entry in own {
    invariant every id: Text {
      (groups.get(id) else []) == own[..done].filter(it => neighbor_in(viewer, it) == id)
    }

    groups.get_or_insert(neighbor_in(viewer, entry), []).push(entry)
  }

  groups
}

fn neighbor_in(viewer: Viewer, entry: Entry) -> Text {
  if viewer.household_id == entry.host_id { entry.helper_id } else { entry.host_id }
}

fn tally_with(neighbor_id: Str, shared: [Entry]) -> Tally {
  claim is_tally_of(result, neighbor_id, shared)

  ayni.tally(
    we_worked: counted_days(shared.filter(entry => entry.host_id == neighbor_id)),
    they_worked: counted_days(shared.filter(entry => entry.helper_id == neighbor_id)),
  )
}

fn counted_days(worked: [Entry]) -> List<Date> {
  // Nobody is put in debt by one side's word alone.
  claim every day in result {
    any entry in worked {
      entry.date == day
        and entry.host_word is some(word)
        and word.hands > 0
        and entry.helper_word?.hands == word.hands
    }
  }

  // No day that has counted is dropped or doubled.
  claim every day: Date { result.count_of(day) == worked.sum(it => agreed_on(it, day)) }

  worked.flat_map(entry => List.filled(entry.counted_days() else 0, entry.date))
}

// `since` is the date of the oldest day that either still owes.
pub data Balance { key id: Text, name: Text, they_owe: Int, we_owe: Int, repaid: Int, since: Date? }

pub Balance is fields.Fields

// Every other household, starting with the oldest debt.
pub fn balances(db: State, viewer: Viewer) -> List<Balance> {
  counts = tallies(db, viewer)
  ids = db.households.all_by(it => it.name).keys().filter(id => viewer.household_id != id)
  rows = ids.map(id => balance(id, db.household(id).name, counts.get(id) else Tally {}))
  rows.sorted_by(row => row.since?.day_number() else Int.max_value())
}

fn balance(id: Str, name: Str, tally: Tally) -> Balance {
  Balance {
    id,
    name,
    they_owe: tally.they_owe.size,
    we_owe: tally.we_owe.size,
    repaid: tally.repaid.size,
    since: (tally.they_owe + tally.we_owe).first(),
  }
}

export query neighbors(user: User, db: State) -> List<Balance> {
  _ = access.own_household(db, user)
  balances(db, access.viewer(db, user))
}

// The newest entry comes first.
pub data Page { neighbor: HouseholdDetails, tally: Tally, entries: List<ShownEntry> }

export query with_neighbor(user: User, db: State, id: Text) -> Page {
  claim if succeeds and db.household_of(user.id) is some(own_id) and id != own_id {
    is_true_tally(result.tally, db, own_id, id)
  }

  viewer = access.viewer(db, user)
  households.check_exists(db, id)
  shared = by_neighbor(viewer, access.own_entries(db, viewer)).get(id) else []
  tally = tally_with(id, shared)
  proof shared_entries_are_enough(tally, db, viewer, id)
  Page {
    neighbor: db.household(id),
    tally,
    entries: shared
      .sorted_by(entry => entry.date)
      .reversed()
      .map(entry => entries.shown(db, viewer, entry)),
  }
}
