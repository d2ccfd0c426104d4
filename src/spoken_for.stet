// The hands that a host already has coming from each neighbor, across all of its harvests. They
// speak for that neighbor's oldest owed days, which therefore aren't called in again.
part proofs/spoken_for

import time { Date }
import ./absences
import ./absences { why_busy }
import ./access { Viewer }
import ./entry { Entry }
import ./hosts_day { PlaceRow, covered_by }
import ./proofs/walks { Key }
import ./rules { crews_are_in_place }
import ./state { State }

// By household. A number may be more than that household owes.
pub type SpokenFor = Map<Text, Int>

pub fn count(db: State, host: Viewer, host_id: Text, today: Date, ids: [Text]) -> SpokenFor {
  proved require host.household_id == host_id
  claim every id in ids { is_true_count(result, db, host_id, today, id) }

  roll = roll_of(db, host, host_id, access.own_entries(db, host))
  count_each(db, host_id, today, roll, hosts_day.places_from(db, host_id, today), ids)
}

// The host's entries. `recorded` has the keys of those that have its number, `finished` of those
// that have counted, and `open` has the rest, unless their harvest is called off.
data Roll { recorded: Set<Key>, finished: Set<Key>, open: List<Entry> }

fn roll_of(db: State, host: Viewer, host_id: Text, own: [Entry]) -> Roll {
  proved require host.household_id == host_id
  proved require own == access.saved_entries(db).filter(it => access.is_party(host, it))
  claim is_true_roll(result, db, host_id)

  recorded = own.filter(it => it.host_id == host_id and it.host_word is not none)
  counted = own.filter(it => it.host_id == host_id and it.counted_days() is not none)
  prove every it in recorded { access.saved_entries(db).has(it) }
  prove every it in counted { access.saved_entries(db).has(it) }
  prove every it in access.saved_entries(db) {
    if it.host_id == host_id and it.host_word is not none { recorded.has(it) }
  }

  prove every it in access.saved_entries(db) {
    if it.host_id == host_id and it.counted_days() is not none { counted.has(it) }
  }

  open = own.filter(it => is_open(db, host_id, it))
  prove every id: Text {
    open.sum(it => number_for(id, it))
      == access.saved_entries(db).sum(it => recorded_hands(db, host_id, id, it))
  } by {
    open_entries_are_enough(db, access.saved_entries(db), host, host_id, id)
  }

  Roll {
    recorded: Set.of(recorded.map(it => (it.harvest_id, it.helper_id))),
    finished: Set.of(counted.map(it => (it.harvest_id, it.helper_id))),
    open,
  }
}

fn is_open(db: State, host_id: Text, entry: Entry) -> Bool {
  entry.host_id == host_id
    and entry.counted_days() is none
    and db.harvests.get(entry.harvest_id)?.is_called_off == false
}

fn number_for(id: Text, entry: Entry) -> Int {
  if entry.helper_id == id { entry.host_word?.hands else 0 } else { 0 }
}

// `places` are those at the host's harvests whose day hasn't ended.
fn count_each(
  db: State,
  host_id: Text,
  today: Date,
  roll: Roll,
  places: [PlaceRow],
  ids: [Text],
) -> SpokenFor {
  proved require is_true_roll(roll, db, host_id),
    identical(places, hosts_day.places_ahead(db, host_id, today))
  claim every id in ids { is_true_count(result, db, host_id, today, id) }

  by_household = places.group_by(row => row.0.1)
  Map.of(ids, id => (id, hands_from(db, host_id, today, roll, id, by_household.get(id) else [])))
}

fn hands_from(db: State, host_id: Text, today: Date, roll: Roll, id: Text, own: [PlaceRow]) -> Int {
  proved require is_true_roll(roll, db, host_id)
  proved require identical(
    own,
    hosts_day.places_ahead(db, host_id, today).filter(row => row.0.1 == id),
  )
  claim result >= 0
  claim if crews_are_in_place(db) { result == hands_spoken(db, host_id, today, id) }

  requests = own.filter(row => row.1.awaited() > 0 and not roll.finished.has(row.0))
  proof own_places_are_enough(db, host_id, today, roll, id, own, requests)
  roll.open.sum(it => number_for(id, it)) + own.sum(row => roll.still_to_come(db, requests, row))
}

fn Roll.still_to_come(self, db: State, requests: [PlaceRow], row: PlaceRow) -> Int {
  claim result == to_come(self, db, requests, row)

  if @recorded.has(row.0) { 0 } else { row.1.promised() + places_covered(db, requests, row) }
}

// `requests` are the household's own, and those for the same date share its free hands.
fn places_covered(db: State, requests: [PlaceRow], row: PlaceRow) -> Int {
  claim result == covered_among(db, requests, row)

  ((harvest_id, id), place) = row
  if place.awaited() == 0 or why_busy(db, id, place.date) is not none { return 0 }
  earlier = requests.sum(it => if it.1.date == place.date and it.0.0 < harvest_id {
    it.1.awaited()
  } else {
    0
  })

  min(place.awaited(), max(0, db.free_hands(id, place.date) - earlier))
}

// ## What the claims mean

pub spec fn is_true_count(
  counts: SpokenFor,
  db: State,
  host_id: Text,
  today: Date,
  id: Text,
) -> Bool {
  counts.get(id) is some(hands)
    and hands >= 0
    and if crews_are_in_place(db) { hands == hands_spoken(db, host_id, today, id) }
}

spec fn hands_spoken(db: State, host_id: Text, today: Date, id: Text) -> Int {
  access.saved_entries(db).sum(it => recorded_hands(db, host_id, id, it))
    + hosts_day.places_ahead(db, host_id, today).sum(row => coming_hands(db, id, row))
}

// The host's number speaks with no time limit, until the day has counted.
spec fn recorded_hands(db: State, host_id: Text, id: Text, it: Entry) -> Int {
  if (it.host_id, it.helper_id) == (host_id, id)
      and db.harvests.row(it.harvest_id)?.is_called_off == false
      and it.host_word is some(word)
      and it.helper_word?.hands != word.hands {
    word.hands
  } else {
    0
  }
}

// A promise and a request speak until the host's number takes their place.
spec fn coming_hands(db: State, id: Text, row: PlaceRow) -> Int {
  if row.0.1 != id or is_recorded(db, row.0) { return 0 }
  row.1.promised() + covered_by(db, id, row)
}

spec fn is_recorded(db: State, key: Key) -> Bool {
  any it in access.saved_entries(db) {
    (it.harvest_id, it.helper_id) == key
      and db.harvests.row(key.0)?.host_id == it.host_id
      and it.host_word is not none
  }
}
