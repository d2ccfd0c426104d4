// The hands that a host already has coming from each neighbor, across all of its harvests. They
// speak for that neighbor's oldest owed days, which therefore aren't called in again.
part proofs/spoken_for

import time { Date }
import ./access { Viewer }
import ./entry { Entry }
import ./hosts_day { PlaceRow, covered_by }
import ./proofs/walks { Key }
import ./rules { crews_are_in_place }
import ./state { State }

// By household. A number may be more than that household owes.
pub type SpokenFor = Map<Text, Int>

// `finished` has the keys of the host's entries that have counted, as its HostsDay does.
pub fn count(
  db: State,
  host: Viewer,
  host_id: Text,
  today: Date,
  finished: Set<Key>,
  ids: [Text],
) -> SpokenFor {
  proved require host.household_id == host_id, hosts_day.are_finished(db, host_id, finished)
  claim every id in ids { is_true_count(result, db, host_id, today, id) }

  roll = roll_of(db, host, host_id, access.own_entries(db, host), finished)
  count_each(db, host_id, today, roll, hosts_day.places_from(db, host_id, today), ids)
}

// The host's entries. `recorded` has the keys of those that have its number, `finished` of those
// that have counted, and `open` has the rest, unless their harvest is called off.
data Roll { recorded: Set<Key>, finished: Set<Key>, open: List<Entry> }

fn roll_of(db: State, host: Viewer, host_id: Text, own: [Entry], finished: Set<Key>) -> Roll {
  proved require host.household_id == host_id, hosts_day.are_finished(db, host_id, finished)
  proved require own == access.saved_entries(db).filter(it => access.is_party(host, it))
  claim is_true_roll(result, db, host_id)

  recorded = own.filter(it => it.host_id == host_id and it.host_word is not none)
  prove every it in recorded { access.saved_entries(db).has(it) }
  prove every it in access.saved_entries(db) {
    if it.host_id == host_id and it.host_word is not none { recorded.has(it) }
  }

  open = own.filter(it => is_open(db, host_id, it))
  prove every id: Text {
    open.sum(it => number_for(id, it))
      == access.saved_entries(db).sum(it => recorded_hands(db, host_id, id, it))
  } by {
    open_entries_are_enough(db, access.saved_entries(db), host, host_id, id)
  }

  Roll { recorded: Set.of(recorded.map(it => (it.harvest_id, it.helper_id))), finished, open }
}

fn is_open(db: State, host_id: Text, entry: Entry) -> Bool {
  entry.host_id == host_id
    and entry.counted_days() is none
    and db.harvests.get(entry.harvest_id)?.is_called_off == false
}

fn number_for(id: Text, entry: Entry) -> Int {
  if entry.helper_id == id { entry.host_word?.hands else 0 } else { 0 }
}

// `places` are those at the host's harvests whose day hasn't ended.
fn count_each(
  db: State,
  host_id: Text,
  today: Date,
  roll: Roll,
  places: [PlaceRow],
  ids: [Text],
) -> SpokenFor {
  proved require is_true_roll(roll, db, host_id),
    identical(places, hosts_day.places_ahead(db, host_id, today))
  claim every id in ids { is_true_count(result, db, host_id, today, id) }

  by_household = places.group_by(row => row.0.1)
  Map.of(ids, id => (id, hands_from(db, host_id, today, roll, id, by_household.get(id) else [])))
}

fn hands_from(db: State, host_id: Text, today: Date, roll: Roll, id: Text, own: [PlaceRow]) -> Int {
  proved require is_true_roll(roll, db, host_id)
  proved require identical(
    own,
    hosts_day.places_ahead(db, host_id, today).filter(row => row.0.1 == id),
  )
  claim result >= 0
  claim if crews_are_in_place(db) { result == hands_spoken(db, host_id, today, id) }

  by_date = hosts_day.requests_among(own, roll.finished).group_by(row => row.1.date)
  proof own_places_are_enough(db, host_id, today, roll, id, own, by_date)
  coming = own.map(row => roll.still_to_come(db, by_date, row))
  prove if crews_are_in_place(db) { coming == own.map(row => coming_hands(db, id, row)) }
  roll.open.sum(it => number_for(id, it)) + coming.sum()
}

// `by_date` has the host's requests to that household.
fn Roll.still_to_come(self, db: State, by_date: Map<Date, List<PlaceRow>>, row: PlaceRow) -> Int {
  proved require if crews_are_in_place(db) { is_enough_for(row, db, self, by_date) }
  claim result >= 0
  claim if crews_are_in_place(db) { result == coming_hands(db, row.0.1, row) }

  (key, place) = row
  if @recorded.has(key) { return 0 }
  same_day = by_date.get(place.date) else []
  place.promised() + hosts_day.places_covered(db, @finished, same_day, key.0, place)
}

// ## What the claims mean

pub spec fn is_true_count(
  counts: SpokenFor,
  db: State,
  host_id: Text,
  today: Date,
  id: Text,
) -> Bool {
  counts.get(id) is some(hands)
    and hands >= 0
    and if crews_are_in_place(db) { hands == hands_spoken(db, host_id, today, id) }
}

spec fn hands_spoken(db: State, host_id: Text, today: Date, id: Text) -> Int {
  access.saved_entries(db).sum(it => recorded_hands(db, host_id, id, it))
    + hosts_day.places_ahead(db, host_id, today).sum(row => coming_hands(db, id, row))
}

// The host's number speaks with no time limit, until the day has counted.
spec fn recorded_hands(db: State, host_id: Text, id: Text, it: Entry) -> Int {
  if (it.host_id, it.helper_id) == (host_id, id)
      and db.harvests.row(it.harvest_id)?.is_called_off == false
      and it.host_word is some(word)
      and it.helper_word?.hands != word.hands {
    word.hands
  } else {
    0
  }
}

// A promise and a request speak until the host's number takes their place.
spec fn coming_hands(db: State, id: Text, row: PlaceRow) -> Int {
  if row.0.1 != id or is_recorded(db, row.0) { return 0 }
  row.1.promised() + covered_by(db, id, row)
}

spec fn is_recorded(db: State, key: Key) -> Bool {
  any it in access.saved_entries(db) {
    (it.harvest_id, it.helper_id) == key
      and db.harvests.row(key.0)?.host_id == it.host_id
      and it.host_word is not none
  }
}
