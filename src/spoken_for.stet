// The hands that a host already has coming from each neighbor, across all of its harvests. They
// speak for that neighbor's oldest owed days, which therefore aren't called in again.
import time { Date }
import ./absences { why_busy }
import ./access { Viewer }
import ./entry { Entry }
import ./hosts_day { Row, covered_by }
import ./proofs/walks { Key }
import ./rules { crews_are_in_place }
import ./state { State }

// By household. A number may be more than that household owes.
pub type SpokenFor = Map<Text, Int>

pub fn count(db: State, host: Viewer, host_id: Text, today: Date, ids: [Text]) -> SpokenFor {
  proved require host.household_id == host_id
  claim every id in ids { is_true_count(result, db, host_id, today, id) }

  entries = access.own_entries(db, host).filter(it => it.host_id == host_id)
  season = season_of(db, entries, hosts_day.places_from(db, host_id, today))
  Map.of(ids, id => (id, season.hands_from(db, id)))
}

// `recorded` has the keys of the entries that have the host's number, which are either `finished`
// or `open`. `places` are those at the harvests whose day hasn't ended.
data Season { recorded: Set<Key>, finished: Set<Key>, open: List<Entry>, places: List<Row> }

fn season_of(db: State, entries: [Entry], take places: List<Row>) -> Season {
  recorded = entries.filter(it => it.host_word is not none)
  counted = entries.filter(it => it.counted_days() is not none)
  Season {
    recorded: Set.of(recorded.map(it => (it.harvest_id, it.helper_id))),
    finished: Set.of(counted.map(it => (it.harvest_id, it.helper_id))),
    open: entries.filter(
      it => it.counted_days() is none and not db.harvest(it.harvest_id).is_called_off
    ),
    places,
  }
}

fn Season.hands_from(self, db: State, id: Text) -> Int {
  own = @places.filter(row => row.0.1 == id)
  requests = own.filter(row => row.1.awaited() > 0 and not @finished.has(row.0))
  came = @open.sum(it => if it.helper_id == id { it.host_word?.hands else 0 } else { 0 })
  came + own.sum(row => if @recorded.has(row.0) {
    0
  } else {
    row.1.promised() + places_covered(db, requests, row)
  })
}

// `requests` are the household's own, and those for the same date share its free hands.
fn places_covered(db: State, requests: [Row], row: Row) -> Int {
  ((harvest_id, id), place) = row
  if place.awaited() == 0 or why_busy(db, id, place.date) is not none { return 0 }
  earlier = requests.sum(it => if it.1.date == place.date and it.0.0 < harvest_id {
    it.1.awaited()
  } else {
    0
  })

  min(place.awaited(), max(0, db.free_hands(id, place.date) - earlier))
}

// ## What the claims mean

pub spec fn is_true_count(
  counts: SpokenFor,
  db: State,
  host_id: Text,
  today: Date,
  id: Text,
) -> Bool {
  counts.get(id) is some(hands)
    and hands >= 0
    and if crews_are_in_place(db) { hands == hands_spoken(db, host_id, today, id) }
}

spec fn hands_spoken(db: State, host_id: Text, today: Date, id: Text) -> Int {
  access.saved_entries(db).sum(it => recorded_hands(db, host_id, id, it))
    + hosts_day.places_ahead(db, host_id, today).sum(row => coming_hands(db, id, row))
}

// The host's number speaks with no time limit, until the day has counted.
spec fn recorded_hands(db: State, host_id: Text, id: Text, it: Entry) -> Int {
  if (it.host_id, it.helper_id) == (host_id, id)
      and db.harvests.row(it.harvest_id)?.is_called_off == false
      and it.host_word is some(word)
      and it.helper_word?.hands != word.hands {
    word.hands
  } else {
    0
  }
}

// A promise and a request speak until the host's number takes their place.
spec fn coming_hands(db: State, id: Text, row: Row) -> Int {
  if row.0.1 != id or is_recorded(db, row.0) { return 0 }
  row.1.promised() + covered_by(db, id, row)
}

spec fn is_recorded(db: State, key: Key) -> Bool {
  any it in access.saved_entries(db) {
    (it.harvest_id, it.helper_id) == key
      and db.harvests.row(key.0)?.host_id == it.host_id
      and it.host_word is not none
  }
}
