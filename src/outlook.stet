// All that a host's plan for one harvest is worked out from.
import time { Date }
import ./access { Viewer }
import ./ayni { Tally }
import ./book
import ./hosts_day
import ./hosts_day { HostsDay, PlaceRow }
import ./proofs/walks
import ./proofs/walks { Key }
import ./rows { Place }
import ./spoken_for
import ./spoken_for { SpokenFor }
import ./state { State }

// `others` are all the households but the host, in the order of their names. `rows` are the
// harvest's places, which `places` has by key. `tallies` and `spoken` are by household.
pub data Outlook {
  harvest_id: Text,
  date: Date,
  today: Date,
  others: List<Text>,
  rows: List<PlaceRow>,
  places: Map<Key, Place>,
  tallies: Map<Text, Tally>,
  spoken: SpokenFor,
  day: HostsDay,
}

// The plan proves `is_true` of this where it calls it. As a claim here, that would swamp the proofs
// about two States.
pub fn Outlook.new(db: State, host: Viewer, harvest_id: Text, today: Date) -> Outlook {
  proved require db.harvests.row(harvest_id) is some(it) and host.household_id == it.host_id

  harvest = db.harvest(harvest_id)
  rows = rows_at(db, harvest_id)
  (day, ids) = (hosts_day.of(db, host, harvest), db.households.all().keys())
  spoken = spoken_for.count(db, host, harvest.host_id, today, day.finished, ids)
  places = by_key(rows)
  (others, tallies) = (all_but(db, harvest.host_id), book.tallies(db, host))
  Outlook { harvest_id, date: harvest.date, today, others, rows, places, tallies, spoken, day }
}

fn rows_at(db: State, harvest_id: Text) -> List<PlaceRow> {
  claim identical(result, db.places.entries().filter(row => row.0.0 == harvest_id))

  rows = db.places.all().under(harvest_id).to_list()
  proof walks.is_table_filtered(rows, db.places.entries(), row => row.0.0 == harvest_id)
  rows
}

// These two are functions so that the proofs about two States know that they give the same in both.
fn by_key(rows: [PlaceRow]) -> Map<Key, Place> { Map.of(rows, row => row) }

fn all_but(db: State, host_id: Text) -> List<Text> {
  claim every id: Text {
    result.has(id) == (db.households.row(id) is not none and id != host_id)
  }

  db.households.all_by(it => it.name).keys().filter(id => id != host_id)
}

pub fn Outlook.place_of(self, id: Text) -> read Place? { @places.get((@harvest_id, id)) }

// Whether the household's day here has counted.
pub fn Outlook.is_finished(self, id: Text) -> Bool { @day.finished.has((@harvest_id, id)) }

// The household's free hands that the host hasn't asked for yet, here or at its other fields.
pub fn Outlook.hands_left(self, db: State, id: Text) -> Int {
  @day.hands_left(id, db.free_hands(id, @date))
}

pub fn Outlook.covered(self, db: State, place: Place) -> Int {
  hosts_day.places_covered(db, @day.finished, @day.requests, @harvest_id, place)
}

// ## What the claims mean

// Each field says what the saved rows do.
pub spec fn Outlook.is_true(self, db: State) -> Bool {
  harvest = db.harvests.row(@harvest_id) else return false
  has_others = every id: Text {
    @others.has(id) == (db.households.row(id) is not none and id != harvest.host_id)
  }

  has_places = every id: Text {
    @places.get((@harvest_id, id)) == db.places.row((@harvest_id, id))
  }

  has_tallies = every id: Text {
    id == harvest.host_id
      or book.is_true_tally(@tallies.get(id) else Tally {}, db, harvest.host_id, id)
  }

  has_counts = every id: Text {
    db.households.row(id) is none
      or spoken_for.is_true_count(@spoken, db, harvest.host_id, @today, id)
  }

  @date == harvest.date
    and identical(@rows, db.places.entries().filter(row => row.0.0 == @harvest_id))
    and hosts_day.is_true_day(@day, db, harvest)
    and has_others
    and has_places
    and has_tallies
    and has_counts
}
