// A host's requests at all of its harvests on one date, which share each household's free hands.
part proofs/hosts_day

import time { Date }
import ./absences
import ./access
import ./access { Viewer }
import ./proofs/walks
import ./proofs/walks { Key }
import ./rows { Harvest, Place }
import ./rules { crews_are_in_place }
import ./state { State }

// A place, under its harvest's id and its household's.
pub type PlaceRow = (Key, Place)

// `finished` has the keys of the host's entries that have counted. No more of those households'
// hands could be recorded there, so their requests aren't among the `requests`.
pub data HostsDay { finished: Set<Key>, requests: List<PlaceRow> }

pub fn of(db: State, host: Viewer, harvest: Harvest) -> HostsDay {
  proved require host.household_id == harvest.host_id
  claim is_true_day(result, db, harvest)

  finished = finished_helpers(db, host, harvest.host_id)
  requests = requests_among(places_on(db, harvest.host_id, harvest.date), finished)
  HostsDay { finished, requests }
}

pub fn requests_among(rows: [PlaceRow], finished: Set<Key>) -> List<PlaceRow> {
  rows.filter(row => row.1.awaited() > 0 and not finished.has(row.0))
}

fn finished_helpers(db: State, host: Viewer, host_id: Text) -> Set<Key> {
  proved require host.household_id == host_id
  claim are_finished(db, host_id, result)

  own = access.own_entries(db, host)
  counted = own.filter(it => it.host_id == host_id and it.counted_days() is not none)
  prove every it in counted { access.saved_entries(db).has(it) }
  prove every it in access.saved_entries(db) {
    if it.host_id == host_id and it.counted_days() is not none { counted.has(it) }
  }

  Set.of(counted.map(it => (it.harvest_id, it.helper_id)))
}

pub fn places_on(db: State, host_id: Text, date: Date) -> List<PlaceRow> {
  claim identical(result, hosts_places(db, host_id, date))

  rows = places_at(db, db.harvests.all_with_key(it => it.hosting, (host_id, date)).keys())
  proof walks.is_table_filtered(
    rows,
    db.places.entries(),
    row => is_hosted(db, row.0.0, host_id, date),
  )
  rows
}

pub fn places_from(db: State, host_id: Text, first: Date) -> List<PlaceRow> {
  claim identical(result, places_ahead(db, host_id, first))

  rows = places_at(db, harvests_from(db, host_id, first))
  proof walks.is_table_filtered(
    rows,
    db.places.entries(),
    row => is_ahead(db, row.0.0, host_id, first),
  )
  rows
}

fn harvests_from(db: State, host_id: Text, first: Date) -> List<Text> {
  claim result.strictly_sorted((a, b) => a < b)
  claim every id: Text { result.has(id) == is_ahead(db, id, host_id, first) }

  hosted = db.harvests.all_by(it => it.hosting).under(host_id).keys()
  prove every id: Text { hosted.has(id) or not is_ahead(db, id, host_id, first) }
  coming = hosted.filter(
    id => db.harvests.get(id) is some(it)
      and it.host_id == host_id
      and it.date >= first
      and not it.is_called_off
  )
  prove every id: Text { coming.has(id) == is_ahead(db, id, host_id, first) }
  Set.of(coming).keys().sorted()
}

fn places_at(db: State, ids: [Text]) -> List<PlaceRow> {
  proved require ids.strictly_sorted((a, b) => a < b)
  claim result.strictly_sorted((a, b) => a.0 < b.0)
  claim every row in result { ids.has(row.0.0) and db.places.row(row.0) == row.1 }
  claim every row in db.places.entries() {
    if ids.has(row.0.0) { result.has(row) }
  }

  var rows = List<PlaceRow>()
  for done, id in ids {
    invariant rows.strictly_sorted((a, b) => a.0 < b.0)
    invariant every row in rows { ids[..done].has(row.0.0) and db.places.row(row.0) == row.1 }
    invariant every row in db.places.entries() {
      if ids[..done].has(row.0.0) { rows.has(row) }
    }

    rows.append(db.places.all().under(id).to_list())
  }

  rows
}

// The household's free hands that the host hasn't asked for yet.
pub fn HostsDay.hands_left(self, id: Text, free_hands: Int) -> Int {
  claim result == max(0, free_hands - asked_of(@requests, id))

  max(0, free_hands - @requests.sum(row => if row.0.1 == id { row.1.awaited() } else { 0 }))
}

// A waiting request covers only the places that its household could still fill, once the harvests
// that were posted earlier have had first call. Ids sort in the order that they were made.
// `same_day` has the host's requests on that date, and may leave out those to other households.
pub fn places_covered(
  db: State,
  finished: Set<Key>,
  same_day: [PlaceRow],
  harvest_id: Text,
  place: Place,
) -> Int {
  spec id = place.household_id
  claim result >= 0
  claim if finished.has((harvest_id, id)) == has_counted(db, harvest_id, id)
      and asked_before(same_day, harvest_id, id) == asked_earlier(db, harvest_id, id) {
    result == min(requested(place), might_come(db, harvest_id, place))
  }

  Place { household_id, date, .. } = place
  if place.awaited() == 0
      or finished.has((harvest_id, household_id))
      or absences.why_busy(db, household_id, date) is not none {
    return 0
  }

  earlier = same_day.sum(row => if row.0.1 == household_id and row.0.0 < harvest_id {
    row.1.awaited()
  } else {
    0
  })

  min(place.awaited(), max(0, db.free_hands(household_id, date) - earlier))
}

// However they're spread over its harvests, a host's requests to a household for one date never
// cover more than that household's free hands. Each plan is claimed to count a request like this.
pub proof fn requests_fit_free_hands(db: State, host_id: Text, date: Date, id: Text) {
  require crews_are_in_place(db)
  claim hosts_places(db, host_id, date).sum(row => covered_by(db, id, row))
    <= max(0, db.unpromised_hands(id, date))

  all_are_within_shares(db, host_id, date, id)
  (requests, free) = (hosts_requests(db, host_id, date), db.unpromised_hands(id, date))
  shares_add_up(requests, requests.size, id, free)
}

// ## What the claims mean

pub spec fn is_true_day(day: HostsDay, db: State, harvest: Harvest) -> Bool {
  are_finished(db, harvest.host_id, day.finished)
    and identical(day.requests, hosts_requests(db, harvest.host_id, harvest.date))
}

pub spec fn are_finished(db: State, host_id: Text, finished: Set<Key>) -> Bool {
  every key: Key {
    if db.harvests.row(key.0)?.host_id == host_id {
      finished.has(key) == has_counted(db, key.0, key.1)
    }
  }
}

// The requests that are waiting at a host's harvests on one date, and could still be recorded.
pub spec fn hosts_requests(db: State, host_id: Text, date: Date) -> [PlaceRow] {
  hosts_places(db, host_id, date).filter(row => is_waiting(db, row))
}

pub spec fn is_waiting(db: State, row: PlaceRow) -> Bool {
  requested(row.1) > 0 and not has_counted(db, row.0.0, row.0.1)
}

pub spec fn hosts_places(db: State, host_id: Text, date: Date) -> [PlaceRow] {
  db.places.entries().filter(row => is_hosted(db, row.0.0, host_id, date))
}

pub spec fn is_hosted(db: State, harvest_id: Text, host_id: Text, date: Date) -> Bool {
  db.harvests.row(harvest_id) is some(harvest)
    and (harvest.host_id, harvest.date) == (host_id, date)
    and not harvest.is_called_off
}

// The places at the host's harvests that are on `first` or later, and aren't called off.
pub spec fn places_ahead(db: State, host_id: Text, first: Date) -> [PlaceRow] {
  db.places.entries().filter(row => is_ahead(db, row.0.0, host_id, first))
}

pub spec fn is_ahead(db: State, harvest_id: Text, host_id: Text, first: Date) -> Bool {
  db.harvests.row(harvest_id) is some(harvest)
    and harvest.host_id == host_id
    and harvest.date >= first
    and not harvest.is_called_off
}

// Whether the household's entry at this harvest has counted, and so is final.
pub spec fn has_counted(db: State, harvest_id: Text, id: Text) -> Bool {
  any it in access.saved_entries(db) {
    (it.harvest_id, it.helper_id) == (harvest_id, id)
      and db.harvests.row(harvest_id)?.host_id == it.host_id
      and it.counted_days() is not none
  }
}

// A move asks again for a promise and a request for more together.
pub spec fn requested(place: Place) -> Int {
  more = if place.more is :asked(hands) { hands } else { 0 }
  match place.answer {
    :asked => place.hands + more
    :promised => more
    :declined | :released | :taken_back => 0
  }
}

pub spec fn asked_of(requests: [PlaceRow], id: Text) -> Int {
  requests.sum(row => if row.0.1 == id { requested(row.1) } else { 0 })
}

// The household's free hands that none of the host's requests that date asks for.
pub spec fn hands_left(db: State, harvest_id: Text, id: Text) -> Int {
  harvest = db.harvests.row(harvest_id) else return 0
  asked = asked_of(hosts_requests(db, harvest.host_id, harvest.date), id)
  max(0, db.unpromised_hands(id, harvest.date) - asked)
}

// A harvest that was posted earlier has a lower id.
pub spec fn asked_before(requests: [PlaceRow], harvest_id: Text, id: Text) -> Int {
  requests.sum(row => if row.0.1 == id and row.0.0 < harvest_id { requested(row.1) } else { 0 })
}

// The places that a request to this household covers.
pub spec fn covered_by(db: State, id: Text, row: PlaceRow) -> Int {
  if row.0.1 == id { min(requested(row.1), might_come(db, row.0.0, row.1)) } else { 0 }
}

// The hands that a household could send, if it has yet to answer its request.
pub spec fn might_come(db: State, harvest_id: Text, place: Place) -> Int {
  Place { household_id, date, .. } = place
  is_waiting = place.answer is :asked or (place.answer is :promised and place.more is :asked(_))
  if is_waiting
      and not absences.is_busy(db, household_id, date)
      and not has_counted(db, harvest_id, household_id) {
    max(0, db.unpromised_hands(household_id, date) - asked_earlier(db, harvest_id, household_id))
  } else {
    0
  }
}

pub spec fn asked_earlier(db: State, harvest_id: Text, id: Text) -> Int {
  harvest = db.harvests.row(harvest_id) else return 0
  asked_before(hosts_requests(db, harvest.host_id, harvest.date), harvest_id, id)
}
