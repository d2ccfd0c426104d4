// Who else is asking a host's neighbors for the same date. This is only for the host's information,
// so neither the plan nor a request reads it.
import time { Date }
import unicode
import server/backend { Now, User }
import ../share/values { Hands }
import ./access
import ./calendar
import ./harvests
import ./hosts_day
import ./hosts_day { PlaceRow, hosts_places, is_hosted }
import ./rows { Harvest }
import ./state { State }

// `asked` has the hands that this host is waiting for at all of its fields, by household.
pub data OtherHost { key id: Text, name: Text, asked: Map<Text, Int> }

// The other hosts that are waiting for an answer on this harvest's date, in the order of their
// names. Only its host is told of them, and only while the crew can change.
export query other_hosts(user: User, db: State, now: Now, id: Text) -> List<OtherHost> {
  claim if open_harvest_of(db, user, now, id) is some(own) {
    succeeds
      and are_other_hosts(result, db, own)
      and result.sorted((a, b) => unicode.name_key(a.name) < unicode.name_key(b.name))
  } else {
    fails or result.is_empty()
  }

  viewer = access.viewer(db, user)
  harvest = access.harvest(db, viewer, id)
  if not access.is_host(viewer, harvest) or not harvests.stage(harvest, now).crew_can_change() {
    return []
  }

  waiting = all_but_host(db, harvest).filter(it => it.asked.size > 0)
  waiting.sorted_by(it => unicode.name_key(it.name))
}

// This and `seen_request` are `pub` only for the proofs in request_privacy.stet.
pub fn all_but_host(db: State, harvest: Harvest) -> List<OtherHost> {
  claim are_other_hosts(result, db, harvest)

  others = db.households.all().keys().filter(id => id != harvest.host_id)
  others.map(id => other_host(db, id, harvest.date))
}

fn other_host(db: State, id: Text, date: Date) -> OtherHost {
  claim result.id == id and is_true_host(result, db, date)

  rows = hosts_day.places_on(db, id, date)
  requests = rows.filter_map(seen_request)
  prove every household_id: Text {
    total_for(requests, household_id) == hands_asked(db, id, date, household_id)
  } by {
    requests_are_enough(rows, household_id)
  }

  prove every it in requests { is_really_asked(db, id, date, it.0) }
  OtherHost { id, name: db.household(id).name, asked: add_up(requests) }
}

// This goes only by the number that the whole village sees. A request for more would give a debt
// away, and leaving out a household whose day has counted would give an entry away.
pub fn seen_request(row: PlaceRow) -> (Text, Hands)? {
  ((_, household_id), place) = row
  if place.answer is :asked { (household_id, place.hands) } else { none }
}

fn add_up(requests: [(Text, Hands)]) -> Map<Text, Int> {
  claim are_totals(result, requests)

  var totals = Map<Text, Int>()
  for done, request in requests {
    invariant are_totals(totals, requests[..done])

    totals.get_or_insert(request.0, 0) += request.1
  }

  totals
}

// ## What the claims mean

// The harvest, if it's the user's household's and its crew can still change.
spec fn open_harvest_of(db: State, user: User, now: Moment, id: Text) -> Harvest? {
  harvest = try db.harvests.row(id)
  is_open = not harvest.is_called_off and calendar.today(now) <= harvest.date
  if is_open and db.residents.row(user.id)?.household_id == harvest.host_id {
    harvest
  } else {
    none
  }
}

spec fn are_other_hosts(hosts: [OtherHost], db: State, own: Harvest) -> Bool {
  are_true = every it in hosts { it.id != own.host_id and is_true_host(it, db, own.date) }
  none_is_missing = every host_id: Text, id: Text {
    if db.households.row(host_id) is not none
        and host_id != own.host_id
        and hands_asked(db, host_id, own.date, id) > 0 {
      hosts.any(it => it.id == host_id)
    }
  }

  are_true and hosts.all_distinct(it => it.id) and none_is_missing
}

spec fn is_true_host(host: OtherHost, db: State, date: Date) -> Bool {
  has_true_totals = every id: Text {
    (host.asked.get(id) else 0) == hands_asked(db, host.id, date, id)
  }

  // Nobody is put off asking a household by a request that was never made, or that has ended.
  has_real_requests = every id, _ in host.asked { is_really_asked(db, host.id, date, id) }

  db.households.row(host.id)?.details.name == host.name and has_true_totals and has_real_requests
}

spec fn hands_asked(db: State, host_id: Text, date: Date, id: Text) -> Int {
  hosts_places(db, host_id, date).sum(row => asked_in(row, id))
}

spec fn asked_in(row: PlaceRow, id: Text) -> Int {
  if row.0.1 == id and row.1.answer is :asked { row.1.hands } else { 0 }
}

spec fn is_really_asked(db: State, host_id: Text, date: Date, id: Text) -> Bool {
  any key: (Text, Text) {
    key.1 == id and is_hosted(db, key.0, host_id, date) and db.places.row(key)?.answer == :asked
  }
}

spec fn are_totals(totals: Map<Text, Int>, requests: [(Text, Hands)]) -> Bool {
  every id: Text {
    (totals.get(id) else 0) == total_for(requests, id)
      and totals.has(id) == requests.any(it => it.0 == id)
  }
}

spec fn total_for(requests: [(Text, Hands)], id: Text) -> Int {
  requests.sum(it => if it.0 == id { Int(it.1) } else { 0 })
}

// The places that hold no request add nothing.
proof fn requests_are_enough(rows: [PlaceRow], id: Text) {
  claim total_for(rows.filter_map(seen_request), id) == rows.sum(row => asked_in(row, id))

  if rows.size > 0 { requests_are_enough(rows[..rows.size - 1], id) }
}
