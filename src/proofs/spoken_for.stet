// The steps from the entries and places that the count reads to all the saved ones.
part of spoken_for

spec fn is_true_roll(roll: Roll, db: State, host_id: Text) -> Bool {
  has_recorded = every key: Key {
    if db.harvests.row(key.0)?.host_id == host_id { roll.recorded.has(key) == is_recorded(db, key) }
  }

  has_open = every id: Text {
    roll.open.sum(it => number_for(id, it))
      == access.saved_entries(db).sum(it => recorded_hands(db, host_id, id, it))
  }

  has_recorded and has_open and hosts_day.are_finished(db, host_id, roll.finished)
}

proof fn open_entries_are_enough(db: State, all: [Entry], host: Viewer, host_id: Text, id: Text) {
  require host.household_id == host_id
  claim all
      .filter(it => access.is_party(host, it))
      .filter(it => is_open(db, host_id, it))
      .sum(it => number_for(id, it))
    == all.sum(it => recorded_hands(db, host_id, id, it))

  if all.size > 0 {
    open_entries_are_enough(db, all[..all.size - 1], host, host_id, id)
  }
}

spec fn to_come(roll: Roll, db: State, requests: [PlaceRow], row: PlaceRow) -> Int {
  if roll.recorded.has(row.0) { 0 } else { row.1.promised() + covered_among(db, requests, row) }
}

spec fn covered_among(db: State, requests: [PlaceRow], row: PlaceRow) -> Int {
  if row.1.awaited() == 0 or absences.is_busy(db, row.0.1, row.1.date) { return 0 }
  min(
    row.1.awaited(),
    max(0, db.unpromised_hands(row.0.1, row.1.date) - asked_first(requests, row.0.0, row.1.date)),
  )
}

spec fn asked_first(requests: [PlaceRow], harvest_id: Text, date: Date) -> Int {
  requests.sum(it => if it.1.date == date and it.0.0 < harvest_id { it.1.awaited() } else { 0 })
}

proof fn own_places_are_enough(
  db: State,
  host_id: Text,
  today: Date,
  roll: Roll,
  id: Text,
  own: [PlaceRow],
  requests: [PlaceRow],
) {
  require is_true_roll(roll, db, host_id)
  require identical(own, hosts_day.places_ahead(db, host_id, today).filter(row => row.0.1 == id))
  require identical(
    requests,
    own.filter(row => row.1.awaited() > 0 and not roll.finished.has(row.0)),
  )
  claim if crews_are_in_place(db) {
    own.sum(row => to_come(roll, db, requests, row))
      == hosts_day.places_ahead(db, host_id, today).sum(row => coming_hands(db, id, row))
  }

  if not crews_are_in_place(db) { return }
  prove every row in own {
    row.0.1 == id
      and db.places.row(row.0) == row.1
      and hosts_day.is_ahead(db, row.0.0, host_id, today)
  }

  prove every row in own {
    to_come(roll, db, requests, row) == coming_hands(db, id, row)
  } by {
    covers_the_same(db, host_id, today, roll.finished, requests, row)
  }

  sum_same(own, row => to_come(roll, db, requests, row), row => coming_hands(db, id, row))
  filter_sum(
    hosts_day.places_ahead(db, host_id, today),
    row => row.0.1 == id,
    row => coming_hands(db, id, row),
  )
}

spec fn requests_in(
  all: [PlaceRow],
  db: State,
  host_id: Text,
  today: Date,
  finished: Set<Key>,
  id: Text,
) -> [PlaceRow] {
  all
    .filter(row => hosts_day.is_ahead(db, row.0.0, host_id, today))
    .filter(row => row.0.1 == id)
    .filter(row => row.1.awaited() > 0 and not finished.has(row.0))
}

// The count and the plan agree on what a request covers.
proof fn covers_the_same(
  db: State,
  host_id: Text,
  today: Date,
  finished: Set<Key>,
  requests: [PlaceRow],
  row: PlaceRow,
) {
  require crews_are_in_place(db), hosts_day.are_finished(db, host_id, finished)
  require db.places.row(row.0) == row.1, hosts_day.is_ahead(db, row.0.0, host_id, today)
  require identical(
    requests,
    requests_in(db.places.entries(), db, host_id, today, finished, row.0.1),
  )
  claim finished.has(row.0) or covered_among(db, requests, row) == covered_by(db, row.0.1, row)

  spec places = hosts_day.hosts_places(db, host_id, row.1.date)
  filter_same(
    places,
    it => hosts_day.is_waiting(db, it),
    it => it.1.awaited() > 0 and not finished.has(it.0),
  )
  first_calls_agree(db, db.places.entries(), host_id, today, finished, row.0, row.1.date)
}

// The requests that come before this one are the same, whether they're picked by household or by
// date.
proof fn first_calls_agree(
  db: State,
  all: [PlaceRow],
  host_id: Text,
  today: Date,
  finished: Set<Key>,
  key: Key,
  date: Date,
) {
  require date >= today, every row in all { db.harvests.row(row.0.0)?.date == row.1.date }
  claim asked_first(requests_in(all, db, host_id, today, finished, key.1), key.0, date)
    == hosts_day.asked_before(
      all
        .filter(row => hosts_day.is_hosted(db, row.0.0, host_id, date))
        .filter(row => row.1.awaited() > 0 and not finished.has(row.0)),
      key.0,
      key.1,
    )

  if all.size > 0 {
    first_calls_agree(db, all[..all.size - 1], host_id, today, finished, key, date)
  }
}
