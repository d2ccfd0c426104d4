// The steps from the entries and places that the count reads to all the saved ones.
part of spoken_for

spec fn is_true_roll(roll: Roll, db: State, host_id: Text) -> Bool {
  has_recorded = every key: Key {
    if db.harvests.row(key.0)?.host_id == host_id { roll.recorded.has(key) == is_recorded(db, key) }
  }

  has_open = every id: Text {
    roll.open.sum(it => number_for(id, it))
      == access.saved_entries(db).sum(it => recorded_hands(db, host_id, id, it))
  }

  has_recorded and has_open and hosts_day.are_finished(db, host_id, roll.finished)
}

proof fn open_entries_are_enough(db: State, all: [Entry], host: Viewer, host_id: Text, id: Text) {
  require host.household_id == host_id
  claim all
      .filter(it => access.is_party(host, it))
      .filter(it => is_open(db, host_id, it))
      .sum(it => number_for(id, it))
    == all.sum(it => recorded_hands(db, host_id, id, it))

  if all.size > 0 {
    open_entries_are_enough(db, all[..all.size - 1], host, host_id, id)
  }
}

// What the count has read says all that the saved rows do about this place.
spec fn is_enough_for(
  row: PlaceRow,
  db: State,
  roll: Roll,
  by_date: Map<Date, List<PlaceRow>>,
) -> Bool {
  ((harvest_id, id), place) = row
  id == place.household_id
    and roll.recorded.has(row.0) == is_recorded(db, row.0)
    and roll.finished.has(row.0) == hosts_day.has_counted(db, harvest_id, id)
    and hosts_day.asked_before(by_date.get(place.date) else [], harvest_id, id)
      == hosts_day.asked_earlier(db, harvest_id, id)
}

proof fn own_places_are_enough(
  db: State,
  host_id: Text,
  today: Date,
  roll: Roll,
  id: Text,
  own: [PlaceRow],
  by_date: Map<Date, List<PlaceRow>>,
) {
  spec ahead = hosts_day.places_ahead(db, host_id, today)

  require is_true_roll(roll, db, host_id), identical(own, ahead.filter(row => row.0.1 == id))
  require every date: Date {
    identical(
      by_date.get(date) else [],
      requests_in(db.places.entries(), db, host_id, today, roll.finished, id, date),
    )
  }

  claim own.sum(row => coming_hands(db, id, row)) == ahead.sum(row => coming_hands(db, id, row))
  claim if crews_are_in_place(db) {
    every row in own { is_enough_for(row, db, roll, by_date) }
  }

  filter_sum(ahead, row => row.0.1 == id, row => coming_hands(db, id, row))
  if not crews_are_in_place(db) { return }
  prove every row in own {
    row.0.1 == id
      and db.places.row(row.0) == row.1
      and hosts_day.is_ahead(db, row.0.0, host_id, today)
  }

  prove every row in own { is_enough_for(row, db, roll, by_date) } by {
    filter_same(
      hosts_day.hosts_places(db, host_id, row.1.date),
      it => hosts_day.is_waiting(db, it),
      it => it.1.awaited() > 0 and not roll.finished.has(it.0),
    )
    own_requests_are_enough(
      db,
      db.places.entries(),
      host_id,
      today,
      roll.finished,
      row.0,
      row.1.date,
    )
  }
}

// The host's requests to one household for one date, as the count picks them out.
spec fn requests_in(
  all: [PlaceRow],
  db: State,
  host_id: Text,
  today: Date,
  finished: Set<Key>,
  id: Text,
  date: Date,
) -> [PlaceRow] {
  all
    .filter(row => hosts_day.is_ahead(db, row.0.0, host_id, today))
    .filter(row => row.0.1 == id)
    .filter(row => row.1.awaited() > 0 and not finished.has(row.0))
    .filter(row => row.1.date == date)
}

// Requests to other households have no call on this one's hands, so they can be left out.
proof fn own_requests_are_enough(
  db: State,
  all: [PlaceRow],
  host_id: Text,
  today: Date,
  finished: Set<Key>,
  key: Key,
  date: Date,
) {
  require date >= today, every row in all { db.harvests.row(row.0.0)?.date == row.1.date }

  spec own = requests_in(all, db, host_id, today, finished, key.1, date)
  spec whole_day = all
    .filter(row => hosts_day.is_hosted(db, row.0.0, host_id, date))
    .filter(row => row.1.awaited() > 0 and not finished.has(row.0))
  claim hosts_day.asked_before(own, key.0, key.1) == hosts_day.asked_before(whole_day, key.0, key.1)

  if all.size > 0 {
    own_requests_are_enough(db, all[..all.size - 1], host_id, today, finished, key, date)
  }
}
