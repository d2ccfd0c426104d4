// Lemmas that two States which look alike to a viewer give that viewer the same crews and requests.
part of request_privacy

proof fn same_crews(db: State, other: State, viewer: Viewer) {
  require agree_for(viewer.household_id, db, other)
  claim every id: Text {
    if db.harvests.row(id) is some(harvest) {
      access.visible_crew(db, viewer, id, harvest.host_id)
        == access.visible_crew(other, viewer, id, harvest.host_id)
    }
  }

  prove every id: Text {
    if db.harvests.row(id) is some(harvest) {
      access.visible_crew(db, viewer, id, harvest.host_id)
        == access.visible_crew(other, viewer, id, harvest.host_id)
    }
  } by {
    if db.harvests.row(id) is some(found) { same_crew(db, other, viewer, id, found.host_id) }
  }
}

proof fn same_crew(db: State, other: State, viewer: Viewer, id: Text, host_id: Text) {
  require agree_for(viewer.household_id, db, other), db.harvests.row(id)?.host_id == host_id
  claim access.visible_crew(db, viewer, id, host_id)
    == access.visible_crew(other, viewer, id, host_id)

  rows = db.places.entries().filter(row => row.0.0 == id)
  other_rows = other.places.entries().filter(row => row.0.0 == id)
  (keys, other_keys) = (rows.map(row => row.0), other_rows.map(row => row.0))
  prove every key: (Text, Text) {
    (db.places.row(key) is none) == (other.places.row(key) is none)
  }

  prove every key: (Text, Text) {
    keys.has(key) == (key.0 == id and db.places.row(key) is not none)
  }

  prove every key: (Text, Text) {
    other_keys.has(key) == (key.0 == id and other.places.row(key) is not none)
  }

  // Both have the same keys in the same order, so their places can be compared one by one.
  same_members_sorted(keys, other_keys, (a, b) => a < b)
}

// A request keeps places by the number that everyone sees.
proof fn same_kept_places(
  db: State,
  other: State,
  viewer: Viewer,
  id: Text,
  own_id: Text?,
  today: Date,
) {
  require agree_for(viewer.household_id, db, other)
  claim if db.harvests.row(id) is not none {
    kept_places.kept_for_others(db, id, own_id, today)
      == kept_places.kept_for_others(other, id, own_id, today)
  }

  host_id = db.harvests.row(id)?.host_id else return
  same_crew(db, other, viewer, id, host_id)
  keeps_as_seen(
    db,
    db.places.entries().filter(row => row.0.0 == id),
    viewer,
    host_id,
    own_id,
    today,
  )
  keeps_as_seen(
    other,
    other.places.entries().filter(row => row.0.0 == id),
    viewer,
    host_id,
    own_id,
    today,
  )
}

proof fn keeps_as_seen(
  db: State,
  rows: [hosts_day.PlaceRow],
  viewer: Viewer,
  host_id: Text,
  own_id: Text?,
  today: Date,
) {
  claim rows.sum(row => kept_places.keeps_from(db, row.1, own_id, today))
    == rows
      .map(row => access.visible_place(viewer, host_id, row.1))
      .sum(it => kept_places.keeps_from(db, it, own_id, today))

  if rows.size > 0 {
    keeps_as_seen(db, rows[..rows.size - 1], viewer, host_id, own_id, today)
  }
}

// Any host's requests are the same in both, as the village sees them.
proof fn same_seen_requests(db: State, other: State, own_id: Text?, host_id: Text, date: Date) {
  require agree_for(own_id, db, other)

  spec rows = hosts_day.hosts_places(db, host_id, date)
  spec other_rows = hosts_day.hosts_places(other, host_id, date)
  claim identical(
    rows.filter_map(also_asked.seen_request),
    other_rows.filter_map(also_asked.seen_request),
  )

  (keys, other_keys) = (rows.map(row => row.0), other_rows.map(row => row.0))
  prove every key: (Text, Text) {
    (db.places.row(key) is none) == (other.places.row(key) is none)
  }

  prove every key: (Text, Text) {
    keys.has(key)
      == (hosts_day.is_hosted(db, key.0, host_id, date) and db.places.row(key) is not none)
  }

  prove every key: (Text, Text) {
    other_keys.has(key)
      == (hosts_day.is_hosted(db, key.0, host_id, date) and other.places.row(key) is not none)
  }

  // Both have the same keys in the same order, so their rows can be compared one by one.
  same_members_sorted(keys, other_keys, (a, b) => a < b)
  rows_are_seen_alike(rows, other_rows)
}

proof fn rows_are_seen_alike(rows: [hosts_day.PlaceRow], others: [hosts_day.PlaceRow]) {
  require rows.size == others.size
  require every i in 0..rows.size {
    also_asked.seen_request(rows[i]) == also_asked.seen_request(others[i])
  }

  claim identical(
    rows.filter_map(also_asked.seen_request),
    others.filter_map(also_asked.seen_request),
  )

  if rows.size > 0 {
    rows_are_seen_alike(rows[..rows.size - 1], others[..rows.size - 1])
  }
}
