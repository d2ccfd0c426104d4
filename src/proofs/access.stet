// Lemmas that say which rows the walks in access.stet find.
part of access

pub type EntryRow = ((Text, Text), Private<Entry>)

pub spec fn is_own_row(viewer: Viewer, row: EntryRow) -> Bool {
  contents(row.1) is some(inside) and is_party(viewer, inside)
}

pub proof fn own_rows_are_read(rows: [EntryRow], viewer: Viewer) {
  claim rows.filter(row => is_own_row(viewer, row)).filter_map(row => read_entry(viewer, row.1))
    == rows.filter_map(row => contents(row.1)).filter(it => is_party(viewer, it))

  if rows.size > 0 { own_rows_are_read(rows[..rows.size - 1], viewer) }
}

pub spec fn is_seen_at(viewer: Viewer, harvest_id: Str, row: EntryRow) -> Bool {
  row.0.0 == harvest_id and seen_by(viewer, row.1) is not none
}

proof fn harvests_rows_are_read(rows: [EntryRow], viewer: Viewer, id: Str) {
  claim rows.filter(row => row.0.0 == id).filter_map(row => read_entry(viewer, row.1))
    == rows.filter(row => is_seen_at(viewer, id, row)).filter_map(row => contents(row.1))

  if rows.size > 0 { harvests_rows_are_read(rows[..rows.size - 1], viewer, id) }
}

pub spec fn visible_crew(db: State, viewer: Viewer, harvest_id: Text, host_id: Text) -> [Place] {
  db.places.entries()
    .filter(row => row.0.0 == harvest_id)
    .map(row => visible_place(viewer, host_id, row.1))
}
