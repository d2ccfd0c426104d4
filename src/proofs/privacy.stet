// Lemmas that two States which look alike to a viewer give that viewer the same rows.
part of privacy

proof fn same_rows(db: State, other: State, viewer: Viewer, keep: fn(EntryRow) -> Bool) {
  require agree_for(viewer.household_id, viewer.is_secretary, db, other)
  require every row in db.entries.entries() {
    if keep(row) { may_see(viewer.household_id, viewer.is_secretary, row.1) }
  }

  require every row in other.entries.entries() {
    if keep(row) { may_see(viewer.household_id, viewer.is_secretary, row.1) }
  }

  claim identical(db.entries.entries().filter(keep), other.entries.entries().filter(keep))

  prove every row in db.entries.entries() {
    if keep(row) { identical(other.entries.row(row.0), some(row.1)) }
  }

  prove every row in other.entries.entries() {
    if keep(row) { identical(db.entries.row(row.0), some(row.1)) }
  }

  walks.is_table_filtered(db.entries.entries().filter(keep), other.entries.entries(), keep)
}

proof fn same_own_entries(db: State, other: State, viewer: Viewer) {
  require agree_for(viewer.household_id, viewer.is_secretary, db, other)
  claim access.saved_entries(db).filter(it => access.is_party(viewer, it))
    == access.saved_entries(other).filter(it => access.is_party(viewer, it))

  same_rows(db, other, viewer, row => access.is_own_row(viewer, row))

  // In each State, those rows hold just the household's entries.
  access.own_rows_are_read(db.entries.entries(), viewer)
  access.own_rows_are_read(other.entries.entries(), viewer)
}

proof fn same_work(db: State, other: State, viewer: Viewer, id: Text) {
  require agree_for(viewer.household_id, viewer.is_secretary, db, other),
    entries_are_in_place(db),
    entries_are_in_place(other)
  require identical(db.harvests, other.harvests)
  claim if db.harvests.row(id) is some(harvest) and viewer.household_id == harvest.host_id {
    access.has_recorded_work(db, viewer, id) == access.has_recorded_work(other, viewer, id)
  }

  harvest = db.harvests.row(id) else return
  if viewer.household_id != harvest.host_id { return }

  // A host may see every entry at its own harvest.
  prove every key: (Text, Text) {
    if key.0 == id { identical(db.entries.row(key), other.entries.row(key)) }
  }
}
