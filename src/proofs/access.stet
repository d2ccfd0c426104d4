// Lemmas that say which rows the walks in access.stet find.
part of access

type Row = ((Text, Text), Private<Entry>)

spec fn is_own_row(viewer: Viewer, row: Row) -> Bool {
  contents(row.1) is some(inside) and is_party(viewer, inside)
}

proof fn own_rows_are_read(rows: [Row], viewer: Viewer) {
  claim rows.filter(row => is_own_row(viewer, row)).filter_map(row => read_entry(viewer, row.1))
    == rows.filter_map(row => contents(row.1)).filter(it => is_party(viewer, it))

  if rows.size > 0 { own_rows_are_read(rows[..rows.size - 1], viewer) }
}
