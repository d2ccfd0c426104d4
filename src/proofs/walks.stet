// A lemma about the store's walks.

pub type Key = (Text, Text)

// A walk that's in the order of its keys, and has just the rows that pass a test, is the table
// filtered by that test.
pub proof fn is_table_filtered<V: Exact>(
  walk: [(Key, V)],
  rows: [(Key, V)],
  keep: fn((Key, V)) -> Bool,
) {
  require walk.strictly_sorted((a, b) => a.0 < b.0), rows.strictly_sorted((a, b) => a.0 < b.0)
  require every row in walk {
    keep(row) and any other in rows { identical(row, other) }
  }

  require every row in rows {
    if keep(row) {
      any other in walk { identical(row, other) }
    }
  }

  claim identical(walk, rows.filter(keep))

  same_members_sorted(walk, rows.filter(keep), (a, b) => a.0 < b.0)
}
