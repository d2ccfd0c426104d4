// Lemmas about how a host's requests share one household's free hands.
part of hosts_day

// What a request gets of a household's `free` hands, after the earlier ones.
spec fn share_of(requests: [PlaceRow], id: Text, free: Int, row: PlaceRow) -> Int {
  left = max(0, free - asked_before(requests, row.0.0, id))
  if row.0.1 == id { min(requested(row.1), left) } else { 0 }
}

proof fn shares_add_up(requests: [PlaceRow], count: Int, id: Text, free: Int) {
  require requests.strictly_sorted((a, b) => a.0 < b.0), 0 <= count <= requests.size
  claim requests[..count].sum(row => share_of(requests, id, free, row))
    == min(max(0, free), asked_of(requests[..count], id))

  if count == 0 { return }
  shares_add_up(requests, count - 1, id, free)
  (last, earlier) = (requests[count - 1], requests[..count - 1])

  // A household has one place at a harvest, so all its requests ahead of this one are at earlier
  // ones.
  if last.0.1 == id {
    prove asked_before(earlier, last.0.0, id) == asked_of(earlier, id)
  }
}

// No place covers more than its share, and one with no waiting request covers nothing.
proof fn all_are_within_shares(db: State, host_id: Text, date: Date, id: Text) {
  require crews_are_in_place(db)

  spec places = hosts_places(db, host_id, date)
  spec requests = hosts_requests(db, host_id, date)
  spec free = db.unpromised_hands(id, date)
  claim requests.strictly_sorted((a, b) => a.0 < b.0)
  claim places.sum(row => covered_by(db, id, row))
    <= requests.sum(row => share_of(requests, id, free, row))

  prove places.strictly_sorted((a, b) => a.0 < b.0)
  prove every row in places { row.0.1 == row.1.household_id and row.1.date == date }
  prove every row in places { is_waiting(db, row) or covered_by(db, id, row) == 0 }

  sum_le(requests, row => covered_by(db, id, row), row => share_of(requests, id, free, row))
  filter_sum(places, row => is_waiting(db, row), row => covered_by(db, id, row))
}
