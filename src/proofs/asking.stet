// The steps from the saved rows to the neighbors that are lined up, and from those to the plan.
part of asking

spec fn is_crew(db: State, harvest_id: Text, crew: PlacesByKey) -> Bool {
  every id: Text {
    crew.get((harvest_id, id)) == db.places.row((harvest_id, id))
  }
}

pub spec fn is_day_of(db: State, harvest_id: Text, day: HostsDay) -> Bool {
  db.harvests.row(harvest_id) is some(harvest) and hosts_day.is_true_day(day, db, harvest)
}

spec fn are_the_others(db: State, harvest_id: Text, others: [Text]) -> Bool {
  every id: Text {
    others.has(id)
      == (db.households.row(id) is not none and db.harvests.row(harvest_id)?.host_id != id)
  }
}

spec fn are_true_neighbors(
  db: State,
  harvest_id: Text,
  tallies: Map<Text, Tally>,
  spoken: SpokenFor,
  neighbors: Map<Text, lineup.Neighbor>,
) -> Bool {
  harvest = db.harvests.row(harvest_id) else return false
  every id: Text {
    if neighbors.get(id) is some(it) {
      it.id == id
        and id != harvest.host_id
        and it.owes == days_owed(tallies, id)
        and it.is_owed == (tallies.get(id) else Tally {}).we_owe.size
        and it.promised == (db.places.row((harvest_id, id))?.promised() else 0)
        and it.spoken_for == spoken.get(id)
        and it.free_hands == hands_left(db, harvest_id, id)
        and it.most_to_ask() == most_to_suggest(db, harvest_id, tallies, spoken, id)
    } else {
      most_to_suggest(db, harvest_id, tallies, spoken, id) == 0
    }
  }
}

spec fn are_of_neighbors(suggestions: [Suggestion], neighbors: Map<Text, lineup.Neighbor>) -> Bool {
  every it in suggestions {
    neighbors.get(it.id) is some(other)
      and other.most_to_ask() > 0
      and 0 <= it.hands <= other.most_to_ask()
      and it.owes == other.owes.size
      and it.since == other.owes.first()
      and it.is_owed == other.is_owed
      and it.promised == other.promised
      and it.spoken_for == min(other.spoken_for, other.owes.size)
      and it.free_hands == other.free_hands
  }
}

spec fn are_in_line(suggestions: [Suggestion], neighbors: Map<Text, lineup.Neighbor>) -> Bool {
  is_in_order = every later in 0..suggestions.size {
    every earlier in 0..later {
      suggestions[earlier].id != suggestions[later].id
        and not lineup.comes_first(
          neighbors[suggestions[later].id],
          0,
          neighbors[suggestions[earlier].id],
          0,
        )
    }
  }

  is_fair = every it in suggestions {
    every other in suggestions {
      lineup.is_fair(neighbors[it.id], it.hands, neighbors[other.id], other.hands)
    }
  }

  is_in_order and is_fair
}

proof fn line_starts_with_oldest_days(
  db: State,
  harvest_id: Text,
  tallies: Map<Text, Tally>,
  spoken: SpokenFor,
  neighbors: Map<Text, lineup.Neighbor>,
  suggestions: [Suggestion],
) {
  require are_true_neighbors(db, harvest_id, tallies, spoken, neighbors)
  require are_of_neighbors(suggestions, neighbors), are_in_line(suggestions, neighbors)
  claim starts_with_oldest_days(suggestions, tallies, spoken)
  claim every it in suggestions { is_true_suggestion(db, harvest_id, tallies, spoken, it) }
}

proof fn debts_are_in_order(db: State, harvest_id: Text, tallies: Map<Text, Tally>) {
  require are_hosts_tallies(db, harvest_id, tallies)
  claim every id: Text {
    db.harvests.row(harvest_id)?.host_id == id
      or (tallies.get(id) else Tally {}).they_owe.sorted((a, b) => a < b)
  }
}

// What a request gets of a household's `free` hands, after the earlier ones.
spec fn share_of(requests: [PlaceRow], id: Text, free: Int, row: PlaceRow) -> Int {
  left = max(0, free - hosts_day.asked_before(requests, row.0.0, id))
  if row.0.1 == id { min(requested(row.1), left) } else { 0 }
}

proof fn shares_add_up(requests: [PlaceRow], count: Int, id: Text, free: Int) {
  require requests.strictly_sorted((a, b) => a.0 < b.0), 0 <= count <= requests.size
  claim requests[..count].sum(row => share_of(requests, id, free, row))
    == min(max(0, free), hosts_day.asked_of(requests[..count], id))

  if count == 0 { return }
  shares_add_up(requests, count - 1, id, free)
  (last, earlier) = (requests[count - 1], requests[..count - 1])

  // A household has one place at a harvest, so all its requests ahead of this one are at earlier
  // ones.
  if last.0.1 == id {
    prove hosts_day.asked_before(earlier, last.0.0, id) == hosts_day.asked_of(earlier, id)
  }
}

// No place covers more than its share, and one with no waiting request covers nothing.
proof fn all_are_within_shares(db: State, host_id: Text, date: Date, id: Text) {
  require crews_are_in_place(db)

  spec places = hosts_day.hosts_places(db, host_id, date)
  spec requests = hosts_requests(db, host_id, date)
  spec free = db.unpromised_hands(id, date)
  claim requests.strictly_sorted((a, b) => a.0 < b.0)
  claim places.sum(row => covered_by(db, id, row))
    <= requests.sum(row => share_of(requests, id, free, row))

  prove places.strictly_sorted((a, b) => a.0 < b.0)
  prove every row in places { row.0.1 == row.1.household_id and row.1.date == date }
  prove every row in places {
    hosts_day.is_waiting(db, row) or covered_by(db, id, row) == 0
  }

  sum_le(requests, row => covered_by(db, id, row), row => share_of(requests, id, free, row))
  filter_sum(places, row => hosts_day.is_waiting(db, row), row => covered_by(db, id, row))
}
