// The steps from the saved rows to the neighbors that are lined up, and from those to the plan.
part of asking

spec fn is_crew(db: State, harvest_id: Text, crew: PlacesByKey) -> Bool {
  every id: Text {
    crew.get((harvest_id, id)) == db.places.row((harvest_id, id))
  }
}

spec fn are_the_others(db: State, harvest_id: Text, others: [Text]) -> Bool {
  every id: Text {
    others.has(id)
      == (db.households.row(id) is not none and db.harvests.row(harvest_id)?.host_id != id)
  }
}

spec fn are_true_neighbors(
  db: State,
  harvest_id: Text,
  tallies: Map<Text, Tally>,
  spoken: SpokenFor,
  neighbors: Map<Text, lineup.Neighbor>,
) -> Bool {
  harvest = db.harvests.row(harvest_id) else return false
  every id: Text {
    if neighbors.get(id) is some(it) {
      it.id == id
        and id != harvest.host_id
        and it.owes == days_owed(tallies, id)
        and it.is_owed == (tallies.get(id) else Tally {}).we_owe.size
        and it.promised == (db.places.row((harvest_id, id))?.promised() else 0)
        and it.spoken_for == spoken.get(id)
        and it.free_hands == hands_left(db, harvest_id, id)
        and it.most_to_ask() == most_to_suggest(db, harvest_id, tallies, spoken, id)
    } else {
      most_to_suggest(db, harvest_id, tallies, spoken, id) == 0
    }
  }
}

spec fn are_of_neighbors(suggestions: [Suggestion], neighbors: Map<Text, lineup.Neighbor>) -> Bool {
  every it in suggestions {
    neighbors.get(it.id) is some(other)
      and other.most_to_ask() > 0
      and 0 <= it.hands <= other.most_to_ask()
      and it.owes == other.owes.size
      and it.since == other.owes.first()
      and it.is_owed == other.is_owed
      and it.promised == other.promised
      and it.spoken_for == min(other.spoken_for, other.owes.size)
      and it.free_hands == other.free_hands
  }
}

spec fn are_in_line(suggestions: [Suggestion], neighbors: Map<Text, lineup.Neighbor>) -> Bool {
  is_in_order = every later in 0..suggestions.size {
    every earlier in 0..later {
      suggestions[earlier].id != suggestions[later].id
        and not lineup.comes_first(
          neighbors[suggestions[later].id],
          0,
          neighbors[suggestions[earlier].id],
          0,
        )
    }
  }

  is_fair = every it in suggestions {
    every other in suggestions {
      lineup.is_fair(neighbors[it.id], it.hands, neighbors[other.id], other.hands)
    }
  }

  is_in_order and is_fair
}

proof fn line_starts_with_oldest_days(
  db: State,
  harvest_id: Text,
  tallies: Map<Text, Tally>,
  spoken: SpokenFor,
  neighbors: Map<Text, lineup.Neighbor>,
  suggestions: [Suggestion],
) {
  require are_true_neighbors(db, harvest_id, tallies, spoken, neighbors)
  require are_of_neighbors(suggestions, neighbors), are_in_line(suggestions, neighbors)
  claim starts_with_oldest_days(suggestions, tallies, spoken)
  claim every it in suggestions { is_true_suggestion(db, harvest_id, tallies, spoken, it) }
}

proof fn debts_are_in_order(db: State, harvest_id: Text, tallies: Map<Text, Tally>) {
  require are_hosts_tallies(db, harvest_id, tallies)
  claim every id: Text {
    db.harvests.row(harvest_id)?.host_id == id
      or (tallies.get(id) else Tally {}).they_owe.sorted((a, b) => a < b)
  }
}
