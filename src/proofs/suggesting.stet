// The steps from the saved rows to the neighbors that are lined up, and from those to the
// suggestions.
part of suggesting

spec fn are_true_neighbors(
  db: State,
  outlook: Outlook,
  neighbors: Map<Text, lineup.Neighbor>,
) -> Bool {
  harvest = db.harvests.row(outlook.harvest_id) else return false
  every id: Text {
    if neighbors.get(id) is some(it) {
      it.id == id
        and id != harvest.host_id
        and it.owes == days_owed(outlook, id)
        and it.is_owed == (outlook.tallies.get(id) else Tally {}).we_owe.size
        and it.promised == (db.places.row((outlook.harvest_id, id))?.promised() else 0)
        and it.spoken_for == outlook.spoken.get(id)
        and it.free_hands == hands_left(db, outlook.harvest_id, id)
        and it.most_to_ask() == most_to_suggest(db, outlook, id)
    } else {
      most_to_suggest(db, outlook, id) == 0
    }
  }
}

spec fn are_of_neighbors(suggestions: [Suggestion], neighbors: Map<Text, lineup.Neighbor>) -> Bool {
  every it in suggestions {
    neighbors.get(it.id) is some(other)
      and other.most_to_ask() > 0
      and 0 <= it.hands <= other.most_to_ask()
      and it.owes == other.owes.size
      and it.since == other.owes.first()
      and it.is_owed == other.is_owed
      and it.promised == other.promised
      and it.spoken_for == min(other.spoken_for, other.owes.size)
      and it.free_hands == other.free_hands
  }
}

spec fn are_in_line(suggestions: [Suggestion], neighbors: Map<Text, lineup.Neighbor>) -> Bool {
  is_in_order = every later in 0..suggestions.size {
    every earlier in 0..later {
      suggestions[earlier].id != suggestions[later].id
        and not lineup.comes_first(
          neighbors[suggestions[later].id],
          0,
          neighbors[suggestions[earlier].id],
          0,
        )
    }
  }

  is_fair = every it in suggestions {
    every other in suggestions {
      lineup.is_fair(neighbors[it.id], it.hands, neighbors[other.id], other.hands)
    }
  }

  is_in_order and is_fair
}

proof fn line_starts_with_oldest_days(
  db: State,
  outlook: Outlook,
  neighbors: Map<Text, lineup.Neighbor>,
  suggestions: [Suggestion],
) {
  require are_true_neighbors(db, outlook, neighbors)
  require are_of_neighbors(suggestions, neighbors), are_in_line(suggestions, neighbors)
  claim starts_with_oldest_days(suggestions, outlook)
  claim every it in suggestions { is_true_suggestion(db, outlook, it) }
}

proof fn debts_are_in_order(db: State, outlook: Outlook) {
  require outlook.is_true(db)
  claim every id: Text {
    db.harvests.row(outlook.harvest_id)?.host_id == id
      or (outlook.tallies.get(id) else Tally {}).they_owe.sorted((a, b) => a < b)
  }
}
