// Lemmas about where one household's hands stand in the line.
part of lineup

proof fn hands_stay_together(
  neighbors: [Neighbor],
  hands_of: fn(Neighbor) -> List<Hand>,
  id: Text,
) {
  require neighbors.all_distinct(it => it.id),
    every it in neighbors { are_hands_of(it, hands_of(it)) }
  claim every it in neighbors {
    if it.id == id {
      identical(from_household(neighbors.flat_map(hands_of), id), hands_of(it))
    }
  }

  claim if every it in neighbors { it.id != id } {
    from_household(neighbors.flat_map(hands_of), id).size == 0
  }

  last = neighbors.last() else return
  rest = neighbors[..neighbors.size - 1]
  hands_stay_together(rest, hands_of, id)

  // The last neighbor adds all of its hands to this household's, or none.
  if last.id == id {
    filter_all(hands_of(last), it => it.household_id == id)
  } else {
    filter_none(hands_of(last), it => it.household_id == id)
  }
}

// A household's days are in order, so its hands already are.
proof fn sorting_keeps_turns(hands: [Hand], line: [Hand], neighbor: Neighbor) {
  require is_permutation(line, hands), line.sorted(is_ahead)
  require neighbor.owes.sorted((a, b) => a < b),
    are_hands_of(neighbor, from_household(hands, neighbor.id))
  claim identical(from_household(line, neighbor.id), from_household(hands, neighbor.id))

  permutation_sorted(
    from_household(line, neighbor.id),
    from_household(hands, neighbor.id),
    is_ahead,
  )
}

proof fn front_is_fair(line: [Hand], cut: Int, it: Neighbor, other: Neighbor) {
  require line.sorted(is_ahead), 0 <= cut <= line.size
  require are_hands_of(it, from_household(line, it.id)),
    are_hands_of(other, from_household(line, other.id))

  spec share = from_household(line[..cut], it.id).size
  spec other_share = from_household(line[..cut], other.id).size
  claim share <= it.most_to_ask() and is_fair(it, share, other, other_share)

  (front, back) = (line[..cut], line[cut..])
  if share == 0 or other_share == other.most_to_ask() { return }
  (taken, left) = (from_household(front, it.id)[share - 1], from_household(back, other.id)[0])

  // The hand that was taken stands before the cut, and the one that was left stands after it.
  prove not is_ahead(left, taken)
}

// Each household that's in the line, in the order of their first hands.
spec fn households_in(line: [Hand]) -> [Text] {
  last = line.last() else return []
  rest = line[..line.size - 1]
  households_in(rest)
    + if from_household(rest, last.household_id).size == 0 { [last.household_id] } else { [] }
}

proof fn households_are_in_order(line: [Hand]) {
  require line.sorted(is_ahead)

  spec ids = households_in(line)
  claim every id in ids { from_household(line, id).size > 0 }
  claim every later in 0..ids.size {
    every earlier in 0..later {
      not is_ahead(from_household(line, ids[later])[0], from_household(line, ids[earlier])[0])
    }
  }

  last = line.last() else return
  rest = line[..line.size - 1]
  households_are_in_order(rest)
  prove every id in households_in(rest) {
    from_household(line, id)[0] == from_household(rest, id)[0]
  }

  prove every id in households_in(rest) { rest.has(from_household(rest, id)[0]) }
  prove every id in households_in(rest) { not is_ahead(last, from_household(rest, id)[0]) }
}
