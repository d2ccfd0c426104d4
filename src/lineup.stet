// Whom a host should ask. Every free hand in the village is put in one line, and the crew is filled
// from its front.
part proofs/lineup

import time { Date }

// `owes` has the days that they owe the host, oldest first, and `is_owed` counts the host's debt to
// them. `promised` counts the hands that they've promised to this harvest, and `spoken_for` all
// those that the host already has coming from them, here or at its other harvests.
pub data Neighbor {
  id: Text,
  free_hands: Size,
  is_busy: Bool = false,
  owes: List<Date> = [],
  is_owed: Size = 0,
  promised: Size = 0,
  spoken_for: Size = 0,
}

// A household that has promised hands is only asked for the owed days that aren't spoken for.
fn Neighbor.hands_to_ask(self) -> Size {
  if @is_busy { return 0 }
  if @promised == 0 { @free_hands } else { min(@free_hands, max(0, @owes.size - @spoken_for)) }
}

// One person who could come. `turn` is 0 for a household's first, and `repays` is the day that
// their work would return.
data Hand { household_id: Text, turn: Int, repays: Date?, is_owed: Int }

// The hands that it has promised took its first turns. Those that are spoken for stand for its
// oldest days, and any beyond its debt will put the host in debt.
fn hands_to_line_up(neighbor: Neighbor) -> List<Hand> {
  claim are_hands_of(neighbor, result)

  List.filled_by(neighbor.hands_to_ask(), i => Hand {
    household_id: neighbor.id,
    turn: neighbor.promised + i,
    repays: neighbor.owes.get(neighbor.spoken_for + i),
    is_owed: neighbor.is_owed + max(0, neighbor.spoken_for - neighbor.owes.size),
  })
}

const no_date = Date { year: 9999, month: 12, day: 31 }

// Hands that return no day put the host in debt. So they're spread over the households, starting
// with those that the host owes least.
fn line_up(neighbors: [Neighbor]) -> List<Hand> {
  proved require can_be_lined_up(neighbors)

  // Nobody stands ahead of someone who would return an older day, or any day if they return none.
  claim every later in 0..result.size {
    every earlier in 0..later {
      if result[later].repays is some(day) {
        result[earlier].repays is some(older) and older <= day
      }
    }
  }

  // Nobody who is busy is in the line, and no household is asked for a hand that isn't free.
  // Each returns a day after those that are spoken for, and one that has promised hands is there
  // only for that.
  claim every hand in result {
    any it in neighbors {
      it.id == hand.household_id
        and not it.is_busy
        and it.promised <= hand.turn < it.promised + it.free_hands
        and hand.repays == it.owes.get(it.spoken_for + hand.turn - it.promised)
        and (it.promised == 0 or hand.repays is not none)
    }
  }

  // Everyone else is.
  claim result.size == neighbors.sum(it => if it.is_busy {
    0
  } else if it.promised == 0 {
    it.free_hands
  } else {
    min(it.free_hands, max(0, it.owes.size - it.spoken_for))
  })

  // Each of a household's hands stands there just once, and in turn.
  claim every it in neighbors { are_hands_of(it, from_household(result, it.id)) }
  claim result.sorted(is_ahead)

  hands = neighbors.flat_map(hands_to_line_up)
  spec unsorted = hands
  line = hands.sorted_by(
    hand => (hand.repays is none, hand.repays else no_date, hand.turn, hand.is_owed)
  )
  prove every it in neighbors { are_hands_of(it, from_household(line, it.id)) } by {
    hands_stay_together(neighbors, other => hands_to_line_up(other), it.id)
    sorting_keeps_turns(unsorted, line, it)
  }

  line
}

// Every household that could come, in the order to ask them, with how many of the `places` it
// should fill. That's 0 for those who are in reserve.
pub fn fill(places: Int, neighbors: [Neighbor]) -> Map<Text, Int> {
  proved require can_be_lined_up(neighbors)

  // Every place is given out, unless the village runs out of hands.
  claim result.values().sum() == min(max(0, places), neighbors.sum(it => it.most_to_ask()))

  // Just those who could come are listed, and none for more hands than it may be asked for.
  claim every id, _ in result {
    any it in neighbors { it.id == id }
  }

  claim every it in neighbors {
    result.has(it.id) == (it.most_to_ask() > 0)
      and 0 <= (result.get(it.id) else 0) <= it.most_to_ask()
  }

  // So a place is only left over if each has been given all that it can take.
  claim result.values().sum() == max(0, places)
    or every it in neighbors { (result.get(it.id) else 0) == it.most_to_ask() }

  // No place goes to one household while another has a hand left that should come first.
  claim every it in neighbors {
    every other in neighbors {
      is_fair(it, result.get(it.id) else 0, other, result.get(other.id) else 0)
    }
  }

  // They're listed in that order too.
  claim every later in 0..result.size {
    every earlier in 0..later {
      every it in neighbors {
        every other in neighbors {
          if it.id == result.keys()[earlier] and other.id == result.keys()[later] {
            not comes_first(other, 0, it, 0)
          }
        }
      }
    }
  }

  var shares = Map<Text, Int>()
  line = line_up(neighbors)
  spec cut = min(max(0, places), line.size)
  for position, hand in line {
    invariant shares.values().sum() == min(position, cut)
    invariant every id: Text {
      (shares.get(id) else 0) == from_household(line[..min(position, cut)], id).size
    }

    invariant identical(shares.keys(), households_in(line[..position]))
    invariant every id: Text {
      shares.has(id) == (from_household(line[..position], id).size > 0)
    }

    shares.get_or_insert(hand.household_id, 0) += if position < places { 1 } else { 0 }
  }

  prove every it in neighbors {
    every other in neighbors {
      is_fair(it, shares.get(it.id) else 0, other, shares.get(other.id) else 0)
    }
  } by {
    front_is_fair(line, cut, it, other)
  }

  proof households_are_in_order(line)
  shares
}

// ## What the claims mean

pub spec fn can_be_lined_up(neighbors: [Neighbor]) -> Bool {
  neighbors.all_distinct(it => it.id) and every it in neighbors { it.owes.sorted((a, b) => a < b) }
}

pub spec fn Neighbor.most_to_ask(self) -> Int {
  if @is_busy {
    0
  } else if @promised == 0 {
    @free_hands
  } else {
    min(@free_hands, max(0, @owes.size - @spoken_for))
  }
}

// Hands that are spoken for beyond its debt count as days that the host owes.
spec fn Neighbor.will_be_owed(self) -> Int { @is_owed + max(0, @spoken_for - @owes.size) }

// Whether `it` should be asked before `other`, when each already has these shares of the places.
pub spec fn comes_first(it: Neighbor, share: Int, other: Neighbor, other_share: Int) -> Bool {
  (turn, other_turn) = (it.promised + share, other.promised + other_share)
  (day, other_day) =
    (it.owes.get(it.spoken_for + share), other.owes.get(other.spoken_for + other_share))
  if day != other_day { return is_older(day, other_day) }
  turn < other_turn or (turn == other_turn and it.will_be_owed() < other.will_be_owed())
}

// Any day that's owed comes before none.
pub spec fn is_older(day: Date?, other: Date?) -> Bool {
  day is some(first) and if other is some(second) { first < second }
}

// Whether the last place that `it` was given shouldn't have gone to `other`.
pub spec fn is_fair(it: Neighbor, share: Int, other: Neighbor, other_share: Int) -> Bool {
  share == 0
    or other_share == other.most_to_ask()
    or not comes_first(other, other_share, it, share - 1)
}

spec fn are_hands_of(neighbor: Neighbor, hands: [Hand]) -> Bool {
  hands.size == neighbor.most_to_ask() and every i in 0..hands.size {
    hands[i].household_id == neighbor.id
      and hands[i].turn == neighbor.promised + i
      and hands[i].repays == neighbor.owes.get(neighbor.spoken_for + i)
      and hands[i].is_owed == neighbor.will_be_owed()
  }
}

spec fn from_household(hands: [Hand], id: Text) -> [Hand] {
  hands.filter(it => it.household_id == id)
}

spec fn is_ahead(hand: Hand, other: Hand) -> Bool {
  if hand.repays != other.repays { return is_older(hand.repays, other.repays) }
  hand.turn < other.turn or (hand.turn == other.turn and hand.is_owed < other.is_owed)
}
