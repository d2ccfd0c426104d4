// Whom a host should ask. Every free hand in the village is put in one line, and the crew is filled
// from its front.
import time { Date }

// `owes` has the days that they owe the host, oldest first, and `is_owed` counts the host's debt to
// them.
pub data Neighbor {
  id: Text,
  free_hands: Size,
  is_busy: Bool = false,
  owes: List<Date> = [],
  is_owed: Size = 0,
}

// One person who could come. `turn` is 0 for a household's first, and `repays` is the day that
// their work would return.
data Hand { household_id: Text, turn: Int, repays: Date?, is_owed: Size }

fn free_hands(neighbor: Neighbor) -> List<Hand> {
  List.filled_by(if neighbor.is_busy { 0 } else { neighbor.free_hands }, turn => Hand {
    household_id: neighbor.id,
    turn,
    repays: neighbor.owes.get(turn),
    is_owed: neighbor.is_owed,
  })
}

const no_date = Date { year: 9999, month: 12, day: 31 }

// Hands that return no day put the host in debt. So they're spread over the households, starting
// with those that the host owes least.
fn line_up(neighbors: [Neighbor]) -> List<Hand> {
  // Nobody stands ahead of someone who would return an older day, or any day if they return none.
  claim every later in 0..result.size {
    every earlier in 0..later {
      if result[later].repays is some(day) {
        result[earlier].repays is some(older) and older <= day
      }
    }
  }

  // Nobody who is busy is in the line, and no household is asked for a hand that it can't spare.
  claim every hand in result {
    any it in neighbors {
      it.id == hand.household_id and not it.is_busy and hand.turn < it.free_hands
    }
  }

  // Everyone else is.
  claim result.size == neighbors.sum(it => if it.is_busy { 0 } else { it.free_hands })

  neighbors.flat_map(free_hands)
    .sorted_by(hand => (hand.repays is none, hand.repays else no_date, hand.turn, hand.is_owed))
}

// Every household that could come, in the order to ask them, with how many of the `places` it
// should fill. That's 0 for those who are in reserve.
pub fn fill(places: Int, neighbors: [Neighbor]) -> Map<Text, Int> {
  var shares = Map<Text, Int>()
  for position, hand in line_up(neighbors) {
    shares.get_or_insert(hand.household_id, 0) += if position < places { 1 } else { 0 }
  }

  shares
}
