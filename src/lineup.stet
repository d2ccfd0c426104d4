// Whom a host should ask. Every free hand in the village is put in one line, and the crew is filled
// from its front.
import time { Date }

// `owes` has the days that they owe the host, oldest first, and `is_owed` counts the host's debt to
// them. `promised` counts the hands that they've promised to this harvest.
pub data Neighbor {
  id: Text,
  free_hands: Size,
  is_busy: Bool = false,
  owes: List<Date> = [],
  is_owed: Size = 0,
  promised: Size = 0,
}

// A household that has promised hands is only asked for the days that it owes beyond them.
fn Neighbor.hands_to_ask(self) -> Size {
  if @is_busy { return 0 }
  if @promised == 0 { @free_hands } else { min(@free_hands, max(0, @owes.size - @promised)) }
}

// One person who could come. `turn` is 0 for a household's first, and `repays` is the day that
// their work would return.
data Hand { household_id: Text, turn: Int, repays: Date?, is_owed: Size }

// The hands that it has promised took its first turns, and so stand for its oldest days.
fn free_hands(neighbor: Neighbor) -> List<Hand> {
  List.filled_by(neighbor.hands_to_ask(), i => Hand {
    household_id: neighbor.id,
    turn: neighbor.promised + i,
    repays: neighbor.owes.get(neighbor.promised + i),
    is_owed: neighbor.is_owed,
  })
}

const no_date = Date { year: 9999, month: 12, day: 31 }

// Hands that return no day put the host in debt. So they're spread over the households, starting
// with those that the host owes least.
fn line_up(neighbors: [Neighbor]) -> List<Hand> {
  // Nobody stands ahead of someone who would return an older day, or any day if they return none.
  claim every later in 0..result.size {
    every earlier in 0..later {
      if result[later].repays is some(day) {
        result[earlier].repays is some(older) and older <= day
      }
    }
  }

  // Nobody who is busy is in the line, and no household is asked for a hand that it can't spare.
  // One that has promised hands is there only to return the days that come after those.
  claim every hand in result {
    any it in neighbors {
      it.id == hand.household_id
        and not it.is_busy
        and it.promised <= hand.turn < it.promised + it.free_hands
        and hand.repays == it.owes.get(hand.turn)
        and (it.promised == 0 or hand.repays is not none)
    }
  }

  // Everyone else is.
  claim result.size == neighbors.sum(it => if it.is_busy {
    0
  } else if it.promised == 0 {
    it.free_hands
  } else {
    min(it.free_hands, max(0, it.owes.size - it.promised))
  })

  neighbors.flat_map(free_hands)
    .sorted_by(hand => (hand.repays is none, hand.repays else no_date, hand.turn, hand.is_owed))
}

// Every household that could come, in the order to ask them, with how many of the `places` it
// should fill. That's 0 for those who are in reserve.
pub fn fill(places: Int, neighbors: [Neighbor]) -> Map<Text, Int> {
  var shares = Map<Text, Int>()
  for position, hand in line_up(neighbors) {
    shares.get_or_insert(hand.household_id, 0) += if position < places { 1 } else { 0 }
  }

  shares
}
