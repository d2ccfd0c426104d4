// Whom a host is suggested, and for how many hands. This finds those who may be asked, and
// lineup.stet puts them in order.
part proofs/suggesting

import time { Date }
import ./absences
import ./ayni { Tally }
import ./hosts_day { hands_left, has_counted }
import ./lineup
import ./outlook { Outlook }
import ./state { State }

// `hands` is how many of the open places fall to this household, on top of any that it has
// `promised`. `free_hands` leaves out those that the host has asked for at its other harvests.
// `spoken_for` is how many of the days that it `owes` have been called in already.
pub data Suggestion {
  key id: Text,
  name: Text,
  phone: Text,
  owes: Int,
  spoken_for: Int,
  since: Date?,
  is_owed: Int,
  free_hands: Int,
  promised: Int,
  hands: Int,
}

// `places` are those that are neither promised nor covered by a waiting request.
pub fn share_out(db: State, outlook: Outlook, places: Size) -> List<Suggestion> {
  proved require outlook.is_true(db)

  // Nobody is suggested whose day couldn't be recorded.
  claim every it in result { not has_counted(db, outlook.harvest_id, it.id) }

  // Every household that can be asked is suggested, and no other. So nobody who is busy is.
  claim every id: Text {
    result.any(it => it.id == id) == (most_to_suggest(db, outlook, id) > 0)
  }

  claim every it in result { is_true_suggestion(db, outlook, it) }

  // A place is only left over if everyone has been given all that they can take.
  claim result.sum(it => it.hands) <= places
  claim result.sum(it => it.hands) == places
    or every it in result { it.hands == most_to_suggest(db, outlook, it.id) }

  claim starts_with_oldest_days(result, outlook)

  // No owed day is called in twice: nobody is given a place beyond its days that aren't spoken for,
  // while another has both a hand and such a day left.
  claim every it in result {
    every other in result {
      it.hands <= it.owes - it.spoken_for
        or other.hands >= min(other.free_hands, other.owes - other.spoken_for)
    }
  }

  neighbors = unasked_neighbors(db, outlook)
  proof debts_are_in_order(db, outlook)
  suggestions = suggest(db, neighbors, places)
  proof line_starts_with_oldest_days(db, outlook, neighbors, suggestions)
  suggestions
}

// Those who have neither been asked, answered nor finished, by id.
fn unasked_neighbors(db: State, outlook: Outlook) -> Map<Text, lineup.Neighbor> {
  proved require outlook.is_true(db)
  claim are_true_neighbors(db, outlook, result)

  unasked = outlook.others.filter(
    id => not outlook.is_finished(id) and (outlook.place_of(id)?.is_unasked_promise() else true)
  )
  found = Map.of(unasked, id => (id, neighbor(db, outlook, id)))
  prove every id: Text { unasked.has(id) or most_to_suggest(db, outlook, id) == 0 }
  prove every id: Text { found.has(id) == unasked.has(id) }
  prove every id, it in found { it.id == id and it.owes == days_owed(outlook, id) }
  prove every id, it in found {
    it.is_busy == absences.is_busy(db, id, outlook.date)
      and it.free_hands == hands_left(db, outlook.harvest_id, id)
  }

  prove every id, it in found {
    it.promised == (db.places.row((outlook.harvest_id, id))?.promised() else 0)
  }

  prove every id, it in found { it.most_to_ask() == most_to_suggest(db, outlook, id) }
  found
}

fn neighbor(db: State, outlook: Outlook, id: Text) -> lineup.Neighbor {
  tally = outlook.tallies.get(id) else Tally {}
  lineup.Neighbor {
    id,
    free_hands: outlook.hands_left(db, id),
    is_busy: absences.why_busy(db, id, outlook.date) is not none,
    owes: tally.they_owe,
    is_owed: tally.we_owe.size,
    promised: outlook.place_of(id)?.promised() else 0,
    spoken_for: outlook.spoken[id],
  }
}

fn suggest(db: State, neighbors: Map<Text, lineup.Neighbor>, places: Size) -> List<Suggestion> {
  proved require every id, it in neighbors { it.id == id and it.owes.sorted((a, b) => a < b) }
  claim every id, it in neighbors { result.any(one => one.id == id) == (it.most_to_ask() > 0) }
  claim are_of_neighbors(result, neighbors)
  claim result.sum(it => it.hands) <= places
  claim result.sum(it => it.hands) == places
    or every it in result { it.hands == neighbors[it.id].most_to_ask() }
  claim are_in_line(result, neighbors)

  line = neighbors.values()
  shares = lineup.fill(places, line)
  made = shares.map(
    (id, hands) => suggestion(
      db,
      neighbors.get(id) else panic("only neighbors are lined up"),
      hands,
    )
  )
  prove every i in 0..made.size {
    made[i].id == shares.keys()[i] and made[i].hands == shares.values()[i]
  }

  prove every it in made { shares.get(it.id) == it.hands and neighbors.has(it.id) }
  prove every it in made { line.has(neighbors[it.id]) and neighbors[it.id].id == it.id }
  prove every id, _ in shares { made.any(it => it.id == id) }
  made
}

fn suggestion(db: State, other: lineup.Neighbor, hands: Int) -> Suggestion {
  household = db.household(other.id)
  Suggestion {
    id: other.id,
    name: household.name,
    phone: household.phone,
    owes: other.owes.size,
    spoken_for: min(other.spoken_for, other.owes.size),
    since: other.owes.first(),
    is_owed: other.is_owed,
    free_hands: other.free_hands,
    promised: other.promised,
    hands,
  }
}

// ## What the claims mean

// The most hands that a household may be suggested for.
spec fn most_to_suggest(db: State, outlook: Outlook, id: Text) -> Int {
  harvest = db.harvests.row(outlook.harvest_id) else return 0
  if db.households.row(id) is none
      or id == harvest.host_id
      or absences.is_busy(db, id, harvest.date)
      or has_counted(db, outlook.harvest_id, id) {
    return 0
  }

  place = db.places.row((outlook.harvest_id, id)) else return hands_left(db, outlook.harvest_id, id)
  if place.answer != :promised or place.more != :unasked { return 0 }
  min(
    hands_left(db, outlook.harvest_id, id),
    max(0, days_owed(outlook, id).size - (outlook.spoken.get(id) else 0)),
  )
}

spec fn days_owed(outlook: Outlook, id: Text) -> [Date] {
  (outlook.tallies.get(id) else Tally {}).they_owe
}

spec fn is_true_suggestion(db: State, outlook: Outlook, it: Suggestion) -> Bool {
  owed = days_owed(outlook, it.id)
  0 <= it.hands <= most_to_suggest(db, outlook, it.id)
    and it.owes == owed.size
    and it.spoken_for == min(outlook.spoken.get(it.id) else 0, owed.size)
    and it.since == owed.first()
    and it.is_owed == (outlook.tallies.get(it.id) else Tally {}).we_owe.size
    and it.promised == (db.places.row((outlook.harvest_id, it.id))?.promised() else 0)
    and it.free_hands == hands_left(db, outlook.harvest_id, it.id)
}

spec fn starts_with_oldest_days(suggestions: [Suggestion], outlook: Outlook) -> Bool {
  is_in_order = every later in 0..suggestions.size {
    every earlier in 0..later {
      suggestions[earlier].id != suggestions[later].id
        and not lineup.is_older(
          day_returned(outlook, suggestions[later], 0),
          day_returned(outlook, suggestions[earlier], 0),
        )
    }
  }

  // No place returns a later day, or none, while a free hand could return an older one.
  none_is_passed_over = every given in suggestions {
    every other in suggestions {
      given.hands == 0
        or other.hands >= other.free_hands
        or not lineup.is_older(
          day_returned(outlook, other, other.hands),
          day_returned(outlook, given, given.hands - 1),
        )
    }
  }

  is_in_order and none_is_passed_over
}

// The day that a household would return with its next hand, after those that are spoken for and
// `taken` more.
spec fn day_returned(outlook: Outlook, it: Suggestion, taken: Int) -> Date? {
  days_owed(outlook, it.id).get((outlook.spoken.get(it.id) else 0) + taken)
}
