// The suggestions that a host sees, and asking a neighbor for hands.
import calls { Seen }
import time { Date }
import server/backend { Now, User }
import ../share/values { Hands }
import ./absences
import ./absences { why_busy }
import ./access
import ./ayni { Tally }
import ./book
import ./harvests { Occasion }
import ./households
import ./lineup
import ./rows { Harvest, Place }
import ./state { State }

// `hands` is how many of the open places fall to this household, on top of any that it has
// `promised`.
pub data Suggestion {
  key id: Text,
  name: Text,
  phone: Text,
  owes: Int,
  since: Date?,
  is_owed: Int,
  free_hands: Int,
  promised: Int,
  hands: Int,
}

pub data Skipped { key id: Text, name: Text, owes: Int, reason: Text }

// `unasked` is how many places are neither promised nor covered by a waiting request.
pub data Plan { unasked: Int, suggestions: List<Suggestion> = [], skipped: List<Skipped> = [] }

// Only the host gets a plan, and only while the crew can change.
export query plan(user: User, db: State, now: Now, id: Text) -> Plan? {
  viewer = access.viewer(db, user)
  harvest = access.harvest(db, viewer, id)
  if viewer.household_id != harvest.host_id or harvests.stage(harvest, now) is :past | :called_off {
    return none
  }

  make_plan(db, id, book.tallies(db, viewer))
}

fn make_plan(db: State, harvest_id: Text, tallies: Map<Text, Tally>) -> Plan {
  proved require are_hosts_tallies(db, harvest_id, tallies)

  // The host is never told that more places are covered than there are hands to cover them.
  claim db.open_places(harvest_id) - result.unasked
    <= db.places.all().under(harvest_id).values().sum(place => might_come(db, place))

  // Each request counts for just what its own household could send.
  claim result.unasked == max(0, db.open_places(harvest_id) - db.places.all().under(harvest_id).values().sum(place => min(requested(place), might_come(db, place))))

  Harvest { host_id, date, .. } = db.harvest(harvest_id)
  others = db.households.all_by(it => it.name).keys().filter(id => id != host_id)
  unasked = others.filter(id => db.places.get((harvest_id, id))?.is_unasked_promise() else true)
  neighbors =
    Map.of(unasked, id => (id, neighbor(db, id, harvest_id, date, tallies.get(id) else Tally {})))
  proof debts_are_in_order(db, harvest_id, tallies)
  prove every id, it in neighbors { it.id == id and it.owes.sorted((a, b) => a < b) }
  covered = db.places.all().under(harvest_id).values().sum(place => places_covered(db, place))
  var made = Plan { unasked: max(0, db.open_places(harvest_id) - covered) }
  for id, hands in lineup.fill(made.unasked, neighbors.values()) {
    made.suggestions.push(
      suggestion(db, neighbors.get(id) else panic("only neighbors are lined up"), hands)
    )
  }

  for id in others {
    // A promise counts as an answer, unless more has been asked.
    has_answered = db.places.get((harvest_id, id))?.awaited() == 0
    if has_answered { continue }
    reason = why_busy(db, id, date) else continue
    owes = tallies.get(id)?.they_owe.size else 0
    made.skipped.push(Skipped { id, name: db.household(id).name, owes, reason })
  }

  made
}

spec fn are_hosts_tallies(db: State, harvest_id: Text, tallies: Map<Text, Tally>) -> Bool {
  db.harvests.row(harvest_id) is some(harvest) and every id: Text {
    id == harvest.host_id or book.is_true_tally(tallies.get(id) else Tally {}, db, harvest.host_id, id)
  }
}

proof fn debts_are_in_order(db: State, harvest_id: Text, tallies: Map<Text, Tally>) {
  require are_hosts_tallies(db, harvest_id, tallies)
  claim every id: Text { db.harvests.row(harvest_id)?.host_id == id or (tallies.get(id) else Tally {}).they_owe.sorted((a, b) => a < b) }

  prove every id: Text { if db.harvests.row(harvest_id)?.host_id != id { (tallies.get(id) else Tally {}).they_owe.sorted((a, b) => a < b) } } by {
    ayni.oldest_debt_is_first(tallies.get(id) else Tally {})
  }
}

// The hands that a household has to spare, if it has yet to answer its request.
spec fn might_come(db: State, place: Place) -> Int {
  Place { household_id, date, .. } = place
  is_waiting = place.answer is :asked or (place.answer is :promised and place.more is :asked(_))
  if is_waiting and not absences.is_busy(db, household_id, date) {
    db.spare_hands(household_id, date)
  } else {
    0
  }
}

// A move asks again for a promise and a request for more together.
spec fn requested(place: Place) -> Int {
  more = if place.more is :asked(hands) { hands } else { 0 }
  match place.answer {
    :asked => place.hands + more
    :promised => more
    :declined | :released => 0
  }
}

// A request that's waiting covers only the places that its household could still fill.
fn places_covered(db: State, place: Place) -> Int {
  claim result == min(requested(place), might_come(db, place))

  Place { household_id, date, .. } = place
  if why_busy(db, household_id, date) is not none { return 0 }
  min(place.awaited(), db.free_hands(household_id, date))
}

fn neighbor(db: State, id: Text, harvest_id: Text, date: Date, tally: Tally) -> lineup.Neighbor {
  lineup.Neighbor {
    id,
    free_hands: db.free_hands(id, date),
    is_busy: why_busy(db, id, date) is not none,
    owes: tally.they_owe,
    is_owed: tally.we_owe.size,
    promised: db.places.get((harvest_id, id))?.promised() else 0,
  }
}

fn suggestion(db: State, other: lineup.Neighbor, hands: Int) -> Suggestion {
  household = db.household(other.id)
  Suggestion {
    id: other.id,
    name: household.name,
    phone: household.phone,
    owes: other.owes.size,
    since: other.owes.first(),
    is_owed: other.is_owed,
    free_hands: other.free_hands,
    promised: other.promised,
    hands,
  }
}

// Asking doesn't hold a place, or any of the neighbor's hands.
export mutation ask(
  user: User,
  edit db: State,
  now: Now,
  seen: Seen<Occasion>,
  household_id: Text,
  hands: Hands,
) {
  harvest_id = seen.value.harvest_id
  harvest = access.hosted_harvest(db, user, harvest_id)
  harvests.check_is_open(harvest, now)
  seen.check_unchanged(Occasion { harvest_id, date: harvest.date })
  households.check_exists(db, household_id)
  if household_id == harvest.host_id { fail calls.invalid("That's your own household.") }

  place = Place { harvest_id, household_id, date: harvest.date, hands, answer: :asked }
  if db.places.get((harvest_id, household_id)) is some(earlier) {
    check_can_be_asked_for_more(db, user, earlier, hands)
    check_is_free(db, place)
    db.set_more(harvest_id, household_id, :asked(hands))
  } else {
    check_is_free(db, place)
    db.put_place(place)
  }
}

// The promise has to have been made unasked, and the hands have to be owed beyond it.
fn check_can_be_asked_for_more(db: State, host: User, place: Place, hands: Hands) {
  name = db.household(place.household_id).name
  owes = book.tallies(db, access.viewer(db, host)).get(place.household_id)?.they_owe.size else 0
  if not place.is_unasked_promise() or owes <= place.hands {
    fail calls.invalid("{name} has already been asked, or has answered.")
  }

  if hands > owes - place.hands {
    fail calls.invalid("{name} doesn't owe you that many more days.")
  }
}

fn check_is_free(db: State, place: Place) {
  Place { household_id, date, hands, .. } = place
  name = db.household(household_id).name
  if why_busy(db, household_id, date) is some(reason) {
    fail calls.invalid("{name} {reason} that day.")
  }

  if hands > db.free_hands(household_id, date) {
    fail calls.invalid("{name} doesn't have that many hands free that day.")
  }
}
