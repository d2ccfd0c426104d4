// The suggestions that a host sees, asking a neighbor for hands, and taking a request back.
part asking/take_back, proofs/asking

import calls { Seen }
import time { Date }
import server/backend { Now, User }
import ../share/values { Hands }
import ./absences
import ./absences { why_busy }
import ./access { Viewer }
import ./ayni { Tally }
import ./book
import ./calendar
import ./harvests { Occasion }
import ./hosts_day
import ./hosts_day { HostsDay, PlaceRow, hands_left, has_counted, is_day_of, might_come, requested }
import ./households
import ./lineup
import ./proofs/walks
import ./rows { Harvest, Place }
import ./rules { crews_are_in_place }
import ./spare_hands
import ./spare_hands { Spare }
import ./spoken_for { SpokenFor }
import ./state { State }

// `hands` is how many of the open places fall to this household, on top of any that it has
// `promised`. `free_hands` leaves out those that the host has asked for at its other harvests.
// `spoken_for` is how many of the days that it `owes` have been called in already.
pub data Suggestion {
  key id: Text,
  name: Text,
  phone: Text,
  owes: Int,
  spoken_for: Int,
  since: Date?,
  is_owed: Int,
  free_hands: Int,
  promised: Int,
  hands: Int,
}

pub data Skipped { key id: Text, name: Text, owes: Int, reason: Text }

// `unasked` is how many places are neither promised nor covered by a waiting request, and
// `shortfall` is how many of those neither the suggestions nor the `spare` hands could fill.
pub data Plan {
  unasked: Int,
  suggestions: List<Suggestion> = [],
  skipped: List<Skipped> = [],
  spare: List<Spare> = [],
  shortfall: Int = 0,
}

// Only the host gets a plan, and only while the crew can change.
export query plan(user: User, db: State, now: Now, id: Text) -> Plan? {
  viewer = access.viewer(db, user)
  harvest = access.harvest(db, viewer, id)
  if not access.is_host(viewer, harvest) or not harvests.stage(harvest, now).crew_can_change() {
    return none
  }

  rows = db.places.all().under(id).to_list()
  proof walks.is_table_filtered(rows, db.places.entries(), row => row.0.0 == id)
  today = calendar.today(now)
  (tallies, day) = (book.tallies(db, viewer), hosts_day.of(db, viewer, harvest))
  ids = db.households.all().keys()
  spoken = spoken_for.count(db, viewer, harvest.host_id, today, day.finished, ids)
  made = make_plan(db, id, today, tallies, spoken, day, rows)
  spare_hands.weigh(db, id, day, rows, made)
}

type PlacesByKey = Map<(Text, Text), Place>

fn make_plan(
  db: State,
  harvest_id: Text,
  today: Date,
  tallies: Map<Text, Tally>,
  spoken: SpokenFor,
  day: HostsDay,
  rows: [PlaceRow],
) -> Plan {
  proved require identical(rows, db.places.entries().filter(row => row.0.0 == harvest_id))
  proved require are_hosts_tallies(db, harvest_id, tallies), is_day_of(db, harvest_id, day)
  proved require are_hosts_counts(db, harvest_id, today, spoken)

  // The host is never told that more places are covered than there are hands to cover them.
  claim db.open_places(harvest_id) - result.unasked
    <= rows.sum(row => might_come(db, harvest_id, row.1))

  // Nobody is suggested whose day couldn't be recorded.
  claim every it in result.suggestions { not has_counted(db, harvest_id, it.id) }

  // Each request counts for just what its own household could send, after those at the host's
  // earlier harvests.
  spec could_fill = rows.sum(row => min(requested(row.1), might_come(db, harvest_id, row.1)))
  claim result.unasked == max(0, db.open_places(harvest_id) - could_fill)

  // Every household that can be asked is suggested, and no other. So nobody who is busy is.
  claim every id: Text {
    result.suggestions.any(it => it.id == id)
      == (most_to_suggest(db, harvest_id, tallies, spoken, id) > 0)
  }

  claim every it in result.suggestions { is_true_suggestion(db, harvest_id, tallies, spoken, it) }

  // A place is only left over if everyone has been given all that they can take.
  claim result.suggestions.sum(it => it.hands) <= result.unasked
  claim result.suggestions.sum(it => it.hands) == result.unasked or every it in result.suggestions {
    it.hands == most_to_suggest(db, harvest_id, tallies, spoken, it.id)
  }

  claim starts_with_oldest_days(result.suggestions, tallies, spoken)

  // No owed day is called in twice: nobody is given a place beyond its days that aren't spoken for,
  // while another has both a hand and such a day left.
  claim every it in result.suggestions {
    every other in result.suggestions {
      it.hands <= it.owes - it.spoken_for
        or other.hands >= min(other.free_hands, other.owes - other.spoken_for)
    }
  }

  host_id = db.harvest(harvest_id).host_id
  others = db.households.all_by(it => it.name).keys().filter(id => id != host_id)
  crew = Map.of(rows, row => row)
  prove is_crew(db, harvest_id, crew)
  covered =
    rows.sum(row => hosts_day.places_covered(db, day.finished, day.requests, harvest_id, row.1))
  unasked = max(0, db.open_places(harvest_id) - covered)
  neighbors = unasked_neighbors(db, harvest_id, tallies, spoken, day, crew, others)
  proof debts_are_in_order(db, harvest_id, tallies)
  suggestions = suggest(db, neighbors, unasked)
  proof line_starts_with_oldest_days(db, harvest_id, tallies, spoken, neighbors, suggestions)
  Plan {
    unasked,
    suggestions,
    skipped: others.filter_map(id => skipped(db, harvest_id, tallies, day, crew, id)),
  }
}

// Those of `others` who have neither been asked, answered nor finished, by id.
fn unasked_neighbors(
  db: State,
  harvest_id: Text,
  tallies: Map<Text, Tally>,
  spoken: SpokenFor,
  day: HostsDay,
  crew: PlacesByKey,
  others: [Text],
) -> Map<Text, lineup.Neighbor> {
  proved require is_crew(db, harvest_id, crew), are_the_others(db, harvest_id, others)
  proved require is_day_of(db, harvest_id, day)
  claim are_true_neighbors(db, harvest_id, tallies, spoken, result)

  date = db.harvest(harvest_id).date
  unasked = others.filter(
    id => not day.finished.has((harvest_id, id))
      and (crew.get((harvest_id, id))?.is_unasked_promise() else true)
  )
  found = Map.of(
    unasked,
    id => (
      id,
      neighbor(
        db,
        day,
        id,
        crew.get((harvest_id, id)),
        date,
        tallies.get(id) else Tally {},
        spoken[id],
      ),
    ),
  )
  prove every id: Text {
    unasked.has(id) or most_to_suggest(db, harvest_id, tallies, spoken, id) == 0
  }

  prove every id: Text { found.has(id) == unasked.has(id) }
  prove every id, it in found { it.id == id and it.owes == days_owed(tallies, id) }
  prove every id, it in found {
    it.is_busy == absences.is_busy(db, id, date) and it.free_hands == hands_left(db, harvest_id, id)
  }

  prove every id, it in found {
    it.promised == (db.places.row((harvest_id, id))?.promised() else 0)
  }

  prove every id, it in found {
    it.most_to_ask() == most_to_suggest(db, harvest_id, tallies, spoken, id)
  }

  found
}

fn suggest(db: State, neighbors: Map<Text, lineup.Neighbor>, places: Size) -> List<Suggestion> {
  proved require every id, it in neighbors { it.id == id and it.owes.sorted((a, b) => a < b) }
  claim every id, it in neighbors { result.any(one => one.id == id) == (it.most_to_ask() > 0) }
  claim are_of_neighbors(result, neighbors)
  claim result.sum(it => it.hands) <= places
  claim result.sum(it => it.hands) == places
    or every it in result { it.hands == neighbors[it.id].most_to_ask() }
  claim are_in_line(result, neighbors)

  line = neighbors.values()
  shares = lineup.fill(places, line)
  made = shares.map(
    (id, hands) => suggestion(
      db,
      neighbors.get(id) else panic("only neighbors are lined up"),
      hands,
    )
  )
  prove every i in 0..made.size {
    made[i].id == shares.keys()[i] and made[i].hands == shares.values()[i]
  }

  prove every it in made { shares.get(it.id) == it.hands and neighbors.has(it.id) }
  prove every it in made { line.has(neighbors[it.id]) and neighbors[it.id].id == it.id }
  prove every id, _ in shares { made.any(it => it.id == id) }
  made
}

const asked_elsewhere = "is already asked for all its free hands at your other fields"

fn skipped(
  db: State,
  harvest_id: Text,
  tallies: Map<Text, Tally>,
  day: HostsDay,
  crew: PlacesByKey,
  id: Text,
) -> Skipped? {
  (place, date) = (crew.get((harvest_id, id)), db.harvest(harvest_id).date)
  owes = tallies.get(id)?.they_owe.size else 0
  reason: Text = if why_busy(db, id, date) is some(why) {
    // A promise counts as an answer, unless more has been asked.
    if place?.awaited() == 0 { return none }
    why
  } else {
    if not is_taken_elsewhere(db, day, (harvest_id, id), place, db.free_hands(id, date), owes) {
      return none
    }

    asked_elsewhere
  }

  Skipped { id, name: db.household(id).name, owes, reason }
}

// Whether the household would be suggested, or would cover a place, but for the host's other
// requests.
fn is_taken_elsewhere(
  db: State,
  day: HostsDay,
  key: (Text, Text),
  place: Place?,
  free: Int,
  owes: Int,
) -> Bool {
  (harvest_id, id) = key
  if day.finished.has(key) { return false }
  here = place else return day.hands_left(id, free) == 0
  if here.awaited() > 0 {
    return hosts_day.places_covered(db, day.finished, day.requests, harvest_id, here) == 0
  }

  here.is_unasked_promise() and owes > here.hands and day.hands_left(id, free) == 0
}

fn neighbor(
  db: State,
  day: HostsDay,
  id: Text,
  place: Place?,
  date: Date,
  tally: Tally,
  spoken: Int,
) -> lineup.Neighbor {
  lineup.Neighbor {
    id,
    free_hands: day.hands_left(id, db.free_hands(id, date)),
    is_busy: why_busy(db, id, date) is not none,
    owes: tally.they_owe,
    is_owed: tally.we_owe.size,
    promised: place?.promised() else 0,
    spoken_for: spoken,
  }
}

fn suggestion(db: State, other: lineup.Neighbor, hands: Int) -> Suggestion {
  household = db.household(other.id)
  Suggestion {
    id: other.id,
    name: household.name,
    phone: household.phone,
    owes: other.owes.size,
    spoken_for: min(other.spoken_for, other.owes.size),
    since: other.owes.first(),
    is_owed: other.is_owed,
    free_hands: other.free_hands,
    promised: other.promised,
    hands,
  }
}

// Asking may keep places for the neighbor, but doesn't stop it from promising its hands anywhere.
export mutation ask(
  user: User,
  edit db: State,
  now: Now,
  seen: Seen<Occasion>,
  household_id: Text,
  hands: Hands,
) {
  claim if succeeds {
    hands <= hands_left(old db, seen.value.harvest_id, household_id)
  }

  harvest_id = seen.value.harvest_id
  harvest = access.hosted_harvest(db, user, harvest_id)
  harvests.check_is_open(harvest, now)
  seen.check_unchanged(Occasion { harvest_id, date: harvest.date })
  households.check_exists(db, household_id)
  if household_id == harvest.host_id { fail calls.invalid("That's your own household.") }
  viewer = access.viewer(db, user)
  if access.hands_worked(db, viewer, harvest_id, household_id) is not none {
    name = db.household(household_id).name
    fail calls.invalid("{name}'s day here is confirmed, so no more of its hands can be counted.")
  }

  place = Place { harvest_id, household_id, date: harvest.date, hands, answer: :asked }
  day = hosts_day.of(db, viewer, harvest)
  if db.places.get((harvest_id, household_id)) is some(earlier) {
    check_can_be_asked_for_more(db, viewer, harvest.host_id, now, day, earlier, hands)
    check_is_free(db, day, place)
    db.set_more(harvest_id, household_id, :asked(hands))
  } else {
    check_is_free(db, day, place)
    db.put_place(place)
  }
}

// The promise has to count as made unasked, and the hands have to be for owed days that aren't
// spoken for.
fn check_can_be_asked_for_more(
  db: State,
  host: Viewer,
  host_id: Text,
  now: Moment,
  day: HostsDay,
  place: Place,
  hands: Hands,
) {
  proved require host.household_id == host_id, hosts_day.are_finished(db, host_id, day.finished)

  id = place.household_id
  name = db.household(id).name
  owes = book.tallies(db, host).get(id)?.they_owe.size else 0
  spoken = spoken_for.count(db, host, host_id, calendar.today(now), day.finished, [id])[id]
  if not place.is_unasked_promise() or owes <= min(spoken, place.hands) {
    fail calls.invalid("{name} has already been asked, or has answered.")
  }

  if hands <= owes - spoken { return }
  if hands > owes - place.hands {
    fail calls.invalid("{name} doesn't owe you that many more days.")
  }

  fail calls.invalid("Too many of the days that {name} owes you are already spoken for.")
}

fn check_is_free(db: State, day: HostsDay, place: Place) {
  Place { household_id, date, hands, .. } = place
  name = db.household(household_id).name
  if why_busy(db, household_id, date) is some(reason) {
    fail calls.invalid("{name} {reason} that day.")
  }

  free = db.free_hands(household_id, date)
  if hands > free {
    fail calls.invalid("{name} doesn't have that many hands free that day.")
  }

  left = day.hands_left(household_id, free)
  if left == 0 { fail calls.invalid("{name} {asked_elsewhere} that day.") }
  if hands > left {
    fail calls.invalid(
      "{name} has only {left.with_noun("hand", "hands")} that you haven't already asked for that day."
    )
  }
}

// ## What the claims mean

// The most hands that a household may be suggested for.
spec fn most_to_suggest(
  db: State,
  harvest_id: Text,
  tallies: Map<Text, Tally>,
  spoken: SpokenFor,
  id: Text,
) -> Int {
  harvest = db.harvests.row(harvest_id) else return 0
  if db.households.row(id) is none
      or id == harvest.host_id
      or absences.is_busy(db, id, harvest.date)
      or has_counted(db, harvest_id, id) {
    return 0
  }

  place = db.places.row((harvest_id, id)) else return hands_left(db, harvest_id, id)
  if place.answer != :promised or place.more != :unasked { return 0 }
  min(hands_left(db, harvest_id, id), max(0, days_owed(tallies, id).size - (spoken.get(id) else 0)))
}

spec fn days_owed(tallies: Map<Text, Tally>, id: Text) -> [Date] {
  (tallies.get(id) else Tally {}).they_owe
}

spec fn is_true_suggestion(
  db: State,
  harvest_id: Text,
  tallies: Map<Text, Tally>,
  spoken: SpokenFor,
  it: Suggestion,
) -> Bool {
  owed = days_owed(tallies, it.id)
  0 <= it.hands <= most_to_suggest(db, harvest_id, tallies, spoken, it.id)
    and it.owes == owed.size
    and it.spoken_for == min(spoken.get(it.id) else 0, owed.size)
    and it.since == owed.first()
    and it.is_owed == (tallies.get(it.id) else Tally {}).we_owe.size
    and it.promised == (db.places.row((harvest_id, it.id))?.promised() else 0)
    and it.free_hands == hands_left(db, harvest_id, it.id)
}

spec fn starts_with_oldest_days(
  suggestions: [Suggestion],
  tallies: Map<Text, Tally>,
  spoken: SpokenFor,
) -> Bool {
  is_in_order = every later in 0..suggestions.size {
    every earlier in 0..later {
      suggestions[earlier].id != suggestions[later].id
        and not lineup.is_older(
          day_returned(tallies, spoken, suggestions[later], 0),
          day_returned(tallies, spoken, suggestions[earlier], 0),
        )
    }
  }

  // No place returns a later day, or none, while a free hand could return an older one.
  none_is_passed_over = every given in suggestions {
    every other in suggestions {
      given.hands == 0
        or other.hands >= other.free_hands
        or not lineup.is_older(
          day_returned(tallies, spoken, other, other.hands),
          day_returned(tallies, spoken, given, given.hands - 1),
        )
    }
  }

  is_in_order and none_is_passed_over
}

// The day that a household would return with its next hand, after those that are spoken for and
// `taken` more.
spec fn day_returned(
  tallies: Map<Text, Tally>,
  spoken: SpokenFor,
  it: Suggestion,
  taken: Int,
) -> Date? {
  days_owed(tallies, it.id).get((spoken.get(it.id) else 0) + taken)
}

spec fn are_hosts_tallies(db: State, harvest_id: Text, tallies: Map<Text, Tally>) -> Bool {
  db.harvests.row(harvest_id) is some(harvest) and every id: Text {
    id == harvest.host_id
      or book.is_true_tally(tallies.get(id) else Tally {}, db, harvest.host_id, id)
  }
}

spec fn are_hosts_counts(db: State, harvest_id: Text, today: Date, spoken: SpokenFor) -> Bool {
  db.harvests.row(harvest_id) is some(harvest) and every id: Text {
    db.households.row(id) is none
      or spoken_for.is_true_count(spoken, db, harvest.host_id, today, id)
  }
}
