// Asking a neighbor for hands. The host's plan and taking a request back are parts of this module,
// since an export's address has its module's name.
part asking/plan, asking/take_back

import calls { Seen }
import server/backend { Now, User }
import ../share/values { Hands }
import ./absences { why_busy }
import ./access
import ./book
import ./calendar
import ./harvests { Occasion }
import ./hosts_day { HostsDay, hands_left, might_come, requested }
import ./households
import ./outlook { Outlook }
import ./rows { Place }
import ./rules { crews_are_in_place }
import ./spare_hands { Leftover, Spare }
import ./spoken_for
import ./state { State }
import ./suggesting { Suggestion }

// Asking may keep places for the neighbor, but doesn't stop it from promising its hands anywhere.
export mutation ask(
  user: User,
  edit db: State,
  now: Now,
  seen: Seen<Occasion>,
  household_id: Text,
  hands: Hands,
) {
  claim if succeeds {
    hands <= hands_left(old db, seen.value.harvest_id, household_id)
  }

  harvest_id = seen.value.harvest_id
  harvest = access.hosted_harvest(db, user, harvest_id)
  harvests.check_is_open(harvest, now)
  seen.check_unchanged(Occasion { harvest_id, date: harvest.date })
  households.check_exists(db, household_id)
  if household_id == harvest.host_id { fail calls.invalid("That's your own household.") }
  viewer = access.viewer(db, user)
  if access.hands_worked(db, viewer, harvest_id, household_id) is not none {
    name = db.household(household_id).name
    fail calls.invalid("{name}'s day here is confirmed, so no more of its hands can be counted.")
  }

  place = Place { harvest_id, household_id, date: harvest.date, hands, answer: :asked }
  day = hosts_day.of(db, viewer, harvest)
  if db.places.get((harvest_id, household_id)) is some(earlier) {
    owes = book.tallies(db, viewer).get(household_id)?.they_owe.size else 0
    today = calendar.today(now)
    spoken = spoken_for.count(db, viewer, harvest.host_id, today, day.finished, [household_id])
    check_can_be_asked_for_more(db, earlier, hands, owes, spoken[household_id])
    check_is_free(db, day, place)
    db.set_more(harvest_id, household_id, :asked(hands))
  } else {
    check_is_free(db, day, place)
    db.put_place(place)
  }
}

// The promise has to count as made unasked, and the hands have to be for owed days that aren't
// spoken for.
fn check_can_be_asked_for_more(db: State, place: Place, hands: Hands, owes: Int, spoken: Int) {
  name = db.household(place.household_id).name
  if not place.is_unasked_promise() or owes <= min(spoken, place.hands) {
    fail calls.invalid("{name} has already been asked, or has answered.")
  }

  if hands <= owes - spoken { return }
  if hands > owes - place.hands {
    fail calls.invalid("{name} doesn't owe you that many more days.")
  }

  fail calls.invalid("Too many of the days that {name} owes you are already spoken for.")
}

const asked_elsewhere = "is already asked for all its free hands at your other fields"

fn check_is_free(db: State, day: HostsDay, place: Place) {
  Place { household_id, date, hands, .. } = place
  name = db.household(household_id).name
  if why_busy(db, household_id, date) is some(reason) {
    fail calls.invalid("{name} {reason} that day.")
  }

  free = db.free_hands(household_id, date)
  if hands > free {
    fail calls.invalid("{name} doesn't have that many hands free that day.")
  }

  left = day.hands_left(household_id, free)
  if left == 0 { fail calls.invalid("{name} {asked_elsewhere} that day.") }
  if hands > left {
    fail calls.invalid(
      "{name} has only {left.with_noun("hand", "hands")} that you haven't already asked for that day."
    )
  }
}
