// Signing up for a harvest, and backing out.
import calls { Seen }
import format { Flat }
import time { Date }
import server/backend { Now, User }
import ../share/places { ShownPlace }
import ../share/values { Hands }
import ./absences
import ./access { Viewer }
import ./book
import ./calendar
import ./harvests
import ./harvests { ListedHarvest }
import ./kept_places
import ./rows { Harvest, More, Place }
import ./rules { crews_are_in_place }
import ./state { State }

// `Flat` sends the place's fields beside the others, which is where pages already look for them.
pub data CrewMember {
  key household_id: Text,
  name: Text,
  place: Flat<ShownPlace>,
  is_more_taken_back: Bool,
}

// How the viewer's household stands on the harvest's date. `owes` is its debt to the host, and
// `worked` is the hands in its entry here, once that has counted. `room` is how many more of its
// hands the crew would take.
pub data OurDay { free_hands: Int, room: Int, owes: Int, why_busy: Text?, worked: Int? }

// The open places that are kept for households that have been asked, and the last day of that.
pub data Kept { places: Int, through: Date }

// `our_day` is none for the host, and for a secretary who has no household.
pub data Crew { harvest: ListedHarvest, members: List<CrewMember>, kept: Kept?, our_day: OurDay? }

export query of_harvest(user: User, db: State, now: Now, id: Text) -> Crew {
  viewer = access.viewer(db, user)
  harvest = access.harvest(db, viewer, id)

  // Anyone who may not see an entry goes on seeing the request, or its going would give that away.
  counted = access.entries_of_harvest(db, viewer, id).filter(it => it.status() is :counted)
  finished = Set.of(counted.map(it => it.helper_id))
  places = access.crew(db, viewer, id)
    .filter_map(it => if finished.has(it.household_id) { it.without_request() } else { some(it) })
  members = places.map(place => CrewMember {
    household_id: place.household_id,
    name: db.household(place.household_id).name,
    place: Flat(place.shown()),
    is_more_taken_back: place.answer is :promised and place.more is :taken_back,
  })

  today = calendar.today(now)
  kept = min(db.open_places(id), kept_places.for_others(db, id, none, today))
  Crew {
    harvest: harvests.listed(db, viewer, now, id),
    members: members.sorted_by(member => (Int(member.place.value.answer), member.name[..])),
    kept: if kept > 0 {
      Kept { places: kept, through: kept_places.last_day(harvest.date) }
    } else {
      none
    },
    our_day: our_day(db, viewer, today, id, harvest),
  }
}

fn our_day(db: State, viewer: Viewer, today: Date, id: Text, harvest: Harvest) -> OurDay? {
  own_id = try viewer.household_id
  if access.is_host(viewer, harvest) { return none }
  OurDay {
    free_hands: db.free_hands(own_id, harvest.date),
    room: kept_places.room_for(db, id, own_id, today),
    owes: book.tallies(db, viewer).get(harvest.host_id)?.we_owe.size else 0,
    why_busy: absences.why_busy(db, own_id, harvest.date),
    worked: access.hands_worked(db, viewer, id, own_id),
  }
}

// What someone saw when they answered. So nobody is held to a date that they didn't see, or undoes
// a relative's promise without knowing of it.
pub data Offer { harvest_id: Text, date: Date, promised: Int }

fn check_offer(db: State, user: User, now: Moment, seen: Seen<Offer>) -> Offer {
  harvest_id = seen.value.harvest_id
  harvest = access.neighbors_harvest(db, user, harvest_id)
  harvests.check_is_open(harvest, now)
  promised = db.places.get((harvest_id, access.own_household(db, user)))?.promised() else 0
  offer = Offer { harvest_id, date: harvest.date, promised }
  what_changed: Str = if seen.value.date == offer.date {
    "Someone in your household has just changed its promise."
  } else {
    "That harvest has moved to another date."
  }

  seen.check_unchanged(offer, what_changed)
  offer
}

// `hands` replaces any that the household had promised to this harvest.
export mutation promise(user: User, edit db: State, now: Now, seen: Seen<Offer>, hands: Hands) {
  claim if crews_are_in_place(old db) {
    succeeds == may_promise(old db, user, now, seen.value, hands)
  }

  claim if succeeds {
    db.residents.row(user.id) is some(resident)
      and db.places.row((seen.value.harvest_id, resident.household_id))?.promised() == hands
  }

  household_id = access.own_household(db, user)
  offer = check_offer(db, user, now, seen)
  check_fits_counted_day(db, user, offer, hands)
  Offer { harvest_id, date, .. } = offer
  more = more_after_promise(db.places.get((harvest_id, household_id)), hands)
  room = kept_places.room_for(db, harvest_id, household_id, calendar.today(now))

  // A refusal below undoes this.
  db.put_place(Place { harvest_id, household_id, date, hands, answer: :promised, more })
  check_household_has(hands, left: db.free_hands(household_id, date))
  check_crew_takes(hands, left: db.open_places(harvest_id))
  check_leaves_kept_places(offer, hands, room)
}

// A neighbor who sees how things stand may promise any hands that it has, if the crew has room.
// Beyond what it's asked for, it has to leave the places that are kept for others.
// Once its day has counted, it may only take back hands that didn't work.
spec fn may_promise(db: State, user: User, now: Moment, offer: Offer, hands: Int) -> Bool {
  harvest = db.harvests.row(offer.harvest_id) else return false
  own_id = db.residents.row(user.id)?.household_id else return false
  promised = db.places.row((offer.harvest_id, own_id))?.promised() else 0
  open = harvest.details.hands - (db.crew_sizes.row(offer.harvest_id) else 0)
  kept = kept_places.kept_for_others(db, offer.harvest_id, own_id, calendar.today(now))
  is_asked_for = db.places.row((offer.harvest_id, own_id)) is some(place)
    and place.answer is :asked
    and hands <= place.hands
  own_id != harvest.host_id
    and not harvest.is_called_off
    and harvest.date >= calendar.today(now)
    and (offer.date, offer.promised) == (harvest.date, promised)
    and hands - promised <= db.unpromised_hands(own_id, harvest.date)
    and hands - promised <= open
    and (hands <= promised or is_asked_for or hands - promised <= open - kept)
    and if access.counted_at(db, (offer.harvest_id, own_id)) is some(worked) {
      hands == promised or worked <= hands < promised
    }
}

fn check_fits_counted_day(db: State, user: User, offer: Offer, hands: Int) {
  own_id = access.own_household(db, user)
  worked = access.hands_worked(db, access.viewer(db, user), offer.harvest_id, own_id) else return
  if hands > offer.promised {
    fail calls.invalid("Your day here is confirmed, so no more of your hands can be counted.")
  }

  if hands < min(offer.promised, worked) {
    fail calls.invalid("Your day here is confirmed, so you can't take back hands that have worked.")
  }
}

// A promise answers any request, unless it only repeats the promise that stands. Only one that
// gives all that was asked for leaves the host free to ask for more.
fn more_after_promise(earlier: Place?, hands: Hands) -> More {
  place = earlier else return :unasked
  if place.is_unasked_promise() or place.promised() == hands { return place.more }
  if 0 < place.awaited() <= hands - place.promised() { :unasked } else { :closed }
}

fn check_household_has(hands: Hands, left: Int) {
  if left >= 0 { return }
  most = hands + left
  if most <= 0 {
    fail calls.invalid("Your household has no hands free that day.")
  }

  fail calls.invalid("Your household has only {most.with_noun("hand", "hands")} free that day.")
}

fn check_crew_takes(hands: Hands, left: Int) {
  if left >= 0 { return }
  most = hands + left
  if most <= 0 { fail calls.invalid("That crew is already full.") }
  fail calls.invalid("That crew has room for only {most} of your hands.")
}

fn check_leaves_kept_places(offer: Offer, hands: Hands, room: Int) {
  if hands <= offer.promised + room { return }
  why = "kept for households that the host has asked, through {calendar.in_words(kept_places.last_day(offer.date))}"
  if room == 0 { fail calls.invalid("That crew's open places are {why}.") }
  fail calls.invalid(
    "That crew has room for only {offer.promised + room} of your hands. Its other places are {why}."
  )
}

// Turns down the host's request, or takes back a promise.
export mutation decline(user: User, edit db: State, now: Now, seen: Seen<Offer>) {
  household_id = access.own_household(db, user)
  offer = check_offer(db, user, now, seen)
  check_fits_counted_day(db, user, offer, 0)
  Offer { harvest_id, date, .. } = offer
  place =
    db.places.get((harvest_id, household_id)) else fail calls.invalid("You aren't in that crew.")

  // A later move asks again for the whole of a request, but only for the promise that's taken back.
  more: More = if place.answer is :promised { :closed } else { place.more }
  db.put_place(Place {
    harvest_id,
    household_id,
    date,
    hands: place.hands,
    answer: :declined,
    more,
  })
}

// Turns down a request for more hands, and keeps the promise.
export mutation decline_more(user: User, edit db: State, now: Now, seen: Seen<Offer>) {
  household_id = access.own_household(db, user)
  Offer { harvest_id, .. } = check_offer(db, user, now, seen)
  if (db.places.get((harvest_id, household_id))?.more_asked() else 0) == 0 {
    fail calls.invalid("You aren't being asked for more.")
  }

  db.set_more(harvest_id, household_id, :closed)
}
