// Moving a harvest and calling it off, as rain and frost often require.
import calls { Seen }
import time { Date }
import server/backend { Now, User }
import ../share/values { Answer }
import ./access
import ./calendar
import ./harvests { Occasion }
import ./rows { Harvest, Place }
import ./rules { entries_are_in_place, totals_follow }
import ./state { State }

// The crew promised the old date, so they're asked again for the new one. A request for more that's
// still waiting goes with that.
export mutation move(user: User, edit db: State, now: Now, seen: Seen<Occasion>, date: Date) {
  spec today = calendar.today(now)
  spec is_new_date = date != seen.value.date and date >= today and date.year <= today.year + 1
  claim if entries_are_in_place(old db) {
    succeeds == (may_reschedule(old db, user, now, seen.value) and is_new_date)
  }

  // It moves that harvest alone, and asks its whole crew again.
  spec id = seen.value.harvest_id
  claim if succeeds {
    db.harvests.row(id)?.date == date
      and db.harvests.differs_only_at(old db.harvests, id)
      and every key: (Text, Text) { is_reset_if(key.0 == id, old db, db, key, date, :asked) }
  }

  harvest = changeable_harvest(db, user, now, seen)
  harvests.check_coming_date(date, calendar.today(now))
  if date == harvest.date {
    fail calls.invalid("It's already on that date.", field: "date")
  }

  db.harvests.put(seen.value.harvest_id, Harvest { ..harvest, date, moved_from: harvest.date })
  remove_entries(edit db, seen.value.harvest_id)
  reset_crew(edit db, seen.value.harvest_id, date, :asked)
}

export mutation call_off(user: User, edit db: State, now: Now, seen: Seen<Occasion>) {
  claim if entries_are_in_place(old db) {
    succeeds == may_reschedule(old db, user, now, seen.value)
  }

  harvest = changeable_harvest(db, user, now, seen)
  db.harvests.put(seen.value.harvest_id, Harvest { ..harvest, is_called_off: true })
  remove_entries(edit db, seen.value.harvest_id)
  reset_crew(edit db, seen.value.harvest_id, harvest.date, :released)
}

fn changeable_harvest(db: State, user: User, now: Moment, seen: Seen<Occasion>) -> Harvest {
  harvest_id = seen.value.harvest_id
  harvest = access.hosted_harvest(db, user, harvest_id)
  harvests.check_is_open(harvest, now)
  if access.has_recorded_work(db, access.viewer(db, user), harvest_id) {
    fail calls.invalid("Work has already been recorded at that harvest.")
  }

  seen.check_unchanged(Occasion { harvest_id, date: harvest.date })
  harvest
}

// They all say that nobody came, and one that stayed would stand in the way of the new date's.
fn remove_entries(edit db: State, harvest_id: Text) {
  _ = db.entries.remove_range(:under(harvest_id))
}

// Takes every promise out of a crew. The claims say what the rules' proofs need to know of that.
fn reset_crew(edit db: State, harvest_id: Text, date: Date, answer: Answer) {
  require answer != :promised
  claim only_frees_hands(old db, db) and totals_follow(old db, db)
  claim every key: (Text, Text) {
    is_reset_if(key.0 == harvest_id, old db, db, key, date, answer)
  }

  keys = db.places.all().under(harvest_id).keys()
  for done, key in keys {
    invariant only_frees_hands(old db, db) and totals_follow(old db, db)
    invariant every other: (Text, Text) {
      is_reset_if(keys[..done].has(other), old db, db, other, date, answer)
    }

    place = db.places.get(key) else panic("the key has just been listed")
    db.put_place(Place { ..place, harvest_id, household_id: key.1, date, answer })
  }
}

// Its host may until its day ends, unless either household in an entry says that someone came.
spec fn may_reschedule(db: State, user: User, now: Moment, shown: Occasion) -> Bool {
  harvest = db.harvests.row(shown.harvest_id) else return false
  db.residents.row(user.id)?.household_id == harvest.host_id
    and not harvest.is_called_off
    and calendar.today(now) <= harvest.date == shown.date
    and every key: (Text, Text) {
      if key.0 == shown.harvest_id
          and db.entries.row(key) is some(stored)
          and access.contents(stored) is some(entry) {
        (entry.host_word?.hands else 0) + (entry.helper_word?.hands else 0) == 0
      }
    }
}

spec fn is_reset_if(
  is_due: Bool,
  before: State,
  after: State,
  key: (Text, Text),
  date: Date,
  answer: Answer,
) -> Bool {
  if is_due and before.places.row(key) is not none {
    after.places.row(key) is some(place)
      and (place.date, place.answer) == (date, answer)
      and place.hands == before.places.row(key)?.hands
      and key == (place.harvest_id, place.household_id)
  } else {
    after.places.row(key) == before.places.row(key)
  }
}

spec fn only_frees_hands(before: State, after: State) -> Bool {
  (every key: (Text, Date) {
    (after.promised.row(key) else 0) <= (before.promised.row(key) else 0)
  })
    and (every id: Text {
      (after.crew_sizes.row(id) else 0) <= (before.crew_sizes.row(id) else 0)
    })
}
