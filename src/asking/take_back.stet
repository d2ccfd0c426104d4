// Taking a waiting request back.
part of asking

// A request as its host saw it. `hands` are asked for on top of any that are `promised`.
pub data WaitingRequest { occasion: Occasion, household_id: Text, promised: Int, hands: Int }

export mutation take_back(user: User, edit db: State, now: Now, seen: Seen<WaitingRequest>) {
  spec key = (seen.value.occasion.harvest_id, seen.value.household_id)
  claim if crews_are_in_place(old db) { succeeds == may_take_back(old db, user, now, seen.value) }

  // That request ends, its promise stands, and no other place changes.
  claim if succeeds and crews_are_in_place(old db) {
    db.places.row(key) is some(place)
      and requested(place) == 0
      and place.promised() == (old db).places.row(key)?.promised()
      and db.places.differs_only_at(old db.places, key)
  }

  (harvest_id, household_id) = (seen.value.occasion.harvest_id, seen.value.household_id)
  harvest = access.hosted_harvest(db, user, harvest_id)
  harvests.check_is_open(harvest, now)
  place =
    db.places.get((harvest_id, household_id)) else fail calls.not_found("There's no such request.")
  is_finished =
    access.hands_worked(db, access.viewer(db, user), harvest_id, household_id) is not none
  if place.awaited() == 0 or is_finished {
    fail calls.invalid("Your request to {db.household(household_id).name} is no longer waiting.")
  }

  seen.check_unchanged(WaitingRequest {
    occasion: Occasion { harvest_id, date: harvest.date },
    household_id,
    promised: place.promised(),
    hands: place.awaited(),
  })

  db.take_request_back(harvest_id, household_id)
}

// ## What the claims mean

// Its host may until the harvest's day ends, however full the crew is, if it's still as they saw
// it.
spec fn may_take_back(db: State, user: User, now: Moment, shown: WaitingRequest) -> Bool {
  key = (shown.occasion.harvest_id, shown.household_id)
  harvest = db.harvests.row(key.0) else return false
  place = db.places.row(key) else return false
  db.residents.row(user.id)?.household_id == harvest.host_id
    and not harvest.is_called_off
    and calendar.today(now) <= harvest.date == shown.occasion.date
    and 0 < requested(place) == shown.hands
    and place.promised() == shown.promised
    and access.counted_at(db, key) is none
}
