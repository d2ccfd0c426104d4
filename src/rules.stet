// What each of the rules in state.stet means. Each compares the State before a change with the one
// after it, and reads only the rows that changed.
import time { Date }
import server/saved_state { Tx }
import ../share/values { Answer, Step }
import ./access
import ./calendar
import ./kept_places
import ./roles { Role }
import ./rows { Place }
import ./state { State }

pub fn is_secretary(tx: Tx) -> Bool { tx.role >= Role.secretary.rank() }

pub fn acts_for(db: State, tx: Tx, household_id: Str) -> Bool {
  db.household_of(tx.user_id) == household_id
}

// ## People and households

pub fn names_are_own(before: State, after: State, tx: Tx) -> Bool {
  is_secretary(tx) or after.names.all_changes(before.names, (id, _, _) => id == tx.user_id)
}

// Whoever is in a household can confirm days for it, and whoever isn't can't report one.
pub fn joining_and_leaving_are_agreed(before: State, after: State, tx: Tx) -> Bool {
  after.residents.all_changes(before.residents, (id, was, now) => {
    if was is some(left) and not is_agreed(before, tx, id, :take_out, left.household_id) {
      return false
    }

    joined = now else return true
    is_agreed(before, tx, id, :let_in, joined.household_id)
      or (is_secretary(tx) and not before.households.has(joined.household_id))
  })
}

// The caller is a secretary in that household, or is the second to want just this step.
fn is_agreed(before: State, tx: Tx, person_id: Text, step: Step, household_id: Text) -> Bool {
  is_inside = acts_for(before, tx, household_id)
  (is_inside and is_secretary(tx))
    or ((is_inside or is_secretary(tx)) and is_second(before, tx, person_id, step, household_id))
}

fn is_second(before: State, tx: Tx, person_id: Text, step: Step, household_id: Text) -> Bool {
  first = before.proposals.get(person_id) else return false
  (first.step, first.household_id) == (step, household_id) and first.proposer_id != tx.user_id
}

pub fn proposals_are_secretaries(before: State, after: State, tx: Tx) -> Bool {
  after.proposals.all_changes(before.proposals, (id, was, now) => {
    if now is some(made) {
      return is_secretary(tx) and made.proposer_id == tx.user_id and id != tx.user_id
    }

    ended = was else return true
    is_secretary(tx) or acts_for(before, tx, ended.household_id) or id == tx.user_id
  })
}

// So a secretary's word is used just once, and only for what they saw.
pub fn proposals_are_current(before: State, after: State) -> Bool {
  after.residents.all_changes(before.residents, (id, _, _) => not after.proposals.has(id))
    and after.applications.all_changes(
      before.applications,
      (id, _, _) => not after.proposals.has(id),
    )
}

// A secretary who could walk into a household could confirm days for it.
pub fn nobody_lets_themselves_in(before: State, after: State, tx: Tx) -> Bool {
  after.residents.all_changes(before.residents, (id, _, now) => {
    resident = now else return true
    id != tx.user_id or not before.households.has(resident.household_id)
  })
}

// A secretary who could walk out of a household could correct its disputes.
pub fn nobody_takes_themselves_out(before: State, after: State, tx: Tx) -> Bool {
  after.residents.all_changes(before.residents, (id, was, _) => {
    left = was else return true
    id != tx.user_id or is_second(before, tx, id, :take_out, left.household_id)
  })
}

pub fn households_are_own(before: State, after: State, tx: Tx) -> Bool {
  after.households.all_changes(before.households, (id, was, now) => {
    now is not none and if was is none { is_secretary(tx) } else { acts_for(before, tx, id) }
  })
}

pub fn absences_are_own(before: State, after: State, tx: Tx) -> Bool {
  after.absences.all_changes(before.absences, (key, _, _) => acts_for(before, tx, key.0))
}

// ## Harvests and crews

pub fn harvests_are_hosts(before: State, after: State, tx: Tx) -> Bool {
  after.harvests.all_changes(before.harvests, (_, was, now) => {
    harvest = now else return false
    earlier = was else return acts_for(before, tx, harvest.host_id)
    harvest.host_id == earlier.host_id and acts_for(before, tx, harvest.host_id)
  })
}

// A helper's report depends on the harvest's date, and on its not being called off.
pub fn past_harvests_are_final(before: State, after: State, tx: Tx) -> Bool {
  after.harvests.all_old_rows(before.harvests, harvest => harvest.date >= calendar.today(tx.now))
}

// An entry that records work is never removed, so it keeps its harvest where it is.
pub fn rescheduling_leaves_no_entry(before: State, after: State) -> Bool {
  after.harvests.all_changes(before.harvests, (id, was, now) => {
    was is none
      or (was?.date == now?.date and was?.is_called_off == now?.is_called_off)
      or after.entries.count_under(id) == 0
  })
}

pub fn calling_off_is_final(before: State, after: State) -> Bool {
  stays_off = after.harvests.all_old_rows(before.harvests, harvest => not harvest.is_called_off)
  crew_is_freed = after.harvests.all_changes(before.harvests, (id, _, now) => {
    now?.is_called_off != true or has_no_promises(after, id)
  })

  nobody_joins = after.places.all_changes(before.places, (key, _, now) => {
    now?.answer == Answer.released or after.harvests.get(key.0)?.is_called_off != true
  })

  stays_off and crew_is_freed and nobody_joins
}

fn has_no_promises(db: State, harvest_id: Text) -> Bool {
  db.places.all().under(harvest_id).values().all(place => place.answer != :promised)
}

pub fn hosts_stay_out_of_crews(before: State, after: State) -> Bool {
  after.places.all_changes(before.places, (key, was, _) => {
    (harvest_id, household_id) = key
    was is not none or after.harvests.get(harvest_id)?.host_id != household_id
  })
}

// A host may ask for hands, take a request back or let hands go, but only a household itself
// promises or declines.
pub fn answers_are_own(before: State, after: State, tx: Tx) -> Bool {
  after.places.all_changes(before.places, (key, was, now) => {
    place = now else return false
    if key != (place.harvest_id, place.household_id) { return false }
    if place.answer is :taken_back and not only_takes_back(was, place) { return false }
    if place.answer is :asked | :released
        or only_asks_for_more(was, place)
        or only_takes_back(was, place) {
      before.harvests.get(place.harvest_id) is some(harvest)
        and acts_for(before, tx, harvest.host_id)
    } else {
      acts_for(before, tx, place.household_id)
    }
  })
}

fn only_asks_for_more(was: Place?, now: Place) -> Bool {
  now.answer is :promised and now.more is :asked(_) and was == Place { ..now, more: :unasked }
}

// A request was waiting, and nothing else about the place has changed.
fn only_takes_back(was: Place?, now: Place) -> Bool {
  earlier = was else return false
  match earlier.answer {
    :asked => now == Place { ..earlier, answer: :taken_back }
    :promised => earlier.more is :asked(_) and now == Place { ..earlier, more: :taken_back }
    :declined | :released | :taken_back => false
  }
}

// So asking, or taking a request back, never changes what a household has promised.
pub fn promises_stand(before: State, after: State, tx: Tx) -> Bool {
  after.places.all_changes(before.places, (key, was, now) => {
    (harvest_id, household_id) = key
    (was?.promised() else 0) == (now?.promised() else 0)
      or acts_for(before, tx, household_id)
      or after.harvests.get(harvest_id)?.date != before.harvests.get(harvest_id)?.date
      or after.harvests.get(harvest_id)?.is_called_off == true
  })
}

// So no move, call-off or refusal can copy a request for more to where the whole village sees it.
pub fn only_promises_set_hands(before: State, after: State, tx: Tx) -> Bool {
  after.places.all_changes(before.places, (key, was, now) => {
    was is none
      or was?.hands == now?.hands
      or (now?.answer == Answer.promised and acts_for(before, tx, key.1))
  })
}

pub fn past_crews_are_final(before: State, after: State, tx: Tx) -> Bool {
  after.places.all_changes(before.places, (key, _, _) => {
    before.harvests.get(key.0) is some(harvest) and harvest.date >= calendar.today(tx.now)
  })
}

// A day that has counted is final, so any further hands would work for nothing. And hands that have
// worked can't be freed for another harvest.
pub fn place_fits_counted_day(worked: Int, was: Place?, now: Place?) -> Bool {
  earlier = was?.promised() else 0
  min(earlier, worked) <= (now?.promised() else 0) <= earlier
    and (now?.awaited() else 0) <= (was?.awaited() else 0)
}

// The plan goes by this date to say whether a household could fill a request.
pub fn places_have_harvests_date(before: State, after: State) -> Bool {
  new_places_match = after.places.all_changes(before.places, (key, _, now) => {
    after.harvests.get(key.0)?.date == now?.date
  })

  all_are_moved = after.harvests.all_changes(before.harvests, (id, was, now) => {
    was is none
      or was?.date == now?.date
      or after.places.all().under(id).values().all(place => place.date == now?.date)
  })

  new_places_match and all_are_moved
}

pub fn promises_keep_their_date(before: State, after: State) -> Bool {
  new_promises_match = after.places.all_changes(before.places, (_, _, now) => {
    place = now else return true
    place.answer != :promised or after.harvests.get(place.harvest_id)?.date == place.date
  })

  none_are_carried = after.harvests.all_changes(before.harvests, (id, was, now) => {
    was is none or was?.date == now?.date or has_no_promises(after, id)
  })

  new_promises_match and none_are_carried
}

// This can be broken from either side: by promising more, or by having fewer.
pub fn promises_fit_households(before: State, after: State, tx: Tx) -> Bool {
  new_promises_fit = after.promised.all_changes(before.promised, (key, was, now) => {
    total = now else 0
    total <= (was else 0)
      or (after.households.get(key.0) is some(home) and total <= home.details.hands)
  })

  old_promises_fit = after.households.all_changes(before.households, (id, was, now) => {
    home = now else return true
    was is none or after.first_date_over(id, home.details.hands, calendar.today(tx.now)) is none
  })

  new_promises_fit and old_promises_fit
}

pub fn crews_fit_harvests(before: State, after: State) -> Bool {
  new_hands_fit = after.crew_sizes.all_changes(before.crew_sizes, (id, was, now) => {
    size = now else 0
    size <= (was else 0)
      or (after.harvests.get(id) is some(harvest) and size <= harvest.details.hands)
  })

  old_hands_fit = after.harvests.all_changes(before.harvests, (id, was, now) => {
    needed = now?.details.hands else 0
    needed >= (was?.details.hands else 0) or needed >= after.crew_size(id)
  })

  new_hands_fit and old_hands_fit
}

// A promise may rise to what its waiting request asked for. Beyond that, it has to leave open all
// the places that were kept for others.
pub fn promises_leave_kept_places(before: State, after: State, tx: Tx) -> Bool {
  after.places.all_changes(before.places, (key, was, now) => {
    (harvest_id, household_id) = key
    hands = now?.promised() else 0
    added = hands - (was?.promised() else 0)
    if added <= 0 { return true }
    if was is some(request) and request.answer is :asked and hands <= request.hands { return true }
    kept = kept_places.for_others(before, harvest_id, household_id, calendar.today(tx.now))
    needed = before.harvests.get(harvest_id)?.details.hands else 0
    kept == 0 or before.crew_size(harvest_id) + added + kept <= needed
  })
}

pub fn totals_add_up(before: State, after: State) -> Bool {
  by_date = after.places.totals_match(
    before.places,
    key: place => (place.household_id, place.date),
    amount: place => place.promised(),
    totals: after.promised,
    totals_before: before.promised,
    total: total => total,
  )

  by_harvest = after.places.totals_match(
    before.places,
    key: place => place.harvest_id,
    amount: place => place.promised(),
    totals: after.crew_sizes,
    totals_before: before.crew_sizes,
    total: total => total,
  )

  by_date and by_harvest
}

// What `totals_add_up` tests, in a form that a proof can carry through a loop.
pub spec fn totals_follow(before: State, after: State) -> Bool {
  by_date = every key: (Text, Date) {
    after.places.sum_change(before.places, it => if (it.household_id, it.date) == key {
      it.promised()
    } else {
      0
    }) == (after.promised.row(key) else 0) - (before.promised.row(key) else 0)
  }

  by_harvest = every id: Text {
    after.places.sum_change(before.places, it => if it.harvest_id == id {
      it.promised()
    } else {
      0
    }) == (after.crew_sizes.row(id) else 0) - (before.crew_sizes.row(id) else 0)
  }

  by_date and by_harvest
}

// Whether the saved totals, which the rules and the plan go by, are the sums of the promises.
spec fn has_true_totals(db: State) -> Bool {
  by_date = every key: (Text, Date) {
    (db.promised.row(key) else 0)
      == db.places.sum(it => if (it.household_id, it.date) == key { it.promised() } else { 0 })
  }

  by_harvest = every id: Text {
    (db.crew_sizes.row(id) else 0)
      == db.places.sum(it => if it.harvest_id == id { it.promised() } else { 0 })
  }

  by_date and by_harvest
}

// `State.rules` has every change prove `totals_follow`, so they always are.
pub proof fn totals_are_always_true(before: State, after: State) {
  claim has_true_totals(State {})
  claim if has_true_totals(before) and totals_follow(before, after) { has_true_totals(after) }
}

// Each place is under its own key, and has its harvest's date. Every change has to keep that true.
pub spec fn crews_are_in_place(db: State) -> Bool {
  every key: (Text, Text) {
    if db.places.row(key) is some(place) {
      key == (place.harvest_id, place.household_id) and db.harvests.row(key.0)?.date == place.date
    }
  }
}

// ## Entries

// Each entry is under its own key, and names its harvest's host. Every change has to keep that
// true.
pub spec fn entries_are_in_place(db: State) -> Bool {
  every key: (Text, Text) {
    if db.entries.row(key) is some(stored) {
      access.contents(stored) is some(entry)
        and key == (entry.harvest_id, entry.helper_id)
        and db.harvests.row(key.0)?.host_id == entry.host_id
    }
  }
}

pub proof fn new_state_is_in_place() {
  claim crews_are_in_place(State {}) and entries_are_in_place(State {})
}
