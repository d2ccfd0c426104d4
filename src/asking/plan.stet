// The plan that a host sees, of whom to ask for its open places.
part of asking

// `unasked` is how many places are neither promised nor covered by a waiting request, and
// `shortfall` is how many of those neither the suggestions nor the `spare` hands could fill.
pub data Plan {
  unasked: Int,
  suggestions: List<Suggestion> = [],
  skipped: List<Skipped> = [],
  spare: List<Spare> = [],
  shortfall: Int = 0,
}

pub data Skipped { key id: Text, name: Text, owes: Int, reason: Text }

// Only the host gets a plan, and only while the crew can change.
export query plan(user: User, db: State, now: Now, id: Text) -> Plan? {
  viewer = access.viewer(db, user)
  harvest = access.harvest(db, viewer, id)
  if not access.is_host(viewer, harvest) or not harvests.stage(harvest, now).crew_can_change() {
    return none
  }

  make_plan(db, Outlook(db, viewer, id, calendar.today(now)))
}

fn make_plan(db: State, outlook: Outlook) -> Plan {
  proved require outlook.is_true(db)
  spec harvest_id = outlook.harvest_id

  // The host is never told that more places are covered than there are hands to cover them.
  claim db.open_places(harvest_id) - result.unasked
    <= outlook.rows.sum(row => might_come(db, harvest_id, row.1))

  // Each request counts for just what its own household could send, after those at the host's
  // earlier harvests.
  spec could_fill =
    outlook.rows.sum(row => min(requested(row.1), might_come(db, harvest_id, row.1)))
  claim result.unasked == max(0, db.open_places(harvest_id) - could_fill)

  // The rest is just what `share_out` and `weigh` return, so their claims are true of the plan.
  claim identical(result.suggestions, suggesting.share_out(db, outlook, result.unasked))
  claim identical(
    Leftover { spare: result.spare, shortfall: result.shortfall },
    spare_hands.weigh(db, outlook, result.unasked, result.suggestions),
  )

  covered = outlook.rows.sum(row => outlook.covered(db, row.1))
  unasked = max(0, db.open_places(outlook.harvest_id) - covered)
  suggestions = suggesting.share_out(db, outlook, unasked)
  Leftover { spare, shortfall } = spare_hands.weigh(db, outlook, unasked, suggestions)
  Plan {
    unasked,
    suggestions,
    skipped: outlook.others.filter_map(id => skipped(db, outlook, id)),
    spare,
    shortfall,
  }
}

// ## Busy that day

fn skipped(db: State, outlook: Outlook, id: Text) -> Skipped? {
  owes = outlook.tallies.get(id)?.they_owe.size else 0
  reason: Text = if why_busy(db, id, outlook.date) is some(why) {
    // A promise counts as an answer, unless more has been asked.
    if outlook.place_of(id)?.awaited() == 0 { return none }
    why
  } else {
    if not is_taken_elsewhere(db, outlook, id, owes) { return none }
    asked_elsewhere
  }

  Skipped { id, name: db.household(id).name, owes, reason }
}

// Whether the household would be suggested, or would cover a place, but for the host's other
// requests.
fn is_taken_elsewhere(db: State, outlook: Outlook, id: Text, owes: Int) -> Bool {
  if outlook.is_finished(id) { return false }
  place = outlook.place_of(id) else return outlook.hands_left(db, id) == 0
  if place.awaited() > 0 { return outlook.covered(db, place) == 0 }
  place.is_unasked_promise() and owes > place.hands and outlook.hands_left(db, id) == 0
}
