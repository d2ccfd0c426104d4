// The places that waiting requests keep for their households. Nothing here is saved, and it goes
// only by the numbers that the whole village sees, so it gives no debt away.
import time { Date }
import ./absences
import ./absences { why_busy }
import ./proofs/walks
import ./rows { Place }
import ./state { State }

// The last day on which places are kept for a harvest on this date.
pub fn last_day(date: Date) -> Date {
  date.plus_days(-2) else panic("a harvest is posted within 20 years of today")
}

// What's kept for every household but `own_id`, which may be more than the crew has open.
pub fn for_others(db: State, harvest_id: Text, own_id: Text?, today: Date) -> Int {
  claim result >= 0 and result == kept_for_others(db, harvest_id, own_id, today)

  rows = db.places.all().under(harvest_id).to_list()
  proof walks.is_table_filtered(rows, db.places.entries(), row => row.0.0 == harvest_id)
  rows.sum(row => if own_id == row.1.household_id { 0 } else { kept_by(db, row.1, today) })
}

fn kept_by(db: State, place: Place, today: Date) -> Int {
  claim result >= 0 and result == keeps(db, place, today)

  Place { household_id, date, hands, answer, .. } = place
  if answer != :asked or today > last_day(date) or why_busy(db, household_id, date) is not none {
    return 0
  }

  min(hands, db.free_hands(household_id, date))
}

// How many hands a household may add to the crew, if it has them.
pub fn room_for(db: State, harvest_id: Text, own_id: Text, today: Date) -> Int {
  (own, open) = (db.places.get((harvest_id, own_id)), db.open_places(harvest_id))
  asked = if own is some(place) and place.answer is :asked { place.hands } else { 0 }
  max(0, min(open, max(asked, open - for_others(db, harvest_id, own_id, today))))
}

// ## What the claims mean

pub spec fn kept_for_others(db: State, harvest_id: Text, own_id: Text?, today: Date) -> Int {
  db.places.entries()
    .filter(row => row.0.0 == harvest_id)
    .sum(row => keeps_from(db, row.1, own_id, today))
}

pub spec fn keeps_from(db: State, place: Place, own_id: Text?, today: Date) -> Int {
  if own_id == place.household_id { 0 } else { keeps(db, place, today) }
}

// Keeping ends when the day before the harvest begins.
spec fn keeps(db: State, place: Place, today: Date) -> Int {
  if place.answer is :asked
      and today.day_number() < place.date.day_number() - 1
      and not absences.is_busy(db, place.household_id, place.date) {
    min(place.hands, db.unpromised_hands(place.household_id, place.date))
  } else {
    0
  }
}
