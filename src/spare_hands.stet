// Whether the village is short, when the suggestions leave places over. Some households have hands
// that the host isn't suggested and may not ask for, but which they can offer themselves.
import unicode
import ./absences
import ./asking { Plan }
import ./hosts_day { HostsDay, PlaceRow, hands_left, has_counted, is_day_of, requested }
import ./state { State }

pub data Spare { key id: Text, name: Text, phone: Text, hands: Int }

// Fills in the plan's `spare` and `shortfall`. `rows` are the harvest's places.
pub fn weigh(db: State, harvest_id: Text, day: HostsDay, rows: [PlaceRow], plan: Plan) -> Plan {
  proved require identical(rows, db.places.entries().filter(row => row.0.0 == harvest_id))
  proved require is_day_of(db, harvest_id, day)

  // The village is short by just the places that neither suggested nor spare hands could fill. So
  // a host is never told to try another date while they could fill its crew.
  spec left_over = plan.unasked - plan.suggestions.sum(it => it.hands)
  claim result.shortfall == max(0, left_over - rows.sum(row => spare_at(db, plan, row)))

  // If places are left over, each household that has spare hands is named, and no other ever is.
  claim every row in rows {
    if left_over > 0 and spare_at(db, plan, row) > 0 { result.spare.any(it => it.id == row.0.1) }
  }

  claim every it in result.spare {
    left_over > 0
      and any row in rows { row.0.1 == it.id and 0 < it.hands == spare_at(db, plan, row) }
  }

  // Nothing else about the plan changes.
  claim identical(result, Plan { ..plan, spare: result.spare, shortfall: result.shortfall })

  places = plan.unasked - plan.suggestions.sum(it => it.hands)
  crew = rows.map(row => spare_of(db, harvest_id, day, plan, row))
  named = crew.filter(it => places > 0 and it.hands > 0)
  Plan {
    ..plan,
    spare: named.sorted_by(it => unicode.name_key(it.name)),
    shortfall: max(0, places - crew.sum(it => it.hands)),
  }
}

fn spare_of(db: State, harvest_id: Text, day: HostsDay, plan: Plan, row: PlaceRow) -> Spare {
  proved require row.0.0 == harvest_id, is_day_of(db, harvest_id, day)
  claim result.id == row.0.1 and result.hands == spare_at(db, plan, row)

  (id, place, date) = (row.0.1, row.1, db.harvest(harvest_id).date)
  may_offer = (place.awaited() > 0 or place.is_unasked_promise())
    and not day.finished.has(row.0)
    and absences.why_busy(db, id, date) is none
  suggested = plan.suggestions.first_where(it => it.id == id)?.hands else 0
  hands = if may_offer { day.hands_left(id, db.free_hands(id, date)) - suggested } else { 0 }
  household = db.household(id)
  Spare { id, name: household.name, phone: household.phone, hands }
}

// ## What the claims mean

// The free hands that are neither suggested nor covered by the host's requests that date, if the
// household's request is waiting or it counts as having signed up unasked, and it could still come.
spec fn spare_at(db: State, plan: Plan, row: PlaceRow) -> Int {
  ((harvest_id, id), place) = row
  harvest = db.harvests.row(harvest_id) else return 0
  may_be_willing = requested(place) > 0 or (place.answer is :promised and place.more is :unasked)
  if not may_be_willing
      or absences.is_busy(db, id, harvest.date)
      or has_counted(db, harvest_id, id) {
    return 0
  }

  hands_left(db, harvest_id, id) - (plan.suggestions.first_where(it => it.id == id)?.hands else 0)
}
