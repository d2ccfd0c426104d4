// Whether the village is short, when the suggestions leave places over. Some households have hands
// that the host isn't suggested and may not ask for, but which they can offer themselves.
import ./absences
import ./asking { Plan, hands_left, is_day_of }
import ./hosts_day { HostsDay, Row, has_counted, requested }
import ./state { State }

// `rows` are the harvest's places.
pub fn weigh(db: State, harvest_id: Text, _day: HostsDay, rows: [Row], take plan: Plan) -> Plan {
  proved require identical(rows, db.places.entries().filter(row => row.0.0 == harvest_id))
  proved require is_day_of(db, harvest_id, _day),
    plan.suggestions.sum(it => it.hands) <= plan.unasked

  // The village is short by just the places that neither suggested nor spare hands could fill. So
  // a host is never told to try another date while they could fill its crew.
  spec left_over = result.unasked - result.suggestions.sum(it => it.hands)
  claim result.shortfall == max(0, left_over - rows.sum(row => spare_at(db, result, row)))

  Plan { ..plan, shortfall: plan.unasked - plan.suggestions.sum(it => it.hands) }
}

// ## What the claims mean

// The free hands that are neither suggested nor covered by the host's requests that date, if the
// household's request is waiting or it counts as having signed up unasked, and it could still come.
spec fn spare_at(db: State, plan: Plan, row: Row) -> Int {
  ((harvest_id, id), place) = row
  harvest = db.harvests.row(harvest_id) else return 0
  may_be_willing = requested(place) > 0 or (place.answer is :promised and place.more is :unasked)
  if not may_be_willing
      or absences.is_busy(db, id, harvest.date)
      or has_counted(db, harvest_id, id) {
    return 0
  }

  hands_left(db, harvest_id, id) - (plan.suggestions.first_where(it => it.id == id)?.hands else 0)
}
