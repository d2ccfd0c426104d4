// Whether the village is short, when the suggestions leave places over. Some households have hands
// that the host isn't suggested and may not ask for, but which they can offer themselves.
import unicode
import ./absences
import ./hosts_day { PlaceRow, hands_left, has_counted, requested }
import ./outlook { Outlook }
import ./state { State }
import ./suggesting { Suggestion }

pub data Spare { key id: Text, name: Text, phone: Text, hands: Int }

// `shortfall` is how many places neither the suggestions nor the `spare` hands could fill.
pub data Leftover { spare: List<Spare>, shortfall: Int }

// `places` are those that the suggestions were to fill.
pub fn weigh(db: State, outlook: Outlook, places: Int, suggestions: [Suggestion]) -> Leftover {
  proved require outlook.is_true(db)

  // The village is short by just the places that neither suggested nor spare hands could fill. So
  // a host is never told to try another date while they could fill its crew.
  spec left_over = places - suggestions.sum(it => it.hands)
  claim result.shortfall
    == max(0, left_over - outlook.rows.sum(row => spare_at(db, suggestions, row)))

  // If places are left over, each household that has spare hands is named, and no other ever is.
  claim every row in outlook.rows {
    if left_over > 0 and spare_at(db, suggestions, row) > 0 {
      result.spare.any(it => it.id == row.0.1)
    }
  }

  claim every it in result.spare {
    left_over > 0 and any row in outlook.rows {
      row.0.1 == it.id and 0 < it.hands == spare_at(db, suggestions, row)
    }
  }

  unfilled = places - suggestions.sum(it => it.hands)
  crew = outlook.rows.map(row => spare_of(db, outlook, suggestions, row))
  named = crew.filter(it => unfilled > 0 and it.hands > 0)
  Leftover {
    spare: named.sorted_by(it => unicode.name_key(it.name)),
    shortfall: max(0, unfilled - crew.sum(it => it.hands)),
  }
}

fn spare_of(db: State, outlook: Outlook, suggestions: [Suggestion], row: PlaceRow) -> Spare {
  proved require row.0.0 == outlook.harvest_id, outlook.is_true(db)
  claim result.id == row.0.1 and result.hands == spare_at(db, suggestions, row)

  ((_, id), place) = row
  may_offer = (place.awaited() > 0 or place.is_unasked_promise())
    and not outlook.is_finished(id)
    and absences.why_busy(db, id, outlook.date) is none
  suggested = suggestions.first_where(it => it.id == id)?.hands else 0
  hands = if may_offer { outlook.hands_left(db, id) - suggested } else { 0 }
  household = db.household(id)
  Spare { id, name: household.name, phone: household.phone, hands }
}

// ## What the claims mean

// The free hands that are neither suggested nor covered by the host's requests that date, if the
// household's request is waiting or it counts as having signed up unasked, and it could still come.
spec fn spare_at(db: State, suggestions: [Suggestion], row: PlaceRow) -> Int {
  ((harvest_id, id), place) = row
  harvest = db.harvests.row(harvest_id) else return 0
  may_be_willing = requested(place) > 0 or (place.answer is :promised and place.more is :unasked)
  if not may_be_willing
      or absences.is_busy(db, id, harvest.date)
      or has_counted(db, harvest_id, id) {
    return 0
  }

  hands_left(db, harvest_id, id) - (suggestions.first_where(it => it.id == id)?.hands else 0)
}
