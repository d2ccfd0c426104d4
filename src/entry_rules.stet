// What the rules about entries in state.stet mean. Each is given an entry as it was, unless it's
// new, and as it is now.
import server/saved_state { Tx }
import ./calendar
import ./entry { Entry, Word }
import ./rules { acts_for, is_secretary }
import ./state { State }

pub fn each_side_speaks_for_itself(before: State, tx: Tx, was: Entry?, now: Entry) -> Bool {
  host_is_own = was?.host_word == now.host_word
    or is_callers(before, tx, now.host_word, now.host_id, now.helper_word)
  helper_is_own = was?.helper_word == now.helper_word
    or is_callers(before, tx, now.helper_word, now.helper_id, now.host_word)
  host_is_own and helper_is_own
}

fn is_callers(before: State, tx: Tx, word: Word?, household_id: Str, other_word: Word?) -> Bool {
  acts_for(before, tx, household_id)
    and word?.person_id == tx.user_id
    and other_word?.person_id != tx.user_id
}

// What a word was about can't change under it either.
pub fn confirmed_days_are_final(was: Entry?, now: Entry) -> Bool {
  earlier = was else return true
  earlier.counted_days() is none
    and (earlier.harvest_id, earlier.host_id, earlier.helper_id, earlier.date)
      == (now.harvest_id, now.host_id, now.helper_id, now.date)
}

pub fn may_be_removed(before: State, after: State, harvest_id: Text, was: Entry) -> Bool {
  (earlier, later) = (before.harvests.get(harvest_id), after.harvests.get(harvest_id))
  (earlier?.date != later?.date or earlier?.is_called_off != later?.is_called_off)
    and (was.host_word?.hands else 0) == 0
    and (was.helper_word?.hands else 0) == 0
}

pub fn work_has_happened(before: State, tx: Tx, was: Entry?, now: Entry) -> Bool {
  if was is not none { return true }
  harvest = before.harvests.get(now.harvest_id) else return false
  harvest.host_id == now.host_id and harvest.date == now.date and now.date <= calendar.today(tx.now)
}

// This looks at the harvest as it is afterward, so one change can't both record and call off.
pub fn harvest_went_ahead(after: State, was: Entry?, now: Entry) -> Bool {
  was is not none or after.harvests.get(now.harvest_id)?.is_called_off == false
}

pub fn has_two_households(was: Entry?, now: Entry) -> Bool {
  was is not none or now.host_id != now.helper_id
}

pub fn correction_is_impartial(before: State, tx: Tx, was: Entry?, now: Entry) -> Bool {
  if was?.correction == now.correction { return true }
  earlier = was else return false
  has_stake = acts_for(before, tx, now.host_id) or acts_for(before, tx, now.helper_id)
  has_spoken =
    earlier.host_word?.person_id == tx.user_id or earlier.helper_word?.person_id == tx.user_id
  is_secretary(tx) and earlier.sides_differ() and not has_stake and not has_spoken
}
