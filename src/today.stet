// What a household has to do next.
import time { Date }
import server/backend { Now, User }
import ./absences
import ./access { Viewer }
import ./entry { Entry }
import ./book
import ./book { Balance }
import ./calendar
import ./entries
import ./entries { ShownEntry }
import ./harvests
import ./harvests { ListedHarvest }
import ./kept_places
import ./proposals
import ./proposals { Question }
import ./rows { Place }
import ./state { State }

// `chances` are the harvests at which the household could return a day.
pub data Overview {
  date: Date,
  balances: List<Balance>,
  questions: List<Question>,
  to_confirm: List<ShownEntry>,
  with_others: List<ShownEntry>,
  to_record: List<ListedHarvest>,
  asked: List<ListedHarvest>,
  coming: List<ListedHarvest>,
  chances: List<ListedHarvest>,
}

// This is none for someone who has no household.
export query overview(user: User, db: State, now: Now) -> Overview? {
  viewer = try access.find_viewer(db, user)
  (own_id, date) = (try viewer.household_id, calendar.today(now))
  (balances, ahead) = (book.balances(db, viewer), harvests_ahead(db, viewer, now))
  sort_out(db, viewer, Affairs {
    own_id,
    date,
    openings: openings(db, own_id, date, could_repay_at(db, own_id, balances, ahead)),
    balances,
    questions: proposals.questions(db, user),
    entries: access.own_entries(db, viewer),
    ahead,
    hosted: hosted_harvests(db, viewer, now, own_id),
  })
}

// All that's read of the entries and the crews, before it's sorted into the overview's lists.
data Affairs {
  own_id: Text,
  date: Date,
  balances: List<Balance>,
  questions: List<Question>,
  entries: List<Entry>,
  ahead: List<ListedHarvest>,
  openings: List<Opening>,
  hosted: List<Hosted>,
}

fn sort_out(db: State, viewer: Viewer, affairs: Affairs) -> Overview {
  // No household misses a move. A move asks its whole crew again, so one that has declined has seen
  // the new date. Any other that has a place is shown the harvest, whatever the host has done
  // since.
  claim every it in affairs.ahead {
    if it.moved_from is not none
        and not it.is_ours
        and it.our_place is some(place)
        and place.answer != :declined {
      result.asked.has(it) or result.coming.has(it)
    }
  }

  Affairs { own_id, date, balances, ahead, hosted, .. } = affairs
  recorded = Set.of(affairs.entries.map(entry => (entry.harvest_id, entry.helper_id)))
  counted = affairs.entries.filter(entry => entry.status() is :counted)
  finished = Set.of(counted.map(entry => entry.harvest_id))
  uncounted = affairs.entries.filter(entry => entry.status() != :counted)
  open = uncounted.sorted_by(entry => entry.date).map(entry => entries.shown(db, viewer, entry))
  Overview {
    date,
    balances,
    questions: affairs.questions.filter(it => it.household_id == own_id),
    to_confirm: open.filter(is_our_turn),
    with_others: open.filter(entry => not is_our_turn(entry)),
    to_record: hosted.filter(it => needs_roll_call(it, recorded, date)).map(it => it.harvest),
    asked: ahead.filter(needs_our_answer),
    coming: ahead.filter(is_on_our_calendar),
    chances: affairs.openings
      .filter(it => it.places > 0 and not finished.has(it.harvest.id))
      .map(it => it.harvest),
  }
}

// A dispute is the secretary's turn.
fn is_our_turn(entry: ShownEntry) -> Bool {
  entry.put_to_us is not none and entry.status != :disputed
}

fn needs_roll_call(hosted: Hosted, recorded: Set<(Text, Text)>, today: Date) -> Bool {
  promises = hosted.crew.filter(place => place.answer is :promised and place.date <= today)
  promises.any(place => not recorded.has((hosted.harvest.id, place.household_id)))
}

fn needs_our_answer(harvest: ListedHarvest) -> Bool {
  harvest.our_place is some(place) and place.is_waiting()
}

// A harvest that's called off stays there for its crew, so that nobody walks to the field. So does
// one that has moved, for a household whose request was taken back, which may not have seen it.
fn is_on_our_calendar(harvest: ListedHarvest) -> Bool {
  if harvest.is_ours { return harvest.stage != :called_off }
  place = harvest.our_place else return false
  match place.answer {
    :promised | :released => true
    :taken_back => harvest.moved_from is not none
    :asked | :declined => false
  }
}

fn could_join(db: State, own_id: Str, harvest: ListedHarvest) -> Bool {
  harvest.stage != :called_off
    and harvest.our_place is none
    and harvest.promised < harvest.details.hands
    and absences.why_busy(db, own_id, harvest.date) is none
}

fn is_owed(balances: [Balance], id: Str) -> Bool {
  balances.any(it => it.id == id and it.we_owe > 0)
}

// ## What the overview reads
// These are `pub` only for privacy.stet and request_privacy.stet, whose proofs compare each list in
// two States. No other code should call them.

pub data Hosted { harvest: ListedHarvest, crew: List<Place> }

// `places` are those that are neither promised nor kept for other households.
pub data Opening { harvest: ListedHarvest, places: Int }

pub fn could_repay_at(
  db: State,
  own_id: Text,
  balances: [Balance],
  ahead: [ListedHarvest],
) -> List<ListedHarvest> {
  ahead.filter(it => could_join(db, own_id, it) and is_owed(balances, it.host_id))
}

pub fn openings(db: State, own_id: Text, today: Date, listed: [ListedHarvest]) -> List<Opening> {
  listed.map(harvest => Opening {
    harvest,
    places: kept_places.room_for(db, harvest.id, own_id, today),
  })
}

pub fn harvests_ahead(db: State, viewer: Viewer, now: Moment) -> List<ListedHarvest> {
  ids = db.harvests.all_by(it => it.date).from(calendar.today(now)).keys()
  ids.map(id => harvests.listed(db, viewer, now, id))
}

pub fn hosted_harvests(db: State, viewer: Viewer, now: Moment, own_id: Text) -> List<Hosted> {
  ids = db.harvests.all_by(it => it.hosting).under(own_id).keys()
  ids.map(id => Hosted {
    harvest: harvests.listed(db, viewer, now, id),
    crew: access.crew(db, viewer, id),
  })
}
