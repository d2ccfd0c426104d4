// What a household has to do next.
import time { Date }
import server/backend { Now, User }
import ./absences
import ./access { Viewer }
import ./entry { Entry }
import ./book
import ./book { Balance }
import ./calendar
import ./entries
import ./entries { ShownEntry }
import ./harvests
import ./harvests { ListedHarvest }
import ./state { State }

// `chances` are the harvests at which the household could return a day.
pub data Overview {
  date: Date,
  balances: List<Balance>,
  to_confirm: List<ShownEntry>,
  with_others: List<ShownEntry>,
  to_record: List<ListedHarvest>,
  asked: List<ListedHarvest>,
  coming: List<ListedHarvest>,
  chances: List<ListedHarvest>,
}

// This is none for someone who has no household.
export query overview(user: User, db: State, now: Now) -> Overview? {
  viewer = try access.find_viewer(db, user)
  own_id = try viewer.household_id
  make_overview(db, viewer, own_id, now, book.balances(db, viewer), access.own_entries(db, viewer))
}

fn make_overview(
  db: State,
  viewer: Viewer,
  own_id: Text,
  now: Moment,
  balances: [Balance],
  own_entries: [Entry],
) -> Overview {
  date = calendar.today(now)
  ahead = db.harvests
    .all_by(it => it.date)
    .from(date)
    .keys()
    .map(id => harvests.listed(db, viewer, now, id))
  recorded = Set.of(own_entries.map(entry => (entry.harvest_id, entry.helper_id)))
  uncounted = own_entries.filter(entry => entry.status() != :counted)
  open = uncounted.sorted_by(entry => entry.date).map(entry => entries.shown(db, viewer, entry))
  hosted = db.harvests.all_by(it => it.hosting).under(own_id).keys()
  Overview {
    date,
    balances,
    to_confirm: open.filter(is_our_turn),
    with_others: open.filter(entry => not is_our_turn(entry)),
    to_record: hosted
      .filter(id => needs_roll_call(db, recorded, id, date))
      .map(id => harvests.listed(db, viewer, now, id)),
    asked: ahead.filter(needs_our_answer),
    coming: ahead.filter(is_on_our_calendar),
    chances: ahead.filter(
      harvest => could_join(db, own_id, harvest) and is_owed(balances, harvest.host_id)
    ),
  }
}

// A dispute is the secretary's turn.
fn is_our_turn(entry: ShownEntry) -> Bool {
  entry.put_to_us is not none and entry.status != :disputed
}

fn needs_roll_call(db: State, recorded: Set<(Text, Text)>, id: Text, today: Date) -> Bool {
  crew = db.places.all().under(id).values().filter(place => place.answer is :promised)
  crew.any(place => place.date <= today and not recorded.has((id, place.household_id)))
}

fn needs_our_answer(harvest: ListedHarvest) -> Bool {
  harvest.our_place is some(place) and (place.answer is :asked or place.more_asked > 0)
}

// A harvest that's called off stays there for its crew, so that nobody walks to the field.
fn is_on_our_calendar(harvest: ListedHarvest) -> Bool {
  if harvest.is_ours { return harvest.stage != :called_off }
  harvest.our_place is some(place) and place.answer is :promised | :released
}

fn could_join(db: State, own_id: Str, harvest: ListedHarvest) -> Bool {
  harvest.stage != :called_off
    and harvest.our_place is none
    and harvest.promised < harvest.details.hands
    and absences.why_busy(db, own_id, harvest.date) is none
}

fn is_owed(balances: [Balance], id: Str) -> Bool {
  balances.any(it => it.id == id and it.we_owe > 0)
}
