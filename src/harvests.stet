// Posting and listing harvests.
import calls { Edit }
import time { Date, YearMonth }
import server/backend { Now, Tx, User }
import ../share/places { ShownPlace }
import ../share/values { HarvestDetails, Stage }
import ./access
import ./access { Viewer }
import ./calendar
import ./rows { Harvest, Place }
import ./state { State }

// A harvest as its host saw it when they asked for hands, moved it or called it off.
pub data Occasion { harvest_id: Text, date: Date }

pub data ListedHarvest {
  key id: Text,
  host_id: Text,
  host: Text,
  date: Date,
  moved_from: Date?,
  details: HarvestDetails,
  stage: Stage,
  promised: Int,
  is_ours: Bool,
  our_place: ShownPlace?,
}

pub fn stage(harvest: Harvest, now: Moment) -> Stage {
  if harvest.is_called_off { return :called_off }
  today = calendar.today(now)
  if harvest.date < today { :past } else if harvest.date == today { :today } else { :coming }
}

pub fn listed(db: State, viewer: Viewer, now: Moment, id: Str) -> ListedHarvest {
  harvest = db.harvest(id)
  ListedHarvest {
    id,
    host_id: harvest.host_id,
    host: db.household(harvest.host_id).name,
    date: harvest.date,
    moved_from: harvest.moved_from,
    details: harvest.details,
    stage: stage(harvest, now),
    promised: db.crew_size(id),
    is_ours: access.is_host(viewer, harvest),
    our_place: own_place(db, viewer, id).map(it => it.shown()),
  }
}

fn own_place(db: State, viewer: Viewer, id: Str) -> Place? {
  key: (Text, Text) = (id, try viewer.household_id)
  saved = try db.places.get(key)
  if access.sees_counted(db, viewer, key) { saved.without_request() } else { saved }
}

pub data Month { month: YearMonth, today: Date, harvests: List<ListedHarvest>, may_host: Bool }

// One month's harvests in order of date, or this month's if none is given.
export query in_month(user: User, db: State, now: Now, wanted: YearMonth?) -> Month {
  (viewer, today) = (access.viewer(db, user), calendar.today(now))
  month = wanted else today.year_month()
  ids = db.harvests.all_by(it => it.date).from(month.first_day()).through(month.last_day()).keys()
  Month {
    month,
    today,
    harvests: ids.map(id => listed(db, viewer, now, id)),
    may_host: viewer.household_id is not none,
  }
}

// A harvest that `is_over` brings days that are already owed into the book. Its host has to say so,
// since otherwise a past date is a slip.
export mutation post(
  user: User,
  edit db: State,
  edit tx: Tx,
  date: Date,
  details: HarvestDetails,
  is_over: Bool,
) -> Text {
  (host_id, today) = (access.own_household(db, user), calendar.today(tx.now))
  if is_over { check_earlier_date(date, today) } else { check_coming_date(date, today) }
  id = tx.new_id()
  db.harvests.insert(id, Harvest { host_id, date, details })
  id
}

// The outer limits here and below only catch a mistyped year.
pub fn check_coming_date(date: Date, today: Date) {
  if date < today {
    fail calls.invalid("That date has already passed.", field: "date")
  }

  if date.year > today.year + 1 {
    fail calls.invalid("Choose a date this year or next.", field: "date")
  }
}

fn check_earlier_date(date: Date, today: Date) {
  if date > today {
    fail calls.invalid("That date hasn't come yet.", field: "date")
  }

  if date.year < today.year - 20 {
    fail calls.invalid("Choose a date in the last 20 years.", field: "date")
  }
}

export mutation update(
  user: User,
  edit db: State,
  now: Now,
  id: Text,
  change: Edit<HarvestDetails>,
) -> HarvestDetails {
  harvest = access.hosted_harvest(db, user, id)
  check_is_open(harvest, now)
  details = change.over(harvest.details)
  if details.hands < db.crew_size(id) {
    fail calls.invalid("Neighbors have already promised {db.crew_size(id)}.", field: "hands")
  }

  db.harvests.put(id, Harvest { ..harvest, details })
  details
}

// A harvest and its crew can change until the end of its day.
pub fn check_is_open(harvest: Harvest, now: Moment) {
  match stage(harvest, now) {
    :called_off => fail calls.invalid("That harvest has been called off.")
    :past => fail calls.invalid("That harvest's date has passed.")
    :coming | :today => {}
  }
}
