// The days on which a household doesn't want to be asked.
import calls
import time { Date }
import server/backend { Now, Tx, User }
import ./access
import ./calendar
import ./rows { Absence }
import ./state { State }

pub data DaysAway { key id: Text, first: Date, last: Date }

// Those that aren't over yet, soonest first.
export query ours(user: User, db: State, now: Now) -> List<DaysAway> {
  saved = db.absences.all().under(access.own_household(db, user)).to_list()
  all = saved.map(((key, away)) => DaysAway { id: key.1, first: away.first, last: away.last })
  all.filter(away => away.last >= calendar.today(now)).sorted_by(away => away.first)
}

// With no `last`, it's for one day.
export mutation add(user: User, edit db: State, edit tx: Tx, first: Date, last: Date?) {
  (own_id, until, today) = (access.own_household(db, user), last else first, calendar.today(tx.now))
  if until < first {
    fail calls.invalid("The last day can't be before the first.", field: "last")
  }

  if until < today { fail calls.invalid("Those days have already passed.") }
  if db.first_date_over(own_id, 0, max(first, today)) is some(date) and date <= until {
    fail calls.invalid("You've promised hands for {calendar.in_words(date)}. Tell that host first.")
  }

  db.absences.insert((own_id, tx.new_id()), Absence { first, last: until })
}

export mutation remove(user: User, edit db: State, id: Text) {
  db.absences.remove((access.own_household(db, user), id))
}

// These words follow the household's name.
pub fn why_busy(db: State, id: Text, date: Date) -> Text? {
  claim (result is not none) == is_busy(db, id, date)

  // The reason that's given is true.
  claim if result == "has its own harvest" { hosts_on(db, id, date) }
  claim if result == "is away" { has_absence_on(db, id, date) }
  claim if result == "has no hands free" { db.unpromised_hands(id, date) <= 0 }

  if db.harvests.count_by(it => it.hosting, (id, date)) > 0 { return "has its own harvest" }
  if is_away(db, id, date) { return "is away" }
  if db.free_hands(id, date) <= 0 { return "has no hands free" }
  none
}

fn is_away(db: State, household_id: Str, date: Date) -> Bool {
  db.absences.all().under(household_id).values().any(away => away.first <= date <= away.last)
}

// What it means to be busy, in terms of the saved rows and with no index.
pub spec fn is_busy(db: State, household_id: Text, date: Date) -> Bool {
  hosts_on(db, household_id, date)
    or has_absence_on(db, household_id, date)
    or db.unpromised_hands(household_id, date) <= 0
}

spec fn hosts_on(db: State, household_id: Text, date: Date) -> Bool {
  any id: Text {
    db.harvests.row(id) is some(harvest)
      and harvest.host_id == household_id
      and harvest.date == date
      and not harvest.is_called_off
  }
}

spec fn has_absence_on(db: State, household_id: Text, date: Date) -> Bool {
  any key: (Text, Text) {
    key.0 == household_id and db.absences.row(key) is some(away) and away.first <= date <= away.last
  }
}
