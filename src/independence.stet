// Proves that another host's request never changes a host's plan, or what it may ask for. It works
// as privacy.stet does, and only request_privacy.stet calls this code.
import calls { Seen }
import time { Date }
import server/backend { Now, User }
import ../share/values { Hands }
import ./asking
import ./calendar
import ./harvests { Occasion }
import ./hosts_day
import ./proofs/two_states { answer_alike, reply_alike }
import ./proofs/walks
import ./state { State }

// Any place at another host's harvest can have been added, changed or removed. The totals of the
// promises are the same in both, since a request promises nothing.
spec fn agree_for(household_id: Text?, db: State, other: State) -> Bool {
  identical(other, State { ..db, places: other.places }) and every key: (Text, Text) {
    if db.harvests.row(key.0) is some(harvest) and household_id == harvest.host_id {
      db.places.row(key) == other.places.row(key)
    }
  }
}

pub spec fn look_alike(user: User, db: State, other: State) -> Bool {
  agree_for(db.residents.row(user.id)?.household_id, db, other)
}

pub fn plan_ignores_other_hosts(
  user: User,
  db: State,
  other: State,
  now: Now,
  id: Text,
) -> ProofOnly<Bool> fails nothing {
  proved require look_alike(user, db, other)
  claim result

  if db.harvests.get(id) is some(harvest) and db.household_of(user.id) == harvest.host_id {
    proof same_own_places(db, other, harvest.host_id, harvest.date, calendar.today(now))
    proof same_rows_at(db, other, harvest.host_id, id)
  }

  reply_alike(db, other, it => asking.plan(user, it, now, id))
}

pub fn asking_ignores_other_hosts(
  user: User,
  edit db: State,
  edit other: State,
  now: Now,
  seen: Seen<Occasion>,
  id: Text,
  hands: Hands,
) -> ProofOnly<Bool> fails nothing {
  proved require look_alike(user, db, other)
  claim result

  if db.harvests.get(seen.value.harvest_id) is some(harvest)
      and db.household_of(user.id) == harvest.host_id {
    proof same_own_places(db, other, harvest.host_id, harvest.date, calendar.today(now))
  }

  answer_alike(edit db, edit other, it => asking.ask(user, edit it, now, seen, id, hands))
}

proof fn same_own_places(db: State, other: State, host_id: Text, date: Date, today: Date) {
  require agree_for(host_id, db, other)
  claim identical(
    hosts_day.hosts_places(db, host_id, date),
    hosts_day.hosts_places(other, host_id, date),
  )
  claim identical(
    hosts_day.places_ahead(db, host_id, today),
    hosts_day.places_ahead(other, host_id, today),
  )

  walks.is_table_filtered(
    hosts_day.hosts_places(db, host_id, date),
    other.places.entries(),
    row => hosts_day.is_hosted(other, row.0.0, host_id, date),
  )
  walks.is_table_filtered(
    hosts_day.places_ahead(db, host_id, today),
    other.places.entries(),
    row => hosts_day.is_ahead(other, row.0.0, host_id, today),
  )
}

proof fn same_rows_at(db: State, other: State, host_id: Text, id: Text) {
  require agree_for(host_id, db, other), db.harvests.row(id)?.host_id == host_id

  spec rows = db.places.entries().filter(row => row.0.0 == id)
  claim identical(rows, other.places.entries().filter(row => row.0.0 == id))

  walks.is_table_filtered(rows, other.places.entries(), row => row.0.0 == id)
}
