// Proves that no reply depends on a request for more that its caller may not see, which would give
// a debt away. It works as privacy.stet does, and nothing calls this code either.
part proofs/request_privacy

import calls { Seen }
import time { Date, YearMonth }
import server/backend { Now, User }
import ../share/values { Hands }
import ./access
import ./access { Viewer }
import ./also_asked
import ./asking
import ./asking { WaitingRequest }
import ./book
import ./calendar
import ./crews
import ./crews { Offer }
import ./harvests
import ./harvests { Occasion }
import ./hosts_day
import ./independence
import ./kept_places
import ./proofs/two_states { answer_alike, reply_alike }
import ./proofs/walks
import ./rescheduling
import ./rows { Place }
import ./state { State }
import ./today

// What a household may know of the place that's saved under this key.
spec fn known(household_id: Text?, db: State, key: (Text, Text)) -> Place? {
  place = try db.places.row(key)
  is_host = db.harvests.row(key.0) is some(harvest) and household_id == harvest.host_id
  if is_host or household_id == key.1 or household_id == place.household_id {
    place
  } else {
    Place { ..place, more: :unasked }
  }
}

spec fn agree_for(household_id: Text?, db: State, other: State) -> Bool {
  identical(other, State { ..db, places: other.places }) and every key: (Text, Text) {
    known(household_id, db, key) == known(household_id, other, key)
  }
}

// Any request for more that the user may not see can have been made, changed or answered.
spec fn look_alike(user: User, db: State, other: State) -> Bool {
  agree_for(db.residents.row(user.id)?.household_id, db, other)
}

// ## Queries
// These are all that read a place. Add a proof for each new one.

pub fn crew_hides_requests(
  user: User,
  db: State,
  other: State,
  now: Now,
  id: Text,
) -> ProofOnly<Bool> fails nothing {
  proved require look_alike(user, db, other)
  claim result

  if access.find_viewer(db, user) is some(viewer) {
    proof same_crews(db, other, viewer)
    proof same_kept_places(db, other, viewer, id, none, calendar.today(now))
    proof same_kept_places(db, other, viewer, id, viewer.household_id, calendar.today(now))
  }

  reply_alike(db, other, it => crews.of_harvest(user, it, now, id))
}

pub fn plan_hides_requests(
  user: User,
  db: State,
  other: State,
  now: Now,
  id: Text,
) -> ProofOnly<Bool> fails nothing {
  proved require look_alike(user, db, other)
  claim result

  // A host may see the whole of each of its crews, so the States differ only at other hosts'.
  independence.plan_ignores_other_hosts(user, db, other, now, id)
}

pub fn other_hosts_hide_requests(
  user: User,
  db: State,
  other: State,
  now: Now,
  id: Text,
) -> ProofOnly<Bool> fails nothing {
  proved require look_alike(user, db, other)
  claim result

  if db.harvests.get(id) is some(harvest) {
    prove every host_id: Text {
      identical(
        hosts_day.hosts_places(db, host_id, harvest.date).filter_map(also_asked.seen_request),
        hosts_day.hosts_places(other, host_id, harvest.date).filter_map(also_asked.seen_request),
      )
    } by {
      same_seen_requests(db, other, db.household_of(user.id), host_id, harvest.date)
    }

    (hosts, other_hosts) =
      (also_asked.all_but_host(db, harvest), also_asked.all_but_host(other, harvest))
    prove hosts.size == other_hosts.size
    prove every i in 0..hosts.size { identical(hosts[i], other_hosts[i]) }
    prove identical(hosts, other_hosts)
  }

  reply_alike(db, other, it => also_asked.other_hosts(user, it, now, id))
}

pub fn month_hides_requests(
  user: User,
  db: State,
  other: State,
  now: Now,
  month: YearMonth?,
) -> ProofOnly<Bool> fails nothing {
  proved require look_alike(user, db, other)
  claim result

  reply_alike(db, other, it => harvests.in_month(user, it, now, month))
}

pub fn overview_hides_requests(user: User, db: State, other: State, now: Now) -> ProofOnly<Bool>
    fails nothing {
  proved require look_alike(user, db, other)
  claim result

  if access.find_viewer(db, user) is some(viewer) and viewer.household_id is some(own_id) {
    proof same_crews(db, other, viewer)
    hosted = today.hosted_harvests(db, viewer, now, own_id)
    other_hosted = today.hosted_harvests(other, viewer, now, own_id)
    prove hosted.size == other_hosted.size
    prove every i in 0..hosted.size { hosted[i].harvest == other_hosted[i].harvest }
    prove every i in 0..hosted.size { hosted[i].crew == other_hosted[i].crew }
    (ahead, other_ahead) =
      (today.harvests_ahead(db, viewer, now), today.harvests_ahead(other, viewer, now))
    prove identical(ahead, other_ahead)
    date = calendar.today(now)
    prove every id: Text {
      db.harvests.row(id) is none
        or kept_places.kept_for_others(db, id, own_id, date)
          == kept_places.kept_for_others(other, id, own_id, date)
    } by {
      same_kept_places(db, other, viewer, id, own_id, date)
    }

    listed = today.could_repay_at(db, own_id, book.balances(db, viewer), ahead)
    (openings, other_openings) =
      (today.openings(db, own_id, date, listed), today.openings(other, own_id, date, listed))
    prove openings.size == other_openings.size
    prove every i in 0..openings.size { openings[i].harvest == other_openings[i].harvest }
    prove every i in 0..openings.size { openings[i].places == other_openings[i].places }
  }

  reply_alike(db, other, it => today.overview(user, it, now))
}

// ## Mutations
// A rule of the store keeps these from copying a request to the hands that the village sees.

// Every mutation that reads a place. Add a case for each new one.
pub type Mutation =
  | promise(Seen<Offer>, Hands)
  | decline(Seen<Offer>)
  | decline_more(Seen<Offer>)
  | ask(Seen<Occasion>, Text, Hands)
  | take_back(Seen<WaitingRequest>)
  | move(Seen<Occasion>, Date)
  | call_off(Seen<Occasion>)

pub fn mutations_hide_requests(
  user: User,
  edit db: State,
  edit other: State,
  now: Now,
  mutation: Mutation,
) -> ProofOnly<Bool> fails nothing {
  proved require look_alike(user, db, other)
  claim result

  if mutation is :promise(seen, _) and access.find_viewer(db, user) is some(viewer) {
    id = seen.value.harvest_id
    proof same_kept_places(db, other, viewer, id, viewer.household_id, calendar.today(now))
  }

  match mutation {
    :promise(seen, hands) =>
      answer_alike(edit db, edit other, it => crews.promise(user, edit it, now, seen, hands))
    :decline(seen) =>
      answer_alike(edit db, edit other, it => crews.decline(user, edit it, now, seen))
    :decline_more(seen) =>
      answer_alike(edit db, edit other, it => crews.decline_more(user, edit it, now, seen))
    :ask(seen, id, hands) =>
      independence.asking_ignores_other_hosts(user, edit db, edit other, now, seen, id, hands)
    :take_back(seen) =>
      answer_alike(edit db, edit other, it => asking.take_back(user, edit it, now, seen))
    :move(seen, date) =>
      answer_alike(edit db, edit other, it => rescheduling.move(user, edit it, now, seen, date))
    :call_off(seen) =>
      answer_alike(edit db, edit other, it => rescheduling.call_off(user, edit it, now, seen))
  }
}
