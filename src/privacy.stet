// Proves that no reply, and no refusal, depends on an entry that its caller may not see. A debt is
// worked out from entries, so this covers debts too. Each proof calls the export itself, on two
// States that differ only in such entries. Nothing calls this code.
part proofs/privacy

import calls { Seen }
import time { Date, YearMonth }
import server/backend { Now, Staff, User }
import server/private_rows { Private }
import ../share/values { Hands, HandsOrNone, Note }
import ./absences
import ./access
import ./access { EntryRow, Viewer }
import ./also_asked
import ./asking
import ./asking { WaitingRequest }
import ./book
import ./calendar
import ./crews
import ./crews { Offer }
import ./desk
import ./entries
import ./entries { Figures }
import ./entry { Entry }
import ./harvests
import ./harvests { Occasion }
import ./households
import ./newcomers
import ./proofs/two_states { answer_alike, outcome, reply_alike }
import ./proofs/walks
import ./rescheduling
import ./roles { Role }
import ./rules { entries_are_in_place }
import ./state { State }
import ./today

// This doesn't call access.stet's tests, or a mistake there would change the rule with the code.
spec fn may_see(household_id: Text?, is_secretary: Bool, row: Private<Entry>?) -> Bool {
  stored = row else return false
  entry = access.contents(stored) else return false
  household_id == entry.host_id
    or household_id == entry.helper_id
    or (is_secretary and entry.counted_days() is none)
}

spec fn agree_for(household_id: Text?, is_secretary: Bool, db: State, other: State) -> Bool {
  every key: (Text, Text) {
    (row, other_row) = (db.entries.row(key), other.entries.row(key))
    if may_see(household_id, is_secretary, row) or may_see(household_id, is_secretary, other_row) {
      identical(row, other_row)
    }
  }
}

// Any number of entries that the user may not see can have been added, changed or removed.
spec fn look_alike(user: User, db: State, other: State) -> Bool {
  household_id = db.residents.row(user.id)?.household_id
  differ_only_in_entries(db, other)
    and agree_for(household_id, user.role >= Role.secretary.rank(), db, other)
}

spec fn differ_only_in_entries(db: State, other: State) -> Bool {
  identical(other, State { ..db, entries: other.entries })
}

// ## Queries

// Every query that reads the State for a villager, but for those that have proofs of their own
// below. Add a case for each new one.
pub type Query =
  | days_away
  | neighbors
  | with_neighbor(Text)
  | crew(Text)
  | entries_at(Text)
  | in_month(YearMonth?)
  | all_households
  | own_household
  | standing

pub fn queries_hide_entries(
  user: User,
  db: State,
  other: State,
  now: Now,
  query: Query,
) -> ProofOnly<Bool> fails nothing {
  proved require look_alike(user, db, other)
  claim result

  if access.find_viewer(db, user) is some(viewer) {
    proof same_own_entries(db, other, viewer)
    prove every key: (Text, Text) {
      access.sees_counted(db, viewer, key) == access.sees_counted(other, viewer, key)
    }

    if query is :neighbors and viewer.household_id is not none {
      (balances, other_balances) = (book.balances(db, viewer), book.balances(other, viewer))
      prove identical(balances, other_balances)
    }

    if query is :entries_at(id) | :crew(id) {
      proof same_rows(db, other, viewer, row => access.is_seen_at(viewer, id, row))
    }
  }

  match query {
    :days_away => reply_alike(db, other, it => absences.ours(user, it, now))
    :neighbors => reply_alike(db, other, it => book.neighbors(user, it))
    :with_neighbor(id) => reply_alike(db, other, it => book.with_neighbor(user, it, id))
    :crew(id) => reply_alike(db, other, it => crews.of_harvest(user, it, now, id))
    :entries_at(id) => reply_alike(db, other, it => entries.of_harvest(user, it, id))
    :in_month(month) => reply_alike(db, other, it => harvests.in_month(user, it, now, month))
    :all_households => reply_alike(db, other, it => households.list(user, it))
    :own_household => reply_alike(db, other, it => households.ours(user, it))
    :standing => reply_alike(db, other, it => newcomers.standing(user, it))
  }
}

pub fn plan_hides_entries(
  user: User,
  db: State,
  other: State,
  now: Now,
  id: Text,
) -> ProofOnly<Bool> fails nothing {
  proved require look_alike(user, db, other)
  claim result

  if access.find_viewer(db, user) is some(viewer) {
    proof same_own_entries(db, other, viewer)
  }

  reply_alike(db, other, it => asking.plan(user, it, now, id))
}

pub fn overview_hides_entries(user: User, db: State, other: State, now: Now) -> ProofOnly<Bool>
    fails nothing {
  proved require look_alike(user, db, other)
  claim result

  if access.find_viewer(db, user) is some(viewer) and viewer.household_id is some(own_id) {
    proof same_own_entries(db, other, viewer)
    prove every key: (Text, Text) {
      access.sees_counted(db, viewer, key) == access.sees_counted(other, viewer, key)
    }

    (ahead, other_ahead) =
      (today.harvests_ahead(db, viewer, now), today.harvests_ahead(other, viewer, now))
    prove ahead.size == other_ahead.size
    prove every i in 0..ahead.size { ahead[i] == other_ahead[i] }
    prove identical(ahead, other_ahead)
    (balances, other_balances) = (book.balances(db, viewer), book.balances(other, viewer))
    prove identical(balances, other_balances)
    date = calendar.today(now)
    listed = today.could_repay_at(db, own_id, balances, ahead)
    other_listed = today.could_repay_at(other, own_id, other_balances, other_ahead)
    prove identical(listed, other_listed)
    (openings, other_openings) =
      (today.openings(db, own_id, date, listed), today.openings(other, own_id, date, other_listed))
    prove openings.size == other_openings.size
    prove every i in 0..openings.size { openings[i] == other_openings[i] }
    prove identical(openings, other_openings)
    hosted = today.hosted_harvests(db, viewer, now, own_id)
    other_hosted = today.hosted_harvests(other, viewer, now, own_id)
    prove hosted.size == other_hosted.size
    prove every i in 0..hosted.size { hosted[i] == other_hosted[i] }
    prove identical(hosted, other_hosted)
  }

  reply_alike(db, other, it => today.overview(user, it, now))
}

pub fn other_hosts_hide_entries(
  user: User,
  db: State,
  other: State,
  now: Now,
  id: Text,
) -> ProofOnly<Bool> fails nothing {
  proved require differ_only_in_entries(db, other)
  claim result

  reply_alike(db, other, it => also_asked.other_hosts(user, it, now, id))
}

// The desk shows nothing of any entry but those that `access.open_entries` gives it, which are
// claimed to be the ones that haven't counted.
pub fn desk_hides_entries(staff: Staff, db: State, other: State) -> ProofOnly<Bool> fails nothing {
  proved require differ_only_in_entries(db, other)
  claim result

  viewer = access.find_viewer(db, User.of_staff(staff)) else return proof_only(true)
  if access.open_entries(db, viewer) != access.open_entries(other, viewer) {
    return proof_only(true)
  }

  reply_alike(db, other, it => desk.open_entries(staff, it))
}

// ## Mutations

// Also that what's said in an entry is never copied to a table that others could see.
fn speak_alike<E>(
  edit db: State,
  edit other: State,
  mutation: fn(edit State) fails E,
) -> ProofOnly<Bool> {
  (first, second) = (outcome(() => mutation(edit db)), outcome(() => mutation(edit other)))
  proof_only(identical(first, second) and differ_only_in_entries(old db, db))
}

// Every mutation that reads an entry. Add a case for each new one.
pub type Mutation =
  | promise(Seen<Offer>, Hands)
  | decline(Seen<Offer>)
  | ask(Seen<Occasion>, Text, Hands)
  | take_back(Seen<WaitingRequest>)
  | move(Seen<Occasion>, Date)
  | call_off(Seen<Occasion>)
  | record(Text, Text, HandsOrNone)
  | report(Text, Hands)
  | answer(Seen<Figures>, HandsOrNone, Note)
  | correct(Seen<Figures>, HandsOrNone, Note)

pub fn mutations_hide_entries(
  user: User,
  edit db: State,
  edit other: State,
  now: Now,
  mutation: Mutation,
) -> ProofOnly<Bool> fails nothing {
  proved require look_alike(user, db, other), entries_are_in_place(db), entries_are_in_place(other)
  claim result

  if access.find_viewer(db, user) is some(viewer) {
    proof same_own_entries(db, other, viewer)
    if mutation is :move(seen, _) | :call_off(seen) {
      proof same_work(db, other, viewer, seen.value.harvest_id)
    }
  }

  match mutation {
    :promise(seen, hands) =>
      answer_alike(edit db, edit other, it => crews.promise(user, edit it, now, seen, hands))
    :decline(seen) =>
      answer_alike(edit db, edit other, it => crews.decline(user, edit it, now, seen))
    :ask(seen, id, hands) =>
      answer_alike(edit db, edit other, it => asking.ask(user, edit it, now, seen, id, hands))
    :take_back(seen) =>
      answer_alike(edit db, edit other, it => asking.take_back(user, edit it, now, seen))
    :move(seen, date) =>
      answer_alike(edit db, edit other, it => rescheduling.move(user, edit it, now, seen, date))
    :call_off(seen) =>
      answer_alike(edit db, edit other, it => rescheduling.call_off(user, edit it, now, seen))
    :record(id, helper_id, hands) => speak_alike(
      edit db,
      edit other,
      it => entries.record(user, edit it, now, id, helper_id, hands),
    )
    :report(id, hands) =>
      speak_alike(edit db, edit other, it => entries.report(user, edit it, now, id, hands))
    :answer(seen, hands, note) =>
      speak_alike(edit db, edit other, it => entries.answer(user, edit it, seen, hands, note))
    :correct(seen, hands, note) =>
      speak_alike(edit db, edit other, it => desk.correct(user, edit it, seen, hands, note))
  }
}
