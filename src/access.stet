// Who may see and do what. Queries and mutations get their rows from these functions, and don't
// test the user themselves.
part proofs/access

import calls
import server/backend { User }
import server/private_rows { Private }
import ../share/values { Side }
import ./entry { Entry }
import ./proofs/walks
import ./roles { Role }
import ./rows { Harvest, Place, Proposal }
import ./state { State }

// Someone who has been let into a household, or a secretary, who needn't have one. Only this module
// can make a Viewer, so a query can't skip the check or ask as someone else.
pub check Viewer { pub readonly household_id: Text?, pub readonly is_secretary: Bool }

pub fn find_viewer(db: State, user: User) -> Viewer? {
  (household_id, is_secretary) = (db.household_of(user.id), user.role >= Role.secretary.rank())
  if household_id is none and not is_secretary { return none }
  Viewer { household_id, is_secretary }
}

pub fn viewer(db: State, user: User) -> Viewer {
  find_viewer(db, user) else fail calls.forbidden("The village secretary hasn't let you in yet.")
}

// The id of the household that the user acts for.
pub fn own_household(db: State, user: User) -> Text {
  db.household_of(user.id) else fail calls.forbidden("That's only for people in a household.")
}

// A secretary who could walk into a household could confirm days for it.
pub fn check_may_add_to_household(secretary_id: Str, person_id: Str) {
  if secretary_id == person_id {
    fail calls.forbidden("Another secretary has to let you into a household that's already here.")
  }
}

// And one who could walk out of a household could correct its disputes.
pub fn check_may_take_out(secretary_id: Str, person_id: Str) {
  if secretary_id == person_id {
    fail calls.forbidden("Another secretary has to take you out of your household.")
  }
}

// Disabling a household's people would shut it out, just as taking them out does, and enabling one
// would let them back in.
pub fn may_disable_or_enable(db: State, rank: Int, person_id: Str) -> Bool {
  rank >= Role.admin.rank() or db.household_of(person_id) is none
}

// ## Proposals

pub fn needs_no_second(db: State, secretary_id: Str, household_id: Str) -> Bool {
  db.household_of(secretary_id) == household_id
}

// The household and the secretaries see a proposal, and any of them may refuse it. Its newcomer
// doesn't, even one who is a secretary.
fn is_put_to(db: State, user: User, person_id: Text, about: Proposal) -> Bool {
  if about.step is :let_in and user.id == person_id { return false }
  user.role >= Role.secretary.rank() or db.household_of(user.id) == about.household_id
}

// Each comes with the id of the person whom it's about.
pub fn proposals(db: State, user: User) -> List<(Text, Proposal)> {
  db.proposals.all().to_list().filter(((person_id, it)) => is_put_to(db, user, person_id, it))
}

// This fails in the same way if there's no proposal and if it's put to others.
pub fn proposal(db: State, user: User, person_id: Text) -> Proposal {
  _ = viewer(db, user)
  if db.proposals.get(person_id) is some(found) and is_put_to(db, user, person_id, found) {
    return found
  }

  fail calls.not_found("That question is no longer waiting.")
}

pub fn may_agree(user: User, about: Proposal) -> Bool { about.proposer_id != user.id }

// ## Harvests

// The whole village may see every harvest.
pub fn harvest(db: State, _viewer: Viewer, id: Str) -> Harvest {
  db.harvests.get(id) else fail calls.not_found("There's no such harvest.")
}

pub fn is_host(viewer: Viewer, harvest: Harvest) -> Bool { viewer.household_id == harvest.host_id }

pub fn hosted_harvest(db: State, user: User, id: Str) -> Harvest {
  found = harvest(db, viewer(db, user), id)
  if db.household_of(user.id) != found.host_id {
    fail calls.forbidden("Only the host can do that.")
  }

  found
}

pub fn neighbors_harvest(db: State, user: User, id: Str) -> Harvest {
  found = harvest(db, viewer(db, user), id)
  if own_household(db, user) == found.host_id { fail calls.forbidden("That's your own harvest.") }
  found
}

// Only a debtor is asked for more hands, so the rest of the village isn't told of it.
pub fn crew(db: State, viewer: Viewer, harvest_id: Text) -> List<Place> {
  claim db.harvests.row(harvest_id) is some(found)
    and result == visible_crew(db, viewer, harvest_id, found.host_id)

  host_id = db.harvest(harvest_id).host_id
  rows = db.places.all().under(harvest_id).to_list()
  proof walks.is_table_filtered(rows, db.places.entries(), row => row.0.0 == harvest_id)
  rows.map(row => visible_place(viewer, host_id, row.1))
}

pub fn visible_place(viewer: Viewer, host_id: Text, place: Place) -> Place {
  is_theirs = viewer.household_id == host_id or viewer.household_id == place.household_id
  if is_theirs { place } else { Place { ..place, more: :unasked } }
}

// ## Entries

pub fn read_entry(viewer: Viewer, stored: Private<Entry>) -> Entry? {
  // Only its two households see an entry, and a secretary until it has counted.
  claim if result is some(found) {
    viewer.household_id == found.host_id
      or viewer.household_id == found.helper_id
      or (viewer.is_secretary and found.counted_days() is none)
  }

  // And they always do.
  claim result == seen_by(viewer, stored)

  inside = try stored.read(private_rows.read_as(stored.owner))
  is_on_desk = viewer.is_secretary and inside.status() != :counted
  if inside.side_of(viewer.household_id) is not none or is_on_desk { inside } else { none }
}

// The inside of a row, which only a proof may look at like this.
pub spec fn contents(stored: Private<Entry>) -> Entry? {
  stored.read(private_rows.read_as(stored.owner))
}

pub spec fn saved_entries(db: State) -> [Entry] {
  db.entries.entries().filter_map(row => contents(row.1))
}

pub spec fn is_party(viewer: Viewer, about: Entry) -> Bool {
  viewer.household_id == about.host_id or viewer.household_id == about.helper_id
}

pub spec fn seen_by(viewer: Viewer, stored: Private<Entry>) -> Entry? {
  inside = try contents(stored)
  is_on_desk = viewer.is_secretary and inside.counted_days() is none
  if is_party(viewer, inside) or is_on_desk { inside } else { none }
}

// This is none both if there's no entry and if it's someone else's.
pub fn entry(db: State, viewer: Viewer, harvest_id: Text, helper_id: Text) -> Entry? {
  found = try read_entry(viewer, try db.entries.get((harvest_id, helper_id)))
  if found.harvest_id != harvest_id or found.helper_id != helper_id {
    panic("an entry is saved under its own key")
  }

  found
}

// The hands that a helper worked at a harvest, if that has counted. The viewer has to be one of the
// two households.
pub fn hands_worked(db: State, viewer: Viewer, harvest_id: Text, helper_id: Text) -> Int? {
  claim result == counted_at(db, (harvest_id, helper_id))

  if not db.entries.has((harvest_id, helper_id)) { return none }
  found = entry(db, viewer, harvest_id, helper_id) else panic("the viewer is one of its two sides")
  try found.counted_days()
}

// This is false of an entry that the viewer may not see.
pub fn sees_counted(db: State, viewer: Viewer, key: (Text, Text)) -> Bool {
  stored = db.entries.get(key) else return false
  read_entry(viewer, stored)?.counted_days() is not none
}

pub spec fn counted_at(db: State, key: (Text, Text)) -> Int? {
  stored = try db.entries.row(key)
  try contents(stored)?.counted_days()
}

pub fn entries_of_harvest(db: State, viewer: Viewer, id: Str) -> List<Entry> {
  claim result == db.entries.entries()
    .filter(row => is_seen_at(viewer, id, row))
    .filter_map(row => contents(row.1))

  rows = db.entries.all().under(id).to_list()
  proof walks.is_table_filtered(rows, db.entries.entries(), row => row.0.0 == id)
  proof harvests_rows_are_read(db.entries.entries(), viewer, id)
  rows.filter_map(row => read_entry(viewer, row.1))
}

// The viewer has to be its host, who may see every entry there.
pub fn has_recorded_work(db: State, viewer: Viewer, harvest_id: Text) -> Bool {
  claim result == any key: (Text, Text) {
    key.0 == harvest_id
      and db.entries.row(key) is some(stored)
      and seen_by(viewer, stored)?.records_work() != false
  }

  rows = db.entries.all().under(harvest_id).to_list()
  rows.any(row => read_entry(viewer, row.1)?.records_work() != false)
}

pub fn own_entries(db: State, viewer: Viewer) -> List<Entry> {
  // The index finds each of the household's entries once, and no others.
  claim result == saved_entries(db).filter(it => is_party(viewer, it))

  own_id = viewer.household_id else return []
  rows = db.entries.all_with_key(it => it.household, own_id).to_list()
  prove every row in rows { identical(db.entries.row(row.0), some(row.1)) }
  prove every row in rows { is_own_row(viewer, row) }
  proof walks.is_table_filtered(rows, db.entries.entries(), row => is_own_row(viewer, row))
  proof own_rows_are_read(db.entries.entries(), viewer)
  rows.filter_map(row => read_entry(viewer, row.1))
}

pub fn open_entries(db: State, viewer: Viewer) -> List<Entry> {
  // A secretary gets every entry that hasn't counted, and no other.
  claim every it in result { it.counted_days() is none and saved_entries(db).has(it) }
  claim if viewer.is_secretary {
    every it in saved_entries(db) { it.counted_days() is not none or result.has(it) }
  }

  rows = db.entries.all_by(it => it.open).to_list()
  prove every row in rows { identical(db.entries.row(row.0), some(row.1)) }
  prove every row in rows { contents(row.1) is some(it) and it.counted_days() is none }
  prove every row in db.entries.entries() {
    if contents(row.1) is some(it) and it.counted_days() is none {
      any other in rows { identical(other, row) }
    }
  }

  rows.filter_map(row => read_entry(viewer, row.1))
}

// Returns why the viewer may not correct this entry, or none if they may.
pub fn correction_refusal(viewer: Viewer, user: User, about: Entry) -> Str? {
  has_spoken = about.host_word?.person_id == user.id or about.helper_word?.person_id == user.id
  correction_rules(
    viewer.is_secretary,
    about.sides_differ(),
    has_spoken or about.side_of(viewer.household_id) is not none,
  )
}

table correction_rules(is_secretary: Bool, is_in_dispute: Bool, has_stake: Bool) -> Str? {
  false | _     | _    => "Only a secretary can correct an entry."
  _     | false | _    => "That entry isn't in dispute."
  _     | _     | true => "You have a part in this, so another secretary has to correct it."
  _     | _     | _    => none
}

// The side that the user may speak for.
pub fn own_side(db: State, user: User, about: Entry) -> Side {
  side = about.side_of(db.household_of(user.id))
    else fail calls.forbidden("Only the host and the helper can confirm a day.")
  if about.word_of(side.other())?.person_id == user.id {
    fail calls.forbidden(
      "You spoke for the other household, so someone else has to answer for this one."
    )
  }

  side
}
