// Recording who came, and confirming or disputing that.
import calls { Seen }
import time { Date }
import server/backend { Now, User }
import server/private_rows { Private }
import ../share/values { EntryStatus, Hands, HandsOrNone, Note, Side }
import ./access { Viewer }
import ./account
import ./calendar
import ./entry { Entry, Word }
import ./harvests
import ./households
import ./rows { Harvest }
import ./rules { entries_are_in_place }
import ./state { State }

// The numbers that someone saw when they answered. After a move, the same two households may have
// a new entry there, which `date` tells apart.
pub data Figures {
  harvest_id: Text,
  helper_id: Text,
  date: Date,
  host: Int?,
  helper: Int?,
  correction: Int?,
}

// `role` is a household's name, or says that the speaker is the secretary.
pub data Remark { role: Text, speaker: Text, hands: Int, note: Text }

pub data ShownEntry {
  figures: Figures,
  title: Text,
  date: Date,
  host: Text,
  helper: Text,
  status: EntryStatus,
  records_work: Bool,
  remarks: List<Remark>,
  our_side: Side?,
  put_to_us: HandsOrNone?,
}

pub fn figures(entry: Entry) -> Figures {
  Figures {
    harvest_id: entry.harvest_id,
    helper_id: entry.helper_id,
    date: entry.date,
    host: entry.host_word?.hands,
    helper: entry.helper_word?.hands,
    correction: entry.correction?.hands,
  }
}

pub fn shown(db: State, viewer: Viewer, entry: Entry) -> ShownEntry {
  (host, helper) = (db.household(entry.host_id).name, db.household(entry.helper_id).name)
  remarks = [
    remark(db, host, entry.host_word),
    remark(db, helper, entry.helper_word),
    remark(db, "The secretary", entry.correction),
  ]

  our_side = entry.side_of(viewer.household_id)
  ShownEntry {
    figures: figures(entry),
    title: db.harvest(entry.harvest_id).details.title(),
    date: entry.date,
    host,
    helper,
    status: entry.status(),
    records_work: entry.records_work(),
    remarks: remarks.filter_map(it => it),
    our_side,
    put_to_us: if our_side is some(side) { entry.put_to(side) } else { none },
  }
}

fn remark(db: State, role: Str, said: Word?) -> Remark? {
  word = try said
  Remark { role, speaker: account.name_of(db, word.person_id), hands: word.hands, note: word.note }
}

export query of_harvest(user: User, db: State, id: Text) -> List<ShownEntry> {
  viewer = access.viewer(db, user)
  entries = access.entries_of_harvest(db, viewer, id).map(entry => shown(db, viewer, entry))
  entries.sorted_by(entry => entry.helper[..])
}

// The host says who came, whether or not they had signed up.
export mutation record(
  user: User,
  edit db: State,
  now: Now,
  id: Text,
  helper_id: Text,
  hands: HandsOrNone,
) {
  claim if entries_are_in_place(old db) {
    succeeds
        == (may_speak_first(old db, user, now, (id, helper_id), :host)
          and (old db).households.row(helper_id) is not none)
      and if succeeds { is_given(old db, db, (id, helper_id), :host, hands) }
  }

  harvest = access.hosted_harvest(db, user, id)
  check_has_happened(harvest, now)
  households.check_exists(db, helper_id)
  if helper_id == harvest.host_id { fail calls.invalid("Your own hands don't earn a day.") }
  give_first_word(edit db, user, id, helper_id, hands)
}

// A helper says that they came, so that a day isn't lost because the host forgot it.
export mutation report(user: User, edit db: State, now: Now, id: Text, hands: Hands) {
  // Nothing that the host has recorded, or has left out, stops a report.
  spec own_id = (old db).residents.row(user.id)?.household_id else ""
  claim if entries_are_in_place(old db) {
    succeeds == may_speak_first(old db, user, now, (id, own_id), :helper)
      and if succeeds { is_given(old db, db, (id, own_id), :helper, hands) }
  }

  check_has_happened(access.neighbors_harvest(db, user, id), now)
  give_first_word(edit db, user, id, access.own_household(db, user), hands)
}

// Giving the other side's number confirms the entry, and giving any other disputes it.
export mutation answer(
  user: User,
  edit db: State,
  seen: Seen<Figures>,
  hands: HandsOrNone,
  note: Note = "",
) {
  spec key = (seen.value.harvest_id, seen.value.helper_id)
  spec own_id = (old db).residents.row(user.id)?.household_id
  claim every side: Side {
    if saved(old db, key) is some(was) and was.side_of(own_id) == side {
      succeeds
          == (was.counted_days() is none
            and seen.value == figures(was)
            and was.word_of(side.other())?.person_id != user.id)
        and if succeeds { is_given(old db, db, key, side, hands) }
    }
  }

  entry = access.entry(db, access.viewer(db, user), seen.value.harvest_id, seen.value.helper_id)
    else fail calls.not_found("There's no such entry.")
  if entry.status() is :counted {
    fail calls.invalid("Both households have confirmed that, so it's final.")
  }

  seen.check_unchanged(figures(entry))
  give_word(edit db, user, entry, hands, note)
}

fn check_has_happened(harvest: Harvest, now: Moment) {
  match harvests.stage(harvest, now) {
    :called_off => fail calls.invalid("That harvest has been called off.")
    :coming => fail calls.invalid("That harvest hasn't happened yet.")
    :today | :past => {}
  }
}

fn give_first_word(
  edit db: State,
  user: User,
  harvest_id: Text,
  helper_id: Text,
  hands: HandsOrNone,
) {
  Harvest { host_id, date, .. } = db.harvest(harvest_id)
  entry = if db.entries.has((harvest_id, helper_id)) {
    access.entry(db, access.viewer(db, user), harvest_id, helper_id)
      else panic("the caller is one of its two sides")
  } else {
    Entry { harvest_id, host_id, helper_id, date }
  }

  if entry.word_of(access.own_side(db, user, entry)) is not none {
    fail calls.invalid(
      "Your household has already recorded the hands from {db.household(entry.helper_id).name}."
    )
  }

  give_word(edit db, user, entry, hands, "")
}

fn give_word(edit db: State, user: User, take entry: Entry, hands: HandsOrNone, note: Note) {
  entry.say(access.own_side(db, user, entry), Word { hands, person_id: user.id, note })
  save(edit db, entry)
}

pub fn save(edit db: State, entry: Entry) {
  db.entries.put((entry.harvest_id, entry.helper_id), Private(entry.host_id, entry))
}

// ## What the claims mean

spec fn saved(db: State, key: (Text, Text)) -> Entry? {
  stored = try db.entries.row(key)
  access.contents(stored)
}

// The user is of that side's household, the harvest has taken place, and that side has yet to
// speak.
spec fn may_speak_first(db: State, user: User, now: Moment, key: (Text, Text), side: Side) -> Bool {
  harvest = db.harvests.row(key.0) else return false
  resident = db.residents.row(user.id) else return false
  is_of_side = resident.household_id == if side is :host { harvest.host_id } else { key.1 }
  is_of_side
    and key.1 != harvest.host_id
    and not harvest.is_called_off
    and harvest.date <= calendar.today(now)
    and if saved(db, key) is some(entry) {
      entry.word_of(side) is none and entry.word_of(side.other())?.person_id != user.id
    }
}

// That side's number is saved as it was sent, and the other side's is left alone.
spec fn is_given(before: State, after: State, key: (Text, Text), side: Side, hands: Int) -> Bool {
  saved(after, key) is some(entry)
    and entry.word_of(side)?.hands == hands
    and entry.word_of(side.other()) == saved(before, key)?.word_of(side.other())
    and after.entries.differs_only_at(before.entries, key)
}
