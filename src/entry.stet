// An entry says how many hands one household sent to one harvest. Each side gives its own number,
// and the entry counts once the two are the same. So nobody can confirm a number for someone else,
// or one that they haven't seen.
import time { Date }
import ../share/values { EntryStatus, HandsOrNone, Note, Side }

// What one person said.
pub data Word { hands: HandsOrNone, person_id: Text, note: Note = "" }

pub data Entry {
  harvest_id: Text,
  host_id: Text,
  helper_id: Text,
  date: Date,
  host_word: Word? = none,
  helper_word: Word? = none,
  correction: Word? = none,
  is_correction_refused: Bool = false,
}

// The days that the helper has earned, or none if the entry doesn't count yet.
pub fn Entry.counted_days(self) -> HandsOrNone? {
  claim every days: HandsOrNone {
    (result == days) == (@host_word?.hands == days and @helper_word?.hands == days)
  }

  (host, helper) = (try @host_word, try @helper_word)
  if host.hands == helper.hands { host.hands } else { none }
}

pub fn Entry.sides_differ(self) -> Bool {
  claim result
    == (@host_word is some(host) and @helper_word is some(helper) and host.hands != helper.hands)

  @host_word is not none and @helper_word is not none and @counted_days() is none
}

// A secretary's correction isn't either household's number, so it records none.
pub fn Entry.records_work(self) -> Bool {
  (@host_word?.hands else 0) > 0 or (@helper_word?.hands else 0) > 0
}

pub fn Entry.status(self) -> EntryStatus {
  if @counted_days() is not none { return :counted }
  if not @sides_differ() { return :waiting }
  if @correction is none or @is_correction_refused { :disputed } else { :corrected }
}

pub fn Entry.side_of(self, household_id: Text?) -> Side? {
  if household_id == @host_id { :host } else if household_id == @helper_id { :helper } else { none }
}

pub fn Entry.word_of(self, side: Side) -> Word? {
  if side is :host { @host_word } else { @helper_word }
}

pub fn Entry.say(edit self, side: Side, word: Word) {
  if @correction is some(correction) and correction.hands != word.hands {
    @is_correction_refused = true
  }

  if side is :host { @host_word = word } else { @helper_word = word }
}

pub fn Entry.correct(edit self, word: Word) {
  // Not even a secretary can make a day count.
  claim @counted_days() == (old self).counted_days()

  @correction = word
  @is_correction_refused = false
}

// The number that's been put to this side, unless it has already given that one.
pub fn Entry.put_to(self, side: Side) -> HandsOrNone? {
  proposal = try if @status() is :corrected { @correction } else { @word_of(side.other()) }
  if @word_of(side)?.hands == proposal.hands { none } else { proposal.hands }
}
