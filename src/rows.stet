// The rows that the server saves. None of these types is sent to the page.
import time { Date }
import unicode
import server/private_rows { Private }
import server/store
import ../share/names
import ../share/places { ShownPlace }
import ../share/values { Answer, Hands, HarvestDetails, HouseholdDetails, Step }
import ./entry { Entry }

pub data Household { details: HouseholdDetails }

// `reading` isn't unique, since saved households may share one, and the store then wouldn't open.
pub data HouseholdIndexes { name: store.Index<Text>, reading: store.Index<Text> }

pub HouseholdIndexes is store.Indexes<Text, Household> {
  fn add_keys(edit self, _id: Text, household: Household) {
    @name.add_unique(unicode.name_key(household.details.name))
    @reading.add(names.reading_of(household.details.name))
  }
}

// Someone who signs in for a household.
pub data Resident { household_id: Text }

pub data ResidentIndexes { household: store.Index<Text> }

pub ResidentIndexes is store.Indexes<Text, Resident> {
  fn add_keys(edit self, _id: Text, resident: Resident) { @household.add(resident.household_id) }
}

// A newcomer's account of their household. Anyone can type any name, so the secretary also gets the
// address that they've shown is theirs.
pub data Application { email: Text, details: HouseholdDetails }

// A secretary's word, which changes nothing until a second person agrees. `email` is the address of
// the person whom it's about.
pub data Proposal { step: Step, household_id: Text, proposer_id: Text, email: Text }

// Both of these days are included.
pub data Absence { first: Date, last: Date } where first <= last

pub data Harvest {
  host_id: Text,
  date: Date,
  details: HarvestDetails,
  moved_from: Date? = none,
  is_called_off: Bool = false,
}

// `hosting` has the host's id and the date, unless the harvest is called off.
pub data HarvestIndexes { date: store.Index<Date>, hosting: store.Index<(Text, Date)> }

pub HarvestIndexes is store.Indexes<Text, Harvest> {
  fn add_keys(edit self, _id: Text, harvest: Harvest) {
    @date.add(harvest.date)
    if not harvest.is_called_off { @hosting.add((harvest.host_id, harvest.date)) }
  }
}

// Whether the host has asked for hands on top of a promise. It's `closed` once the household has
// answered a request with less than it was asked for, or has backed out, and `taken_back` if the
// host has ended the request.
pub type More = unasked | asked(Hands) | closed | taken_back

// A household's place in a crew. `hands` is how many it promised, or was asked for. The whole
// village sees that, so a request for more is kept apart in `more`, even once a move has freed the
// promise.
pub data Place {
  harvest_id: Text,
  household_id: Text,
  date: Date,
  hands: Hands,
  answer: Answer,
  more: More = :unasked,
}

pub fn Place.promised(self) -> Int {
  // The totals and the rules about them both call this, so only this claim would notice a mistake.
  claim if @answer is :promised { result == @hands }
  claim if @answer is :asked | :declined | :released | :taken_back { result == 0 }

  if @answer is :promised { @hands } else { 0 }
}

// The hands in a request that's waiting for the household's answer.
pub fn Place.awaited(self) -> Int {
  if @answer is :asked { @stated_hands() } else { @more_asked() }
}

// The hands that the answer is about. A move asks again for a promise and its `more` together.
fn Place.stated_hands(self) -> Int {
  if @answer != :promised and @more is :asked(hands) { @hands + hands } else { @hands }
}

pub fn Place.more_asked(self) -> Int {
  if @answer is :promised and @more is :asked(hands) { hands } else { 0 }
}

pub fn Place.shown(self) -> ShownPlace {
  // A page sends these two numbers back, and its call is refused unless they're the saved ones.
  claim result.promised() == @promised() and result.awaited() == @awaited()
  claim result.is_waiting() == (@awaited() > 0)

  ShownPlace { hands: @stated_hands(), answer: @answer, more_asked: @more_asked() }
}

// The place once the host has taken its waiting request back. As after the household's own no, a
// later move asks again for the whole of a request, but only for the promise if more was asked.
pub fn Place.taken_back(self) -> Place {
  if @answer is :promised {
    Place { ..self, more: :taken_back }
  } else {
    Place { ..self, answer: :taken_back }
  }
}

// What's shown of a place once its household's day has counted, and no request can be accepted.
pub fn Place.without_request(self) -> Place? {
  if @answer is :asked { return none }
  if @more_asked() > 0 { Place { ..self, more: :closed } } else { self }
}

pub fn Place.is_unasked_promise(self) -> Bool { @answer is :promised and @more is :unasked }

// `household` has both sides of each entry, and `open` has the dates of those that don't count yet.
pub data EntryIndexes { household: store.Index<Text>, open: store.Index<Date> }

pub EntryIndexes is store.Indexes<(Text, Text), Private<Entry>> {
  fn add_keys(edit self, _key: (Text, Text), stored: Private<Entry>) {
    entry = stored.read_for_index(@household)
    @household.add(entry.host_id)
    @household.add(entry.helper_id)
    if entry.counted_days() is none { @open.add(entry.date) }
  }
}
