// The values that people type. A form shows the message that follows each `where`.
import time

pub type Name = Text
  where not it.is_blank() and it.char_count() <= 60, "Enter a name of up to 60 characters."

pub type ShortText = Text where it.char_count() <= 60, "Keep this to 60 characters."

// A number of people who work. Each of them earns their household one day.
pub type Hands = Int where 1 <= it <= 99, "Enter a number of hands from 1 to 99."

pub type HandsOrNone = Int where 0 <= it <= 99, "Enter a number of hands from 0 to 99."

// A household with nobody who can work has no hands, and may still host.
pub data HouseholdDetails {
  name: Name,
  hands: HandsOrNone,
  hamlet: ShortText = "",
  phone: ShortText = "",
}

pub type Note = Text where it.char_count() <= 500, "Keep this to 500 characters."

pub table Work | label: Str {
  cutting      | "Cutting"
  stacking     | "Stacking"
  threshing    | "Threshing"
  winnowing    | "Winnowing"
}

// `hands` is how many the host needs from neighbors.
pub data HarvestDetails {
  field: Name,
  work: Work = :cutting,
  hands: Hands,
  starts: time.TimeOfDay? = none,
  note: Note = "",
}

pub fn HarvestDetails.title(self) -> Text { "{@work.label} at {@field}" }

pub type Stage = coming | today | past | called_off

pub fn Stage.crew_can_change(self) -> Bool { self is :coming | :today }

// What a secretary proposes to do with someone and a household.
pub type Step = let_in | take_out

// Where a household stands with a crew. It's `released` if the harvest is called off, and
// `taken_back` if the host has ended its request.
pub type Answer = promised | asked | declined | released | taken_back

pub type Side = host | helper

pub fn Side.other(self) -> Side {
  if self is :host { :helper } else { :host }
}

// An entry is `waiting` until both sides have spoken, and `corrected` while the secretary's number
// waits to be confirmed.
pub type EntryStatus = disputed | corrected | waiting | counted
