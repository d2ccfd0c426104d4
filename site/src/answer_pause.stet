// An answer moves the cards, so a second tap could fall on another entry's "Yes", which is final.
// The other entries therefore wait while it's on its way, and for a little after it shows.
import runs
import ../../src/entries { Figures }

const pause = 2s

// A harvest's id and a helper's.
type EntryKey = (Text, Text)

// An entry is here once for each of its answers.
var just_answered: List<EntryKey> = []

fn key_of(entry: Figures) -> EntryKey { (entry.harvest_id, entry.helper_id) }

pub fn holds_up(entry: Figures) -> Bool { @just_answered.any(it => it != key_of(entry)) }

// Keep the result until the reply has come. A refusal ends the same way, since the screen is
// brought up to date after either.
pub fn begin(entry: Figures) -> runs.OnExit {
  answered = key_of(entry)
  @just_answered.push(answered)
  on_exit(() => end_soon(answered))
}

action end_soon(answered: EntryKey) {
  overlap if running

  await sleep(pause)
  _ = @just_answered.remove(@just_answered.find(answered) else panic("each answer ends once"))
}
