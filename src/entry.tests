fn word(hands: HandsOrNone) -> Word { Word { hands, person_id: "someone" } }

fn recorded(hands: HandsOrNone) -> Entry {
  date = Date { year: 2027, month: 4, day: 10 }
  Entry {
    harvest_id: "pampa",
    host_id: "quispe",
    helper_id: "mamani",
    date,
    host_word: word(hands),
  }
}

test "an entry waits for the helper, and counts when they give the same number" {
  var entry = recorded(2)
  expect entry.status() is :waiting and entry.counted_days() is none
  expect entry.put_to(:helper) == 2 and entry.put_to(:host) is none
  entry.say(:helper, word(2))
  expect entry.status() is :counted and entry.counted_days() == 2
}

test "a correction is put to each side that gave another number" {
  var entry = recorded(1)
  entry.say(:helper, word(3))
  expect entry.status() is :disputed
  entry.correct(word(3))
  expect entry.put_to(:host) == 3 and entry.put_to(:helper) is none
  entry.correct(word(2))
  entry.say(:host, word(2))
  expect entry.status() is :corrected and entry.put_to(:helper) == 2
  entry.say(:helper, word(2))
  expect entry.counted_days() == 2
}

test "refusing a correction sends the entry back to the secretary" {
  var entry = recorded(1)
  entry.say(:helper, word(3))
  entry.correct(word(2))
  entry.say(:helper, word(3))
  expect entry.status() is :disputed and entry.put_to(:host) == 3
  entry.correct(word(2))
  expect entry.status() is :corrected
}
