// The village's date, which decides what's past and what's still to come.
import time { Date }

// Bolivia's clocks don't change during the year.
const behind_utc = 4h

pub fn today(now: Moment) -> Date {
  // The rules and the mutations both call this, so only this claim would notice a mistake in it.
  // It covers the years from 1970 to after 6000.
  claim if 0 <= now.ms() < 1 << 47 {
    result.start_of_day() + 4h <= now < result.start_of_day() + 28h
  }

  time.date(now - behind_utc)
}

pub fn in_words(date: Date) -> Text { "{time.month_names[date.month - 1]} {date.day}" }

test "the date changes at the village's midnight" {
  date = Date { year: 2027, month: 4, day: 10 }
  expect today(date.start_of_day() + 4h) == date
  expect today(date.start_of_day() + 4h - 1ms).day == 9
}
