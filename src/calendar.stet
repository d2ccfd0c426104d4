// The village's date, which decides what's past and what's still to come.
import time { Date }

// Bolivia's clocks don't change during the year.
const behind_utc = 4h

pub fn today(now: Moment) -> Date { time.date(now - behind_utc) }

pub fn in_words(date: Date) -> Text { "{time.month_names[date.month - 1]} {date.day}" }

test "the date changes at the village's midnight" {
  date = Date { year: 2027, month: 4, day: 10 }
  expect today(date.start_of_day() + 4h) == date
  expect today(date.start_of_day() + 4h - 1ms).day == 9
}
