// How counts and dates are worded on every screen.
import locale
import time { Date }

pub fn hands(count: Int) -> Text { count.with_noun("hand", "hands") }
pub fn days(count: Int) -> Text { count.with_noun("day", "days") }

pub fn attendance(count: Int) -> Text {
  if count == 0 { "nobody came" } else { "{hands(count)} came" }
}

pub fn date(day: Date) -> Text { locale.date(day) }
pub fn long_date(day: Date) -> Text { locale.date(day, :full) }

pub fn date_range(first: Date, last: Date) -> Text {
  if first == last { date(first) } else { "{date(first)} to {date(last)}" }
}

// Joins the parts that aren't blank.
pub fn dotted(parts: [Text]) -> Text { parts.filter(part => not part.is_blank()).join(" · ") }
