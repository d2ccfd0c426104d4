// How counts and dates are worded on every screen.
import locale
import time { Date }

pub fn hands(count: Int) -> Text { count.with_noun("hand", "hands") }

pub fn long_date(date: Date) -> Text { locale.date(date, :full) }

// Joins the parts that aren't blank.
pub fn dotted(parts: [Text]) -> Text { parts.filter(part => not part.is_blank()).join(" · ") }
