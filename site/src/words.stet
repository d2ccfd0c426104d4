// How counts and dates are worded on every screen.

pub fn hands(count: Int) -> Text { count.with_noun("hand", "hands") }

// Joins the parts that aren't blank.
pub fn dotted(parts: [Text]) -> Text { parts.filter(part => not part.is_blank()).join(" · ") }
