// How households' names are compared. Two names are the same if they have the same `reading_of`,
// and the page's search goes by `tidy`.
import unicode

// People type these in place of the apostrophe that many Quechua and Aymara names have. U+A78B is
// the capital of U+A78C.
const other_apostrophes =
  "\u{2018}\u{2019}\u{2bc}\u{b4}\u{60}\u{2bb}\u{a78b}\u{a78c}\u{2032}\u{ff07}"

// The name with one space between its words, and plain apostrophes.
pub fn tidy(name: Str) -> Text {
  var tidied = unicode.words(name).join(" ")
  for mark in other_apostrophes.chars { tidied = tidied.replace("{mark}", "'") }

  tidied
}

// What a name reads as on a screen, which shows no invisible character and no second space.
pub fn reading_of(name: Str) -> Text {
  var visible = ""
  for char in name.chars {
    is_hidden = unicode.is_default_ignorable(char) or unicode.category(char) is :control
    if not is_hidden or char.is_space() { visible.push_char(char) }
  }

  tidy(unicode.name_key(visible))
}
