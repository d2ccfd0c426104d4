// What the server and the page's search both overlook in how a name is typed.
import unicode

// People type these in place of the apostrophe that many Quechua and Aymara names have. U+A78B is
// the capital of U+A78C.
const other_apostrophes =
  "\u{2018}\u{2019}\u{2bc}\u{b4}\u{60}\u{2bb}\u{a78b}\u{a78c}\u{2032}\u{ff07}"

// The name with one space between its words, and plain apostrophes.
pub fn tidy(name: Str) -> Text {
  var tidied = unicode.words(name).join(" ")
  for mark in other_apostrophes.chars { tidied = tidied.replace("{mark}", "'") }

  tidied
}
