// Spells one name in many ways, for the tests of names and of the journal.
import ./names { Name }

pub table Gap    | text: Str {
  nothing        | ""
  space          | " "
  dot            | "."
  dot_and_space  | ". "
  dash           | "-"
  apostrophe     | "’"
  no_break_space | "\u{a0}"
}

// These are used in turn, as many times over as a name needs.
pub type Gaps = [Gap; 3]

// `parts` has a name's letters and whole numbers with spaces between them, as in "B C 12 3". This
// puts a gap after each part, but never runs two numbers together, since that makes another name.
pub fn spell(parts: Str, gaps: Gaps) -> Name {
  var spelled = ""
  for at, part in parts.words().list() {
    if part[0].is_digit() and spelled.bytes.last() is some('0'..='9') { spelled.push('/') }
    spelled.add("{part}{gaps[at % gaps.size].text}")
  }

  spelled
}

// Puts a gap after each character of a UPI reference, even inside a number.
pub fn group(reference: Str, gaps: Gaps) -> Name {
  var grouped = ""
  for at, c in reference.char_list() { grouped.add("{c}{gaps[at % gaps.size].text}") }
  grouped
}
