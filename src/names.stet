// Names of people, lanes, houses and books, which are never typed quite the same way twice.
import unicode

// What the treasurer typed. It's safe to print, and has something to tell it from other names.
pub type Name = Text where is_name(it), "has to have a letter or a digit, and be on one line"

// Two spellings of one name have the same key.
pub type NameKey = distinct Text

// Two spellings of one UPI reference have the same key.
pub type UpiKey = distinct NameKey

pub fn is_name(text: Str) -> Bool {
  not text.chars.any(c => c.is_unsafe_to_print())
    and text.chars.any(c => unicode.is_letter(c) or unicode.is_digit(c))
}

// Ignores case, spacing, punctuation, leading zeros and the script of a digit. A break between two
// numbers still counts, since 12/3 and 123 are different houses.
pub fn key_of(name: Str) -> NameKey {
  var key = ""
  for word in words_of(name) {
    if ends_in_numeral(key) and starts_with_numeral(word) { key.push(' ') }
    key.add(word)
  }

  NameKey(unicode.nfc(key))  // Some letters combine once there's nothing between them.
}

// As `key_of`, but no break counts. So 4471 0210 is one number, and its zero isn't a leading one.
pub fn upi_key_of(reference: Str) -> UpiKey { UpiKey(key_of(without_gaps(reference))) }

// References that have the same characters, apart from their gaps, are one.
pub proof fn grouping_is_ignored(one: Str, other: Str) {
  require one.char_list().filter(c => not is_gap(c)) == other.char_list().filter(c => not is_gap(c))
  claim upi_key_of(one) == upi_key_of(other)
}

fn without_gaps(text: Str) -> Text { Text.from_chars(text.char_list().filter(c => not is_gap(c))) }

fn is_gap(c: Char) -> Bool {
  if c.is_digit() { return false }  // This saves a search of Unicode's table.
  c.is_space() or unicode.is_punctuation_or_symbol(c)
}

fn starts_with_numeral(text: Str) -> Bool { text.chars.first() is some(c) and is_numeral(c) }

fn ends_in_numeral(text: Str) -> Bool {
  var chars = text.chars
  chars.next_back() is some(c) and is_numeral(c)
}

// A digit, or a character such as Ⅹ or ½.
fn is_numeral(c: Char) -> Bool {
  unicode.category(c) is :decimal_number | :letter_number | :other_number
}

// Sorts numbers by value and ahead of words, so that house 9 comes before 12, and 12 before 12A. It
// goes word by word, so two spellings of one name can sort apart. Match names by `key_of`.
pub fn sort_key(name: Str) -> List<(Bool, Int, Text)> {
  words_of(name)
    .map(word => if is_number(word) { (false, word.size, word) } else { (true, 0, word) })
}

fn is_number(word: Str) -> Bool { word.bytes.all(byte => byte.is_digit()) }

// Splits a name into runs of digits and runs of letters.
fn words_of(name: Str) -> List<Text> {
  var spaced = "", was_digit = false
  for c in unicode.name_key(name).chars {
    if unicode.is_default_ignorable(c) { continue }
    digit = unicode.digit_value(c)
    if (digit is not none) != was_digit { spaced.push(' ') }
    was_digit = digit is not none
    if digit is some(value) {
      spaced.add_int(value)
    } else if is_gap(c) {
      spaced.push(' ')
    } else {
      spaced.push_char(c)
    }
  }

  spaced.words().map(word => without_leading_zeros(word))
}

fn without_leading_zeros(word: Str) -> Text { word[min(word.skip(0, "0"), word.size - 1)..] }

// The names of one kind that the treasurer has listed. Entries have to use one of them, so that a
// slip of the finger can't split one collector's cash, or one lane's households, in two.
pub type Roster { spellings: Map<NameKey, Name> = Map() }
  claim every key, name in @spellings { key_of(name) == key }

  // Once a spelling leads to a listed name, it always does.
  claim every method { @keeps(old self) }

pub fn Roster.new() -> Roster { Roster {} }

// Whether a name is listed in just this spelling.
pub spec fn Roster.lists(self, name: Name) -> Bool {
  opaque
  any _, listed in @spellings { listed == name }
}

pub spec fn Roster.keeps(self, before: Roster) -> Bool {
  every key, name in before.spellings { @spellings.get(key) == name }
}

// Returns false if the name is already there.
pub fn Roster.add(edit self, name: Name) -> Bool {
  claim result == ((old self).find(name) is none)
  claim if result { @find(name) == name }
  claim every other: Name {
    @lists(other) == ((old self).lists(other) or (result and other == name))
  }

  key = key_of(name)
  if @spellings.has(key) { return false }
  @spellings[key] = name
  true
}

// Returns the name as it was first spelled.
pub fn Roster.find(self, typed: Str) -> Name? {
  claim if result is some(name) { @lists(name) and key_of(name) == key_of(typed) }

  @spellings.get(key_of(typed))
}

pub fn Roster.sorted(self) -> List<Name> {
  claim every name: Name { result.has(name) == @lists(name) }
  claim result.all_distinct(name => name)

  @spellings.values().sorted_by(name => sort_key(name))
}
