// A sheet is an evening's entries in one text file. Each line is what would follow `puja enter`.
import cli
import scan
import ./events { Event }

pub data Line { number: Int, event: Event }

pub data BadLine { number: Int, problem: Text }

pub fn parse(sheet: Str) -> List<Line> {
  var lines = List<Line>()
  for at, text in sheet.trim_prefix("\u{feff}").replace("\r\n", "\n").replace("\r", "\n").lines() {
    number = at + 1

    // Only a whole line can be a comment, since a house may be written as #12.
    if text.is_blank() or text.trim_start().starts_with("#") { continue }

    words = split_words(text)
      else fail BadLine { number, problem: "a quote has to be closed at the end of a word" }
    event = cli.parse<Event>("enter", words.map(word => word[..])) catch e {
      fail BadLine { number, problem: "{e}" }
    }

    if repeated_option(words) is some(option) {
      fail BadLine { number, problem: "{option} was given twice" }
    }

    lines.push(Line { number, event })
  }

  lines
}

// `cli.parse` would keep the last value, and drop the others without a word.
fn repeated_option(words: [Text]) -> Text? {
  var seen = Set<Text>()
  for word in words {
    if word == "--" { break }
    (option, _) = word.cut('=')
    if option.starts_with("--") and not seen.add(option) { return option }
  }

  none
}

const spaces = ascii_set(" \t")
const letters = ascii_set_where(c => c is 'a'..='z')

// Only a quote that begins a word, or follows `--option=`, joins words. Unlike in a shell, any
// other mark stands for itself, since names such as D'Souza and 12\3 have them.
fn split_words(line: Str) -> List<Text>? {
  var scanner = scan.new(line), words = List<Text>()
  loop {
    gap = scanner.eat_while(spaces)
    if scanner.is_at_end() { return words }
    if gap.is_empty() and not words.is_empty() { return none }
    words.push(try read_word(edit scanner))
  }
}

// Returns none if a quote is left open.
fn read_word(edit scanner: scan.Scanner) -> Text? {
  start = scanner.offset()
  if scanner.eat("--") {
    scanner.skip_while(letters)
    _ = scanner.eat("=")
  }

  option = scanner.text_since(start)
  for quote in ["\"", "'"] {
    if scanner.eat(quote) {
      quoted = scanner.eat_until_text(quote)
      return if scanner.eat(quote) { option + quoted } else { none }
    }
  }

  option + scanner.eat_until_one_of(spaces)
}
