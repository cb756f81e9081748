// A sheet is an evening's entries in one text file. Each line is what would follow `puja enter`.
import cli
import shlex
import ./events { Event }

pub data Line { number: Int, event: Event }

pub data BadLine { number: Int, problem: Text }

pub fn parse(sheet: Str) -> List<Line> {
  var lines = List<Line>()
  for at, text in sheet.trim_prefix("\u{feff}").lines() {
    number = at + 1

    // Only a whole line can be a comment, since a house may be written as #12.
    if text.is_blank() or text.trim_start().starts_with("#") { continue }

    words = shlex.split(text) else fail BadLine { number, problem: "a quote isn't closed" }
    event = cli.parse<Event>("enter", words.map(word => word[..])) catch e {
      fail BadLine { number, problem: "{e}" }
    }

    lines.push(Line { number, event })
  }

  lines
}
