import ./events { PromiseEntry }
import ./names { Name }

fn promise_from(house: Name, name: Name) -> List<Line> {
  entry = PromiseEntry { lane: "Hazra", house, on: none, at: none, name, amount: none, by: none }
  [Line { number: 1, event: :promise(entry) }]
}

test "names are read just as they were typed, whatever marks they have" {
  marks = `!"#$%&'()*+,-./:;<=>?@[\]^_{|}~’।` + "`"
  for first in marks.chars {
    for second in marks.chars {
      for quote in ["", "'", "\""] {
        if quote == "{first}" or quote == "{second}" { continue }

        house = "12{first}3"
        name = "Sen{second}"
        expect parse("promise Hazra {quote}{house}{quote} --name {quote}{name}{quote}")
          == promise_from(house, name)
      }
    }
  }
}

test "any names are read back from between quotes" (house: Name, name: Name) {
  quote = each("'", "\"")
  if house.contains(quote) or name.contains(quote) { return }

  expect parse("promise\t--name={quote}{name}{quote}  -- Hazra {quote}{house}{quote} ")
    == promise_from(house, name)
}

test "a quote that's left open, or closed inside a word, is refused" {
  line = each(
    `lane "Lake Road`,
    `lane 'Lake Road"`,
    `promise Hazra "Flat 1 --name "Sen"`,
    `promise Hazra 'Flat 1 --name D'Cruz`,
    `declined "Lake Road"12`,
  )
  expect parse(line) fails BadLine {
    number: 1,
    problem: "a quote has to be closed at the end of a word",
  }
}

test "two options are refused just when they're the same one, however they're written" {
  options = [
    ("--on", "2027-09-25"),
    ("--at", "6pm"),
    ("--name", "Sen"),
    ("--amount", "51"),
    ("--by", "Sen"),
  ]
  (first, first_value) = each(options)
  (second, second_value) = each(options)
  before = "{first}{each(" ", "=")}{first_value}"
  after = "{second}{each(" ", "=")}{second_value}"
  line = "promise {before} Hazra 12 {after}"
  if first == second {
    expect parse(line) fails BadLine { number: 1, .. }
  } else {
    expect parse(line).size == 1
  }
}

test "a flag can't be repeated, but a name may look like one" {
  expect parse("cash Mita 5 --again --again") fails BadLine { number: 1, .. }
  expect parse("promise --at 6pm --name=--at -- --at --at").size == 1
}

table Ending | text: Str {
  cr         | "\r"
  lf         | "\n"
  cr_lf      | "\r\n"
}

table Content | text: Str {
  empty       | ""
  comment     | "# Monday"
  entry       | "lane Hazra"
}

test "every entry is read with its line's number, in any mix of line ends" (
  lines: List<(Content, Ending)>,
  unended: Content,
) {
  var sheet = "", number = 1, expected = List<Line>()
  for (content, ending) in lines {
    if content is :entry { expected.push(Line { number, event: :lane("Hazra") }) }
    sheet.add(content.text)
    if not (sheet.ends_with("\r") and ending is :lf) { number += 1 }
    sheet.add(ending.text)
  }

  expect parse("{sheet}lane") fails BadLine { .. }
  expect (parse("{sheet}lane").size catch bad { bad.number }) == number

  if unended is :entry { expected.push(Line { number, event: :lane("Hazra") }) }
  expect parse(sheet + unended.text) == expected
}
