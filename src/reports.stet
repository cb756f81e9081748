// Everything that's printed for the treasurer to read.
import unicode
import ./book { Book }
import ./journal { Journal }
import ./shelf { Shelf }

pub fn log(journal: Journal) -> Text {
  var rows = List<List<Text>>()
  for at, entry in journal.entries {
    rows.push(["{at + 1}", "{entry.evening}", entry.event.describe()])
  }

  unicode.format_table(rows, [:right])
}

pub fn books(shelf: Shelf) -> Text {
  var rows: List<List<Text>> = [["Book", "Receipts", "With", "Used", "Spoiled", "Blank", "Missing"]]
  for each in shelf.books {
    counts = each.counts()
    rows.push([
      each.name,
      "{each.first}-{each.last}",
      book.describe_holder(each.holder()),
      "{counts.used}",
      "{counts.spoiled}",
      "{counts.blank}",
      "{counts.missing}",
    ])
  }

  unicode.format_table(rows, [:left, :left, :left, :right, :right, :right, :right])
}

pub fn one_book(shown: Book) -> Text {
  var text = "Book {shown.name} is with {book.describe_holder(shown.holder())}.\n"
  for turn in shown.turns {
    position = if shown.has(turn.start) { "at receipt {turn.start}" } else { "with none left" }
    text.add("On {turn.evening} it went to {book.describe_holder(turn.holder)}, {position}.\n")
  }

  rows: List<List<Text>> = shown.runs().map(run => ["{run.numbers}", run.leaf.describe()])
  "{text}\n{unicode.format_table(rows, [])}"
}
