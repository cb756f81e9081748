// Everything that's printed for the treasurer to read.
import unicode
import ./journal { Journal }

pub fn log(journal: Journal) -> Text {
  var rows = List<List<Text>>()
  for at, entry in journal.entries {
    rows.push(["{at + 1}", "{entry.evening}", entry.event.describe()])
  }

  unicode.format_table(rows, [:right])
}
