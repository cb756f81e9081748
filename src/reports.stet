// The report and its parts, the log, and the balances and questions that a command has changed.
// main.stet words the replies to entries and corrections, and refusals.stet the refusals.
import time { Date }
import unicode
import zone
import ./bank { Statement, Totals }
import ./book { Book }
import ./cash { Balance }
import ./households { Door, Promise }
import ./journal { Journal }
import ./money { Rupees }
import ./names
import ./questions { Question }
import ./shelf { Shelf }
import ./tally { Tally }

pub fn evening(state: Tally, today: Date) -> Text {
  tomorrow = tally.day_after(today)
  later = state.households.promises().filter(promise => promise.due > tomorrow)
  var sections: List<Text> = [
    "Puja collection, evening of {long_date(today)}\n",
    cash(state.balances()),
  ]
  if Statement.of(state.shelf).total().receipted() != 0 { sections.push(bank(state.shelf)) }
  sections += [books(state.shelf), questions(questions.open(state)), visits(state, tomorrow)]
  if not later.is_empty() { sections.push(later_visits(later)) }
  sections.join("\n")
}

// The figures that the treasurer should hear about when an entry changes them.
pub type Overview { balances: List<Balance>, open: List<Question> }

pub fn Overview.of(state: Tally) -> Overview {
  Overview { balances: state.balances(), open: questions.open(state) }
}

// Shows a slip, such as a wrong number or an extra zero, while the stub is still in hand.
pub fn changes(before: Overview, after: Overview) -> Text {
  var text = ""
  outstanding_before = Map.of(before.balances, each => (each.collector, each.outstanding))
  for each in after.balances {
    was = outstanding_before.get(each.collector) else 0  // A new collector starts with nothing.
    if each.outstanding != was {
      text.add("{each.collector} has {money.show(each.outstanding)} outstanding.\n")
    }
  }

  asked_before = Set.of(before.open)
  for question in after.open {
    if not asked_before.has(question) { text.add("Open question: {question.text()}\n") }
  }

  text
}

pub fn questions(open: [Question]) -> Text {
  if open.is_empty() { return "No open questions.\n" }
  rows: List<List<Text>> = open.map(question => ["", "{question.since}", question.text()])
  "Open questions\n{unicode.format_table(rows, [])}"
}

pub fn log(journal: Journal) -> Text {
  var rows = List<List<Text>>()
  for at, entry in journal.entries {
    mark = if entry.corrections.is_empty() { "" } else { "was: " }
    rows.push(["{at + 1}", "{entry.evening}", "{mark}{entry.event.describe()}"])
    for correction in entry.corrections {
      change = if correction.event is some(event) {
        "fixed: {event.describe()}"
      } else {
        "struck out"
      }

      rows.push(["", "{correction.evening}", change])
    }
  }

  unicode.format_table(rows, [:right])
}

pub fn cash(balances: [Balance]) -> Text {
  var rows: List<List<Text>> = [["Collector", "Receipted", "Handed in", "Outstanding"]]
  for each in balances {
    rows.push(money_row(each.collector, [each.receipted, each.handed_in, each.outstanding]))
  }

  rows.push(money_row("Total", [
    balances.sum(each => each.receipted),
    balances.sum(each => each.handed_in),
    balances.sum(each => each.outstanding),
  ]))
  unicode.format_table(rows, [:left, :right, :right, :right])
}

fn money_row(label: Text, amounts: [Rupees]) -> List<Text> {
  var row: List<Text> = [label]
  for amount in amounts { row.push(money.show(amount)) }
  row
}

pub fn bank(shelf: Shelf) -> Text {
  statement = Statement.of(shelf)
  rows: List<List<Text>> = [
    ["Paid by", "Receipted", "Cleared", "Awaited", "Bounced"],
    bank_row("UPI", statement.upi),
    bank_row("Cheque", statement.cheque),
    bank_row("Total", statement.total()),
  ]
  var text = unicode.format_table(rows, [:left, :right, :right, :right, :right])
  text.add("\nCollected, in cash or cleared: {money.show(statement.collected())}\n")

  unbanked = bank.unbanked(shelf).sorted_by(each => (each.payment.since, each.number))
  if not unbanked.is_empty() { text.add("\nNot in the bank\n") }
  for each in unbanked {
    text.add("  {each.payment.since}  receipt {each.number}, {each.stub.describe()}\n")
  }

  text
}

fn bank_row(label: Text, totals: Totals) -> List<Text> {
  money_row(label, [totals.receipted(), totals.cleared, totals.awaited, totals.bounced])
}

// Groups the visits by lane, and within a lane by time.
pub fn visits(state: Tally, day: Date) -> Text {
  due = state.visits(day)
  if due.is_empty() { return "No return visits for {long_date(day)}.\n" }

  ordered = due.sorted_by(
    visit => (
      names.sort_key(visit.address.lane),
      visit.slot.sort_key(),
      names.sort_key(visit.address.house),
    )
  )
  bounces = bounce_notes(state.shelf)
  var text = "Return visits for {long_date(day)}\n"
  for lane in ordered.chunks_by(visit => visit.address.lane) {
    var rows = List<List<Text>>()
    for group in lane.chunks_by(visit => visit.slot) {
      for at, visit in group {
        rows.push([
          "",
          if at == 0 { "{visit.slot}" } else { "" },
          visit.address.house,
          visit_notes(visit, day, bounces),
        ])
      }
    }

    text.add("\n{lane[0].address.lane}\n{unicode.format_table(rows, [])}")
  }

  text
}

// These are printed so that a promise with a mistyped date can't drop out of sight.
fn later_visits(later: [Promise]) -> Text {
  rows: List<List<Text>> = later
    .sorted_by(promise => (promise.due, promise.first_made))
    .map(promise => ["", "{promise.due}", "{promise.slot}", promise.address.describe()])
  "Promised for later days\n{unicode.format_table(rows, [])}"
}

fn bounce_notes(shelf: Shelf) -> Map<Door, List<Text>> {
  var notes = Map<Door, List<Text>>()
  for each in bank.unbanked(shelf) {
    if each.stub.is_bounced() {
      note = "{money.show(each.stub.amount)} bounced on receipt {each.number}"
      notes.get_or_insert(each.stub.address.door, []).push(note)
    }
  }

  notes
}

fn visit_notes(visit: Promise, day: Date, bounces: Map<Door, List<Text>>) -> Text {
  var notes = List<Text>()
  if bounces.get(visit.address.door) is some(bounced) { notes.extend(bounced) }
  if visit.name is some(name) { notes.push("ask for {name.value}") }
  if visit.amount is some(amount) { notes.push("promised {money.show(amount.value)}") }
  if visit.collector is some(collector) { notes.push("{collector.value} to go") }
  if visit.due < day { notes.push("due since {visit.due}") }
  notes.join(", ")
}

fn long_date(day: Date) -> Text { zone.format("%A %-d %B %Y", day.start_of_day()) }

pub fn books(shelf: Shelf) -> Text {
  var rows: List<List<Text>> = [["Book", "Receipts", "With", "Used", "Spoiled", "Blank", "Missing"]]
  for each in shelf.books {
    counts = each.counts()
    rows.push([
      each.name,
      "{each.first}-{each.last}",
      book.describe_holder(each.holder()),
      "{counts.used}",
      "{counts.spoiled}",
      "{counts.blank}",
      "{counts.missing}",
    ])
  }

  unicode.format_table(rows, [:left, :left, :left, :right, :right, :right, :right])
}

pub fn one_book(shown: Book) -> Text {
  var text = "Book {shown.name} is with {book.describe_holder(shown.holder())}.\n"
  for turn in shown.turns {
    position = if shown.has_none_left_at(turn.start) {
      "with none left"
    } else {
      "at receipt {turn.start}"
    }

    text.add("On {turn.evening} it went to {book.describe_holder(turn.holder)}, {position}.\n")
  }

  rows: List<List<Text>> = shown.runs().map(run => ["{run.numbers}", run.leaf.describe()])
  "{text}\n{unicode.format_table(rows, [])}"
}
