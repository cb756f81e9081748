// What's still unexplained. A question stays open, evening after evening, until an entry settles
// it.
import time { Date }
import ./book { Book }
import ./cash { Balance }
import ./events { Remark }
import ./money { Rupees }
import ./names { Name }
import ./shelf { Span }
import ./tally { Tally }

pub data Question { since: Date, subject: Subject }

pub type Subject =
  | receipts(numbers: Span, book: Name, holder: Name?)
  | extra_cash(collector: Name, extra: Rupees)
  | own(entry: Int, text: Remark)

pub fn Question.text(self) -> Text {
  match @subject {
    :receipts(numbers, name, holder) => {
      receipts = if numbers.first == numbers.last { "is receipt" } else { "are receipts" }
      "Where {receipts} {numbers}? Book {name} was with {book.describe_holder(holder)}."
    }
    :extra_cash(collector, extra) =>
      "Why has {collector} handed in {money.show(extra)} more than the stubs show?"
    :own(entry, text) => "{text} (entry {entry})"
  }
}

// The oldest come first.
pub fn open(tally: Tally) -> List<Question> {
  var questions = tally.shelf.books.flat_map(each => about_receipts(each))
    + tally.balances().filter_map(each => about_cash(tally, each))
  for number in tally.unanswered.keys().sorted() {
    asked = tally.unanswered[number]
    questions.push(Question { since: asked.since, subject: :own(number, asked.text) })
  }

  questions.sorted_by(question => question.since)
}

fn about_receipts(each: Book) -> List<Question> {
  each.runs().filter_map(run => {
    :missing(since) = run.leaf else return none
    Question { since, subject: :receipts(run.numbers, each.name, run.holder) }
  })
}

// This is dated from the collector's latest hand-in.
fn about_cash(tally: Tally, balance: Balance) -> Question? {
  if balance.outstanding >= 0 { return none }
  latest = tally.cash_box.hand_ins.last_where(each => each.collector == balance.collector)
    else panic("only a hand-in takes a balance below zero")
  Question { since: latest.evening, subject: :extra_cash(balance.collector, -balance.outstanding) }
}
