// What's still unexplained. A question stays open, evening after evening, until an entry settles
// it.
import time { Date }
import ./book
import ./cash { Balance }
import ./money
import ./tally { Tally }

pub data Question { since: Date, text: Text }

// The oldest come first.
pub fn open(tally: Tally) -> List<Question> {
  var questions =
    about_receipts(tally) + tally.balances().filter_map(each => about_cash(tally, each))
  for number in tally.unanswered.keys().sorted() {
    asked = tally.unanswered[number]
    questions.push(Question { since: asked.since, text: "{asked.text} (entry {number})" })
  }

  questions.sorted_by(question => question.since)
}

fn about_receipts(tally: Tally) -> List<Question> {
  var questions = List<Question>()
  for each in tally.shelf.books {
    for run in each.runs() {
      :missing(since) = run.leaf else continue
      receipts = if run.numbers.first == run.numbers.last { "is receipt" } else { "are receipts" }
      holder = book.describe_holder(run.holder)
      text = "Where {receipts} {run.numbers}? Book {each.name} was with {holder}."
      questions.push(Question { since, text })
    }
  }

  questions
}

// This is dated from the collector's latest hand-in.
fn about_cash(tally: Tally, balance: Balance) -> Question? {
  if balance.outstanding >= 0 { return none }
  latest = tally.cash_box.hand_ins.last_where(each => each.collector == balance.collector)
    else panic("only a hand-in takes a balance below zero")
  extra = money.show(-balance.outstanding)
  Question {
    since: latest.evening,
    text: "Why has {balance.collector} handed in {extra} more than the stubs show?",
  }
}
