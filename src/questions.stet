// What's still unexplained. A question stays open, evening after evening, until an entry settles
// it.
import time { Date }
import ./book { Book }
import ./cash { Balance }
import ./events { Remark }
import ./money { Rupees }
import ./names { Name }
import ./receipts { Number, Span }
import ./tally { Tally }

pub data Question { since: Date, subject: Subject }

pub type Subject =
  | receipts(numbers: Span, book: Name, holder: Name?)
  | extra_cash(collector: Name, extra: Rupees)
  | own(entry: Int, text: Remark)

pub fn Question.text(self) -> Text {
  match @subject {
    :receipts(numbers, name, holder) => {
      receipts = if numbers.first == numbers.last { "is receipt" } else { "are receipts" }
      "Where {receipts} {numbers}? Book {name} was with {book.describe_holder(holder)}."
    }
    :extra_cash(collector, extra) =>
      "Why has {collector} handed in {money.show(extra)} more than the stubs show?"
    :own(entry, text) => "{text} (entry {entry})"
  }
}

spec fn Question.is_about(self, number: Int) -> Bool {
  @subject is :receipts(numbers, _, _) and numbers.first <= number <= numbers.last
}

// Whether this asks about a missing receipt, with its date, its book and who had it.
spec fn Question.asks_for(self, each: Book, number: Int) -> Bool {
  opaque
  @is_about(number)
    and each.has(number)
    and each.leaf(number) == :missing(@since)
    and @subject is :receipts(_, name, holder)
    and name == each.name
    and holder == each.holder_at(number)
}

spec fn asks_for_all(questions: [Question], each: Book) -> Bool {
  every number in each.first..=each.last {
    if each.leaf(number) is :missing(_) {
      any question in questions { question.asks_for(each, number) }
    }
  }
}

// Whether each receipt that this is about is missing from one of the books.
spec fn Question.is_warranted(self, books: [Book]) -> Bool {
  every number: Number {
    if @is_about(number) {
      any each in books { @asks_for(each, number) }
    }
  }
}

spec fn asks_about_extra_cash(questions: [Question], tally: Tally, name: Name) -> Bool {
  paise = tally.cash_box.handed_in_paise(name) - tally.shelf.receipted_paise(name)
  paise <= 0 or any question in questions {
    question.subject is :extra_cash(collector, extra) and collector == name and extra.units == paise
  }
}

// The oldest come first.
pub fn open(tally: Tally) -> List<Question> {
  // Every missing receipt is asked about, unless it was given up as lost, and no other receipt is.
  claim every each in tally.shelf.books { asks_for_all(result, each) }
  claim every question in result { question.is_warranted(tally.shelf.books) }

  // So is all cash that was handed in without a stub, and each of the treasurer's own questions.
  claim every name: Name { asks_about_extra_cash(result, tally, name) }
  claim every entry, asked in tally.unanswered {
    result.has(Question { since: asked.since, subject: :own(entry, asked.text) })
  }

  questions = about_receipts(tally.shelf.books) + about_cash(tally) + own(tally)
  questions.sorted_by(question => question.since)
}

fn own(tally: Tally) -> List<Question> {
  claim every question in result { question.subject is :own(_, _) }
  claim every entry, asked in tally.unanswered {
    result.has(Question { since: asked.since, subject: :own(entry, asked.text) })
  }

  tally.unanswered.entry_list()
    .sorted_by(each => each.key)
    .map(each => Question { since: each.value.since, subject: :own(each.key, each.value.text) })
}

fn about_receipts(books: [Book]) -> List<Question> {
  claim every each in books { asks_for_all(result, each) }
  claim every question in result { question.is_warranted(books) }

  books.flat_map(each => about_book(each))
}

fn about_book(each: Book) -> List<Question> {
  claim asks_for_all(result, each)
  claim every question in result {
    every number: Number {
      if question.is_about(number) { question.asks_for(each, number) }
    }
  }

  each.runs().filter_map(run => {
    :missing(since) = run.leaf else return none
    Question { since, subject: :receipts(run.numbers, each.name, run.holder) }
  })
}

fn about_cash(tally: Tally) -> List<Question> {
  claim every name: Name { asks_about_extra_cash(result, tally, name) }
  claim every question in result { question.subject is :extra_cash(_, extra) and extra > 0 }

  tally.balances().filter_map(each => about_balance(tally, each))
}

// This is dated from the collector's latest hand-in.
fn about_balance(tally: Tally, balance: Balance) -> Question? {
  if balance.outstanding >= 0 { return none }
  latest = tally.cash_box.hand_ins.last_where(each => each.collector == balance.collector)
    else panic("only a hand-in takes a balance below zero")
  Question { since: latest.evening, subject: :extra_cash(balance.collector, -balance.outstanding) }
}
