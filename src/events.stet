// What the treasurer can enter. These types are both the command line and the saved file, so the
// comments beside their fields are the help.
import cli
import json { Json }
import ./book { Next, Number }
import ./money { Amount }
import ./names { Name }
import ./shelf { Span }

pub type Event =
  | collector(name: Name)  // list a volunteer
  | lane(name: Name)  // list a lane
  | book(name: Name, numbers: Span)  // list a receipt book and its numbers, such as 101-150
  | give(Give)  // a collector gets a book, from the treasurer or another collector
  | take_back(TakeBack)  // a book comes back to the treasurer
  | stub(StubEntry)  // a receipt was written
  | spoiled(numbers: Span)  // receipts were crossed out or damaged
  | blank(numbers: Span)  // skipped receipts were seen, still blank, in their book
  | lost(numbers: Span)  // stop asking about receipts that can't be found
  | cash(Cash)  // a collector handed in money

pub data Give {
  book: Name,
  to: Name,
  next: Next?,         // its next blank receipt, or none (needed if a collector has it)
  late: Bool = false,  // move the stubs already entered from --next on to the new holder
}

pub data TakeBack {
  book: Name,
  next: Next,  // its next blank receipt, or none
}

pub data StubEntry {
  number: Number,
  amount: Amount,
  lane: Name,
  house: Name,
  by: Name?,  // who took the money, if it wasn't the book's holder
}

pub data Cash {
  collector: Name,
  amount: Amount,
  again: Bool = false,  // they handed in the same sum twice this evening
}

pub Event is cli.Cli { take_back as "return" }
pub Event is Json
Give is cli.Cli { book as "BOOK", to as "COLLECTOR", next as "--next NUMBER" }
TakeBack is cli.Cli { book as "BOOK", next as "--next NUMBER" }

StubEntry is cli.Cli {
  number as "NUMBER", amount as "RUPEES", lane as "LANE", house as "HOUSE", by as "--by COLLECTOR"
}

Cash is cli.Cli { collector as "COLLECTOR", amount as "RUPEES" }

pub fn Event.describe(self) -> Text {
  match self {
    :collector(name) => "collector {name}"
    :lane(name) => "lane {name}"
    :book(name, numbers) => "book {name}, receipts {numbers}"
    :give(give) => {
      late = if give.late { ", entered late" } else { "" }
      "book {give.book} given to {give.to}{detail("next receipt", give.next)}{late}"
    }
    :take_back(back) => "book {back.book} returned, next receipt {back.next}"
    :stub(stub) => {
      payment = "{money.show(stub.amount)} from {stub.house} {stub.lane}"
      "stub {stub.number}, {payment}{detail("by", stub.by)}"
    }
    :spoiled(numbers) => "{numbers} spoiled"
    :blank(numbers) => "{numbers} seen blank"
    :lost(numbers) => "{numbers} given up as lost"
    :cash(cash) =>
      "{cash.collector} handed in {money.show(cash.amount)}{if cash.again { " again" } else { "" }}"
  }
}

fn detail<T: Shown>(label: Str, value: T?) -> Text {
  if value is some(given) { ", {label} {given}" } else { "" }
}
