// What the treasurer can enter. These types are both the command line and the saved file, so the
// comments beside their fields are the help.
import cli
import json { Json }
import time { Date }
import ./money { Amount }
import ./names { Name }
import ./payments { Method, Reference }
import ./receipts { Next, Number, Span }
import ./slots { Slot }

pub type Event =
  | collector(name: Name)  // list a volunteer
  | lane(name: Name)  // list a lane
  | book(name: Name, numbers: Span)  // list a receipt book and its numbers, such as 101-150
  | give(Give)  // a collector gets a book, from the treasurer or another collector
  | take_back(TakeBack)  // a book comes back to the treasurer
  | stub(StubEntry)  // a receipt was written
  | spoiled(numbers: Span)  // receipts were crossed out or damaged
  | blank(numbers: Span)  // skipped receipts were seen, still blank, in their book
  | lost(numbers: Span)  // stop asking about receipts that can't be found
  | cash(Cash)  // a collector handed in money
  | cleared(number: Number)  // a receipt's UPI payment or cheque is in the bank
  | bounced(number: Number)  // a receipt's UPI payment or cheque failed, or never came
  | repaid(Repaid)  // a bounced receipt was paid again, in full
  | promise(PromiseEntry)  // a household asked for a return visit
  | declined(lane: Name, house: Name)  // a household won't contribute
  | question(text: Remark)  // something to find out, which is printed until it's answered
  | answer(entry: Int, text: Remark)  // close the question that has this entry number

// A line of free text, which is held to the same rule as a name.
pub type Remark = Name

pub data Give {
  book: Name,
  to: Name,
  next: Next?,         // its next blank receipt, or none (needed if a collector has it)
  late: Bool = false,  // move the stubs already entered from --next on to the new holder
}

pub data TakeBack {
  book: Name,
  next: Next,  // its next blank receipt, or none
}

pub data StubEntry {
  number: Number,
  amount: Amount,
  lane: Name,
  house: Name,
  by: Name?,                  // who took the money, if it wasn't the book's holder
  upi: Reference? = none,     // it was paid by UPI, with this reference
  cheque: Reference? = none,  // it was paid by a cheque, with this number
}

pub data Cash {
  collector: Name,
  amount: Amount,
  again: Bool = false,  // they handed in the same sum twice this evening
}

pub data Repaid {
  number: Number,
  by: Name,            // who took the money
  upi: Reference?,     // it was paid by UPI, with this reference
  cheque: Reference?,  // it was paid by a cheque, with this number
}

pub data PromiseEntry {
  lane: Name,
  house: Name,
  on: Date?,        // the day to go back (default: tomorrow)
  at: Slot?,        // such as 6pm, 18:30, morning, afternoon, evening or night
  name: Name?,      // who to ask for
  amount: Amount?,  // what they promised
  by: Name?,        // who should go
}

pub Event is cli.Cli { take_back as "return" }
pub Event is Json
Give is cli.Cli { book as "BOOK", to as "COLLECTOR", next as "--next NUMBER" }
TakeBack is cli.Cli { book as "BOOK", next as "--next NUMBER" }

StubEntry is cli.Cli {
  number as "NUMBER",
  amount as "RUPEES",
  lane as "LANE",
  house as "HOUSE",
  by as "--by COLLECTOR",
  upi as "--upi REF",
  cheque as "--cheque REF"
}

Cash is cli.Cli { collector as "COLLECTOR", amount as "RUPEES" }

Repaid is cli.Cli {
  number as "NUMBER", by as "--by COLLECTOR", upi as "--upi REF", cheque as "--cheque REF"
}

PromiseEntry is cli.Cli {
  lane as "LANE",
  house as "HOUSE",
  on as "--on DATE",
  at as "--at TIME",
  name as "--name NAME",
  amount as "--amount RUPEES",
  by as "--by COLLECTOR"
}

pub spec fn StubEntry.is_cash(self) -> Bool { @upi is none and @cheque is none }

// The UPI reference that an entry gives, and the receipt that it's for.
pub spec fn Event.upi(self) -> (Reference, Number)? {
  match self {
    :stub(stub) => (try stub.upi, stub.number)
    :repaid(repaid) => (try repaid.upi, repaid.number)
    else => none
  }
}

// Whether this entry says what became of a receipt.
pub spec fn Event.explains(self, number: Int) -> Bool {
  match self {
    :stub(stub) => stub.number == number
    :spoiled(numbers) | :blank(numbers) | :lost(numbers) => numbers.first <= number <= numbers.last
    else => false
  }
}

// The used receipt whose payment this entry follows up.
pub fn Event.followed_up_receipt(self) -> Number? {
  match self {
    :cleared(number) | :bounced(number) => number
    :repaid(repaid) => repaid.number
    else => none
  }
}

// The receipt that this entry makes a payment for.
pub fn Event.paid_receipt(self) -> Number? {
  match self {
    :stub(stub) => stub.number
    :repaid(repaid) => repaid.number
    else => none
  }
}

// The book that changes hands in this entry.
pub fn Event.handed_over_book(self) -> Name? {
  match self {
    :give(give) => give.book
    :take_back(back) => back.book
    else => none
  }
}

pub fn Event.describe(self) -> Text {
  match self {
    :collector(name) => "collector {name}"
    :lane(name) => "lane {name}"
    :book(name, numbers) => "book {name}, receipts {numbers}"
    :give(give) => {
      late = if give.late { ", entered late" } else { "" }
      "book {give.book} given to {give.to}{detail("next receipt", give.next)}{late}"
    }
    :take_back(back) => "book {back.book} returned, next receipt {back.next}"
    :stub(stub) => {
      payment = "{money.show(stub.amount)} from {stub.house} {stub.lane}"
      "stub {stub.number}, {payment}{detail("by", stub.by)}{references(stub.upi, stub.cheque)}"
    }
    :spoiled(numbers) => "{numbers} spoiled"
    :blank(numbers) => "{numbers} seen blank"
    :lost(numbers) => "{numbers} given up as lost"
    :cash(cash) =>
      "{cash.collector} handed in {money.show(cash.amount)}{if cash.again { " again" } else { "" }}"
    :cleared(number) => "{number} cleared"
    :bounced(number) => "{number} bounced"
    :repaid(repaid) =>
      "{repaid.number} repaid, by {repaid.by}{references(repaid.upi, repaid.cheque)}"
    :promise(promise) => [
      "promise from {promise.house} {promise.lane}",
      detail("on", promise.on),
      detail("at", promise.at),
      detail("ask for", promise.name),
      detail("expect", promise.amount.map(amount => money.show(amount))),
      detail("to be visited by", promise.by),
    ].join("")
    :declined(lane, house) => "{house} {lane} declined"
    :question(text) => "question: {text}"
    :answer(entry, text) => "answer to entry {entry}: {text}"
  }
}

fn references(upi: Reference?, cheque: Reference?) -> Text {
  detail(Method.upi.label, upi) + detail(Method.cheque.label, cheque)
}

fn detail<T: Shown>(label: Str, value: T?) -> Text {
  if value is some(given) { ", {label} {given}" } else { "" }
}
