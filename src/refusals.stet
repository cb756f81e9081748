// Why an entry doesn't fit with those before it, and what the treasurer can do about that.
import time { Date }
import ./cash { HandIn }
import ./households { Address }
import ./leaves { Leaf }
import ./money
import ./names { Name }
import ./payments { Reference, Stage }
import ./receipts { Number, Span }
import ./book

pub type Refusal =
  | already_listed(Text)
  | not_listed(kind: Text, name: Name, listed: List<Name>)
  | no_holder(Number)
  | writer_needed(Number)
  | no_such_book(Name)
  | no_such_receipt(Number)
  | overlaps(book: Name, span: Span)
  | already_written(Number, Leaf)
  | already_holds(book: Name, holder: Name?)
  | next_needed(book: Name, holder: Name)
  | typed_next_not_blank(number: Int, leaf: Leaf, to: Name?)
  | default_next_not_blank(number: Int, leaf: Leaf, to: Name?)  // `--next` was left out.
  | missing_after_next(number: Int)
  | not_in_book(number: Number, book: Name)
  | before_last_handover(book: Name, start: Int)
  | wrongly_finished(book: Name, last: Number)
  | upi_and_cheque
  | upi_taken(reference: Reference, number: Number, owner: Number)
  | no_bank_payment(Number, Leaf)
  | already_at_stage(Number, Stage)
  | not_bounced(Number, Leaf)
  | backdated(Number, evening: Date, latest: Date)
  | other_payment
  | same_hand_in(HandIn)
  | visit_in_past(Date)
  | no_tomorrow(Date)
  | has_paid(Address)
  | has_declined(Address)
  | not_a_question(entry: Int)
  | no_such_entry(Int)
  | no_change(entry: Int)
  | breaks_entry(entry: Int, reason: Refusal)

pub fn Refusal.message(self) -> Text {
  match self {
    :already_listed(name) => "{name} is already listed"
    :not_listed(kind, name, listed) => {
      known = if listed.is_empty() { "" } else { ", or choose from: {listed.join(", ")}" }
      "there's no {kind} {name}. List it with `enter {kind}`{known}"
    }
    :no_holder(number) =>
      "no collector has had receipt {number}. Give its book out, or say who wrote it with --by"
    :writer_needed(number) =>
      "receipt {number} was blank when its book changed hands, so say who wrote it with --by"
    :no_such_book(name) => "there's no book {name}"
    :no_such_receipt(number) => "receipt {number} isn't in any book"
    :overlaps(name, span) => "those numbers overlap book {name}, which has {span}"
    :already_written(number, leaf) => "receipt {number} is already {leaf.describe()}"
    :already_holds(name, holder) => "book {name} is already with {book.describe_holder(holder)}"
    :next_needed(name, holder) =>
      "book {name} is with {holder}, so give its next blank receipt with --next"
    :typed_next_not_blank(number, leaf, to) =>
      "--next is the next blank receipt, but {number} is {leaf.describe()}{late_hint(to)}"
    :default_next_not_blank(number, leaf, to) => {
      advice = "give the book's next blank receipt with --next"
      hint = if leaf is :used(_) { late_hint(to) } else { "" }
      "receipt {number} is {leaf.describe()}, so {advice}{hint}"
    }
    :missing_after_next(number) =>
      "receipt {number} is still missing, so --next has to come after it"
    :not_in_book(number, name) => "receipt {number} isn't in book {name}"
    :before_last_handover(name, start) =>
      "book {name} was already past receipt {start - 1} when it last changed hands"
    :wrongly_finished(name, last) => {
      advice = "`fix` the --next of its first handover that said none"
      "book {name} changed hands with none left, but receipt {last} was seen blank, so {advice}"
    }
    :upi_and_cheque => "a payment takes --upi or --cheque, and not both"
    :upi_taken(reference, number, owner) =>
      "UPI {reference} is already entered for receipt {owner}, so it can't pay for {number}"
    :no_bank_payment(number, leaf) =>
      "receipt {number} isn't paid by UPI or cheque. It's {leaf.describe()}"
    :already_at_stage(number, stage) => "receipt {number} has already {stage.name}"
    :not_bounced(number, leaf) => "receipt {number} isn't bounced. It's {leaf.describe()}"
    :backdated(number, evening, latest) => "receipt {number} was cleared, bounced or repaid on {latest}, so an entry for {evening} can't follow that"
    :other_payment => "it would clear or bounce a different payment, so strike it first"
    :same_hand_in(HandIn { collector, amount, evening }) => "{collector} has already handed in {money.show(amount)} on {evening}. If this is more, add --again"
    :visit_in_past(due) => "{due} has already gone by"
    :no_tomorrow(evening) => "the calendar has no day after {evening}"
    :has_paid(address) => "{address.describe()} has already paid"
    :has_declined(address) => "{address.describe()} has declined"
    :not_a_question(entry) => "entry {entry} isn't an open question"
    :no_such_entry(entry) => "there's no entry {entry}"
    :no_change(entry) => "that wouldn't change entry {entry}"
    :breaks_entry(entry, reason) => "entry {entry} would no longer fit: {reason.message()}"
  }
}

fn late_hint(to: Name?) -> Text {
  if to is some(name) { ". If {name}'s turn did begin there, add --late" } else { "" }
}
