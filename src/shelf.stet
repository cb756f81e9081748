// All the receipt books of the collection, whoever has them.
import time { Date }
import ./book { Book, Leaf, Next, Number }
import ./households { Address }
import ./names { Name, NameKey }
import ./refusals { Refusal }

// A run of receipts, written as 101-150, or as 101 if it's just one.
pub data Span { first: Number, last: Number } where first <= last

Span is Shown {
  fn text(self) -> Text {
    if @first == @last { "{@first}" } else { "{@first}-{@last}" }
  }
}

pub Span is FromText {
  misfit = "must be a receipt number from 1 to 999999, or a rising range such as 101-150"

  fn read(text: Str) -> Span? {
    (from, to) = text.cut('-')
    first = try Number.of(try from.to_int())
    last = try Number.of(try (to else from).to_int())
    if first <= last { Span { first, last } } else { none }
  }
}

pub type Shelf { pub readonly books: List<Book> = [], first_numbers: Map<NameKey, Number> = Map() }
  // The books are in order, and no receipt number is in two of them.
  claim every later in 0..@books.size {
    every earlier in 0..later { @books[earlier].last < @books[later].first }
  }

pub fn Shelf.new() -> Shelf { Shelf {} }

pub spec fn Shelf.receipted_paise(self, collector: Name) -> Int {
  @books.sum(each => each.receipted_paise(collector))
}

pub spec fn Shelf.has_stub_from(self, address: Address) -> Bool {
  any each in @books { each.has_stub_from(address) }
}

pub spec fn Shelf.involves(self, collector: Name) -> Bool {
  any each in @books { each.involves(collector) }
}

pub fn Shelf.add(edit self, name: Name, span: Span) {
  claim every collector: Name {
    @receipted_paise(collector) == (old self).receipted_paise(collector)
  }

  key = names.key_of(name)
  if @first_numbers.has(key) { fail Refusal.already_listed("book {name}") }

  at = @books.partition_point(each => each.last < span.first)
  if @books.get(at) is some(other) and other.first <= span.last {
    fail Refusal.overlaps(other.name, Span { first: other.first, last: other.last })
  }

  @books.insert(at, Book.new(name, span.first, span.last))
  @first_numbers[key] = span.first
}

fn Shelf.position(self, number: Number) -> Int {
  claim succeeds == @books.any(each => each.has(number))
  claim if succeeds { 0 <= result < @books.size and @books[result].has(number) }

  at = @books.partition_point(each => each.last < number)
  if at == @books.size or number < @books[at].first { fail Refusal.no_such_receipt(number) }
  at
}

fn Shelf.position_of_book(self, name: Name) -> Int {
  @position(@first_numbers.get(names.key_of(name)) else fail Refusal.no_such_book(name))
}

pub fn Shelf.book_with(self, number: Number) -> read Book { @books[@position(number)] }

pub fn Shelf.book_named(self, name: Name) -> read Book { @books[@position_of_book(name)] }

pub fn Shelf.mark(edit self, number: Number, leaf: Leaf, evening: Date) {
  // Any receipt that's in a book and hasn't been written on can be entered, and no other can.
  claim succeeds
    == (old @books).any(each => each.has(number) and not each.leaf(number).is_written())

  // A stub adds its amount to its collector's receipts once, and nothing else changes them.
  claim every collector: Name {
    @receipted_paise(collector)
      == (old self).receipted_paise(collector)
        + if succeeds { book.paise_of(leaf, collector) } else { 0 }
  }

  claim every address: Address {
    if @has_stub_from(address) {
      (old self).has_stub_from(address) or (leaf is :used(stub) and stub.address == address)
    }
  }

  claim every collector: Name {
    if @involves(collector) {
      (old self).involves(collector) or (leaf is :used(stub) and stub.collector == collector)
    }
  }

  at = @position(number)
  @books[at].mark(number, leaf, evening)
}

pub fn Shelf.hand_over(
  edit self,
  name: Name,
  to: Name?,
  next: Next?,
  is_late: Bool,
  evening: Date,
) {
  claim if not is_late {
    every collector: Name {
      @receipted_paise(collector) == (old self).receipted_paise(collector)
    }
  }

  claim every address: Address {
    if @has_stub_from(address) { (old self).has_stub_from(address) }
  }

  claim every collector: Name {
    if @involves(collector) { (old self).involves(collector) or to == collector }
  }

  at = @position_of_book(name)
  @books[at].hand_over(to, next, is_late, evening)
}
