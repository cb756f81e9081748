// All the receipt books of the collection, whoever has them.
import time { Date }
import ./book { Book }
import ./editions { Edition, this_edition }
import ./households { Door }
import ./leaves { Leaf, Stub, paise_of }
import ./names { Name, NameKey }
import ./payments { Place }
import ./receipts { Next, Number, Span }
import ./refusals { Refusal }

pub type Shelf { pub readonly books: List<Book> = [], first_numbers: Map<NameKey, Number> = Map() }
  // The books are in order, and no receipt number is in two of them.
  claim every later in 0..@books.size {
    every earlier in 0..later { @books[earlier].last < @books[later].first }
  }

  // A name leads to the book of that name, and to no other.
  claim every each in @books { @first_numbers.get(names.key_of(each.name)) == each.first }
  claim every key, first in @first_numbers {
    any each in @books { names.key_of(each.name) == key and each.first == first }
  }

pub fn Shelf.new() -> Shelf { Shelf {} }

// What became of a receipt, or none if it isn't in any book.
pub spec fn Shelf.leaf(self, number: Number) -> Leaf? {
  opaque

  claim every each in @books {
    if each.has(number) { result == each.leaf(number) }
  }

  (try @books.first_where(each => each.has(number))).leaf(number)
}

spec fn Shelf.is_ahead(self, number: Int) -> Bool {
  any each in @books { each.is_ahead(number) }
}

// Whether going on to the receipt `reached` jumps over `number` for the first time.
pub spec fn Shelf.skips(self, number: Int, reached: Number) -> Bool {
  number < reached and any each in @books { each.has(reached) and each.is_ahead(number) }
}

pub spec fn Shelf.can_enter(self, number: Number) -> Bool {
  @leaf(number) is some(:blank | :missing(_) | :lost)
}

pub spec fn Shelf.is_same_or_skipped(self, before: Shelf, number: Number) -> Bool {
  @leaf(number) == before.leaf(number)
    or (before.leaf(number) is some(:blank) and @leaf(number) is some(:missing(_)))
}

pub spec fn Shelf.receipted_paise(self, collector: Name) -> Int {
  @books.sum(each => each.receipted_paise(collector))
}

// Whether handing over this book at `next` jumps over `number` for the first time.
pub spec fn Shelf.handover_skips(self, number: Int, name: Name, next: Next?) -> Bool {
  (next is some(:none_left) or (next is some(:at(start)) and number < start))
    and any each in @books {
      names.key_of(each.name) == names.key_of(name) and each.is_ahead(number)
    }
}

// Whether this book is now with `to`, who takes over just the receipts that pass on at `next`, if
// it's given. Every other book is as it was.
pub spec fn Shelf.has_passed(
  self,
  before: Shelf,
  name: Name,
  to: Name?,
  next: Next?,
  is_late: Bool,
) -> Bool {
  opaque
  @books.size == before.books.size
    and (any each in before.books { names.key_of(each.name) == names.key_of(name) })
    and every at, was in before.books {
      if names.key_of(was.name) == names.key_of(name) {
        @books[at].holder() == to and every number in was.first..=was.last {
          match next {
            _ if was.is_going_out(@books[at], number) => @books[at].holder_at(number) == to
            some(:at(start)) if was.passes_on(@books[at], number, start, is_late) =>
              @books[at].holder_at(number) == to
            some(_) => @books[at].holder_at(number) == was.holder_at(number)
            none => true
          }
        }
      } else {
        identical(@books[at], was)
      }
    }
}

// Whether each receipt that was missing, or that a collector lost, is still put down to the same
// holder.
pub spec fn Shelf.asks_same_holders(self, before: Shelf) -> Bool {
  opaque
  @books.size == before.books.size and every at, was in before.books {
    every number in was.first..=was.last {
      if was.leaf(number) is :missing(_) or was.is_lost_by_collector(number) {
        @books[at].holder_at(number) == was.holder_at(number)
      }
    }
  }
}

pub spec fn Shelf.is_disputed(self, number: Int) -> Bool {
  opaque
  any each in @books { each.has(number) and each.disputed.has(number) }
}

// Whether this book last changed hands with none left, and its last page is blank.
pub spec fn Shelf.is_wrongly_finished(self, name: Name) -> Bool {
  opaque
  any each in @books {
    names.key_of(each.name) == names.key_of(name)
      and each.turns.last()?.start == each.last + 1
      and each.leaf(each.last) is :blank
  }
}

pub spec fn Shelf.stub_paise(self) -> Int { @books.sum(each => each.stub_paise()) }

pub spec fn Shelf.paise_in(self, place: Place) -> Int { @books.sum(each => each.paise_in(place)) }

pub spec fn Shelf.payments_from(self, door: Door) -> Int {
  @books.sum(each => each.payments_from(door))
}

pub proof fn payment_is_counted(shelf: Shelf, number: Number, door: Door) {
  claim if shelf.leaf(number) is some(leaf) {
    shelf.payments_from(door) >= leaf.payments_from(door)
  }

  prove every each in shelf.books { each.payments_from(door) >= 0 }
  prove every each in shelf.books {
    if each.has(number) {
      each.payments_from(door) >= each.leaf(number).payments_from(door)
    }
  }
}

// Whether all that may have changed is how one used receipt stands paid.
pub spec fn Shelf.is_same_but_for_stub(self, before: Shelf, amended: Number) -> Bool {
  @stub_paise() == before.stub_paise()
    and (every number: Number { @is_disputed(number) == before.is_disputed(number) })
    and every number: Number {
      if number == amended and before.leaf(number) is some(:used(was)) {
        @leaf(number) is some(:used(now)) and now.follows_from(was)
      } else {
        @leaf(number) == before.leaf(number)
      }
    }
}

pub spec fn Shelf.involves(self, collector: Name) -> Bool {
  any each in @books { each.involves(collector) }
}

pub fn Shelf.add(edit self, name: Name, span: Span) {
  claim every collector: Name {
    @receipted_paise(collector) == (old self).receipted_paise(collector)
  }

  claim every number: Number {
    @leaf(number)
      == if succeeds and span.first <= number <= span.last {
        :blank
      } else {
        (old self).leaf(number)
      }
  }

  claim if succeeds {
    every number in span.first..=span.last { (old self).leaf(number) is none }
  }

  claim every number: Number { @is_disputed(number) == (old self).is_disputed(number) }

  key = names.key_of(name)
  if @first_numbers.has(key) { fail Refusal.already_listed("book {name}") }

  at = @books.partition_point(each => each.last < span.first)
  if @books.get(at) is some(other) and other.first <= span.last {
    fail Refusal.overlaps(other.name, Span { first: other.first, last: other.last })
  }

  @books.insert(at, Book.new(name, span.first, span.last))
  @first_numbers[key] = span.first
}

fn Shelf.position(self, number: Number) -> Int {
  claim succeeds == @books.any(each => each.has(number))
  claim if succeeds { 0 <= result < @books.size and @books[result].has(number) }

  at = @books.partition_point(each => each.last < number)
  if at == @books.size or number < @books[at].first { fail Refusal.no_such_receipt(number) }
  at
}

fn Shelf.position_of_book(self, name: Name) -> Int {
  claim succeeds == any each in @books { names.key_of(each.name) == names.key_of(name) }
  claim if succeeds {
    0 <= result < @books.size and every at, each in @books {
      (names.key_of(each.name) == names.key_of(name)) == (at == result)
    }
  }

  @position(@first_numbers.get(names.key_of(name)) else fail Refusal.no_such_book(name))
}

pub fn Shelf.book_with(self, number: Number) -> read Book { @books[@position(number)] }

pub fn Shelf.book_named(self, name: Name) -> read Book { @books[@position_of_book(name)] }

pub fn Shelf.mark(
  edit self,
  number: Number,
  leaf: Leaf,
  evening: Date,
  edition: Edition = this_edition,
) {
  // Any receipt that's in a book and hasn't been written on can be entered, and no other can.
  claim succeeds == (old self).can_enter(number)
  claim if fails { identical(self, old self) } else { @leaf(number) == leaf }

  // What was jumped over is missing, and nothing else happens to another receipt in any book.
  claim if succeeds {
    every other: Number {
      if (old self).skips(other, number) { @leaf(other) == :missing(evening) }
    }
  }

  claim every other: Number { other == number or @is_same_or_skipped(old self, other) }

  claim every other: Number {
    if leaf is :blank and other != number and not (old self).is_ahead(other) {
      @leaf(other) == (old self).leaf(other)
    }
  }

  claim every other: Number {
    if succeeds and @is_ahead(other) { other != number and (old self).is_ahead(other) }
  }

  // A stub adds its amount to its collector's receipts once, and nothing else changes them.
  claim every collector: Name {
    @receipted_paise(collector)
      == (old self).receipted_paise(collector)
        + if succeeds { paise_of(leaf, collector) } else { 0 }
  }

  claim every door: Door {
    @payments_from(door)
      == (old self).payments_from(door) + if succeeds { leaf.payments_from(door) } else { 0 }
  }

  claim @stub_paise() == (old self).stub_paise() + if succeeds { leaf.stub_paise() } else { 0 }

  claim every collector: Name {
    if @involves(collector) {
      (old self).involves(collector) or (leaf is :used(stub) and stub.collector == collector)
    }
  }

  claim every other: Number {
    is_seen_blank = succeeds and other == number and leaf is :blank
    @is_disputed(other) == ((old self).is_disputed(other) and not is_seen_blank)
  }

  at = @position(number)
  @books[at].mark(number, leaf, evening, edition)
}

// If one of the receipts is refused, those before it stay marked.
pub fn Shelf.mark_all(edit self, numbers: Span, leaf: Leaf, evening: Date, edition: Edition) {
  proved require leaf is not :used(_)
  claim succeeds == every number in numbers.first..=numbers.last { (old self).can_enter(number) }
  claim if succeeds {
    every number in numbers.first..=numbers.last { @leaf(number) == leaf }
  }

  claim every other: Number {
    if succeeds and (old self).skips(other, numbers.first) { @leaf(other) == :missing(evening) }
  }

  claim every other: Number {
    numbers.first <= other <= numbers.last or @is_same_or_skipped(old self, other)
  }

  claim every collector: Name {
    @receipted_paise(collector) == (old self).receipted_paise(collector)
  }

  claim @stub_paise() == (old self).stub_paise()
  claim every door: Door { @payments_from(door) == (old self).payments_from(door) }

  claim every collector: Name {
    if @involves(collector) { (old self).involves(collector) }
  }

  claim if succeeds {
    every other: Number {
      is_seen_blank = numbers.first <= other <= numbers.last and leaf is :blank
      @is_disputed(other) == ((old self).is_disputed(other) and not is_seen_blank)
    }
  }

  for number in numbers.first..=numbers.last {
    invariant every other: Number {
      if numbers.first <= other < number {
        (old self).can_enter(other) and @leaf(other) == leaf and not @is_ahead(other)
      } else {
        @is_same_or_skipped(old self, other)
      }
    }

    invariant if number == numbers.first {
      identical(self, old self)
    } else {
      every other: Number {
        if (old self).skips(other, numbers.first) { @leaf(other) == :missing(evening) }
      }
    }

    @mark(number, leaf, evening, edition)
  }
}

// Changes how a used receipt stands paid.
pub fn Shelf.amend(edit self, number: Number, stub: Stub) {
  proved require @leaf(number) is some(:used(was)) and stub.follows_from(was)
  claim every other: Number {
    @leaf(other) == if other == number { :used(stub) } else { (old self).leaf(other) }
  }

  claim (old self).leaf(number) is some(before) and every collector: Name {
    @receipted_paise(collector) - (old self).receipted_paise(collector)
      == paise_of(:used(stub), collector) - paise_of(before, collector)
  }

  claim (old self).leaf(number) is some(before) and every door: Door {
    @payments_from(door) - (old self).payments_from(door)
      == Leaf.used(stub).payments_from(door) - before.payments_from(door)
  }

  claim every collector: Name {
    if @involves(collector) {
      (old self).involves(collector) or stub.collector == collector
    }
  }

  claim every other: Number { @is_disputed(other) == (old self).is_disputed(other) }
  claim @stub_paise() == (old self).stub_paise()

  at = @position(number)
  @books[at].amend(number, stub)
}

pub fn Shelf.hand_over(
  edit self,
  name: Name,
  to: Name?,
  next: Next?,
  is_late: Bool,
  evening: Date,
) {
  claim if not is_late {
    every collector: Name {
      @receipted_paise(collector) == (old self).receipted_paise(collector)
    }
  }

  claim @stub_paise() == (old self).stub_paise()
  claim every door: Door { @payments_from(door) == (old self).payments_from(door) }

  claim every collector: Name {
    if @involves(collector) { (old self).involves(collector) or to == collector }
  }

  claim every number: Number {
    if (old self).leaf(number) is some(before) {
      @leaf(number) is some(after) and before.is_handed_over_as(after)
    } else {
      @leaf(number) is none
    }
  }

  claim if succeeds {
    every number: Number {
      if (old self).handover_skips(number, name, next) { @leaf(number) == :missing(evening) }
    }
  }

  claim if succeeds { @has_passed(old self, name, to, next, is_late) }
  claim if not is_late { @asks_same_holders(old self) }
  claim every number: Number {
    if (old self).is_disputed(number) { @is_disputed(number) }
  }

  at = @position_of_book(name)
  @books[at].hand_over(to, next, is_late, evening)
}
