// One paper receipt book: who has held it, and what has become of each receipt in it.
part handovers, skips, summaries

import time { Date }
import ./editions { Edition, this_edition }
import ./households { Door }
import ./leaves { Leaf, Stub, paise_of }
import ./names { Name }
import ./payments { Place }
import ./receipts { Next, Number, Span }
import ./refusals { Refusal }

// A spell with one holder, which begins at a receipt. A holder of none is the treasurer.
pub data Turn { holder: Name?, start: Int, evening: Date }

pub type Book {
  pub readonly name: Name,
  pub readonly first: Number,
  pub readonly last: Number,
  // The receipts from the first, as far as the book is known to have got. The rest are blank.
  pub readonly leaves: List<Leaf> = [],
  pub readonly turns: List<Turn> = [],
  // Who has each receipt that has been parted from the turn that its number falls in.
  keepers: Map<Int, Name> = Map(),
  // Receipts that the treasurer has seen blank since the book came back.
  seen_since_return: Set<Int> = Set(),
  // Receipts that either of two collectors could have written, since they were last seen blank.
  pub readonly disputed: Set<Int> = Set(),
  // Receipts that `--next none` reopened, and that the first edition had as blank.
  reopened: Set<Int> = Set(),
}
  claim @first <= @last and @first + @leaves.size <= @last + 1
  claim every turn in @turns { @first <= turn.start <= @last + 1 }
  claim @start_of_turn() <= @first + @leaves.size
  claim every number, _ in @keepers {
    @has(number) and (number < @start_of_turn() or @leaf(number) is not :blank)
  }
  claim every number in @seen_since_return { @has(number) }
  claim @holder() is none or @seen_since_return.is_empty()

pub fn Book.new(name: Name, first: Number, last: Number) -> Book {
  proved require first <= last
  claim result.first == first and result.last == last and result.leaves.is_empty()

  Book { name, first, last }
}

pub fn Book.has(self, number: Int) -> Bool { @first <= number <= @last }

pub fn Book.leaf(self, number: Int) -> Leaf {
  require @has(number)

  if number < @first + @leaves.size { @leaves[number - @first] } else { :blank }
}

// Nothing has been entered for this receipt or a later one, and no handover has gone past it.
pub spec fn Book.is_ahead(self, number: Int) -> Bool { @first + @leaves.size <= number <= @last }

// Whether all that was known of the receipts before the holder's turn still stands.
spec fn Book.keeps_earlier_turns(self, before: Book) -> Bool {
  every at, leaf in before.leaves {
    if before.first + at < before.start_of_turn() { @leaves.get(at) == leaf }
  }
}

pub spec fn Book.receipted_paise(self, collector: Name) -> Int {
  @leaves.sum(leaf => paise_of(leaf, collector))
}

pub spec fn Book.stub_paise(self) -> Int { @leaves.sum(leaf => leaf.stub_paise()) }

pub spec fn Book.paise_in(self, place: Place) -> Int { @leaves.sum(leaf => leaf.paise_in(place)) }

pub spec fn Book.payments_from(self, door: Door) -> Int {
  @leaves.sum(leaf => leaf.payments_from(door))
}

// Whether a collector has held this book, or is credited with one of its stubs.
pub spec fn Book.involves(self, collector: Name) -> Bool {
  (any turn in @turns { turn.holder == collector })
    or (any _, keeper in @keepers { keeper == collector })
    or (any leaf in @leaves { leaf is :used(stub) and stub.collector == collector })
}

// Records what became of a receipt, and finds any that were skipped on the way to it.
pub fn Book.mark(
  edit self,
  number: Number,
  leaf: Leaf,
  evening: Date,
  edition: Edition = this_edition,
) {
  require @has(number)
  claim @first == old @first and @last == old @last and @turns == old @turns

  // A receipt is counted once.
  claim fails == ((old self).leaf(number) is :used(_) | :spoiled)
  claim if fails { identical(self, old self) } else { @leaf(number) == leaf }
  claim if succeeds {
    every collector: Name {
      @receipted_paise(collector)
        == (old self).receipted_paise(collector) + paise_of(leaf, collector)
    }
  }

  claim every door: Door {
    @payments_from(door)
      == (old self).payments_from(door) + if succeeds { leaf.payments_from(door) } else { 0 }
  }

  claim @stub_paise() == (old self).stub_paise() + if succeeds { leaf.stub_paise() } else { 0 }

  claim every collector: Name {
    if @involves(collector) {
      (old self).involves(collector) or (leaf is :used(stub) and stub.collector == collector)
    }
  }

  // Every receipt that was jumped over is missing, and nothing else happens to any other.
  claim if succeeds {
    every skipped in @first + old @leaves.size..number { @leaf(skipped) == :missing(evening) }
  }

  claim every other in @first..=@last {
    other == number
      or @leaf(other) == (old self).leaf(other)
      or (other < number and (old self).leaf(other) is :blank and @leaf(other) is :missing(_))
  }

  // Going back to a stretch of blank pages puts those before the one that's used in doubt again.
  claim if succeeds and leaf is not :blank and not (old self).is_ahead(number) {
    earliest = if number >= @start_of_turn() { @start_of_turn() } else { @first }
    every from in earliest..number {
      if every between in from..=number { (old self).leaf(between) is :blank } {
        @leaf(from) == :missing(evening)
      }
    }
  }

  // Nobody passes over the receipts that come before the one they were given the book at.
  claim if number >= @start_of_turn() { @keeps_earlier_turns(old self) }

  // Seeing one receipt blank casts no doubt on another that was.
  claim if leaf is :blank {
    every other in @first..@first + old @leaves.size {
      other == number or @leaf(other) == (old self).leaf(other)
    }
  }

  // Nobody who has given up the book answers for a receipt that's seen blank in another's hands.
  claim if succeeds and leaf is :blank and @holder() is not none { @holder_at(number) == @holder() }

  claim every other in @first..=@last {
    (other == number and leaf is :blank) or @holder_at(other) == (old self).holder_at(other)
  }

  claim every other: Int {
    is_seen_blank = succeeds and other == number and leaf is :blank
    @disputed.has(other) == ((old @disputed).has(other) and not is_seen_blank)
  }

  claim if succeeds { @leaves.size == max(old @leaves.size, number - @first + 1) }

  before = @leaf(number)
  if before.is_written() { fail Refusal.already_written(number, before) }
  if leaf is :blank { return @see_blank(number, evening) }

  @skip_as_in(edition, number, evening)
  put(edit @leaves, number - @first, leaf)
}

// Whoever skipped or lost this receipt can't write on it once they've given up the book.
fn Book.see_blank(edit self, number: Number, evening: Date) {
  proved require @has(number)

  holder = @holder()
  is_in_this_turn = number >= @start_of_turn()
  @leaves.grow_to(number - @first, :missing(evening))
  put(edit @leaves, number - @first, :blank)
  if is_in_this_turn {
    _ = @keepers.swap_remove(number)
  } else if holder is some(collector) {
    @keepers[number] = collector
  }

  if holder is none { @seen_since_return.add(number) }
  _ = @disputed.swap_remove(number)
}

fn put(edit pages: List<Leaf>, at: Size, leaf: Leaf) {
  if at < pages.size { pages[at] = leaf } else { pages.push(leaf) }
}

// Changes how a used receipt stands paid.
pub fn Book.amend(edit self, number: Number, stub: Stub) {
  proved require @has(number) and @leaf(number) is :used(was) and stub.follows_from(was)
  claim identical(self, Book { ..old self, leaves: @leaves }) and @leaves.size == old @leaves.size
  claim every other in @first..=@last {
    @leaf(other) == if other == number { :used(stub) } else { (old self).leaf(other) }
  }

  claim every collector: Name {
    @receipted_paise(collector) - (old self).receipted_paise(collector)
      == paise_of(:used(stub), collector) - paise_of((old self).leaf(number), collector)
  }

  claim every door: Door {
    @payments_from(door) - (old self).payments_from(door)
      == Leaf.used(stub).payments_from(door) - (old self).leaf(number).payments_from(door)
  }

  claim every collector: Name {
    if @involves(collector) {
      (old self).involves(collector) or stub.collector == collector
    }
  }

  claim @stub_paise() == (old self).stub_paise()

  @leaves[number - @first] = :used(stub)
}

// Who has the book now, or none if the treasurer does.
pub fn Book.holder(self) -> Name? { (try @turns.last()).holder }

// The receipt at which the book last changed hands.
fn Book.start_of_turn(self) -> Int { @turns.last()?.start else @first }

// Whether a turn that starts here has none left, as after `--next none`.
pub fn Book.has_none_left_at(self, start: Int) -> Bool { start > @last }

// Whether the book last changed hands with none left.
fn Book.is_finished(self) -> Bool { @has_none_left_at(@start_of_turn()) }

// Whether the book is finished, though its last page has been seen blank. No later handover could
// say how far its next holder had got.
pub fn Book.is_wrongly_finished(self) -> Bool { @is_finished() and @leaf(@last) is :blank }

// Who had the book when it was open at this receipt, or none if the treasurer did.
pub fn Book.holder_at(self, number: Int) -> Name? {
  if @keepers.get(number) is some(keeper) { return keeper }
  (try @turns.last_where(turn => turn.start <= number)).holder
}
