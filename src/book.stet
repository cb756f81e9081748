// One paper receipt book, and what has become of each receipt in it.
import time { Date }
import ./households { Address }
import ./money { Amount, Rupees }
import ./names { Name }
import ./refusals { Refusal }

// The number that's printed on a receipt.
pub type Number = Int where 1 <= it <= 999_999, "has to be from 1 to 999999"

pub data Stub { amount: Amount, collector: Name, address: Address }

// A receipt is `missing` while it's an open question, and `lost` once the search has been given up.
pub type Leaf = used(Stub) | spoiled | blank | missing(since: Date) | lost

pub type Status = used | spoiled | blank | missing

pub table Leaf.status(self) -> Status {
  :used(_)             => :used
  :spoiled             => :spoiled
  :blank               => :blank
  :missing(_) or :lost => :missing
}

// Nothing can be entered over a receipt that has been written on.
pub fn Leaf.is_written(self) -> Bool { self is :used(_) | :spoiled }

pub spec fn paise_of(leaf: Leaf, collector: Name) -> Int {
  if leaf is :used(stub) and stub.collector == collector { stub.amount.units } else { 0 }
}

pub type Book {
  pub readonly name: Name,
  pub readonly first: Number,
  pub readonly last: Number,
  // The receipts from the first, as far as the book is known to have got. The rest are blank.
  pub readonly leaves: List<Leaf> = [],
}
  claim @first <= @last and @first + @leaves.size <= @last + 1

pub fn Book.new(name: Name, first: Number, last: Number) -> Book {
  proved require first <= last
  claim result.first == first and result.last == last and result.leaves.is_empty()

  Book { name, first, last }
}

pub fn Book.has(self, number: Int) -> Bool { @first <= number <= @last }

pub fn Book.leaf(self, number: Int) -> Leaf {
  require @has(number)

  if number < @first + @leaves.size { @leaves[number - @first] } else { :blank }
}

pub spec fn Book.receipted_paise(self, collector: Name) -> Int {
  @leaves.sum(leaf => paise_of(leaf, collector))
}

// Records what became of a receipt, and finds any that were skipped on the way to it.
pub fn Book.mark(edit self, number: Number, leaf: Leaf, evening: Date) {
  require @has(number)
  claim @first == old @first and @last == old @last

  // A receipt is counted once.
  claim fails == (old self).leaf(number).is_written()
  claim if fails { identical(self, old self) } else { @leaf(number) == leaf }
  claim if succeeds {
    every collector: Name {
      @receipted_paise(collector)
        == (old self).receipted_paise(collector) + paise_of(leaf, collector)
    }
  }

  // Every receipt that was jumped over is missing, and nothing else happens to any other.
  claim if succeeds {
    every skipped in @first + old @leaves.size..number { @leaf(skipped) == :missing(evening) }
  }

  claim every other in @first..=@last {
    other == number
      or @leaf(other) == (old self).leaf(other)
      or (other < number and (old self).leaf(other) is :blank and @leaf(other) is :missing(_))
  }

  before = @leaf(number)
  if before.is_written() { fail Refusal.already_written(number, before) }

  at = number - @first
  if leaf is :blank {
    @leaves.grow_to(at, :missing(evening))
  } else {
    skip_to(edit @leaves, at, evening)
  }

  if at < @leaves.size { @leaves[at] = leaf } else { @leaves.push(leaf) }
}

// Marks as missing the receipts that someone had to pass over to reach the one at `at`.
fn skip_to(edit leaves: List<Leaf>, at: Size, evening: Date) {
  if at >= leaves.size { return leaves.grow_to(at, :missing(evening)) }
  if leaves[at] is not :blank { return }

  // They've gone back to pages that were seen blank, so those just before may no longer be.
  for earlier in reverse 0..at {
    if leaves[earlier] is not :blank { break }
    leaves[earlier] = :missing(evening)
  }
}

pub data Counts { used: Int, spoiled: Int, blank: Int, missing: Int }

pub fn Book.counts(self) -> Counts {
  // Each receipt is in exactly one count.
  claim result.used + result.spoiled + result.blank + result.missing == @last - @first + 1
  claim result.used == @leaves.count(leaf => leaf is :used(_))
  claim result.spoiled == @leaves.count(leaf => leaf is :spoiled)
  claim result.missing == @leaves.count(leaf => leaf is :missing(_) | :lost)

  var counts = Counts { used: 0, spoiled: 0, blank: @last - @first + 1 - @leaves.size, missing: 0 }
  for at, leaf in @leaves {
    invariant counts.used + counts.spoiled + counts.blank + counts.missing
      == @last - @first + 1 - @leaves.size + at

    match leaf.status() {
      :used => counts.used += 1
      :spoiled => counts.spoiled += 1
      :blank => counts.blank += 1
      :missing => counts.missing += 1
    }
  }

  counts
}

pub fn Leaf.describe(self) -> Text {
  match self {
    :used(stub) =>
      "used, {money.show(stub.amount)} from {stub.address.describe()} by {stub.collector}"
    :spoiled => "spoiled"
    :blank => "blank"
    :missing(since) => "missing since {since}"
    :lost => "missing, and given up as lost"
  }
}
