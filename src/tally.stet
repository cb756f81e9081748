// The state of the whole collection, which is worked out afresh from the journal's entries.
import time { Date }
import ./book { Leaf, Stub }
import ./cash { Balance, CashBox, HandIn }
import ./events { Event, StubEntry }
import ./households { Address }
import ./names { Name, Roster }
import ./refusals { Refusal }
import ./shelf { Shelf, Span }

pub type Tally {
  pub readonly collectors: Roster = Roster.new(),
  pub readonly lanes: Roster = Roster.new(),
  pub readonly shelf: Shelf = Shelf.new(),
  pub readonly cash_box: CashBox = CashBox.new(),
}

pub fn Tally.new() -> Tally { Tally {} }

// A refused range of receipts may be partly marked, so don't use the tally after a refusal.
pub fn Tally.apply(edit self, event: Event, evening: Date) {
  match event {
    :collector(name) => if not @collectors.add(name) { fail Refusal.already_listed(name) }
    :lane(name) => if not @lanes.add(name) { fail Refusal.already_listed(name) }
    :book(name, numbers) => @shelf.add(name, numbers)
    :give(give) => @shelf.hand_over(give.book, @collector(give.to), give.next, give.late, evening)
    :take_back(back) => @shelf.hand_over(back.book, none, back.next, false, evening)
    :stub(entry) => @add_stub(entry, evening)
    :spoiled(numbers) => @mark_all(numbers, :spoiled, evening)
    :blank(numbers) => @mark_all(numbers, :blank, evening)
    :lost(numbers) => @mark_all(numbers, :lost, evening)
    :cash(entry) => {
      hand_in = HandIn { collector: @collector(entry.collector), amount: entry.amount, evening }
      @cash_box.receive(hand_in, entry.again)
    }
  }
}

pub fn Tally.balances(self) -> List<Balance> {
  cash.balances(@collectors.sorted(), @shelf, @cash_box)
}

fn Tally.collector(self, typed: Name) -> Name {
  @collectors.find(typed) else fail Refusal.not_listed("collector", typed, @collectors.sorted())
}

fn Tally.address(self, lane: Name, house: Name) -> Address {
  listed = @lanes.find(lane) else fail Refusal.not_listed("lane", lane, @lanes.sorted())
  Address { lane: listed, house }
}

fn Tally.add_stub(edit self, entry: StubEntry, evening: Date) {
  address = @address(entry.lane, entry.house)
  collector = if entry.by is some(typed) {
    @collector(typed)
  } else {
    @shelf.book_with(entry.number).holder_at(entry.number) else fail Refusal.no_holder(entry.number)
  }

  @shelf.mark(entry.number, :used(Stub { amount: entry.amount, collector, address }), evening)
}

fn Tally.mark_all(edit self, numbers: Span, leaf: Leaf, evening: Date) {
  for number in numbers.first..=numbers.last { @shelf.mark(number, leaf, evening) }
}
