// The numbered list of all that the treasurer has entered. It's the only thing that's saved.
part admission

import json { Json }
import time { Date }
import ./editions { Edition, this_edition }
import ./events { Event }
import ./names { Name }
import ./payments { FollowUps, Reference, Stage }
import ./receipts { Number }
import ./refusals { Refusal }
import ./tally { Tally, effect_lasts }

// `event` is what was first entered, whatever has been corrected since.
pub data Entry {
  evening: Date,
  event: Event,
  corrections: List<Correction> = [],
  edition: Edition = :first,
}

// An event of none strikes the entry out.
pub data Correction { evening: Date, event: Event? }

pub fn Entry.current(self) -> read Event? {
  if @corrections.last() is some(latest) { latest.event } else { @event }
}

// What an entry said just before its latest correction.
pub fn Entry.previous(self) -> Event? {
  if @corrections.get(@corrections.size - 2) is some(earlier) { earlier.event } else { @event }
}

spec fn Entry.keeps(self, before: Entry) -> Bool {
  @evening == before.evening
    and @event == before.event
    and @corrections.size >= before.corrections.size
    and @corrections[..before.corrections.size] == before.corrections
}

spec fn Entry.is_shown_in(self, tally: Tally) -> Bool {
  if @current() is some(event) { tally.shows(event) }
}

spec fn Entry.is_stub_for(self, number: Int) -> Bool {
  @current() is some(:stub(stub)) and stub.number == number
}

spec fn Entry.stub_paise(self) -> Int {
  if @current() is some(:stub(stub)) { stub.amount.units } else { 0 }
}

spec fn Entry.handed_in_paise(self) -> Int {
  if @current() is some(:cash(cash)) { cash.amount.units } else { 0 }
}

// Whether two entries give one UPI reference, grouped in the same way, for different receipts.
spec fn Entry.repeats_upi_of(self, other: Entry) -> Bool {
  @current()?.upi() is some((reference, number))
    and other.current()?.upi() is some((other_reference, other_number))
    and payments.is_same_grouping(reference, other_reference)
    and number != other_number
}

// Whether an event gives this entry's UPI reference, in any spelling, for a different receipt.
spec fn Entry.shares_upi_with(self, event: Event) -> Bool {
  @current()?.upi() is some((reference, number))
    and event.upi() is some((other_reference, other_number))
    and payments.is_same_upi(reference, other_reference)
    and number != other_number
}

// Whether a tally has just the UPI references that these entries now give.
spec fn are_registered(entries: [Entry], tally: Tally) -> Bool {
  every reference: Reference {
    every number: Number {
      tally.upi_register.has(reference, number)
        == any entry in entries { entry.current()?.upi() == (reference, number) }
    }
  }
}

fn Entry.followed_up_receipt(self) -> Number? { @current()?.followed_up_receipt() }

// Whether a tally has just the latest evenings on which these entries follow up each receipt.
spec fn are_dated(entries: [Entry], tally: Tally) -> Bool {
  opaque
  every number: Number {
    every day: Date {
      tally.follow_ups.has_after(number, day) == any entry in entries {
        entry.followed_up_receipt() == number and day < entry.evening
      }
    }
  }
}

pub type Journal { pub readonly entries: List<Entry> }
  // Nothing that was entered is ever erased or renumbered.
  claim every method {
    @entries.size >= old @entries.size
      and every at, before in old @entries { @entries[at].keeps(before) }
  }

pub Journal is Json { is_saved = true }

// The entry with this number doesn't fit with those before it.
pub data Conflict { entry: Int, refusal: Refusal }

pub fn Journal.new() -> Journal { Journal { entries: [] } }

pub fn Journal.replay(self) -> Tally {
  // Every entry that isn't struck out has had its effect, as it now reads.
  claim if succeeds {
    every entry in @entries { entry.is_shown_in(result) }
  }

  // Nothing is counted twice, or without an entry.
  claim if succeeds {
    every number: Number {
      @entries.count(entry => entry.is_stub_for(number))
        == if result.shelf.leaf(number) is some(:used(_)) { 1 } else { 0 }
    }
  }

  claim if succeeds {
    result.shelf.stub_paise() == @entries.sum(entry => entry.stub_paise())
  }

  claim if succeeds {
    result.cash_box.hand_ins.sum(each => each.amount.units)
      == @entries.sum(entry => entry.handed_in_paise())
  }

  claim if succeeds { are_registered(@entries, result) }
  claim if succeeds { are_dated(@entries, result) }

  // Even in an old collection, no UPI reference pays for two receipts in one grouping.
  claim if succeeds {
    every one in @entries {
      every other in @entries { not one.repeats_upi_of(other) }
    }
  }

  var tally = Tally.new()
  for at, entry in @entries {
    invariant every earlier in @entries[..at] { earlier.is_shown_in(tally) }
    invariant are_registered(@entries[..at], tally)
    invariant are_dated(@entries[..at], tally)
    invariant every number: Number {
      @entries[..at].count(earlier => earlier.is_stub_for(number))
        == if tally.shelf.leaf(number) is some(:used(_)) { 1 } else { 0 }
    }

    invariant tally.shelf.stub_paise() == @entries[..at].sum(earlier => earlier.stub_paise())
    invariant tally.cash_box.hand_ins.sum(each => each.amount.units)
      == @entries[..at].sum(earlier => earlier.handed_in_paise())

    event = entry.current() else continue
    spec before = tally
    tally.apply(at + 1, event, entry.evening, entry.edition) catch refusal {
      fail Conflict { entry: at + 1, refusal }
    }

    prove every earlier: Event {
      if before.shows(earlier) { tally.shows(earlier) }
    } by {
      effect_lasts(before, tally, earlier)
    }
  }

  prove every entry in @entries {
    if entry.current()?.upi() is some((reference, number)) {
      tally.upi_register.has(reference, number) and tally.upi_register.allows(reference, number)
    }
  }

  tally
}

// Adds an entry to this journal and to its tally, and returns the entry's number.
pub fn Journal.enter(edit self, edit tally: Tally, event: Event, evening: Date) -> Int {
  claim @entries
    == if succeeds {
      old @entries + [Entry { evening, event, edition: this_edition }]
    } else {
      old @entries
    }

  claim if succeeds { result == @entries.size and tally.shows(event) }
  claim if event is :stub(entry) {
    succeeds
      == ((old tally).can_take(entry)
        and not lacks_writer(old tally, event)
        and not reuses_upi(old tally, event))
  }

  claim if event is :repaid(entry) {
    succeeds
      == ((old tally).can_repay(entry)
        and not reuses_upi(old tally, event)
        and not is_backdated(old tally, event, evening))
  }

  // No UPI reference is entered for a second receipt, on this line of a sheet or on the next.
  claim if succeeds and are_registered(old @entries, old tally) {
    are_registered(@entries, tally) and every entry in @entries { not entry.shares_upi_with(event) }
  }

  // Nor does an entry overturn what a later evening said of a payment.
  claim if succeeds and are_dated(old @entries, old tally) {
    are_dated(@entries, tally) and is_in_date_order(@entries, result - 1)
  }

  claim if event is :cleared(number) | :bounced(number) and evening.plus_days(1) is not none {
    stage: Stage = if event is :cleared(_) { :cleared } else { :bounced }
    succeeds
      == ((old tally).can_reach(number, stage) and not is_backdated(old tally, event, evening))
  }

  claim if passes_wrongly_finished(old tally, event) { fails }

  admit_entry(edit tally, @entries.size + 1, event, evening)
  @entries.push(Entry { evening, event, edition: this_edition })

  // The check saw every entry's reference, since the register has them all.
  prove if are_registered(old @entries, old tally) {
    every entry in @entries {
      if entry.current()?.upi() is some((reference, number)) {
        tally.upi_register.has(reference, number)
      }
    }
  }

  @entries.size
}

// Changes what an entry says, in its old place and under its old date, and returns the new tally.
// The correction is refused if that entry or a later one would no longer fit.
pub fn Journal.correct(edit self, number: Int, correction: Correction) -> Tally {
  claim if fails { @entries == old @entries }
  claim if succeeds {
    @entries.size == old @entries.size and every at, before in old @entries {
      @entries[at].current() == if at == number - 1 { correction.event } else { before.current() }
    }
  }

  claim if succeeds { identical(result, @replay()) }
  claim if succeeds and correction.event is some(event) { not lacks_writer(result, event) }

  // A fix never takes another receipt's UPI reference, whether that was entered earlier or later.
  claim if succeeds and correction.event is some(event) {
    every entry in @entries { not entry.shares_upi_with(event) }
  }

  claim if succeeds { is_in_date_order(@entries, number - 1) }

  // No other entry's clearing or bounce moves to a different payment.
  claim every at in 0..@entries.size {
    every owner in 0..at {
      at == number - 1 or belongs_to(@entries, at, owner) == belongs_to(old @entries, at, owner)
    }
  }

  if not 1 <= number <= @entries.size { fail Refusal.no_such_entry(number) }
  if @entries[number - 1].current() == correction.event { fail Refusal.no_change(number) }

  (corrected, tally) = @admit_correction(number - 1, correction)
  prove corrected.entries.size == @entries.size and every at, entry in corrected.entries {
    entry.evening == @entries[at].evening
      and if at == number - 1 { entry.current() == correction.event } else { entry == @entries[at] }
  }

  self = corrected
  tally
}
