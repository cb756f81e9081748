// The rules that bind only what's being entered or corrected now. A replay asks none of them, since
// a collection that was saved before they were made has to open with the same figures.
part of journal

// Applies a new entry to its tally. The first check that fails gives the refusal.
fn admit_entry(edit tally: Tally, number: Int, event: Event, evening: Date) {
  if event.followed_up_receipt() is some(receipt) {
    check_date_order(tally.follow_ups, receipt, evening)
  }

  if event.handed_over_book() is some(name) { check_not_wrongly_finished(tally, name) }
  tally.apply(number, event, evening, this_edition)
  proof reuse_is_unchanged(old tally, tally, event)
  check_upi_is_unshared(tally, event)
  check_writer_is_known(tally, event)
}

// Returns a corrected copy of this journal, and its tally. Here too the first check that fails
// gives the refusal. So date order and a wrongly finished book come first, and after them the
// earliest entry that wouldn't fit.
fn Journal.admit_correction(self, at: Size, correction: Correction) -> (Journal, Tally) {
  require at < @entries.size

  fixed = correction.event
  if fixed?.followed_up_receipt() is some(receipt) { @check_date_order_around(at, receipt) }
  if fixed?.handed_over_book() is some(name) { check_not_wrongly_finished(@tally_before(at), name) }

  var corrected = copy self
  corrected.entries[at].corrections.push(correction)
  tally = corrected.replay() catch Conflict { entry, refusal } {
    @check_nothing_moves(at, fixed?.paid_receipt(), last_entry: entry - 1)
    fail if entry == at + 1 { refusal } else { Refusal.breaks_entry(entry, refusal) }
  }

  if fixed is some(event) {
    check_upi_is_unshared(tally, event)
    check_writer_is_known(tally, event)
  }

  @check_nothing_moves(at, fixed?.paid_receipt(), last_entry: @entries.size)
  (corrected, tally)
}

// The tally as the entries before this position left it.
fn Journal.tally_before(self, at: Size) -> Tally {
  earlier = Journal { entries: copy @entries[..at] }
  earlier.replay() catch Conflict { entry, refusal } { fail Refusal.breaks_entry(entry, refusal) }
}

// Date order: a receipt's `cleared`, `bounced` and `repaid` entries are in date order.

// Whether this clears, bounces or repays a receipt that has had one of those on a later evening.
spec fn is_backdated(tally: Tally, event: Event, evening: Date) -> Bool {
  event.followed_up_receipt() is some(number) and tally.follow_ups.has_after(number, evening)
}

// Whether a `cleared`, `bounced` or `repaid` at this position is in date order with its receipt's
// others.
spec fn is_in_date_order(entries: [Entry], at: Int) -> Bool {
  own = entries.get(at) else return false
  every other, entry in entries {
    if own.followed_up_receipt() is some(number) and entry.followed_up_receipt() == number {
      if other < at { entry.evening <= own.evening } else { own.evening <= entry.evening }
    }
  }
}

// Checks that an entry of this evening can come after the `earlier` ones.
fn check_date_order(earlier: FollowUps, receipt: Number, evening: Date) {
  claim fails == earlier.has_after(receipt, evening)

  if earlier.latest(receipt) is some(latest) and evening < latest {
    fail Refusal.backdated(receipt, evening, latest)
  }
}

// Checks that the entry at this position can come after the receipt's earlier ones, and each later
// one after it. The others are saved, so they needn't be in order among themselves.
fn Journal.check_date_order_around(self, at: Size, receipt: Number) {
  require at < @entries.size
  claim succeeds == every other, entry in @entries {
    if entry.followed_up_receipt() == receipt {
      if other < at {
        entry.evening <= @entries[at].evening
      } else {
        @entries[at].evening <= entry.evening
      }
    }
  }

  evening = @entries[at].evening
  check_date_order(follow_ups_in(@entries[..at], receipt), receipt, evening)

  var fixed = FollowUps.new()
  fixed.add(receipt, evening)
  for position in at + 1..@entries.size {
    later = @entries[position]
    if later.followed_up_receipt() != receipt { continue }
    check_date_order(fixed, receipt, later.evening) catch refusal {
      fail Refusal.breaks_entry(position + 1, refusal)
    }
  }
}

fn follow_ups_in(entries: [Entry], receipt: Number) -> FollowUps {
  claim every day: Date {
    result.has_after(receipt, day) == any entry in entries {
      entry.followed_up_receipt() == receipt and day < entry.evening
    }
  }

  var follow_ups = FollowUps.new()
  for entry in entries {
    if entry.followed_up_receipt() == receipt { follow_ups.add(receipt, entry.evening) }
  }

  follow_ups
}

// Finished books: a book that changed hands with none left stays where it is while its last page is
// blank.

spec fn passes_wrongly_finished(tally: Tally, event: Event) -> Bool {
  event.handed_over_book() is some(name) and tally.shelf.is_wrongly_finished(name)
}

// A name that's no book's is left for `Tally.apply` to refuse.
fn check_not_wrongly_finished(before: Tally, name: Name) {
  claim fails == before.shelf.is_wrongly_finished(name)

  named = before.shelf.book_named(name) catch :no_such_book(_) { return }
  if named.is_wrongly_finished() { fail Refusal.wrongly_finished(named.name, named.last) }
}

// UPI references: a UPI reference pays for one receipt, however its digits are grouped.

// Whether an entry gives a UPI reference that another receipt has, in any spelling.
spec fn reuses_upi(tally: Tally, event: Event) -> Bool {
  event.upi() is some((reference, number)) and tally.upi_register.is_anothers(reference, number)
}

// An entry's own reference doesn't count against it, so it can be checked after it's applied.
proof fn reuse_is_unchanged(before: Tally, after: Tally, event: Event) {
  require after.upi_register.has_gained(before.upi_register, event.upi())
  claim reuses_upi(after, event) == reuses_upi(before, event)
}

fn check_upi_is_unshared(after: Tally, event: Event) {
  claim fails == reuses_upi(after, event)

  (upi, number) = match event {
    :stub(entry) => (entry.upi, entry.number)
    :repaid(entry) => (entry.upi, entry.number)
    else => return
  }

  if upi is some(reference) { after.upi_register.check_unshared(reference, number) }
}

// Disputed pages: a stub for a disputed page says who wrote it.

// Whether this is a stub that either of two collectors could have written, and it names nobody.
spec fn lacks_writer(tally: Tally, event: Event) -> Bool {
  event is :stub(entry) and entry.by is none and tally.shelf.is_disputed(entry.number)
}

// A written receipt stays as disputed as it was, so later entries don't change the answer.
fn check_writer_is_known(after: Tally, event: Event) {
  claim if after.shows(event) { fails == lacks_writer(after, event) }

  :stub(entry) = event else return
  if entry.by is none and after.shelf.book_with(entry.number).disputed.has(entry.number) {
    fail Refusal.writer_needed(entry.number)
  }
}

// Clearings and bounces: a correction moves no other entry's clearing or bounce to a different
// payment.

fn Entry.paid_receipt(self) -> Number? { @current()?.paid_receipt() }

fn Entry.cleared_or_bounced_receipt(self) -> Number? {
  if @current() is some(:cleared(number) | :bounced(number)) { number } else { none }
}

// Whether the entry at this position clears or bounces the payment that was made at `owner`.
spec fn belongs_to(entries: [Entry], at: Int, owner: Int) -> Bool {
  0 <= owner < at < entries.size
    and entries[at].cleared_or_bounced_receipt() is some(number)
    and entries[owner].paid_receipt() == number
    and every between in owner + 1..at { entries[between].paid_receipt() != number }
}

// Whether the entry at `later` clears or bounces a receipt that hasn't been paid again since `at`.
spec fn is_outcome_after(entries: [Entry], at: Int, later: Int, receipt: Number) -> Bool {
  0 <= at < later < entries.size
    and entries[later].cleared_or_bounced_receipt() == receipt
    and every between in at + 1..later { entries[between].paid_receipt() != receipt }
}

spec fn moves_nothing(entries: [Entry], at: Int, receipt: Number?) -> Bool {
  was = entries.get(at)?.paid_receipt()
  was == receipt or every later in 0..entries.size {
    (if was is some(number) { not is_outcome_after(entries, at, later, number) })
      and if receipt is some(number) { not is_outcome_after(entries, at, later, number) }
  }
}

// Checks that no `cleared` or `bounced` up to `last_entry` would belong to a different entry, if
// the one at this position made a payment for `receipt`, or for none.
fn Journal.check_nothing_moves(self, at: Size, receipt: Number?, last_entry: Int) {
  require at < @entries.size
  claim if succeeds and last_entry == @entries.size { moves_nothing(@entries, at, receipt) }
  claim if moves_nothing(@entries, at, receipt) { succeeds }

  was = @entries[at].paid_receipt()
  if was == receipt { return }
  first_moved = [was, receipt].filter_map(each => @next_outcome(at, try each)).min() else return
  if first_moved <= last_entry { fail Refusal.breaks_entry(first_moved, :other_payment) }
}

// The number of a receipt's next `cleared` or `bounced`, unless it's paid again before that.
fn Journal.next_outcome(self, at: Size, receipt: Number) -> Int? {
  claim if result is some(entry) {
    is_outcome_after(@entries, at, entry - 1, receipt)
  } else {
    every later in 0..@entries.size { not is_outcome_after(@entries, at, later, receipt) }
  }

  for position in at + 1..@entries.size {
    if @entries[position].paid_receipt() == receipt { break }
    if @entries[position].cleared_or_bounced_receipt() == receipt { return position + 1 }
  }

  none
}
