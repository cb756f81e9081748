// How a book changes hands, and who then answers for each of its receipts.
part of book

// Whether this receipt is in the holder's turn, and has been seen blank along with all after it.
spec fn Book.is_in_last_blank_run(self, number: Int) -> Bool {
  @start_of_turn() <= number and not @is_ahead(@last) and every at, leaf in @leaves {
    if number <= @first + at { leaf is :blank }
  }
}

// Whether the treasurer has seen a receipt blank, and it's still so `after` the book goes out.
pub spec fn Book.is_going_out(self, after: Book, number: Int) -> Bool {
  @seen_since_return.has(number) and after.has(number) and after.leaf(number) is :blank
}

pub spec fn Book.is_lost_by_collector(self, number: Int) -> Bool {
  @leaf(number) is :lost and @holder_at(number) is not none
}

// Whether a receipt goes to the new holder, when the book changes hands at `start`.
pub spec fn Book.passes_on(self, after: Book, number: Int, start: Int, is_late: Bool) -> Bool {
  stays_behind = @keepers.has(number) or (not is_late and @is_lost_by_collector(number))
  @is_going_out(after, number) or (start <= number and not stays_behind)
}

// Gives the book to a collector, or with none to the treasurer. `is_late` says that the new
// holder's stubs were entered before this handover was, and so have been credited to the last one.
pub fn Book.hand_over(edit self, to: Name?, next: Next?, is_late: Bool, evening: Date) {
  claim @first == old @first and @last == old @last
  claim if fails { identical(self, old self) } else { @holder() == to }

  claim @stub_paise() == (old self).stub_paise()
  claim every door: Door { @payments_from(door) == (old self).payments_from(door) }

  claim every collector: Name {
    if @involves(collector) { (old self).involves(collector) or to == collector }
  }

  // Nobody takes over another's cash, or an earlier receipt that another may have written on.
  claim if not is_late {
    every collector: Name {
      @receipted_paise(collector) == (old self).receipted_paise(collector)
    }
  }

  claim if succeeds and next is some(:at(start)) {
    every number in @first..=@last {
      is_passed = (old self).passes_on(self, number, start, is_late)
      @holder_at(number) == if is_passed { to } else { (old self).holder_at(number) }
    }
  }

  claim if next is some(:none_left) {
    every number in @first..=@last {
      (old self).is_going_out(self, number) or @holder_at(number) == (old self).holder_at(number)
    }
  }

  claim every number in @first..=@last {
    if succeeds and (old self).is_going_out(self, number) { @holder_at(number) == to }
  }

  // A late handover moves just the presumed stubs that it passes on. One on time confirms them.
  claim if succeeds and next is some(opening) {
    every number in @first..=@last {
      if (old self).leaf(number) is :used(was) {
        is_passed = opening is :at(start) and (old self).passes_on(self, number, start, is_late)
        @leaf(number) == :used(
          if not was.is_presumed or not is_passed {
            was
          } else if is_late and to is some(collector) {
            Stub { ..was, collector }
          } else {
            Stub { ..was, is_presumed: false }
          }
        )
      }
    }
  }

  // Nor does anybody take over an open question, or the stub that may turn up to answer it.
  claim if not is_late {
    every number in @first..=@last {
      if (old self).leaf(number) is :missing(_) {
        @holder_at(number) == (old self).holder_at(number)
      }
    }
  }

  // Cash only ever moves to someone who had the receipt.
  claim every number in @first..=@last {
    if (old self).leaf(number) is :used(was) and @leaf(number) is :used(now) {
      now.collector == was.collector or @holder_at(number) == now.collector
    }
  }

  // A receipt that a collector has lost isn't there to be passed on.
  claim if not is_late {
    every number in @first..=@last {
      if (old self).is_lost_by_collector(number) {
        @holder_at(number) == (old self).holder_at(number)
      }
    }
  }

  // The new collector could use a blank page that counts for another, and it's then disputed.
  claim if succeeds {
    every number in @first..=@last {
      is_anothers = to is not none and @holder_at(number) is some(other) and other != to
      @disputed.has(number)
        == ((old @disputed).has(number) or (@leaf(number) is :blank and is_anothers))
    }
  }

  // A handover frees no written receipt to be entered again, and closes no question.
  claim every number in @first..=@last { (old self).leaf(number).is_handed_over_as(@leaf(number)) }

  claim @keeps_earlier_turns(old self)

  // Whatever the last holder hasn't accounted for is missing.
  claim if succeeds and next is some(:at(start)) {
    every skipped in @first + old @leaves.size..start { @leaf(skipped) == :missing(evening) }
  }

  claim if succeeds and next is some(:none_left) {
    every skipped in @first + old @leaves.size..=@last { @leaf(skipped) == :missing(evening) }
  }

  // A book with none left doesn't end in blank pages of the last turn. Any others stay as they
  // were.
  claim if succeeds and next is some(:none_left) {
    every number in @first..@first + old @leaves.size {
      @leaf(number)
        == if (old self).is_in_last_blank_run(number) {
          :missing(evening)
        } else {
          (old self).leaf(number)
        }
    }
  }

  if to == @holder() { fail Refusal.already_holds(@name, to) }

  start = @start_of_next_turn(next)
  if not is_late and not @has_none_left_at(start) { @check_can_start_on_time(start, to, next) }

  @skip_to(start, evening)
  if @has_none_left_at(start) { @reopen_last_run(evening) }
  prove every at, leaf in old @leaves {
    if leaf is :used(_) { @leaves[at] == leaf }
  }

  @begin_turn(Turn { holder: to, start, evening }, is_late)
  prove every number in @first..=@last {
    if not is_late and (old self).leaf(number) is :missing(_) {
      @holder_at(number) == (old self).holder_at(number)
    }
  }

  @move_or_confirm_stubs(start, to, is_late)
  @find_disputes()
}

fn Book.start_of_next_turn(self, next: Next?) -> Int {
  earliest = @start_of_turn()
  start = match next {
    some(:at(number)) => if @has(number) { number } else { fail Refusal.not_in_book(number, @name) }
    some(:none_left) => @last + 1
    none => if @holder() is some(holder) {
      fail Refusal.next_needed(@name, holder)
    } else {
      earliest
    }
  }

  if start < earliest { fail Refusal.before_last_handover(@name, earliest) }
  start
}

// A handover on time starts at a blank receipt, and passes on none that's being asked about.
fn Book.check_can_start_on_time(self, start: Int, to: Name?, next: Next?) {
  proved require @has(start)
  claim succeeds
    == (@leaf(start) is :blank
      and every number in start..=@last { @leaf(number) is not :missing(_) })

  if @leaf(start) is not :blank {
    if next is none { fail Refusal.default_next_not_blank(start, @leaf(start), to) }
    fail Refusal.typed_next_not_blank(start, @leaf(start), to)
  }

  for number in start..@first + @leaves.size {
    if @leaf(number) is :missing(_) { fail Refusal.missing_after_next(number) }
  }
}

fn Book.begin_turn(edit self, turn: Turn, is_late: Bool) {
  proved require @start_of_turn() <= turn.start <= @first + @leaves.size
    and turn.holder != @holder()
  claim identical(@leaves, old @leaves) and @first == old @first and @last == old @last
  claim @holder() == turn.holder
  claim every collector: Name {
    if @involves(collector) { (old self).involves(collector) or turn.holder == collector }
  }

  claim every number in @first..=@last {
    is_passed = (old self).passes_on(self, number, turn.start, is_late)
    @holder_at(number) == if is_passed { turn.holder } else { (old self).holder_at(number) }
  }

  claim every number in turn.start..=@last {
    @keepers.has(number) != (old self).passes_on(self, number, turn.start, is_late)
  }

  last_holder = @holder()
  seen = replace(edit @seen_since_return, Set())
  @turns.push(turn)
  if last_holder is some(leaving) and not is_late {
    for number in turn.start..@first + @leaves.size {
      invariant every other: Int {
        is_done = turn.start <= other < number and @leaf(other) is :lost
        @keepers.get(other) == ((old @keepers).get(other) else if is_done { leaving } else { none })
      }

      if @leaf(number) is :lost and not @keepers.has(number) { @keepers[number] = leaving }
    }
  } else if turn.holder is some(collector) {
    for number in seen {
      invariant every other: Int {
        is_done =
          other < turn.start and (old self).is_going_out(old self, other) and not _rest.has(other)
        @keepers.get(other) == if is_done { collector } else { (old @keepers).get(other) }
      }

      if number < turn.start and @leaf(number) is :blank { @keepers[number] = collector }
    }
  }
}

// A late handover gives `to` the presumed stubs that it passes on. One on time confirms them.
fn Book.move_or_confirm_stubs(edit self, start: Int, to: Name?, is_late: Bool) {
  proved require @first <= start <= @first + @leaves.size
  claim identical(self, Book { ..old self, leaves: @leaves })
  claim @leaves.size == old @leaves.size and every at, was in old @leaves {
    is_passed = start <= @first + at and not @keepers.has(@first + at)
    @leaves[at] == match was {
      :used(stub) if stub.is_presumed and is_passed => :used(
        if is_late and to is some(collector) {
          Stub { ..stub, collector }
        } else {
          Stub { ..stub, is_presumed: false }
        }
      )
      else => was
    }
  }

  for offset, edit leaf in @leaves[start - @first..] {
    if edit leaf is :used(stub) and stub.is_presumed and not @keepers.has(start + offset) {
      if is_late and to is some(collector) {
        stub.collector = collector
      } else {
        stub.is_presumed = false
      }
    }
  }
}

// Whether a page that comes before one collector's turn is blank, and counts for another.
fn Book.is_open_to_two(self, number: Int) -> Bool {
  require @has(number)

  number < @start_of_turn()
    and @leaf(number) is :blank
    and @holder() is some(collector)
    and @holder_at(number) is some(other)
    and other != collector
}

fn Book.find_disputes(edit self) {
  claim identical(self, Book { ..old self, disputed: @disputed })
  claim every number in @first..=@last {
    @disputed.has(number) == ((old @disputed).has(number) or @is_open_to_two(number))
  }

  for number in @first..@start_of_turn() {
    if @is_open_to_two(number) { @disputed.add(number) }
  }
}
