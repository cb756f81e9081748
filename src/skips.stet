// Which of a book's blank pages go missing, when someone passes over them or finishes the book.
part of book

// Whether the stretch of blank pages that leads up to `number` has gone missing.
spec fn Book.has_passed_over_blanks(self, before: Book, number: Int, evening: Date) -> Bool {
  at = number - before.first
  at >= before.leaves.size or every from in before.opened_at(number) - before.first..at {
    if every between in from..=at { before.leaves[between] is :blank } {
      @leaves.get(from) == :missing(evening)
    }
  }
}

// Where someone starts from to reach this receipt. Within their own turn, that's where it began.
fn Book.opened_at(self, number: Int) -> Int {
  if number >= @start_of_turn() { @start_of_turn() } else { @first }
}

// Marks as missing the receipts that someone had to pass over to get to `number`.
fn Book.skip_to(edit self, number: Int, evening: Date) {
  proved require @first <= number <= @last + 1
  claim identical(self, Book { ..old self, leaves: @leaves })
  claim @has_passed_over_blanks(old self, number, evening)
  claim @leaves.size == max(old @leaves.size, number - @first) and every at, was in old @leaves {
    @leaves[at] == was or (was is :blank and @leaves[at] == :missing(evening))
  }

  at = number - @first
  if at >= @leaves.size { return @leaves.grow_to(at, :missing(evening)) }
  if @leaves[at] is not :blank { return }

  // They've gone back to pages that were seen blank, so those just before may no longer be.
  for earlier in reverse @opened_at(number) - @first..at {
    if @leaves[earlier] is not :blank { break }
    @leaves[earlier] = :missing(evening)
  }
}

// A book that has none left can't end in blank pages, so whoever gave it up is asked about them.
fn Book.reopen_last_run(edit self, evening: Date) {
  claim identical(self, Book { ..old self, leaves: @leaves, reopened: @reopened })
  claim @leaves.size == old @leaves.size and every at, was in old @leaves {
    is_in_run = @start_of_turn() <= @first + at
      and every later in at..@leaves.size { (old @leaves)[later] is :blank }
    @leaves[at] == if is_in_run { :missing(evening) } else { was }
  }

  for at in reverse @start_of_turn() - @first..@leaves.size {
    invariant every other, was in old @leaves {
      if other < at {
        @leaves[other] == was
      } else {
        was is :blank and @leaves[other] == :missing(evening)
      }
    }

    if @leaves[at] is not :blank { break }
    @leaves[at] = :missing(evening)
    @reopened.add(@first + at)
  }
}

// A saved entry has to pass over what it did when it was made. Otherwise other pages would be blank
// when the book next goes out, and their stubs would count for another collector.
fn Book.skip_as_in(edit self, edition: Edition, number: Number, evening: Date) {
  proved require @has(number)

  match edition {
    :first if @is_finished() => @skip_through_reopened(number, evening)
    :first | :second => @skip_to(number, evening)
  }
}

// `skip_to` in a finished book, where the stretch of blank pages takes in the reopened ones.
fn Book.skip_through_reopened(edit self, number: Number, evening: Date) {
  proved require @has(number) and @is_finished()
  claim @has_passed_over_blanks(old self, number, evening)

  for at in reverse 0..number - @first + 1 {
    was_reopened = @reopened.swap_remove(@first + at)
    if @leaves[at] is :blank { @leaves[at] = :missing(evening) } else if not was_reopened { break }
  }
}
