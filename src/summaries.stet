// A book as it's reported: its counts, its runs of receipts, and its holder in words.
part of book

pub data Counts { used: Int, spoiled: Int, blank: Int, missing: Int }

pub fn Book.counts(self) -> Counts {
  // Each receipt is in exactly one count.
  claim result.used + result.spoiled + result.blank + result.missing == @last - @first + 1
  claim result.used == @leaves.count(leaf => leaf is :used(_))
  claim result.spoiled == @leaves.count(leaf => leaf is :spoiled)
  claim result.missing == @leaves.count(leaf => leaf is :missing(_) | :lost)

  var counts = Counts { used: 0, spoiled: 0, blank: @last - @first + 1 - @leaves.size, missing: 0 }
  for at, leaf in @leaves {
    invariant counts.used + counts.spoiled + counts.blank + counts.missing
      == @last - @first + 1 - @leaves.size + at

    match leaf.status() {
      :used => counts.used += 1
      :spoiled => counts.spoiled += 1
      :blank => counts.blank += 1
      :missing => counts.missing += 1
    }
  }

  counts
}

// Neighboring receipts that are alike, and were in the same hands. A stub is always by itself.
pub data Run { numbers: Span, leaf: Leaf, holder: Name? }

pub fn Book.runs(self) -> List<Run> {
  // Every receipt is in a run that says what became of it.
  claim every number in @first..=@last {
    any run in result {
      run.numbers.first <= number <= run.numbers.last and run.leaf == @leaf(number)
    }
  }

  // No receipt is in two runs, and no run says anything untrue of one.
  claim every later in 0..result.size {
    every earlier in 0..later { result[earlier].numbers.last < result[later].numbers.first }
  }

  claim every run in result {
    every number in run.numbers.first..=run.numbers.last {
      @has(number) and run.leaf == @leaf(number) and run.holder == @holder_at(number)
    }
  }

  var runs = List<Run>()
  for number in @first..=@last {
    invariant if runs.last() is some(latest) { latest.numbers.last == number - 1 }
    invariant every done in runs {
      every inside in done.numbers.first..=done.numbers.last {
        @has(inside) and done.leaf == @leaf(inside) and done.holder == @holder_at(inside)
      }
    }

    leaf = @leaf(number)
    holder = @holder_at(number)
    if leaf is not :used(_)
        and edit runs.last() is some(run)
        and run.leaf == leaf
        and run.holder == holder {
      run.numbers.last = number
    } else {
      runs.push(Run { numbers: Span { first: number, last: number }, leaf, holder })
    }
  }

  runs
}

pub fn describe_holder(holder: Name?) -> Text { holder else "the treasurer" }
