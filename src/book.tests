import ./households { Address }
import ./money { Amount }

const monday = Date { year: 2027, month: 9, day: 20 }
const tuesday = Date { year: 2027, month: 9, day: 21 }

fn stub(amount: Amount, collector: Name = "Arjun", is_presumed: Bool = true) -> Leaf {
  :used(Stub { amount, collector, address: Address.new("Lake Road", "12"), is_presumed })
}

// One letter for the status of each receipt.
fn Book.picture(self) -> Text {
  var letters = ""
  for number in @first..=@last { letters.add(@leaf(number).status().name[..1]) }
  letters
}

test "a skipped receipt is missing until it's explained" {
  var book = Book.new("1", 101, 107)
  book.mark(102, stub(51), monday)
  book.mark(106, :spoiled, tuesday)
  expect book.picture() == "mummmsb"
  expect book.leaf(101) == :missing(monday) and book.leaf(103) == :missing(tuesday)

  book.mark(101, stub(11), tuesday)
  book.mark(103, :blank, tuesday)
  book.mark(104, :lost, tuesday)
  expect book.picture() == "uubmmsb"
  expect book.counts() == Counts { used: 2, spoiled: 1, blank: 2, missing: 2 }
}

test "a used or spoiled receipt can't be entered again" {
  var book = Book.new("1", 1, 1)
  book.mark(1, each(stub(51), Leaf.spoiled), monday)
  expect book.mark(
    1,
    each(stub(51), Leaf.spoiled, Leaf.blank, Leaf.lost),
    monday,
  ) fails :already_written(1, _)
}

test "a lost receipt may still turn up" {
  var book = Book.new("1", 1, 2)
  book.mark(1, :lost, monday)
  book.mark(1, stub(51), tuesday)
  expect book.picture() == "ub"
}

test "a skip is found among pages that were once seen blank" {
  var book = Book.new("1", 1, 7)
  for number in 1..=4 { book.mark(number, :blank, monday) }
  book.mark(5, stub(51), monday)
  expect book.picture() == "bbbbubb"

  book.mark(1, stub(51), tuesday)
  book.mark(3, stub(51), tuesday)
  expect book.picture() == "umububb"
}

fn with_arjun() -> Book {
  var book = Book.new("1", 1, 6)
  book.hand_over("Arjun", none, false, monday)
  book.mark(1, stub(51), monday)
  book.mark(2, stub(101), monday)
  book
}

test "a handover leaves the last holder to answer for what they skipped" {
  var book = with_arjun()
  book.hand_over("Mita", :at(4), false, tuesday)
  expect book.picture() == "uumbbb" and book.holder() == "Mita"
  expect book.holder_at(3) == "Arjun" and book.holder_at(4) == "Mita"

  book.hand_over(none, :none_left, false, tuesday)
  expect book.picture() == "uummmm" and book.holder() is none and book.holder_at(6) == "Mita"
}

test "a returned book goes out again from where it stopped" {
  var book = with_arjun()
  book.hand_over(none, :at(3), false, monday)
  expect book.holder_at(3) is none

  book.hand_over("Mita", none, false, tuesday)
  expect book.picture() == "uubbbb" and book.holder_at(2) == "Arjun" and book.holder_at(3) == "Mita"
}

test "stubs move to the new holder only if the handover is said to be late" {
  var book = with_arjun()
  book.mark(3, stub(11, "Rupa", is_presumed: false), monday)
  expect book.hand_over("Mita", :at(2), false, tuesday) fails :typed_next_not_blank(2, _, _)

  book.hand_over("Mita", :at(2), true, tuesday)
  expect book.leaves == [stub(51), stub(101, "Mita"), stub(11, "Rupa", is_presumed: false)]
}

test "a handover has to fit the book's history" {
  var book = with_arjun()
  expect book.hand_over("Arjun", :at(3), false, monday) fails :already_holds(_, _)
  expect book.hand_over("Mita", none, false, monday) fails :next_needed(_, _)
  expect book.hand_over("Mita", :at(7), false, monday) fails :not_in_book(7, _)

  book.hand_over("Mita", :at(4), false, monday)
  expect book.hand_over("Rupa", :at(3), true, monday) fails :before_last_handover(_, 4)
}

test "a handover at an earlier blank page can't pass on a missing receipt" {
  var book = with_arjun()
  book.mark(5, stub(11), monday)
  book.mark(3, :blank, monday)
  expect book.hand_over("Mita", :at(3), false, tuesday) fails :missing_after_next(4)

  book.mark(4, :blank, monday)
  book.hand_over("Mita", :at(3), false, tuesday)
  expect book.picture() == "uubbub" and book.leaf(5) == stub(11, is_presumed: false)
}
