import ./receipts { span }

const monday = Date { year: 2027, month: 9, day: 20 }

fn two_books() -> Shelf {
  var shelf = Shelf.new()
  shelf.add("B", span("101-150"))
  shelf.add("A", span("1-50"))
  shelf
}

test "books can't share a number or a name" {
  var shelf = two_books()
  expect shelf.add("C", span(each("50-60", "60-101", "10-20", "1-200"))) fails :overlaps(_, _)
  expect shelf.add("a", span("51-100")) fails :already_listed(_)

  shelf.add("C", span("51-100"))
  expect shelf.books.map(each => each.name) == ["A", "C", "B"]
}

test "a book is found by its name, or by any of its numbers" {
  var shelf = two_books()
  expect shelf.book_named("b").first == 101 and shelf.book_with(each(101, 150)).name == "B"
  expect shelf.book_named("C") fails :no_such_book(_)
  expect shelf.mark(each(51, 100, 151), :spoiled, monday) fails :no_such_receipt(_)
}

test "starting one book doesn't make another's receipts missing" {
  var shelf = two_books()
  shelf.mark(102, :spoiled, monday)
  expect shelf.books.map(each => each.counts().missing) == [0, 1]
}
