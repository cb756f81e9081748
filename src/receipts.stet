// Receipt numbers as the treasurer types them: alone, in a range, or after `--next`.

// The number that's printed on a receipt.
pub type Number = Int where 1 <= it <= 999_999, "has to be from 1 to 999999"

// A run of receipts, written as 101-150, or as 101 if it's just one.
pub data Span { first: Number, last: Number } where first <= last

Span is Shown {
  fn text(self) -> Text {
    if @first == @last { "{@first}" } else { "{@first}-{@last}" }
  }
}

pub Span is FromText {
  misfit = "must be a receipt number from 1 to 999999, or a rising range such as 101-150"

  fn read(text: Str) -> Span? {
    (from, to) = text.cut('-')
    first = try Number.of(try from.to_int())
    last = try Number.of(try (to else from).to_int())
    if first <= last { Span { first, last } } else { none }
  }
}

// Where a book stands when it changes hands: its next blank receipt, if it has one.
pub type Next = at(Number) | none_left

Next is Shown {
  fn text(self) -> Text {
    if self is :at(number) { "{number}" } else { "none" }
  }
}

pub Next is FromText {
  misfit = "must be a receipt number, or none"

  fn read(text: Str) -> Next? {
    if text == "none" { :none_left } else { :at(try Number.of(try text.to_int())) }
  }
}
