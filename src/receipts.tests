pub fn span(text: Str) -> Span { Span.read(text) else panic("that's a span") }

test "a span is one number or a rising range" {
  expect "{span("007")} {span("1-50")}" == "7 1-50"
  expect Span.read(each("", "0", "5-4", "5-", "-5", "1-2-3", "1-1000000")) is none
}
