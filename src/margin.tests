import ./samples { SmallSpan, span }

test "a span is widened on both sides, as far as the ends of the text" {
  margin = Margin { width: 2, text_size: 10 }
  expect margin.widen(span(4, 6)) == span(2, 8)
  expect margin.widen(span(1, 3)) == span(0, 5)
  expect margin.widen(span(7, 9)) == span(5, 10)
}

test "a margin may be far longer than the text" (stored: SmallSpan) {
  expect Margin { width: 1 << 56, text_size: 8 }.widen(stored) == span(0, 8)
}

test "no margin changes no span" (stored: Span) { expect no_margin.widen(stored) == stored }

test "every passage starts at or after 0, and a later position is moved by the margin" {
  margin = Margin { width: 3, text_size: 10 }
  expect [0, 1, 2].map(position => margin.first_start(position)) == [0, 4, 5]
}
