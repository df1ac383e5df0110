import ./samples { SmallSpan, all_spans, span, text_size }
import ./span as spans { text_order }

test "bounds that no span meets give no window" {
  expect bounded(min_start: 5, max_end: 5) is none
  expect bounded(max_start: -1) is none
  expect bounded(min_end: 7, max_end: 6) is none
  expect bounded(min_start: Int.max_value()) is none
  expect bounded(min_start: Int.min_value(), max_end: Int.max_value()) == everywhere
}

test "only flat spans have their other edge narrowed" {
  outer = span(2, 8)
  inner = span(3, 4)
  expect (try everywhere.onward_from(outer, text_order, is_flat: false)).has(inner)
  expect not (try everywhere.onward_from(outer, text_order, is_flat: true)).has(inner)
}

test "taking one window from another leaves the smallest that holds the rest" (
  corners: [SmallSpan; 4],
) {
  whole = exactly(corners[0]).hull(exactly(corners[1]))
  taken = exactly(corners[2]).hull(exactly(corners[3]))

  var expected: Window? = none
  for each_span in all_spans(text_size) {
    if whole.has(each_span) and not taken.has(each_span) {
      expected = hull_of(expected, exactly(each_span))
    }
  }

  expect whole.without(taken) == expected
}
