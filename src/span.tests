import ./samples { SmallSpan, spans }

fn is_flat_layer(pairs: [(Size, Size)]) -> Bool {
  var layer = spans(pairs)
  normalize(edit layer)
  is_flat(layer)
}

test "spans are put in text order, without repeats" {
  var layer = spans([(4, 6), (0, 9), (4, 5), (0, 9), (0, 2)])
  normalize(edit layer)
  expect layer == spans([(0, 2), (0, 9), (4, 5), (4, 6)])
}

test "spans that touch, cross or repeat are flat" {
  expect is_flat_layer([])
  expect is_flat_layer([(0, 3), (3, 6)])
  expect is_flat_layer([(0, 4), (2, 6)])
  expect is_flat_layer([(1, 4), (1, 4)])
}

test "spans nest even if they share an edge" {
  expect not is_flat_layer([(0, 9), (3, 6)])
  expect not is_flat_layer([(0, 9), (0, 6)])
  expect not is_flat_layer([(0, 9), (3, 9)])
}

test "of two different spans, exactly one comes first" (order: Order, a: SmallSpan, b: SmallSpan) {
  expect Int(order.precedes(a, b)) + Int(order.precedes(b, a)) == Int(a != b)
}
