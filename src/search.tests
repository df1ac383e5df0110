import ./samples { span, spans }
import ./span as orders { text_order }
import ./window { bounded, everywhere }

const backward = Order { edge: :start, direction: :backward }

test "a long span is found behind the short ones that it contains" {
  layer = spans([(0, 9), (1, 2), (3, 4)])
  search = Search { window: try bounded(min_end: 5), order: each(text_order, backward) }
  expect search.first_among(layer, is_flat: false) == span(0, 9)
}

test "spans that start together are visited one at a time, in either direction" {
  layer = spans([(0, 2), (0, 5), (0, 9), (3, 4)])
  order = each(text_order, backward)

  var visited = List<Span>(), rest: Search? = Search { window: everywhere, order }
  while rest is some(search) and search.first_among(layer, is_flat: false) is some(found) {
    visited.push(found)
    rest = search.after(found, is_flat: false)
  }

  expect visited == if order == text_order { layer } else { layer.reversed() }
}
