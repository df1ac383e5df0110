import ./samples { SmallSearch, SmallSpan, all_spans, arranged, first_by_hand }
import ./span { Order, text_order }

test "an index gives back its spans in text order, once each" (spans: List<SmallSpan>) {
  index = Index.in_memory(spans.map(it => it), page_size: 2)
  expect index.spans() == arranged(spans, text_order)
  expect index.count() == index.spans().size
}

test "a seek finds what a look at every span does" (
  spans: List<SmallSpan>,
  searches: List<SmallSearch>,
) {
  var index = Index.in_memory(spans.map(it => it), page_size: each(2, 3, 128))
  for small in searches {
    expect index.seek(small.search()) == first_by_hand(spans, small.search())
  }
}

test "so does every seek in a deep tree, flat or nested" (small: SmallSearch) {
  longest = each(1, 3, 8)
  shortest = each(1, longest)
  spans = all_spans(8).filter(it => shortest <= it.end - it.start <= longest)

  var index = Index.in_memory(spans, page_size: 2)
  expect index.is_flat() == (shortest == longest)
  expect index.seek(small.search()) == first_by_hand(spans, small.search())
}

test "a seek reads one page at each level, even under a span that contains all the others" {
  var spans = List.filled_by(10_000, at => samples.span(at * 10 + 1, at * 10 + 5))
  if each(false, true) { spans.push(samples.span(0, 100_000)) }

  var index = Index.in_memory(spans, page_size: 32)
  order = Order { edge: each(:start, :end), direction: each(:forward, :backward) }
  search = Search { window: try window.bounded(min_start: 50_000, max_end: 50_010), order }
  expect index.seek(search) == samples.span(50_001, 50_005)
  expect index.pages_read == 3
}
