import ./samples { SmallSearch, SmallSpan, all_spans, arranged, first_by_hand }
import ./span { text_order }

test "an index gives back its spans in text order, once each" (spans: List<SmallSpan>) {
  index = Index.in_memory(spans.map(it => it), page_size: 2)
  expect index.spans() == arranged(spans, text_order)
  expect index.count() == index.spans().size
}

test "a seek finds what a look at every span does" (
  spans: List<SmallSpan>,
  searches: List<SmallSearch>,
) {
  var index = Index.in_memory(spans.map(it => it), page_size: each(2, 3, 128))
  for small in searches {
    expect index.seek(small.search()) == first_by_hand(spans, small.search())
  }
}

test "so does every seek in a deep tree, flat or nested" (small: SmallSearch) {
  longest = each(1, 3, 8)
  shortest = each(1, longest)
  spans = all_spans(8).filter(it => shortest <= it.end - it.start <= longest)

  var index = Index.in_memory(spans, page_size: 2)
  expect index.is_flat() == (shortest == longest)
  expect index.seek(small.search()) == first_by_hand(spans, small.search())
}

test "a seek reads one page at each level, even under a span that contains all the others" {
  var spans = List.filled_by(10_000, at => samples.span(at * 10 + 1, at * 10 + 5))
  if each(false, true) { spans.push(samples.span(0, 100_000)) }

  var index = Index.in_memory(spans, page_size: 32)
  order = Order { edge: each(:start, :end), direction: each(:forward, :backward) }
  search = Search { window: try window.bounded(min_start: 50_000, max_end: 50_010), order }
  expect index.seek(search) == samples.span(50_001, 50_005)
  expect index.pages_read == 3
}

test "either tree of a nested layer answers any search" (
  spans: List<SmallSpan>,
  small: SmallSearch,
) {
  var nested = samples.spans([(2, 6), (3, 4)])
  for extra in spans { nested.push(extra) }
  var index = Index.in_memory(nested, page_size: 2)
  :nested(by_start, by_end) = index.header.trees else panic("two of its spans nest")

  var walk = Walk { search: small.search(), pages_left: 1000 }
  index.sift(each(by_start, by_end), edit walk)
  expect walk.found == first_by_hand(nested, small.search())
}

test "a span of middling size is found quickly where long and short ones alternate" {
  var spans =
    List.filled_by(10_000, at => samples.span(at, if at % 2 == 0 { at + 1 } else { 30_000 + at }))
  spans.push(samples.span(5000, 20_000))

  var index = Index.in_memory(spans, page_size: 32)
  order = Order { edge: :start, direction: each(:forward, :backward) }
  search = Search { window: try window.bounded(min_end: 19_000, max_end: 21_000), order }
  expect index.seek(search) == samples.span(5000, 20_000)
  expect index.pages_read < 15  // Walking the tree in order would take over 150.
}
