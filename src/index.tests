import ./samples { SmallSearch, SmallSpan, all_spans, arranged, first_by_hand }
import ./span { Direction, Edge, text_order }

test "an index gives back its spans in text order, once each" (spans: List<SmallSpan>) {
  var index = Index.in_memory(spans.map(it => it), page_size: 2)
  expect index.spans() == arranged(spans, text_order)
  expect index.count() == index.spans().size
}

test "a seek finds what a look at every span does" (
  spans: List<SmallSpan>,
  searches: List<SmallSearch>,
) {
  var index = Index.in_memory(spans.map(it => it), page_size: each(2, 3, 128))
  for small in searches {
    expect index.seek(small.search()) == first_by_hand(spans, small.search())
  }
}

test "a seek in a deep tree, flat or nested, finds what a look at every span does" (
  small: SmallSearch,
) {
  longest = each(1, 3, 8)
  shortest = each(1, longest)
  spans = all_spans(8).filter(it => shortest <= it.end - it.start <= longest)

  var index = Index.in_memory(spans, page_size: 2)
  expect index.is_flat() == (shortest == longest)
  expect index.seek(small.search()) == first_by_hand(spans, small.search())
}

test "a seek reads one page at each level, even under a span that contains all the others" {
  var spans = List.filled_by(10_000, at => samples.span(at * 10 + 1, at * 10 + 5))
  if each(false, true) { spans.push(samples.span(0, 100_000)) }

  var index = Index.in_memory(spans, page_size: 32)
  order = Order { edge: each(:start, :end), direction: each(:forward, :backward) }
  search = Search { window: try window.bounded(min_start: 50_000, max_end: 50_010), order }
  expect index.seek(search) == samples.span(50_001, 50_005)
  expect index.pages_read == 3
}

test "either tree of a nested layer answers any search" (
  spans: List<SmallSpan>,
  small: SmallSearch,
) {
  var nested = samples.spans([(2, 6), (3, 4)])
  for extra in spans { nested.push(extra) }
  var index = Index.in_memory(nested, page_size: 2)
  :nested(by_start, by_end) = index.header.trees else panic("two of its spans nest")

  var walk = Walk { search: small.search(), pages_left: 1000 }
  index.sift(each(by_start, by_end), edit walk)
  expect walk.found == first_by_hand(nested, small.search())
}

test "a span of middling size is found quickly where long and short ones alternate" {
  var spans =
    List.filled_by(10_000, at => samples.span(at, if at % 2 == 0 { at + 1 } else { 30_000 + at }))
  spans.push(samples.span(5000, 20_000))

  var index = Index.in_memory(spans, page_size: 32)
  order = Order { edge: :start, direction: each(:forward, :backward) }
  search = Search { window: try window.bounded(min_end: 19_000, max_end: 21_000), order }
  expect index.seek(search) == samples.span(5000, 20_000)
  expect index.pages_read < 15  // Walking the tree in order would take over 150.
}

// Returns whether the file was found to be damaged. Every answer that it gives has to be right.
fn is_reported(file: [u8], spans: [Span]) -> Bool {
  var index = Index.new(blocks.Reader.in_memory(copy file)) catch blocks.Damaged(_) { return true }
  var was_reported = false
  expect index.count() == spans.size
  listed = index.spans() catch blocks.Damaged(_) {
    was_reported = true
    copy spans
  }

  expect listed == spans

  // Seeking each span by each edge reads every page. A search that fails mustn't spoil the next.
  for wanted in spans {
    for edge in Edge.all {
      for direction in Direction.all {
        search = Search {
          window: window.everywhere,
          order: Order { edge, direction },
          past: wanted,
        }

        found = index.seek(search) catch blocks.Damaged(_) {
          was_reported = true
          continue
        }

        expect found == first_by_hand(spans, search)
      }
    }
  }

  was_reported
}

// With two entries to a page, these make trees of four levels.
const flat_layer = List.filled_by(9, at => samples.span(at, at + 2))
const nested_layer = all_spans(4)

test "damage to any byte of a deep tree is reported, and never changes an answer" {
  set_time_limit(120s)
  spans = each(flat_layer, nested_layer)
  sound = build(spans, page_size: 2).contents
  expect not is_reported(sound, spans)

  for at in 0..sound.size {
    var damaged = copy sound
    damaged[at] ^= u8(1 << (at % 8))
    expect is_reported(damaged, spans)
  }
}

// Returns the addresses of the tree's pages, the top one first.
fn Index.addresses(edit self, tree: Subtree) -> List<Address> {
  :branch(children) = @reader.read<Page>(tree.page) else return [tree.page]
  [tree.page] + children.flat_map(child => @addresses(child))
}

test "a sound page that's in another's place, or one that's all zeros, is reported as damage" {
  set_time_limit(120s)
  sound = build(nested_layer, page_size: 2).contents
  var index = Index.new(blocks.Reader.in_memory(sound))
  :nested(by_start, by_end) = index.header.trees else panic("its spans nest")
  pages = index.addresses(by_start) + index.addresses(by_end)
  expect pages.size == 22

  blocks_of_file = pages.map(page => copy sound[page.offset..page.offset + page.size])
  for page in pages {
    for other in blocks_of_file.filter(it => it.size == page.size)
        + [List.filled(page.size, u8(0))] {
      damaged = concat([sound[..page.offset], other, sound[page.offset + page.size..]])
      expect is_reported(damaged, nested_layer) == (damaged != sound)
    }
  }
}
