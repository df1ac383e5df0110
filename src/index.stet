// A layer's spans, stored as a B-tree of blocks. A search reads only the pages on its path.
import bytes { Bytes }
import lru
import ./blocks { Address }
import ./search { Search }
import ./span { Span }
import ./window { Window }

const cached_pages = 4096

pub type PageSize = Int where 2 <= it <= 1024

data Header { count: Size, trees: Trees }

// Flat spans are in the same order by either edge, so one tree serves both.
type Trees = empty | flat(Subtree) | nested(by_start: Subtree, by_end: Subtree)

// `bounds` holds all of the subtree's spans, so a search can pass over a subtree in which spans
// nest without missing a long one.
data Subtree { first: Span, last: Span, bounds: Window, page: Address }

type Page = leaf(List<Span>) | branch(List<Subtree>)

Header is Bytes { is_saved = true }
Page is Bytes { is_saved = true }

// Returns the file for these spans, which may be in any order and have repeats.
pub fn build(take spans: List<Span>, page_size: PageSize = 128) -> List<u8> {
  span.normalize(edit spans)

  var writer = blocks.Writer.new()
  trees: Trees = if spans.is_empty() {
    :empty
  } else if span.is_flat(spans) {
    :flat(add_tree(edit writer, spans, page_size))
  } else {
    by_start = add_tree(edit writer, spans, page_size)
    spans.sort_by_int(each_span => each_span.end)  // It's stable, so ties stay sorted by start.
    :nested(by_start, add_tree(edit writer, spans, page_size))
  }

  writer.finish(Header { count: spans.size, trees })
}

fn add_tree(edit writer: blocks.Writer, spans: [Span], page_size: PageSize) -> Subtree {
  require not spans.is_empty()

  var level = spans.chunks(page_size).map(part => add_leaf(edit writer, part))
  while level.size > 1 {
    level = level.chunks(page_size).map(part => add_branch(edit writer, part))
  }

  level[0]
}

fn add_leaf(edit writer: blocks.Writer, spans: [Span]) -> Subtree {
  var bounds = window.exactly(spans[0])
  for each_span in spans { bounds = bounds.hull(window.exactly(each_span)) }
  page = writer.add(Page.leaf(spans))
  Subtree { first: spans[0], last: spans[spans.size - 1], bounds, page }
}

fn add_branch(edit writer: blocks.Writer, children: [Subtree]) -> Subtree {
  var bounds = children[0].bounds
  for child in children { bounds = bounds.hull(child.bounds) }
  page = writer.add(Page.branch(children))
  Subtree { first: children[0].first, last: children[children.size - 1].last, bounds, page }
}

pub type Index {
  reader: blocks.Reader,
  header: Header,
  cache: lru.Lru<Size, Frozen<Page>>,  // by offset
  pub readonly pages_read: Int = 0,
}

pub fn Index.new(take reader: blocks.Reader) -> Index {
  header = reader.header<Header>()
  Index { reader, header, cache: lru.Lru.new(max_entries: cached_pages, max_weight: cached_pages) }
}

pub fn Index.in_memory(take spans: List<Span>, page_size: PageSize = 128) -> Index {
  Index.new(blocks.Reader.in_memory(build(spans, page_size)))
}

pub fn Index.count(self) -> Size { @header.count }

pub fn Index.is_flat(self) -> Bool { @header.trees is not :nested(_, _) }

// Returns the last position at which a span ends, or 0 if there are none.
pub fn Index.reach(self) -> Size {
  if @header.trees is :flat(tree) | :nested(tree, _) { tree.bounds.max_end } else { 0 }
}

pub fn Index.seek(edit self, search: Search) -> Span? {
  root = match @header.trees {
    :empty => return none
    :flat(tree) => tree
    :nested(by_start, by_end) => if search.order.edge is :start { by_start } else { by_end }
  }

  @seek_in(root, search)
}

fn Index.seek_in(edit self, tree: Subtree, search: Search) -> Span? {
  if tree.bounds.intersection(search.window) is none { return none }

  is_flat = @is_flat()
  page = @page(tree.page)
  children = match page {
    :leaf(spans) => return search.first_among(spans, is_flat)
    :branch(children) => children
  }

  low = children.partition_point(child => search.is_too_low(child.last, is_flat))
  high = children.partition_point(child => not search.is_too_high(child.first, is_flat))
  for step in 0..high - low {
    at = if search.order.direction is :forward { low + step } else { high - 1 - step }
    if @seek_in(children[at], search) is some(found) { return found }
  }

  none
}

fn Index.page(edit self, address: Address) -> Frozen<Page> {
  if @cache.get(address.offset) is some(cached) { return cached }

  page = Frozen.of(@reader.read<Page>(address))
  @pages_read += 1
  _ = @cache.put(address.offset, page, weight: 1)
  page
}

// Returns every span, in text order.
pub fn Index.spans(self) -> List<Span> {
  var spans = List<Span>()
  if @header.trees is :flat(tree) | :nested(tree, _) { @collect(tree, edit spans) }
  spans
}

fn Index.collect(self, tree: Subtree, edit spans: List<Span>) {
  match @reader.read<Page>(tree.page) {
    :leaf(part) => spans.extend(part)
    :branch(children) => for child in children { @collect(child, edit spans) }
  }
}
