// A set of spans, stored as a B-tree of blocks. A search reads only the pages on its path.
part building, layout, walks, proofs/walks

import bytes { Bytes }
import lru
import ./blocks { Address }
import ./search { Search, is_sorted_by }
import ./span { Edge, Order, Span }
import ./window { Window }

const cached_pages = 4096
const first_turn_pages = 8

pub type PageSize = Int where 2 <= it <= 1024

data Header { count: Size, trees: Trees }

// Flat spans are in the same order by either edge, so one tree serves both.
type Trees = empty | flat(Subtree) | nested(by_start: Subtree, by_end: Subtree)

// `bounds` holds all of the subtree's spans, so a search can pass over a subtree in which spans
// nest without missing a long one.
data Subtree { first: Span, last: Span, bounds: Window, page: Address }

type Page = leaf(List<Span>) | branch(List<Subtree>)

Header is Bytes { is_saved = true }
Page is Bytes { is_saved = true }

pub type Index {
  reader: blocks.Reader,
  header: Header,
  cache: lru.Lru<Size, Frozen<Page>>,  // by offset
  pub readonly pages_read: Int = 0,
  pub readonly pages_visited: Int = 0,  // including those that were in the cache
  pub readonly pages_wasted: Int = 0,   // by long walks that gave up
  layout: ProofOnly<Layout>,
}
  claim lru.is_well_formed(@cache)
  // A cached page is the one that the file has there.
  claim if @is_intact() {
    every offset: Size {
      if lru.value_of(@cache, offset) is some(page) {
        @layout.nodes.get(offset) is some(node) and node.page == page.value
      }
    }
  }
  claim every method { @follows(old self) }

// The file was a sound index when it was written, and all that's been read of it agrees with that.
pub spec fn Index.is_intact(self) -> Bool { @reader.is_intact and @was_sound() }

spec fn Index.was_sound(self) -> Bool {
  @layout.describes(@reader.expected) and @header == @layout.header
}

// The spans that the index was built from.
pub spec fn Index.indexed(self) -> [Span] {
  if @was_sound() { @layout.indexed } else { [] }
}

pub spec fn Index.is_in_memory(self) -> Bool { @reader.is_in_memory() and @was_sound() }

pub spec fn Index.follows(self, earlier: Index) -> Bool {
  @reader.follows(earlier.reader)
    and @header == earlier.header
    and identical(@layout, earlier.layout)
}

// `layout` is what `build` said about the file. Only proofs see it.
pub fn Index.new(
  take reader: blocks.Reader,
  layout: ProofOnly<Layout> = unknown_layout(),
) -> Index {
  claim if succeeds and result.reader.is_intact and layout.describes(old reader.expected) {
    result.is_intact() and result.indexed() == layout.indexed
  }

  claim if succeeds { result.reader.follows(old reader) }

  header = reader.header<Header>()
  cache = lru.Lru<Size, Frozen<Page>>.new(max_entries: cached_pages, max_weight: cached_pages)
  Index { reader, header, cache, layout }
}

pub fn Index.in_memory(take spans: List<Span>, page_size: PageSize = 128) -> Index {
  claim if succeeds {
    result.is_in_memory() and span.are_same_spans(result.indexed(), old spans)
  }

  IndexFile { contents, layout } = take build(spans, page_size)
  Index.new(blocks.Reader.in_memory(contents), layout)
}

pub fn Index.count(self) -> Size {
  claim if @is_intact() { result == @indexed().size }

  @header.count
}

pub fn Index.is_flat(self) -> Bool {
  claim if result { span.are_flat(@indexed()) }
  claim if @is_intact() and span.are_flat(@indexed()) { result }

  @header.trees is not :nested(_, _)
}

// Describes the spans, as in "3 spans, nested".
pub fn Index.summary(self) -> Text {
  "{@count().with_noun("span", "spans")}, {if @is_flat() { "flat" } else { "nested" }}"
}

// Returns the last position at which a span ends, or 0 if there are none.
pub fn Index.reach(self) -> Size {
  if @header.trees is :flat(tree) | :nested(tree, _) { tree.bounds.max_end } else { 0 }
}

pub fn Index.seek(edit self, search: Search) -> Span? {
  claim if succeeds and @is_intact() { search.finds(result, @indexed()) }

  match @header.trees {
    :empty => none
    :flat(tree) => {
      var walk = Walk { search, pages_left: Int.max_value() }
      @descend(tree, edit walk)
      if walk.pages_left < 0 { panic("no tree has that many pages") }

      walk.found
    }
    :nested(by_start, by_end) => if search.order.edge is :start {
      @seek_nested(search, in_order: by_start, other: by_end)
    } else {
      @seek_nested(search, in_order: by_end, other: by_start)
    }
  }
}

fn Index.page(edit self, address: Address) -> Frozen<Page> {
  proved require if @is_intact() {
    @layout.nodes.get(address.offset) is some(node) and node.tree.page == address
  }

  claim if succeeds and @is_intact() {
    @layout.nodes.get(address.offset) is some(node) and node.page == result.value
  }

  @pages_visited += 1
  if @cache.get(address.offset) is some(cached) { return cached }

  page = Frozen.of(@reader.read<Page>(address))
  @pages_read += 1
  _ = @cache.put(address.offset, page, weight: 1)
  page
}

// Returns every span, in text order.
pub fn Index.spans(edit self) -> List<Span> {
  claim if succeeds and @is_intact() { span.are_same_spans(result, @indexed()) }

  var spans = List<Span>()
  if @header.trees is :flat(tree) | :nested(tree, _) { @collect(tree, edit spans) }
  spans
}
