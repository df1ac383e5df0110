// A layer's spans, stored as a B-tree of blocks. A search reads only the pages on its path.
part building, layout

import bytes { Bytes }
import lru
import ./blocks { Address }
import ./search { Search }
import ./span { Edge, Order, Span }
import ./window { Window }

const cached_pages = 4096
const first_turn_pages = 8

pub type PageSize = Int where 2 <= it <= 1024

data Header { count: Size, trees: Trees }

// Flat spans are in the same order by either edge, so one tree serves both.
type Trees = empty | flat(Subtree) | nested(by_start: Subtree, by_end: Subtree)

// `bounds` holds all of the subtree's spans, so a search can pass over a subtree in which spans
// nest without missing a long one.
data Subtree { first: Span, last: Span, bounds: Window, page: Address }

type Page = leaf(List<Span>) | branch(List<Subtree>)

Header is Bytes { is_saved = true }
Page is Bytes { is_saved = true }

pub type Index {
  reader: blocks.Reader,
  header: Header,
  cache: lru.Lru<Size, Frozen<Page>>,  // by offset
  pub readonly pages_read: Int = 0,
}

pub fn Index.new(take reader: blocks.Reader) -> Index {
  header = reader.header<Header>()
  Index { reader, header, cache: lru.Lru.new(max_entries: cached_pages, max_weight: cached_pages) }
}

pub fn Index.in_memory(take spans: List<Span>, page_size: PageSize = 128) -> Index {
  Index.new(blocks.Reader.in_memory(build(spans, page_size).contents))
}

pub fn Index.count(self) -> Size { @header.count }

pub fn Index.is_flat(self) -> Bool { @header.trees is not :nested(_, _) }

// Returns the last position at which a span ends, or 0 if there are none.
pub fn Index.reach(self) -> Size {
  if @header.trees is :flat(tree) | :nested(tree, _) { tree.bounds.max_end } else { 0 }
}

pub fn Index.seek(edit self, search: Search) -> Span? {
  match @header.trees {
    :empty => none
    :flat(tree) => {
      var walk = Walk { search, pages_left: Int.max_value() }
      @descend(tree, edit walk)
      walk.found
    }
    :nested(by_start, by_end) => if search.order.edge is :start {
      @seek_nested(search, in_order: by_start, other: by_end)
    } else {
      @seek_nested(search, in_order: by_end, other: by_start)
    }
  }
}

// One attempt at a search. If `pages_left` falls below 0, it gave up, and `found` means nothing.
type Walk { search: Search, pages_left: Int, found: Span? = none }

// The tree that's in the search's order nearly always answers at once. But where long and short
// spans alternate, each of its pages may seem to hold a span of the middling size that's wanted,
// while the other tree has those in one place. So they take turns, with more pages each time.
fn Index.seek_nested(edit self, search: Search, in_order: Subtree, other: Subtree) -> Span? {
  var pages = first_turn_pages
  loop {
    var walk = Walk { search, pages_left: pages }
    @descend(in_order, edit walk)
    if walk.pages_left >= 0 { return walk.found }

    walk = Walk { search, pages_left: pages }
    @sift(other, edit walk)
    if walk.pages_left >= 0 { return walk.found }

    pages *= 4
  }
}

// Searches a tree that's in the search's order, so the first span that it meets is the answer.
fn Index.descend(edit self, tree: Subtree, edit walk: Walk) {
  search = walk.search
  is_flat = @is_flat()
  page = @enter(tree, search.window, edit walk) else return
  match page {
    :leaf(spans) => walk.found = search.first_among(spans, is_flat)
    :branch(children) => {
      low = children.partition_point(child => search.is_too_low(child.last, is_flat))
      high = children.partition_point(child => not search.is_too_high(child.first, is_flat))
      for step in 0..high - low {
        at = if search.order.direction is :forward { low + step } else { high - 1 - step }
        @descend(children[at], edit walk)
        if walk.found is not none or walk.pages_left < 0 { return }
      }
    }
  }
}

// Searches a tree that's in any order, by visiting each page that could beat the best span so far.
fn Index.sift(edit self, tree: Subtree, edit walk: Walk) {
  search = walk.search
  var places = search.window
  if walk.found is some(best) {
    back = Order { ..search.order, direction: search.order.direction.reversed() }
    places = places.onward_from(best, back, is_flat: false) else panic("it holds the best span")
  }

  page = @enter(tree, places, edit walk) else return
  match page {
    :leaf(spans) => for candidate in spans {
      is_better = walk.found is not some(best) or search.order.precedes(candidate, best)
      if is_better and search.admits(candidate) { walk.found = candidate }
    }
    :branch(children) => for child in children { @sift(child, edit walk) }
  }
}

// Returns the tree's top page, unless it has nothing in these places or the walk has to give up.
fn Index.enter(edit self, tree: Subtree, places: Window, edit walk: Walk) -> Frozen<Page>? {
  if tree.bounds.intersection(places) is none { return none }

  walk.pages_left -= 1
  if walk.pages_left < 0 { none } else { @page(tree.page) }
}

fn Index.page(edit self, address: Address) -> Frozen<Page> {
  if @cache.get(address.offset) is some(cached) { return cached }

  page = Frozen.of(@reader.read<Page>(address))
  @pages_read += 1
  _ = @cache.put(address.offset, page, weight: 1)
  page
}

// Returns every span, in text order.
pub fn Index.spans(edit self) -> List<Span> {
  var spans = List<Span>()
  if @header.trees is :flat(tree) | :nested(tree, _) { @collect(tree, edit spans) }
  spans
}

fn Index.collect(edit self, tree: Subtree, edit spans: List<Span>) {
  match @reader.read<Page>(tree.page) {
    :leaf(part) => spans.extend(part)
    :branch(children) => for child in children { @collect(child, edit spans) }
  }
}
