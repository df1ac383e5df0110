// Rows of any type, stored in order as a tree of blocks. A branch has bounds on the rows below each
// of its children, so a search reads only the pages that could have what it wants.
import bytes { Anywhere, Bytes }
import lru
import ./blocks { Address }
import ./index { PageSize }

const cached_pages = 4096

pub trait Bounds: Copy + Owned + Bytes<Anywhere> {
  // Returns bounds that hold all that either of these does.
  hull(self, other: Self) -> Self
}

data Child<B> { bounds: B, page: Address }

type Page<R, B> = leaf(List<R>) | branch(List<Child<B>>)

Page<R: Bytes<For>, B: Bytes<For>> is Bytes { is_saved = true }

// Writes each leaf once it's full, so that it never holds all of the rows.
pub type Builder<R, B> {
  page_size: PageSize,
  rows: List<R> = [],
  bounds: B? = none,  // of those rows
  leaves: List<Child<B>> = [],
}

pub fn Builder.new<R, B>(page_size: PageSize) -> Builder<R, B> { Builder { page_size } }

// `bounds` has to hold the row.
pub fn Builder.add<R: Bytes<Anywhere>, B: Bounds>(
  edit self,
  take row: R,
  bounds: B,
  edit writer: blocks.Writer,
) {
  @rows.push(row)
  @bounds = if @bounds is some(so_far) { so_far.hull(bounds) } else { bounds }
  if @rows.size == @page_size { @end_leaf(edit writer) }
}

// Returns the address of the top page.
pub fn Builder.finish<R: Bytes<Anywhere>, B: Bounds>(
  take self,
  edit writer: blocks.Writer,
) -> Address {
  @end_leaf(edit writer)
  var level = @leaves
  while level.size > 1 {
    level = level.chunks(@page_size).map(children => {
      var bounds = children[0].bounds
      for child in children { bounds = bounds.hull(child.bounds) }
      Child { bounds, page: writer.add<Page<R, B>>(:branch(children)) }
    })
  }

  level.first()?.page else writer.add<Page<R, B>>(:leaf([]))
}

fn Builder.end_leaf<R: Bytes<Anywhere>, B: Bounds>(edit self, edit writer: blocks.Writer) {
  bounds = @bounds.take() else return
  @leaves.push(Child { bounds, page: writer.add<Page<R, B>>(:leaf(replace(edit @rows, []))) })
}

pub type Tree<R: Owned, B: Owned> {
  top: Address,
  cache: lru.Lru<Size, Frozen<Page<R, B>>>,  // by offset
  pub readonly pages_read: Int = 0,
}

pub fn Tree.new<R: Owned, B: Owned>(top: Address) -> Tree<R, B> {
  cache = lru.Lru<Size, Frozen<Page<R, B>>>.new(max_entries: cached_pages, max_weight: cached_pages)
  Tree { top, cache }
}

// Visits rows in the order that they were added, and leaves out the pages whose bounds aren't
// wanted. So it visits each row whose own bounds are, and also some of their neighbors.
pub fn Tree.search<R: Owned + Bytes<Anywhere>, B: Bounds, E>(
  edit self,
  edit reader: blocks.Reader,
  is_wanted: fn(B) -> Bool,
  visit: fn(R) fails E,
) {
  claim if succeeds { blocks.Reader.damaged never called }

  _ = @try_search(edit reader, max_pages: none, is_wanted, visit)
}

// The same, unless it would have more than `max_pages` to go through at once. Then it visits no
// row, and returns false.
pub fn Tree.try_search<R: Owned + Bytes<Anywhere>, B: Bounds, E>(
  edit self,
  edit reader: blocks.Reader,
  max_pages: Int?,
  is_wanted: fn(B) -> Bool,
  visit: fn(R) fails E,
) -> Bool {
  claim if succeeds { blocks.Reader.damaged never called }

  // This goes a level at a time. All leaves are equally deep, so they come last, and in order.
  var pending = Deque<Address>()
  pending.push_back(@top)
  while max_pages is not some(most) or pending.size <= most {
    address = pending.pop_front() else return true
    match @page(edit reader, address).value {
      :leaf(rows) => for row in rows { visit(row) }
      :branch(children) => for child in children {
        if is_wanted(child.bounds) { pending.push_back(child.page) }
      }
    }
  }

  false
}

fn Tree.page<R: Owned + Bytes<Anywhere>, B: Bounds>(
  edit self,
  edit reader: blocks.Reader,
  address: Address,
) -> Frozen<Page<R, B>> {
  if @cache.get(address.offset) is some(cached) { return cached }

  page = Frozen.of(reader.read<Page<R, B>>(address))
  @pages_read += 1
  _ = @cache.put(address.offset, page, weight: 1)
  page
}
