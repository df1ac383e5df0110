// One run of a query, which yields its spans as they're asked for.
import ./explain
import ./index { Index }
import ./operator { Operator }
import ./query { LayerName, Query }
import ./search { Search }
import ./span { Direction, Order, Span }
import ./tuning { Tuning }
import ./window { bounded }

pub type Execution {
  root: Operator,
  names: List<LayerName>,
  indexes: List<Index>,
  rest: Search? = none,
}
  claim @root.is_ready(@indexes)

// Opens each layer once, however often the query names it.
pub fn Execution.new<E>(
  query: Query,
  tuning: Tuning = Tuning {},
  open: fn(LayerName) -> Index fails E,
) -> Execution fails E {
  names = query.layers()
  indexes = names.map(name => open(name))
  root = operator.plan(query, names, indexes, tuning)
  Execution { root, names, indexes }
}

// Begins a scan. Going forward, it has the spans that start at or after `position`. Going backward,
// it has all the others, last first. With no position, it has every span.
pub fn Execution.seek(edit self, direction: Direction, position: Size? = none) {
  places = match (direction, position) {
    (_, none) => bounded()
    (:forward, some(at)) => bounded(min_start: at)
    (:backward, some(at)) => bounded(max_start: at - 1)
  }

  @rest = places.map(window => Search { window, order: Order { edge: :start, direction } })
}

pub fn Execution.next(edit self) -> Span? {
  search = try @rest.take()
  found = try @root.seek(search, edit @indexes)
  @rest = search.after(found, @root.is_flat)
  found
}

// Returns a table of the operators, and of which operand has driven their searches so far.
pub fn Execution.explanation(self) -> Text { explain.tree(@root, @names, @indexes) }
