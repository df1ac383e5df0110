// One run of a query, which yields its spans as they're asked for.
import ./explain
import ./index { Index }
import ./operator { Operator }
import ./query { Operand, Query }
import ./search { Search, is_admitted }
import ./span { Direction, Order, Span }
import ./tuning { Tuning }
import ./window { bounded }

pub type Execution {
  root: Operator,
  pub readonly names: List<Operand>,
  pub readonly indexes: List<Index>,
  rest: Search? = none,
}
  claim @root.is_ready(@indexes)
  claim every method {
    @answer() == (old self).answer() and index.follow(@indexes, old @indexes)
  }

// All of the query's spans, by a direct check.
pub spec fn Execution.answer(self) -> [Span] { @root.spans }

// The scan has yet to yield this span.
pub spec fn Execution.is_pending(self, span: Span) -> Bool {
  @answer().has(span) and is_admitted(@rest, span)
}

pub spec fn Execution.is_going(self, direction: Direction) -> Bool {
  @rest is not some(search) or search.order == Order { edge: :start, direction }
}

pub spec fn is_in_range(span: Span, direction: Direction, position: Size?) -> Bool {
  position is not some(at) or (span.start >= at) == (direction is :forward)
}

pub spec fn comes_before(a: Span, b: Span, direction: Direction) -> Bool {
  if direction is :forward { a < b } else { b < a }
}

// Opens each layer once, however often the query names it.
pub fn Execution.new<E>(
  query: Query,
  tuning: Tuning = Tuning {},
  open: fn(Operand) -> Index fails E,
) -> Execution fails E {
  claim if succeeds {
    result.answer() == query.answer(result.names, index.layers_of(result.indexes))
  }

  names = query.layers()
  indexes = names.map(name => open(name))
  root = operator.plan(query, names, indexes, tuning)
  Execution { root, names, indexes }
}

// Begins a scan. Going forward, it has the spans that start at or after `position`. Going backward,
// it has all the others, last first. With no position, it has every span.
pub fn Execution.seek(edit self, direction: Direction, position: Size? = none) {
  claim @is_going(direction)
  claim every span: Span {
    @is_pending(span) == (@answer().has(span) and is_in_range(span, direction, position))
  }

  places = match (direction, position) {
    (_, none) => bounded()
    (:forward, some(at)) => bounded(min_start: at)
    (:backward, some(at)) => bounded(max_start: at - 1)
  }

  @rest = places.map(window => Search { window, order: Order { edge: :start, direction } })
}

pub fn Execution.next(edit self) -> Span? {
  // It yields a span that was pending, and all of the others still are.
  claim if succeeds and index.are_intact(@indexes) {
    every span: Span {
      (old self).is_pending(span) == (@is_pending(span) or result == span)
    }
  }

  // It ends only when none is left, and the others all come later, so none is yielded twice.
  claim every direction: Direction {
    if succeeds and (old self).is_going(direction) {
      @is_going(direction) and every span: Span {
        if @is_pending(span) {
          result is some(found) and comes_before(found, span, direction)
        }
      }
    }
  }

  search = try @rest.take()
  found = try @root.seek(search, edit @indexes)
  @rest = search.after(found, @root.is_flat)
  found
}

// Returns a table of the operators, and of which operand has driven their searches so far.
pub fn Execution.explanation(self) -> Text { explain.tree(@root, @names, @indexes) }
