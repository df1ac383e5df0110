// One run of a query, which yields its passages as they're asked for.
import ./explain
import ./index { Index }
import ./input { Input }
import ./margin { Margin, no_margin }
import ./operator { Operator }
import ./planning
import ./query { Operand, Query }
import ./search { Search, is_admitted }
import ./span { Direction, Edge, Order, Span }
import ./tuning { Tuning }
import ./window { bounded }

pub type Execution {
  pub readonly root: Operator,
  pub readonly inputs: List<Input>,
  pub readonly margin: Margin = no_margin,
  current_search: Search? = none,  // for the spans that it has yet to find
  next_search: Search? = none,     // The scan goes on with this once the current one is done.
  last_passage: Span? = none,
}
  claim @root.is_ready(@inputs)
  claim @is_going(:forward) or @is_going(:backward)
  claim every method {
    @answer() == (old self).answer() and input.follow(@inputs, old @inputs)
  }

// All of the query's spans, by a direct check.
pub spec fn Execution.answer(self) -> [Span] { @root.spans }

// The scan has yet to yield this passage.
pub spec fn Execution.is_pending(self, passage: Span) -> Bool {
  @last_passage != passage and any span: Span {
    @answer().has(span) and @is_ahead(span) and @margin.widens(span, passage)
  }
}

spec fn Execution.is_ahead(self, span: Span) -> Bool {
  is_admitted(@current_search, span) or is_admitted(@next_search, span)
}

// From the last passage on, through both searches, the passages never turn back.
pub spec fn Execution.is_going(self, direction: Direction) -> Bool {
  are_in_order(@current_search, @next_search, direction, @margin, @root.is_flat)
    and every span: Span {
      if @last_passage is some(last) and @is_ahead(span) {
        @margin.is_no_earlier(span, last, direction)
      }
    }
}

spec fn are_in_order(
  first: Search?,
  second: Search?,
  direction: Direction,
  margin: Margin,
  is_flat: Bool,
) -> Bool {
  is_in_order(first, direction, margin, is_flat)
    and is_in_order(second, direction, margin, is_flat)
    and every a: Span {
      every b: Span {
        if is_admitted(first, a) and is_admitted(second, b) {
          if direction is :forward {
            a.start <= margin.width < b.start
          } else {
            b.start <= margin.width < a.start
          }
        }
      }
    }
}

// The search's own order is that of its spans' passages.
spec fn is_in_order(search: Search?, direction: Direction, margin: Margin, is_flat: Bool) -> Bool {
  search is not some(it)
    or (it.order.direction == direction and match it.order.edge {
      :start => is_flat or margin.width == 0 or it.window.min_start > margin.width
      :end => it.window.max_start <= margin.width
    })
}

pub spec fn is_in_range(passage: Span, direction: Direction, position: Size?) -> Bool {
  position is not some(at) or (passage.start >= at) == (direction is :forward)
}

pub spec fn comes_before(a: Span, b: Span, direction: Direction) -> Bool {
  if direction is :forward { a < b } else { b < a }
}

// Opens each operand once, however often the query mentions it.
pub fn Execution.new<E>(
  query: Query,
  tuning: Tuning = Tuning {},
  open: fn(Operand) -> Index fails E,
) -> Execution fails E {
  claim if succeeds {
    span.are_same_spans(result.answer(), input.answer_to(query, result.inputs))
  }

  inputs = query.operands().map(operand => Input { operand, index: open(operand) })
  root = planning.plan(query, inputs, tuning)
  Execution { root, inputs }
}

// Begins a scan of the query's passages, which are its spans with `margin` around them. Going
// forward, it has those that start at or after `position`. Going backward, it has all the others,
// last first. With no position, it has every one.
pub fn Execution.seek(
  edit self,
  direction: Direction,
  position: Size? = none,
  margin: Margin = no_margin,
) {
  claim @is_going(direction) and @margin == margin
  claim every passage: Span {
    @is_pending(passage)
      == (is_in_range(passage, direction, position)
        and any span: Span { @answer().has(span) and margin.widens(span, passage) })
  }

  @margin = margin
  (@current_search, @next_search) = searches(direction, position, margin, @root.is_flat)
  @last_passage = none
}

// Returns the two searches that, one after the other, find the spans in the order of their
// passages.
fn searches(
  direction: Direction,
  position: Size?,
  margin: Margin,
  is_flat: Bool,
) -> (Search?, Search?) {
  claim are_in_order(result.0, result.1, direction, margin, is_flat)
  claim every span: Span {
    every passage: Span {
      if margin.widens(span, passage) {
        (is_admitted(result.0, span) or is_admitted(result.1, span))
          == is_in_range(passage, direction, position)
      }
    }
  }

  (first, last) = match (direction, position) {
    (_, none) => (0, Int.max_value())
    (:forward, some(at)) => (margin.first_start(at), Int.max_value())
    (:backward, some(at)) => (0, margin.first_start(at) - 1)
  }

  if is_flat or margin.width == 0 { return (starting(first, last, :start, direction), none) }

  // The passages that reach the start of the text all start together, so their ends decide their
  // order. Where spans nest, that isn't the order of the spans' starts.
  head = starting(first, min(last, margin.width), :end, direction)
  body = starting(max(first, margin.width + 1), last, :start, direction)
  if direction is :forward { (head, body) } else { (body, head) }
}

// Returns the search by `edge` for the spans that start from `first` to `last`.
fn starting(first: Int, last: Int, edge: Edge, direction: Direction) -> Search? {
  Search {
    window: try bounded(min_start: first, max_start: last),
    order: Order { edge, direction },
  }
}

pub fn Execution.next(edit self) -> Span? {
  // It yields a passage that was pending, and all of the others still are.
  claim if succeeds and input.are_intact(@inputs) {
    every passage: Span {
      (old self).is_pending(passage) == (@is_pending(passage) or result == passage)
    }
  }

  // It ends only when none is left, and the others all come later, so none is yielded twice.
  claim every direction: Direction {
    if succeeds and (old self).is_going(direction) {
      @is_going(direction) and every passage: Span {
        if @is_pending(passage) {
          result is some(yielded) and comes_before(yielded, passage, direction)
        }
      }
    }
  }

  // A passage never reaches outside the text.
  claim if succeeds and result is some(passage) { passage.end <= @margin.text_size }
  claim @margin == old @margin

  loop {
    invariant every direction: Direction {
      if (old self).is_going(direction) { @is_going(direction) }
    }

    invariant if input.are_intact(@inputs) {
      every passage: Span { @is_pending(passage) == (old self).is_pending(passage) }
    }

    search = @current_search.take() else try @next_search.take()
    found = @root.seek(search, edit @inputs) else continue
    @current_search = search.after(found, @root.is_flat)

    // At the ends of the text, several spans in a row can widen to the same passage.
    passage = @margin.widen(found)
    proof none_turns_back(search, found, passage, @next_search, @margin, @root.is_flat)
    if @last_passage != passage {
      @last_passage = passage
      return passage
    }
  }
}

// Whatever is left to find once `search` has found a span widens to its passage, or a later one.
proof fn none_turns_back(
  search: Search,
  found: Span,
  passage: Span,
  next_search: Search?,
  margin: Margin,
  is_flat: Bool,
) {
  require search.admits(found) and margin.widens(found, passage)

  spec rest = search.after(found, is_flat)
  claim every direction: Direction {
    if are_in_order(search, next_search, direction, margin, is_flat) {
      are_in_order(rest, next_search, direction, margin, is_flat) and every span: Span {
        if is_admitted(rest, span) or is_admitted(next_search, span) {
          margin.is_no_earlier(span, passage, direction)
        }
      }
    }
  }
}

// Returns the query as it's run, with its lists regrouped.
pub fn Execution.source(self) -> Text { @root.query.source() }

// Returns a table of the operators, and of which operand has driven their searches so far.
pub fn Execution.explanation(self) -> Text { explain.tree(@root, @inputs) }
