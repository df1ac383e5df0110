// A window says where a span may start and where it may end. Operators skip by narrowing the
// windows that they hand to their operands.
import ./span { Edge, Order, Span }

const far = 1 << 56  // No position is larger.

// All four bounds are inclusive. A window always holds a span, and none stands for an empty one.
pub data Window { min_start: Size, max_start: Size, min_end: Size, max_end: Size }
  where min_start <= max_start < max_end and min_start < min_end <= max_end

pub const everywhere = Window { min_start: 0, max_start: far - 1, min_end: 1, max_end: far }

pub fn Window.has(self, span: Span) -> Bool {
  @min_start <= span.start <= @max_start and @min_end <= span.end <= @max_end
}

pub spec fn is_in(window: Window?, span: Span) -> Bool { window is some(it) and it.has(span) }

pub spec fn is_in_any(windows: [Window], span: Span) -> Bool {
  any window in windows { window.has(span) }
}

pub spec fn Window.encloses(self, inner: Window?) -> Bool {
  inner is not some(it)
    or (@min_start <= it.min_start
      and it.max_start <= @max_start
      and @min_end <= it.min_end
      and it.max_end <= @max_end)
}

// Returns the window of the spans that meet these bounds, which may lie outside the text.
pub fn bounded(
  min_start: Int = 0,
  max_start: Int = far,
  min_end: Int = 0,
  max_end: Int = far,
) -> Window? {
  claim every span: Span {
    is_in(result, span) == (min_start <= span.start <= max_start and min_end <= span.end <= max_end)
  }

  first_start = max(min_start, 0)
  last_end = min(max_end, far)
  if first_start >= last_end { return none }

  last_start = min(max_start, last_end - 1)
  first_end = max(min_end, first_start + 1)
  if first_start > last_start or first_end > last_end { return none }

  Window { min_start: first_start, max_start: last_start, min_end: first_end, max_end: last_end }
}

pub fn exactly(span: Span) -> Window {
  claim every other: Span { result.has(other) == (other == span) }

  Window { min_start: span.start, max_start: span.start, min_end: span.end, max_end: span.end }
}

pub fn Window.intersection(self, other: Window) -> Window? {
  claim every span: Span { is_in(result, span) == (@has(span) and other.has(span)) }

  bounded(
    min_start: max(@min_start, other.min_start),
    max_start: min(@max_start, other.max_start),
    min_end: max(@min_end, other.min_end),
    max_end: min(@max_end, other.max_end),
  )
}

// Returns the smallest window that holds both.
pub fn Window.hull(self, other: Window) -> Window {
  claim every span: Span {
    if @has(span) or other.has(span) { result.has(span) }
  }

  Window {
    min_start: min(@min_start, other.min_start),
    max_start: max(@max_start, other.max_start),
    min_end: min(@min_end, other.min_end),
    max_end: max(@max_end, other.max_end),
  }
}

// Returns the smallest window that holds the spans of this one that aren't in `other`.
pub fn Window.without(self, other: Window) -> Window? {
  claim every span: Span {
    if @has(span) and not other.has(span) { is_in(result, span) }
  }

  claim every span: Span {
    if is_in(result, span) { @has(span) }
  }

  earlier_starts = @part(bounded(max_start: other.min_start - 1))
  later_starts = @part(bounded(min_start: other.max_start + 1))
  earlier_ends = @part(bounded(max_end: other.min_end - 1))
  later_ends = @part(bounded(min_end: other.max_end + 1))
  hull_of(hull_of(earlier_starts, later_starts), hull_of(earlier_ends, later_ends))
}

// The spans on one side of a hole in a window. `away` is the order that leads away from the hole.
pub data Flank { window: Window, away: Order }

// Cuts up the spans of this window that aren't in `hole`, first at `edge` and then at the other.
// Unlike `without`, this keeps the hole out even if there are spans on both sides of it.
pub fn Window.around(self, hole: Window?, edge: Edge) -> List<Flank> {
  claim every span: Span {
    result.any(flank => flank.window.has(span)) == (@has(span) and not is_in(hole, span))
  }

  gap = hole else return [Flank { window: self, away: Order { edge, direction: :forward } }]
  var flanks = List<Flank>()
  @add_flanks(gap, edge, edit flanks)
  if @part(gap.range_of(edge)) is some(level) { level.add_flanks(gap, edge.other(), edit flanks) }
  flanks
}

fn Window.add_flanks(self, hole: Window, edge: Edge, edit flanks: List<Flank>) {
  (below, above) = match edge {
    :start => (bounded(max_start: hole.min_start - 1), bounded(min_start: hole.max_start + 1))
    :end => (bounded(max_end: hole.min_end - 1), bounded(min_end: hole.max_end + 1))
  }

  if @part(below) is some(window) {
    flanks.push(Flank { window, away: Order { edge, direction: :backward } })
  }

  if @part(above) is some(window) {
    flanks.push(Flank { window, away: Order { edge, direction: :forward } })
  }
}

// Returns the window that has only this one's bounds for `edge`.
fn Window.range_of(self, edge: Edge) -> Window? {
  match edge {
    :start => bounded(min_start: @min_start, max_start: @max_start)
    :end => bounded(min_end: @min_end, max_end: @max_end)
  }
}

fn Window.part(self, other: Window?) -> Window? { @intersection(try other) }

// Like `hull`, for windows that may be empty.
pub fn hull_of(a: Window?, b: Window?) -> Window? {
  first = a else return b
  second = b else return a
  first.hull(second)
}

// Narrows the window to where `span`, and the spans that follow it in `order`, can be.
//
// This is the shortcut for flat spans. The order only limits one edge, but if none of the spans
// nest, the other edge can't turn back either.
pub fn Window.onward_from(self, span: Span, order: Order, is_flat: Bool) -> Window? {
  claim every next: Span {
    if @has(next) and (next == span or order.precedes(span, next)) {
      // Only a promise of flatness can lose a span, and only one that nests.
      is_in(result, next) or (is_flat and next.nests_with(span))
    }
  }

  claim every next: Span {
    if is_in(result, next) { @has(next) }
  }

  @part(match (order.direction, order.edge) {
    (:forward, _) if is_flat => bounded(min_start: span.start, min_end: span.end)
    (:backward, _) if is_flat => bounded(max_start: span.start, max_end: span.end)
    (:forward, :start) => bounded(min_start: span.start)
    (:forward, :end) => bounded(min_end: span.end)
    (:backward, :start) => bounded(max_start: span.start)
    (:backward, :end) => bounded(max_end: span.end)
  })
}

// Narrows the window to where the spans that come no later than `best` can be, if there is one.
pub fn Window.up_to(self, best: Span?, order: Order) -> Window? {
  claim every span: Span {
    if @has(span) and (best is not some(limit) or not order.precedes(limit, span)) {
      is_in(result, span)
    }
  }

  claim every span: Span {
    if is_in(result, span) { @has(span) }
  }

  limit = best else return self
  @onward_from(limit, Order { ..order, direction: order.direction.reversed() }, is_flat: false)
}
