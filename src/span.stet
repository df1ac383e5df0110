// Spans of a text, and the orders in which they can be visited.

// The characters from `start` up to but not including `end`. A span is never empty.
pub data Span { start: Size, end: Size } where start < end

// This is text order: by start, and then by end.
pub Span is Ordered

pub spec fn Span.has(self, character: Int) -> Bool { @start <= character < @end }

pub fn Span.contains(self, other: Span) -> Bool { @start <= other.start and other.end <= @end }

pub spec fn Span.nests_with(self, other: Span) -> Bool {
  self != other and (@contains(other) or other.contains(self))
}

pub type Edge = start | end
pub type Direction = forward | backward

pub table Direction.reversed(self) -> Direction {
  :forward  => :backward
  :backward => :forward
}

pub table Edge.other(self) -> Edge {
  :start => :end
  :end   => :start
}

// Spans are compared at `edge`, and at their other edge if that's a tie.
pub data Order { edge: Edge, direction: Direction }

pub const text_order = Order { edge: :start, direction: :forward }

pub fn Order.precedes(self, a: Span, b: Span) -> Bool {
  (low, high) = if @direction is :forward { (a, b) } else { (b, a) }
  match @edge {
    :start => low.start < high.start or (low.start == high.start and low.end < high.end)
    :end => low.end < high.end or (low.end == high.end and low.start < high.start)
  }
}

pub spec fn Edge.is_lower(self, a: Span, b: Span) -> Bool {
  Order { edge: self, direction: :forward }.precedes(a, b)
}

pub spec fn Edge.is_between(self, first: Span, span: Span, last: Span) -> Bool {
  not @is_lower(span, first) and not @is_lower(last, span)
}

pub spec fn is_in_text_order(spans: [Span]) -> Bool {
  every i in 0..spans.size {
    every j in i + 1..spans.size { spans[i] < spans[j] }
  }
}

// Sorts the spans into text order, and removes repeats.
pub fn normalize(edit spans: List<Span>) {
  claim is_in_text_order(spans)
  claim every span: Span { spans.has(span) == (old spans).has(span) }

  spans.sort()
  spans.dedup()
}

pub spec fn are_same_spans(some_spans: [Span], others: [Span]) -> Bool {
  every span: Span { some_spans.has(span) == others.has(span) }
}

// Spans are *flat* if none of them contains another. They may still overlap. Flat spans are in the
// same order by their ends as by their starts, which is what every shortcut relies on.
pub spec fn are_flat(spans: [Span]) -> Bool {
  every a: Span {
    every b: Span { not (spans.has(a) and spans.has(b) and a.nests_with(b)) }
  }
}

pub fn is_flat(spans: [Span]) -> Bool {
  proved require is_in_text_order(spans)
  claim result == every i in 0..spans.size {
    every j in 0..spans.size { i == j or not spans[i].contains(spans[j]) }
  }

  claim result == are_flat(spans)

  // If no neighbors nest, then starts and ends both rise all the way along.
  for at in 1..spans.size {
    if spans[at - 1].contains(spans[at]) or spans[at].contains(spans[at - 1]) { return false }
  }

  true
}

// Going forward by start is text order, and going backward is its exact reverse.
pub proof fn orders_agree_with_text_order(a: Span, b: Span) {
  claim text_order.precedes(a, b) == (a < b)
  claim Order { edge: :start, direction: :backward }.precedes(a, b) == (b < a)
}
