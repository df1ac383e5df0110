// Spans for tests, over a text so short that they often touch, tie and nest.
import ./search { Search }
import ./span { Order, Span }
import ./window { everywhere, exactly }

pub const text_size = 8

pub type SmallSpan = Span where it.end <= text_size

pub fn span(start: Size, end: Size) -> Span { Span { start, end } }

pub fn spans(pairs: [(Size, Size)]) -> List<Span> { pairs.map(((start, end)) => span(start, end)) }

// Returns every span of a text of this size, in text order.
pub fn all_spans(size: Size) -> List<Span> {
  var all = List<Span>()
  for start in 0..size {
    for end in start + 1..=size { all.push(span(start, end)) }
  }

  all
}

// Returns the spans in this order, without repeats.
pub fn arranged(spans: [Span], order: Order) -> List<Span> {
  ascending = Set.of(spans).keys().sorted_by(it => match order.edge {
    :start => (it.start, it.end)
    :end => (it.end, it.start)
  })

  if order.direction is :forward { ascending } else { ascending.reversed() }
}

// Answers a search by looking at every span.
pub fn first_by_hand(spans: [Span], search: Search) -> Span? {
  var rest = arranged(spans, search.order)
  if search.past is some(past) {
    rest = arranged(rest + [past], search.order)
    rest.remove_range(0, (try rest.find(past)) + 1)
  }

  bounds = search.window
  rest.first_where(
    it => bounds.min_start <= it.start <= bounds.max_start
      and bounds.min_end <= it.end <= bounds.max_end
  )
}

// A search whose bounds, if it has any, fall inside the short text.
pub data SmallSearch { corners: [SmallSpan; 2]?, order: Order, past: SmallSpan? }

pub fn SmallSearch.search(self) -> Search {
  bounds = if @corners is some([a, b]) { exactly(a).hull(exactly(b)) } else { everywhere }
  Search { window: bounds, order: @order, past: @past }
}
