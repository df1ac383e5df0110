// A search is the one request that an index or an operator answers: "the first span in this order
// that's in this window".
import ./span { Edge, Order, Span }
import ./window { Window, is_in }

pub data Search {
  window: Window,
  order: Order,
  past: Span? = none,  // Only spans that come after this one in the order count.
}

pub fn Search.admits(self, span: Span) -> Bool {
  @window.has(span) and (@past is not some(past) or @order.precedes(past, span))
}

pub spec fn is_admitted(search: Search?, span: Span) -> Bool {
  search is some(it) and it.admits(span)
}

// Whether `found` is what a look at every one of these spans would give.
pub spec fn Search.finds(self, found: Span?, spans: [Span]) -> Bool {
  (found is not some(first) or (spans.has(first) and @admits(first))) and every span: Span {
    if spans.has(span) and @admits(span) { @is_no_later(found, span) }
  }
}

pub spec fn Search.is_no_later(self, found: Span?, span: Span) -> Bool {
  found is some(first) and not @order.precedes(span, first)
}

// Returns the search for what follows a span that this one found, or none if nothing can.
pub fn Search.after(self, found: Span, is_flat: Bool) -> Search? {
  require @admits(found)

  // It can't find the same span again, or an earlier one.
  claim every span: Span {
    if is_admitted(result, span) { @admits(span) and @order.precedes(found, span) }
  }

  // It loses no later span, unless one nests with `found` although they were said to be flat.
  claim every span: Span {
    if @admits(span) and @order.precedes(found, span) {
      is_admitted(result, span) or (is_flat and span.nests_with(found))
    }
  }

  Search { window: try @window.onward_from(found, @order, is_flat), order: @order, past: found }
}

// A search that has been made, and what it found.
pub data Answer { search: Search, found: Span? }

// Returns whether `search` is sure to find the same, so that it needn't be made.
pub fn Answer.settles(self, search: Search) -> Bool {
  // It asks for nothing that the earlier search didn't, and it accepts what that one found.
  claim if result {
    search.order == @search.order
      and (@found is not some(found) or search.admits(found))
      and every span: Span {
        if search.admits(span) { @search.admits(span) }
      }
  }

  search.order == @search.order
    and search.window.intersection(@search.window) == search.window
    and (@found is not some(found) or search.admits(found))
    and match (@search.past, search.past) {
      (none, _) => true
      (some(_), none) => false
      (some(earlier), some(later)) => not search.order.precedes(later, earlier)
    }
}

// In a list that's sorted by the order's edge, this is true for the spans at the front that the
// search can pass over. Flat spans are sorted by both edges at once, so both bounds apply to them.
pub fn Search.is_too_low(self, span: Span, is_flat: Bool) -> Bool {
  ((is_flat or @order.edge is :start) and span.start < @window.min_start)
    or ((is_flat or @order.edge is :end) and span.end < @window.min_end)
    or (@order.direction is :forward and @past is some(past) and not @order.precedes(past, span))
}

// The same, for the spans at the back.
pub fn Search.is_too_high(self, span: Span, is_flat: Bool) -> Bool {
  ((is_flat or @order.edge is :start) and span.start > @window.max_start)
    or ((is_flat or @order.edge is :end) and span.end > @window.max_end)
    or (@order.direction is :backward and @past is some(past) and not @order.precedes(past, span))
}

pub spec fn is_sorted_by(spans: [Span], edge: Edge, is_flat: Bool) -> Bool {
  every i in 0..spans.size {
    every j in i + 1..spans.size {
      Order { edge, direction: :forward }.precedes(spans[i], spans[j])
        and not (is_flat and spans[i].nests_with(spans[j]))
    }
  }
}

// Answers the search from a list that's sorted by the order's edge.
pub fn Search.first_among(self, spans: [Span], is_flat: Bool) -> Span? {
  claim if result is some(found) { spans.has(found) and @admits(found) }
  claim if is_sorted_by(spans, @order.edge, is_flat) {
    every span in spans {
      if @admits(span) { result is some(found) and not @order.precedes(span, found) }
    }
  }

  if @order.direction is :forward {
    for at in spans.partition_point(span => @is_too_low(span, is_flat))..spans.size {
      if @admits(spans[at]) { return spans[at] }
      if @is_too_high(spans[at], is_flat) { break }
    }
  } else {
    for at in reverse 0..spans.partition_point(span => not @is_too_high(span, is_flat)) {
      if @admits(spans[at]) { return spans[at] }
      if @is_too_low(spans[at], is_flat) { break }
    }
  }

  none
}

// The window has all of these spans that the search admits.
pub spec fn Search.loses_none(self, window: Window?, spans: [Span]) -> Bool {
  every span: Span {
    if spans.has(span) and @admits(span) { is_in(window, span) }
  }
}

// This search admits the same ones of these spans as `whole` does.
pub spec fn Search.stands_for(self, whole: Search, spans: [Span]) -> Bool {
  @order == whole.order and every span: Span {
    if spans.has(span) { @admits(span) == whole.admits(span) }
  }
}
