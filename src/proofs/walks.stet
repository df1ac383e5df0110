// Words for how far a walk has got, and the lemmas that take it a step further.
part of index

spec fn Index.has_subtree(self, tree: Subtree, edge: Edge) -> Bool {
  is_listed(tree, edge, @layout.nodes) and is_true_of(tree, edge, @layout.indexed)
}

// A flat index's one tree is by start, and serves a search by either edge.
spec fn Index.edge_for(self, search: Search) -> Edge {
  if @header.trees is :nested(_, _) { search.order.edge } else { :start }
}

// The search admits nothing that it would meet before this subtree.
spec fn has_reached(search: Search, tree: Subtree, edge: Edge, indexed: [Span]) -> Bool {
  every span: Span {
    if indexed.has(span) and search.admits(span) {
      if search.order.direction is :forward {
        not edge.is_lower(span, tree.first)
      } else {
        not edge.is_lower(tree.last, span)
      }
    }
  }
}

// Nor anything in it.
spec fn has_passed(search: Search, tree: Subtree, edge: Edge, indexed: [Span]) -> Bool {
  every span: Span {
    if indexed.has(span) and search.admits(span) {
      if search.order.direction is :forward {
        edge.is_lower(tree.last, span)
      } else {
        edge.is_lower(span, tree.first)
      }
    }
  }
}

// The search has taken this many steps through the children from `low` up to `high`.
spec fn has_stepped(
  search: Search,
  children: [Subtree],
  low: Int,
  high: Int,
  steps: Int,
  edge: Edge,
  indexed: [Span],
) -> Bool {
  is_forward = search.order.direction is :forward
  if not (0 <= low < high <= children.size and 0 <= steps <= high - low) { return true }
  if steps == 0 {
    return has_reached(search, children[if is_forward { low } else { high - 1 }], edge, indexed)
  }

  has_passed(
    search,
    children[if is_forward { low + steps - 1 } else { high - steps }],
    edge,
    indexed,
  )
}

spec fn Walk.improves_on(self, earlier: Walk, indexed: [Span], is_intact: Bool) -> Bool {
  @search == earlier.search
    and @pages_left <= earlier.pages_left
    and (earlier.found is not some(best) or @search.is_no_later(@found, best))
    and (@found == earlier.found
      or (@found is some(best) and @search.admits(best) and (indexed.has(best) or not is_intact)))
}

// No span from `first` to `last` beats the one that the walk has.
spec fn Walk.has_sifted(self, first: Span, last: Span, edge: Edge, indexed: [Span]) -> Bool {
  every span: Span {
    if indexed.has(span) and edge.is_between(first, span, last) and @search.admits(span) {
      @search.is_no_later(@found, span)
    }
  }
}

spec fn has_added(
  spans: [Span],
  earlier: [Span],
  first: Span,
  last: Span,
  indexed: [Span],
) -> Bool {
  every span: Span {
    spans.has(span)
      == (earlier.has(span) or (indexed.has(span) and Edge.start.is_between(first, span, last)))
  }
}

// The tree is in the search's order.
spec fn suits(search: Search, edge: Edge, is_flat: Bool, indexed: [Span]) -> Bool {
  if is_flat { span.are_flat(indexed) } else { edge == search.order.edge }
}

proof fn leaf_answers(
  search: Search,
  found: Span?,
  spans: [Span],
  tree: Subtree,
  edge: Edge,
  is_flat: Bool,
  indexed: [Span],
) {
  require suits(search, edge, is_flat, indexed) and is_true_of(tree, edge, indexed)
  require is_stretch(spans, tree.first, tree.last, edge, indexed)
  require has_reached(search, tree, edge, indexed)
  require found == search.first_among(spans, is_flat)
  claim if found is none {
    has_passed(search, tree, edge, indexed)
  } else {
    search.finds(found, indexed)
  }
}

proof fn low_spans_are_passed_over(
  search: Search,
  low: Span,
  edge: Edge,
  is_flat: Bool,
  indexed: [Span],
) {
  require suits(search, edge, is_flat, indexed)
    and indexed.has(low)
    and search.is_too_low(low, is_flat)
  claim every span: Span {
    if indexed.has(span) and search.admits(span) { edge.is_lower(low, span) }
  }
}

proof fn high_spans_are_passed_over(
  search: Search,
  high: Span,
  edge: Edge,
  is_flat: Bool,
  indexed: [Span],
) {
  require suits(search, edge, is_flat, indexed)
    and indexed.has(high)
    and search.is_too_high(high, is_flat)
  claim every span: Span {
    if indexed.has(span) and search.admits(span) { edge.is_lower(span, high) }
  }
}

proof fn row_rises(trees: [Subtree], i: Int, j: Int, edge: Edge, nodes: Nodes, indexed: [Span]) {
  require is_row(trees, edge, nodes, indexed) and 0 <= i <= j < trees.size
  decreases j
  claim not edge.is_lower(trees[j].first, trees[i].first)
  claim not edge.is_lower(trees[j].last, trees[i].last)

  if i < j { row_rises(trees, i, j - 1, edge, nodes, indexed) }
}

// The children from `low` up to `high` are the only ones that can have the answer.
proof fn children_narrow(
  search: Search,
  children: [Subtree],
  low: Int,
  high: Int,
  tree: Subtree,
  edge: Edge,
  is_flat: Bool,
  nodes: Nodes,
  indexed: [Span],
) {
  require suits(search, edge, is_flat, indexed) and is_row(children, edge, nodes, indexed)
  require children[0].first == tree.first and children[children.size - 1].last == tree.last
  require has_reached(search, tree, edge, indexed)
  require 0 <= low <= children.size and 0 <= high <= children.size
  require low == 0 or search.is_too_low(children[low - 1].last, is_flat)
  require high == children.size or search.is_too_high(children[high].first, is_flat)

  spec is_forward = search.order.direction is :forward
  claim if low >= high { has_passed(search, tree, edge, indexed) }
  claim if low < high {
    has_reached(search, children[if is_forward { low } else { high - 1 }], edge, indexed)
  }

  claim if low < high
      and has_passed(search, children[if is_forward { high - 1 } else { low }], edge, indexed) {
    has_passed(search, tree, edge, indexed)
  }

  if low > 0 {
    low_spans_are_passed_over(search, children[low - 1].last, edge, is_flat, indexed)
  }

  if high < children.size {
    high_spans_are_passed_over(search, children[high].first, edge, is_flat, indexed)
  }

  if high < low { row_rises(children, high, low - 1, edge, nodes, indexed) }
}

proof fn sifting_goes_on(
  walk: Walk,
  before: Walk,
  first: Span,
  last: Span,
  next: Subtree,
  edge: Edge,
  indexed: [Span],
) {
  require walk.improves_on(before, indexed, true) and before.has_sifted(first, last, edge, indexed)
  require are_adjacent(last, next.first, edge, indexed)
    and walk.has_sifted(next.first, next.last, edge, indexed)
  claim walk.has_sifted(first, next.last, edge, indexed)
}

proof fn adding_goes_on(
  spans: [Span],
  before: [Span],
  earlier: [Span],
  first: Span,
  last: Span,
  next: Subtree,
  indexed: [Span],
) {
  require has_added(before, earlier, first, last, indexed) and not Edge.start.is_lower(last, first)
  require are_adjacent(last, next.first, :start, indexed) and is_true_of(next, :start, indexed)
  require has_added(spans, before, next.first, next.last, indexed)
  claim has_added(spans, earlier, first, next.last, indexed)
    and not Edge.start.is_lower(next.last, first)
}
