// The ways through an index's trees.
part of index

// One attempt at a search. If `pages_left` falls below 0, it gave up, and `found` means nothing.
type Walk { search: Search, pages_left: Int, found: Span? = none }

// The tree that's in the search's order nearly always answers at once. But where long and short
// spans alternate, each of its pages may seem to hold a span of the middling size that's wanted,
// while the other tree has those in one place. So they take turns, with more pages each time.
fn Index.seek_nested(edit self, search: Search, in_order: Subtree, other: Subtree) -> Span? {
  proved require @header.trees is :nested(_, _)
  proved require if @is_intact() {
    is_root(in_order, search.order.edge, @layout.nodes, @layout.indexed)
      and is_root(other, search.order.edge.other(), @layout.nodes, @layout.indexed)
  }

  claim if succeeds and @is_intact() { search.finds(result, @layout.indexed) }

  var pages = first_turn_pages
  loop {
    invariant @follows(old self)

    var walk = Walk { search, pages_left: pages }
    @descend(in_order, edit walk)
    if walk.pages_left >= 0 { return walk.found }

    walk = Walk { search, pages_left: pages }
    @sift(other, edit walk)
    if walk.pages_left >= 0 { return walk.found }

    // An ordinary seek can run out of pages on its first turn.
    if pages > first_turn_pages { @pages_wasted += 2 * pages }
    pages *= 4
  }
}

// Searches a tree that's in the search's order, so the first span that it meets is the answer.
fn Index.descend(edit self, tree: Subtree, edit walk: Walk) {
  spec edge = (old self).edge_for(old walk.search)
  proved require walk.found is none
  proved require if @is_intact() {
    @has_subtree(tree, edge) and has_reached(walk.search, tree, edge, @layout.indexed)
  }

  claim walk.search == old walk.search
  claim if succeeds and @is_intact() and walk.pages_left >= 0 {
    if walk.found is none {
      has_passed(walk.search, tree, edge, @layout.indexed)
    } else {
      walk.search.finds(walk.found, @layout.indexed)
    }
  }

  search = walk.search
  is_flat = @is_flat()
  page = @enter(tree, proof_only(edge), search.window, edit walk) else return
  match page {
    :leaf(spans) => {
      walk.found = search.first_among(spans, is_flat)
      proof if @is_intact() {
        leaf_answers(search, walk.found, spans, tree, edge, is_flat, @layout.indexed)
      }
    }
    :branch(children) => {
      low = children.partition_point(child => search.is_too_low(child.last, is_flat))
      high = children.partition_point(child => not search.is_too_high(child.first, is_flat))
      spec entered = self
      proof if @is_intact() {
        children_narrow(
          search, children, low, high, tree, edge, is_flat, @layout.nodes, @layout.indexed,
        )
      }

      for step in 0..high - low {
        invariant @follows(entered) and walk.search == search and walk.found is none
        invariant if @is_intact() {
          has_stepped(search, children, low, high, step, edge, @layout.indexed)
        }

        at = if search.order.direction is :forward { low + step } else { high - 1 - step }
        prove if @is_intact() { is_row(children, edge, @layout.nodes, @layout.indexed) }
        @descend(children[at], edit walk)
        if walk.found is not none or walk.pages_left < 0 { return }
      }
    }
  }
}

// Searches a tree that's in any order, by visiting each page that could beat the best span so far.
fn Index.sift(edit self, tree: Subtree, edit walk: Walk) {
  spec edge = old walk.search.order.edge.other()
  proved require if @is_intact() { @has_subtree(tree, edge) }
  claim walk.improves_on(old walk, @layout.indexed, @is_intact())
  claim if succeeds and @is_intact() and walk.pages_left >= 0 {
    walk.has_sifted(tree.first, tree.last, edge, @layout.indexed)
  }

  search = walk.search
  places = search.window.up_to(walk.found, search.order) else panic("it holds the best span")
  page = @enter(tree, proof_only(edge), places, edit walk) else return
  match page {
    :leaf(spans) => for at, candidate in spans {
      invariant walk.improves_on(old walk, @layout.indexed, @is_intact())
      invariant every i in 0..at {
        if search.admits(spans[i]) { search.is_no_later(walk.found, spans[i]) }
      }

      is_better = walk.found is not some(best) or search.order.precedes(candidate, best)
      if is_better and search.admits(candidate) { walk.found = candidate }
    }
    :branch(children) => for at, child in children {
      invariant @follows(old self) and walk.improves_on(old walk, @layout.indexed, @is_intact())
      invariant if at > 0 and @is_intact() and walk.pages_left >= 0 {
        walk.has_sifted(tree.first, children[at - 1].last, edge, @layout.indexed)
      }

      spec before = walk
      @sift(child, edit walk)
      proof if at > 0 and @is_intact() and walk.pages_left >= 0 {
        sifting_goes_on(
          walk,
          before,
          tree.first,
          children[at - 1].last,
          child,
          edge,
          @layout.indexed,
        )
      }
    }
  }
}

// Returns the tree's top page, unless it has nothing in these places or the walk has to give up.
fn Index.enter(
  edit self,
  tree: Subtree,
  edge: ProofOnly<Edge>,
  places: Window,
  edit walk: Walk,
) -> Frozen<Page>? {
  proved require if @is_intact() { @has_subtree(tree, edge) }
  claim walk.search == old walk.search and walk.found == old walk.found
  claim walk.pages_left <= old walk.pages_left
  claim if succeeds and result is none and walk.pages_left >= 0 {
    every span: Span { not (tree.bounds.has(span) and places.has(span)) }
  }

  claim if succeeds and @is_intact() and result is some(page) {
    is_sound(page.value, tree.first, tree.last, edge, @layout.nodes, @layout.indexed)
  }

  if tree.bounds.intersection(places) is none { return none }

  walk.pages_left -= 1
  if walk.pages_left < 0 { none } else { @page(tree.page) }
}

fn Index.collect(edit self, tree: Subtree, edit spans: List<Span>) {
  proved require if @is_intact() { @has_subtree(tree, :start) }
  claim if succeeds { blocks.Reader.damaged never called }
  claim if succeeds and @is_intact() {
    has_added(spans, old spans, tree.first, tree.last, @layout.indexed)
  }

  match @reader.read<Page>(tree.page) {
    :leaf(part) => {
      prove if @is_intact() {
        is_stretch(part, tree.first, tree.last, :start, @layout.indexed)
      }

      spans.extend(part)
    }
    :branch(children) => for at, child in children {
      invariant @follows(old self)
      invariant if @is_intact() {
        is_sound(:branch(children), tree.first, tree.last, :start, @layout.nodes, @layout.indexed)
      }

      invariant if at == 0 { spans == old spans }
      invariant if at > 0 and @is_intact() {
        has_added(spans, old spans, tree.first, children[at - 1].last, @layout.indexed)
          and not Edge.start.is_lower(children[at - 1].last, tree.first)
      }

      spec before = spans
      @collect(child, edit spans)
      proof if at > 0 and @is_intact() {
        adding_goes_on(
          spans,
          before,
          old spans,
          tree.first,
          children[at - 1].last,
          child,
          @layout.indexed,
        )
      }
    }
  }
}
