// Writes an index, from the leaves up.
part of index

pub type IndexFile { pub readonly contents: List<u8>, pub readonly layout: ProofOnly<Layout> }
  // Its pages are sorted and hold all of the spans, and it's marked flat exactly if no spans nest.
  claim @layout.describes(@contents)

// Returns the file for these spans, which may be in any order and have repeats.
pub fn build(take spans: List<Span>, page_size: PageSize = 128) -> IndexFile {
  // No span is lost, and none is made up.
  claim span.are_same_spans(result.layout.indexed, old spans)

  span.normalize(edit spans)

  var builder = Builder { writer: blocks.Writer.new(), page_size, indexed: proof_only(spans) }
  trees: Trees = if spans.is_empty() {
    :empty
  } else if span.is_flat(spans) {
    :flat(builder.add_tree(spans, :start))
  } else {
    by_start = builder.add_tree(spans, :start)
    sort_by_end(edit spans)
    :nested(by_start, builder.add_tree(spans, :end))
  }

  header = Header { count: spans.size, trees }
  spec layout = Layout { indexed: builder.indexed, header, nodes: builder.nodes }
  IndexFile { contents: builder.writer.finish(header), layout: proof_only(layout) }
}

fn sort_by_end(edit spans: List<Span>) {
  proved require span.is_in_text_order(spans)
  claim is_sorted_by(spans, :end, is_flat: false)
  claim span.are_same_spans(spans, old spans) and spans.size == old spans.size

  spans.sort_by_int(each_span => each_span.end)  // It's stable, so ties stay sorted by start.
}

type Builder {
  writer: blocks.Writer,
  page_size: PageSize,
  indexed: ProofOnly<List<Span>>,
  nodes: ProofOnly<Nodes> = proof_only(Nodes()),
}
  claim are_stored(@nodes, @writer.contents) and are_sound(@nodes, @indexed)
  claim every method { @indexed == old @indexed and extends(@nodes, old @nodes) }

spec fn extends(nodes: Nodes, earlier: Nodes) -> Bool {
  every offset, node in earlier { nodes.get(offset) == node }
}

fn Builder.add_tree(edit self, spans: [Span], edge: Edge) -> Subtree {
  require not spans.is_empty()
  proved require is_sorted_by(spans, edge, is_flat: false)
  proved require span.are_same_spans(spans, @indexed)
  claim is_root(result, edge, @nodes, @indexed)

  var level = @add_leaves(spans, edge)
  while level.size > 1 {
    invariant is_row(level, edge, @nodes, @indexed)
    invariant level[0].first == spans[0] and level[level.size - 1].last == spans[spans.size - 1]
    invariant @indexed == old @indexed and extends(@nodes, old @nodes)

    level = @add_branches(level, edge)
  }

  level[0]
}

fn Builder.add_leaves(edit self, spans: [Span], edge: Edge) -> List<Subtree> {
  require not spans.is_empty()
  proved require is_sorted_by(spans, edge, is_flat: false)
  proved require span.are_same_spans(spans, @indexed)
  claim is_row(result, edge, @nodes, @indexed)
  claim result[0].first == spans[0] and result[result.size - 1].last == spans[spans.size - 1]

  var row = List<Subtree>(), done = 0
  while done < spans.size {
    invariant 0 <= done <= spans.size and row.is_empty() == (done == 0)
    invariant if done > 0 {
      is_row(row, edge, @nodes, @indexed)
        and row[0].first == spans[0]
        and row[row.size - 1].last == spans[done - 1]
    }

    end = min(done + @page_size, spans.size)
    prove if done > 0 { are_adjacent(spans[done - 1], spans[done], edge, @indexed) }
    row.push(@add_leaf(spans[done..end], edge))
    done = end
  }

  row
}

fn Builder.add_branches(edit self, children: [Subtree], edge: Edge) -> List<Subtree> {
  proved require is_row(children, edge, @nodes, @indexed)
  claim is_row(result, edge, @nodes, @indexed)
  claim result[0].first == children[0].first
  claim result[result.size - 1].last == children[children.size - 1].last

  var row = List<Subtree>(), done = 0
  while done < children.size {
    invariant 0 <= done <= children.size and row.is_empty() == (done == 0)
    invariant @indexed == old @indexed and extends(@nodes, old @nodes)
    invariant if done > 0 {
      is_row(row, edge, @nodes, @indexed)
        and row[0].first == children[0].first
        and row[row.size - 1].last == children[done - 1].last
    }

    end = min(done + @page_size, children.size)
    row.push(@add_branch(children[done..end], edge))
    done = end
  }

  row
}

fn Builder.add_leaf(edit self, spans: [Span], edge: Edge) -> Subtree {
  proved require spans.size > 0
    and is_stretch(spans, spans[0], spans[spans.size - 1], edge, @indexed)
  claim is_listed(result, edge, @nodes) and is_true_of(result, edge, @indexed)
  claim result.first == spans[0] and result.last == spans[spans.size - 1]

  var bounds = window.exactly(spans[0])
  for at, each_span in spans {
    invariant every i in 0..at { bounds.has(spans[i]) }

    bounds = bounds.hull(window.exactly(each_span))
  }

  @add_page(:leaf(spans), edge, spans[0], spans[spans.size - 1], bounds)
}

fn Builder.add_branch(edit self, children: [Subtree], edge: Edge) -> Subtree {
  proved require is_row(children, edge, @nodes, @indexed)
  claim is_listed(result, edge, @nodes) and is_true_of(result, edge, @indexed)
  claim result.first == children[0].first and result.last == children[children.size - 1].last

  var whole = children[0]
  for at in 1..children.size {
    invariant is_true_of(whole, edge, @indexed)
    invariant whole.first == children[0].first and whole.last == children[at - 1].last

    whole.bounds = whole.bounds.hull(children[at].bounds)
    whole.last = children[at].last
  }

  @add_page(:branch(children), edge, whole.first, whole.last, whole.bounds)
}

fn Builder.add_page(
  edit self,
  page: Page,
  edge: Edge,
  first: Span,
  last: Span,
  bounds: Window,
) -> Subtree {
  proved require is_sound(page, first, last, edge, @nodes, @indexed)
  claim result == Subtree { first, last, bounds, page: result.page }
  claim is_listed(result, edge, @nodes)

  tree = Subtree { first, last, bounds, page: @writer.add(page) }
  @nodes = proof_only(@nodes.with_entry(tree.page.offset, Node { tree, edge, page }))
  tree
}
