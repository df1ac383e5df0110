// What it means for a file to be a sound index of some spans. `build` is proved to write such a
// file, and the walks to be right on any such file. None of this is there when the program runs.
part of index

// A page, and the entry that leads to it, in the tree that's sorted by `edge`.
spec data Node { tree: Subtree, edge: Edge, page: Page }

type Nodes = SpecMap<Size, Node>  // by the page's offset

pub spec type Layout { pub readonly indexed: List<Span>, header: Header, nodes: Nodes }

// This stands in where nothing is known about a file. It describes none.
fn unknown_layout() -> ProofOnly<Layout> {
  proof_only(Layout { indexed: [], header: Header { count: 1, trees: :empty }, nodes: Nodes() })
}

pub spec fn Layout.describes(self, file: [u8]) -> Bool {
  blocks.has_header(file, @header)
    and are_stored(@nodes, file)
    and are_sound(@nodes, @indexed)
    and @header.count == @indexed.size
    and match @header.trees {
      :empty => @indexed.is_empty()
      :flat(tree) => span.are_flat(@indexed) and is_root(tree, :start, @nodes, @indexed)
      :nested(by_start, by_end) => not span.are_flat(@indexed)
        and is_root(by_start, :start, @nodes, @indexed)
        and is_root(by_end, :end, @nodes, @indexed)
    }
}

spec fn are_stored(nodes: Nodes, file: [u8]) -> Bool {
  every offset, node in nodes {
    offset < file.size and blocks.has_block(file, node.tree.page, node.page)
  }
}

spec fn are_sound(nodes: Nodes, indexed: [Span]) -> Bool {
  every _, node in nodes {
    is_sound(node.page, node.tree.first, node.tree.last, node.edge, nodes, indexed)
  }
}

// A leaf has its share of the spans, in order. A branch divides its share among its children.
spec fn is_sound(
  page: Page,
  first: Span,
  last: Span,
  edge: Edge,
  nodes: Nodes,
  indexed: [Span],
) -> Bool {
  match page {
    :leaf(spans) => is_stretch(spans, first, last, edge, indexed)
    :branch(children) => is_row(children, edge, nodes, indexed)
      and children[0].first == first
      and children[children.size - 1].last == last
  }
}

spec fn is_stretch(spans: [Span], first: Span, last: Span, edge: Edge, indexed: [Span]) -> Bool {
  is_sorted_by(spans, edge, is_flat: false) and every span: Span {
    spans.has(span) == (indexed.has(span) and edge.is_between(first, span, last))
  }
}

// A subtree's share is all of the indexed spans from its first to its last.
spec fn Subtree.covers(self, span: Span, edge: Edge) -> Bool {
  edge.is_between(@first, span, @last)
}

spec fn is_listed(tree: Subtree, edge: Edge, nodes: Nodes) -> Bool {
  nodes.get(tree.page.offset) is some(node) and node.tree == tree and node.edge == edge
}

// What the entry says about its share is true.
spec fn is_true_of(tree: Subtree, edge: Edge, indexed: [Span]) -> Bool {
  indexed.has(tree.first)
    and indexed.has(tree.last)
    and not edge.is_lower(tree.last, tree.first)
    and every span: Span {
      if indexed.has(span) and tree.covers(span, edge) { tree.bounds.has(span) }
    }
}

// `high` comes straight after `low`, with no indexed span in between.
spec fn are_adjacent(low: Span, high: Span, edge: Edge, indexed: [Span]) -> Bool {
  edge.is_lower(low, high) and every span: Span {
    not (indexed.has(span) and edge.is_lower(low, span) and edge.is_lower(span, high))
  }
}

spec fn is_row(trees: [Subtree], edge: Edge, nodes: Nodes, indexed: [Span]) -> Bool {
  trees.size > 0
    and (every tree in trees {
      is_listed(tree, edge, nodes) and is_true_of(tree, edge, indexed)
    })
    and every at in 1..trees.size {
      are_adjacent(trees[at - 1].last, trees[at].first, edge, indexed)
    }
}

spec fn is_root(tree: Subtree, edge: Edge, nodes: Nodes, indexed: [Span]) -> Bool {
  is_listed(tree, edge, nodes) and is_true_of(tree, edge, indexed) and every span: Span {
    if indexed.has(span) { tree.covers(span, edge) }
  }
}
