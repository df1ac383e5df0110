// The proofs of the parts, put together: from lists of spans, through the bytes of their indexes,
// to the passages that a query yields. The command runs the same code, but with those bytes in
// files.
import ../contents { Contents }
import ../execution { Execution, comes_before, is_in_range }
import ../index { Index }
import ../margin { Margin }
import ../query { LayerName, Operand, Query }
import ../span { Direction, Span }
import ../tuning { Tuning }

pub type Layers = Map<LayerName, Contents>

// The direct check of one span.
pub spec fn is_match(query: Query, layers: Layers, span: Span) -> Bool {
  match query {
    :layer(name) => layers.get(name.layer) is some(layer) and layer.has(span, name.selection)
    :union(left, right) => is_match(left, layers, span) or is_match(right, layers, span)
    :filter(left, condition, right) => is_match(left, layers, span)
      and condition.is_negated != any partner: Span {
        is_match(right, layers, partner) and condition.relation.holds(span, partner)
      }
  }
}

pub fn scan(
  query: Query,
  layers: Layers,
  tuning: Tuning,
  direction: Direction,
  position: Size?,
  margin: Margin,
) -> List<Span> {
  // Results match a direct check of every span, each widened by the margin.
  claim if succeeds {
    every passage: Span {
      result.has(passage)
        == (is_in_range(passage, direction, position) and any span: Span {
          is_match(query, layers, span) and margin.widens(span, passage)
        })
    }
  }

  // With a width of 0, they're the very spans that match, if those are inside the text.
  claim if succeeds
      and margin.width == 0
      and (every span: Span {
        if is_match(query, layers, span) { span.end <= margin.text_size }
      }) {
    every span: Span {
      result.has(span) == (is_match(query, layers, span) and is_in_range(span, direction, position))
    }
  }

  // They're in text order, or its exact reverse, and none is repeated.
  claim if succeeds {
    every j in 0..result.size {
      every i in 0..j { comes_before(result[i], result[j], direction) }
    }
  }

  var execution = Execution.new(query, tuning, name => open(layers, name))
  spec opened = index.layers_of(execution.indexes)

  // Each layer that the query mentions has been opened, in the same place as its name.
  prove execution.names == query.layers()
  prove execution.names.size == execution.indexes.size and every at, name in execution.names {
    holds_layer(execution.indexes[at].layer(), layers, name)
  }

  proof answer_has_the_matches(query, layers, execution.names, opened)
  execution.seek(direction, position, margin)

  spec answer = execution.answer()
  var found = List<Span>()
  loop {
    invariant index.are_in_memory(execution.indexes) and execution.is_going(direction)
    invariant execution.answer() == answer
    invariant every passage: Span {
      (found.has(passage) or execution.is_pending(passage))
        == (is_in_range(passage, direction, position)
          and any span: Span { answer.has(span) and margin.widens(span, passage) })
    }

    invariant every j in 0..found.size {
      every i in 0..j { comes_before(found[i], found[j], direction) }
    }

    invariant every earlier in found {
      every span: Span {
        if execution.is_pending(span) { comes_before(earlier, span, direction) }
      }
    }

    next = execution.next()
    proof index.memory_is_intact(execution.indexes)
    found.push(next else return found)
  }
}

fn open(layers: Layers, name: Operand) -> Index {
  claim if succeeds {
    result.is_in_memory() and holds_layer(result.layer(), layers, name)
  }

  layer = layers.get(name.layer) else panic("each layer that the query names is given")
  Index.in_memory(layer.select(name.selection))
}

spec fn holds_layer(spans: [Span], layers: Layers, name: Operand) -> Bool {
  layers.get(name.layer) is some(layer)
    and every span: Span { spans.has(span) == layer.has(span, name.selection) }
}

proof fn answer_has_the_matches(query: Query, layers: Layers, names: [Operand], opened: [[Span]]) {
  require every name: Operand { not query.mentions(name) or names.has(name) }
  require names.size == opened.size
    and every at, name in names { holds_layer(opened[at], layers, name) }
  claim every span: Span {
    query.answer(names, opened).has(span) == is_match(query, layers, span)
  }

  if query is :union(left, right) | :filter(left, _, right) {
    answer_has_the_matches(left, layers, names, opened)
    answer_has_the_matches(right, layers, names, opened)
  }
}
