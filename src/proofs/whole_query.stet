// The proofs of the parts, put together: from lists of spans, through the bytes of their indexes,
// to the passages that a query yields. The command runs the same code, but with those bytes in
// files.
import ../contents { Contents }
import ../execution { Execution, comes_before, is_in_range }
import ../index { Index }
import ../input { Input, answer_to }
import ../margin { Margin }
import ../query { LayerName, Operand, Query }
import ../span { Direction, Span }
import ../tuning { Tuning }

pub type ContentsByName = Map<LayerName, Contents>

// The direct check of one span.
pub spec fn is_match(query: Query, layers: ContentsByName, span: Span) -> Bool {
  match query {
    :operand(operand) =>
      layers.get(operand.layer) is some(layer) and layer.has(span, operand.selection)
    :union(left, right) => is_match(left, layers, span) or is_match(right, layers, span)
    :filter(left, condition, right) => is_match(left, layers, span)
      and condition.is_negated != any partner: Span {
        is_match(right, layers, partner) and condition.relation.holds(span, partner)
      }
  }
}

pub fn scan(
  query: Query,
  layers: ContentsByName,
  tuning: Tuning,
  direction: Direction,
  position: Size?,
  margin: Margin,
) -> List<Span> {
  // Results match a direct check of every span, each widened by the margin.
  claim if succeeds {
    every passage: Span {
      result.has(passage)
        == (is_in_range(passage, direction, position) and any span: Span {
          is_match(query, layers, span) and margin.widens(span, passage)
        })
    }
  }

  // With a width of 0, they're the very spans that match, if those are inside the text.
  claim if succeeds
      and margin.width == 0
      and (every span: Span {
        if is_match(query, layers, span) { span.end <= margin.text_size }
      }) {
    every span: Span {
      result.has(span) == (is_match(query, layers, span) and is_in_range(span, direction, position))
    }
  }

  // They're in text order, or its exact reverse, and none is repeated.
  claim if succeeds {
    every j in 0..result.size {
      every i in 0..j { comes_before(result[i], result[j], direction) }
    }
  }

  var execution = Execution.new(query, tuning, operand => open(layers, operand))

  // Each operand that the query mentions has been opened.
  spec operands = query.operands()
  prove execution.inputs.size == operands.size
    and every at, operand in operands { execution.inputs[at].operand == operand }
  prove every opened in execution.inputs {
    opened.index.is_in_memory() and holds_operand(opened.index.indexed(), layers, opened.operand)
  }

  proof answer_has_the_matches(query, layers, execution.inputs)
  execution.seek(direction, position, margin)

  spec answer = execution.answer()
  var found = List<Span>()
  loop {
    invariant input.are_in_memory(execution.inputs) and execution.is_going(direction)
    invariant execution.answer() == answer
    invariant every passage: Span {
      (found.has(passage) or execution.is_pending(passage))
        == (is_in_range(passage, direction, position)
          and any span: Span { answer.has(span) and margin.widens(span, passage) })
    }

    invariant every j in 0..found.size {
      every i in 0..j { comes_before(found[i], found[j], direction) }
    }

    invariant every earlier in found {
      every passage: Span {
        if execution.is_pending(passage) { comes_before(earlier, passage, direction) }
      }
    }

    next = execution.next()
    proof input.memory_is_intact(execution.inputs)
    found.push(next else return found)
  }
}

fn open(layers: ContentsByName, operand: Operand) -> Index {
  claim if succeeds {
    result.is_in_memory() and holds_operand(result.indexed(), layers, operand)
  }

  layer = layers.get(operand.layer) else panic("each layer that the query names is given")
  Index.in_memory(layer.select(operand.selection))
}

spec fn holds_operand(spans: [Span], layers: ContentsByName, operand: Operand) -> Bool {
  layers.get(operand.layer) is some(layer)
    and every span: Span { spans.has(span) == layer.has(span, operand.selection) }
}

proof fn answer_has_the_matches(query: Query, layers: ContentsByName, inputs: [Input]) {
  require every operand: Operand {
    not query.mentions(operand) or any opened in inputs { opened.operand == operand }
  }

  require every opened in inputs {
    holds_operand(opened.index.indexed(), layers, opened.operand)
  }

  claim every span: Span {
    answer_to(query, inputs).has(span) == is_match(query, layers, span)
  }

  if query is :union(left, right) | :filter(left, _, right) {
    answer_has_the_matches(left, layers, inputs)
    answer_has_the_matches(right, layers, inputs)
  }
}
