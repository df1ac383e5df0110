// What a query runs on: each of its operands, with the index of that operand's spans. Operators
// share one list of these, and refer to an input by its position.
import ./index { Index }
import ./query { Operand, Query }
import ./search { Search }
import ./span { Span }

pub data Input { operand: Operand, index: Index }

// What a query means: the direct check of every span. The answer is in no order, and may have
// repeats.
pub spec fn answer_to(query: Query, inputs: [Input]) -> [Span] {
  match query {
    :operand(operand) => inputs.first_where(it => it.operand == operand)?.index.indexed() else []
    :union(left, right) => answer_to(left, inputs) + answer_to(right, inputs)
    :filter(left, condition, right) =>
      condition.kept(answer_to(left, inputs), answer_to(right, inputs))
  }
}

pub fn position_of(operand: Operand, inputs: [Input]) -> Size {
  claim result < inputs.size
    and indexed_by(inputs)[result] == inputs[result].index.indexed()
    and answer_to(:operand(operand), inputs) == inputs[result].index.indexed()

  inputs.find_where(it => it.operand == operand) else panic("every operand of the query is open")
}

pub spec fn indexed_by(inputs: [Input]) -> [[Span]] {
  opaque

  claim result.size == inputs.size

  inputs.map(input => input.index.indexed())
}

pub spec fn are_intact(inputs: [Input]) -> Bool {
  opaque
  every input in inputs { input.index.is_intact() }
}

pub spec fn are_in_memory(inputs: [Input]) -> Bool {
  opaque
  every input in inputs { input.index.is_in_memory() }
}

pub proof fn memory_is_intact(inputs: [Input]) {
  claim if are_in_memory(inputs) { are_intact(inputs) }
}

// These are the same inputs, after some more reading.
pub spec fn follow(inputs: [Input], earlier: [Input]) -> Bool {
  indexed_by(inputs) == indexed_by(earlier)
    and (are_intact(earlier) or not are_intact(inputs))
    and (are_in_memory(inputs) or not are_in_memory(earlier))
}

// This is `Index.seek`, with claims about the whole list.
pub fn seek_in(edit inputs: [Input], at: Size, search: Search) -> Span? {
  claim follow(inputs, old inputs)
  claim if succeeds and are_intact(inputs) {
    at < inputs.size and search.finds(result, indexed_by(inputs)[at])
  }

  inputs[at].index.seek(search)
}
