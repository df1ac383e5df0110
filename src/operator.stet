// The tree of operators that runs a query. Each operator answers searches, in any order and in
// either direction, by making searches of its operands.
import ./filter { Filter }
import ./index { Index }
import ./input { Input, are_intact, indexed_by }
import ./query { Condition, Operand, Query }
import ./search { Answer, Search, is_admitted }
import ./span { Order, Span, text_order }
import ./trace { Trace }
import ./tuning { Side, Tuning }
import ./window { everywhere }

pub type Operator {
  pub readonly query: Query,
  pub readonly kind: Kind,
  pub readonly spans: ProofOnly<List<Span>>,  // all that it could find
  pub readonly is_flat: Bool,
  pub readonly max_count: Int,  // the most spans that it could have
  pub readonly seeks: Int = 0,
  pub readonly driven_by_left: Int = 0,
  pub readonly driven_by_right: Int = 0,

  // The latest answer in each order. A parent often asks again before it has got as far as that.
  answers: List<Answer> = [],

  // An operator that keeps going over the same ground finds all of its spans once, and answers from
  // those. Otherwise the work could multiply with each level of the tree.
  pub readonly saved: Index? = none,
  spare_seeks: Size,
}
  // No operator whose spans nest is ever marked flat, so none is given a shortcut.
  claim if @is_flat { span.are_flat(@spans) }
  claim match @kind {
    :operand(_) => true
    :union(left, right) => @spans == left.spans + right.spans
    :filter(filter) => @spans == filter.spans()
  }
  claim every method { @spans == old @spans and @is_flat == old @is_flat }

// An operand holds the position of its input, which all of that operand's mentions share.
pub type Kind = operand(Size) | union(Operator, Operator) | filter(Box<Filter>)

// All that this operator and those below it remember is true, if the inputs have these spans.
pub spec fn Operator.is_right_about(self, indexed: [[Span]]) -> Bool {
  (every answer in @answers { answer.search.finds(answer.found, @spans) })
    and (@saved is not some(saved)
      or (saved.is_in_memory() and span.are_same_spans(saved.indexed(), @spans)))
    and match @kind {
      :operand(at) => at < indexed.size and indexed[at] == @spans
      :union(left, right) => left.is_right_about(indexed) and right.is_right_about(indexed)
      :filter(filter) => filter.is_right_about(indexed)
    }
}

// Nothing is promised once a file has read back differently from how it was written.
pub spec fn Operator.is_ready(self, inputs: [Input]) -> Bool {
  not are_intact(inputs) or @is_right_about(indexed_by(inputs))
}

pub fn Operator.operand(operand: Operand, inputs: [Input], tuning: Tuning) -> Operator {
  claim result.spans == input.answer_to(:operand(operand), inputs)
  claim result.is_right_about(indexed_by(inputs))

  at = input.position_of(operand, inputs)
  opened = inputs[at].index
  Operator {
    query: :operand(operand),
    kind: :operand(at),
    spans: proof_only(opened.indexed()),
    is_flat: opened.is_flat(),
    max_count: opened.count(),
    spare_seeks: tuning.spare_seeks,
  }
}

pub fn Operator.union(take left: Operator, take right: Operator, tuning: Tuning) -> Operator {
  spec spans = left.spans + right.spans
  Operator {
    query: :union(left.query, right.query),
    spans: proof_only(spans),
    is_flat: false,  // Spans from two flat layers may well nest with each other.
    max_count: left.max_count + right.max_count,
    kind: :union(left, right),
    spare_seeks: tuning.spare_seeks,
  }
}

// A filter returns some of its left operand's spans, so it's flat if they are.
pub fn Operator.filter(
  take left: Operator,
  condition: Condition,
  take right: Operator,
  tuning: Tuning,
) -> Operator {
  filter = Filter.new(left, condition, right, tuning)
  spec spans = filter.spans()
  Operator {
    query: :filter(filter.subjects.query, condition, filter.partners.query),
    spans: proof_only(spans),
    is_flat: filter.subjects.is_flat,
    max_count: filter.subjects.max_count,
    kind: :filter(Box.of(filter)),
    spare_seeks: tuning.spare_seeks,
  }
}

pub fn Operator.seek(edit self, search: Search, edit inputs: [Input]) -> Span? {
  proved require @is_ready(inputs)
  claim @is_ready(inputs) and input.follow(inputs, old inputs)
  claim if succeeds and are_intact(inputs) { search.finds(result, @spans) }

  slot = @answers.find_where(answer => answer.search.order == search.order)
  if slot is some(at) and @answers[at].settles(search) { return @answers[at].found }

  found = @work_out(search, edit inputs)
  answer = Answer { search, found }
  if slot is some(at) { @answers[at] = answer } else { @answers.push(answer) }
  found
}

fn Operator.work_out(edit self, search: Search, edit inputs: [Input]) -> Span? {
  proved require @is_ready(inputs)
  claim @is_ready(inputs) and input.follow(inputs, old inputs)
  claim if succeeds and are_intact(inputs) { search.finds(result, @spans) }

  if @saved is none and @is_repeating_work(inputs) {
    @saved = Index.in_memory(@all_spans(edit inputs))
  }

  edit saved = @saved else return @ask_operands(search, edit inputs)
  @seeks += 1
  saved.seek(search)
}

// A single scan seeks the left operand at most twice for each of its spans, apart from its leaps.
// Two kinds of work don't show in that count, and have the same budget: the seeks that the right
// operand ends by itself, and the pages that are wasted when a parent's bounds make each seek long.
fn Operator.is_repeating_work(self, inputs: [Input]) -> Bool {
  (left_seeks, wasted) = match @kind {
    :operand(_) => return false
    :union(left, right) => (left.seeks, left.pages_wasted(inputs) + right.pages_wasted(inputs))
    :filter(filter) => (filter.subjects.seeks, filter.pages_wasted(inputs))
  }

  budget = 2 * @max_count + @spare_seeks
  @seeks > budget or left_seeks > budget or wasted > budget
}

// Returns the pages wasted by the index that this operator answers from, if it has one.
pub fn Operator.pages_wasted(self, inputs: [Input]) -> Int {
  if @kind is :operand(at) { inputs[at].index.pages_wasted } else { @saved?.pages_wasted else 0 }
}

fn Operator.all_spans(edit self, edit inputs: [Input]) -> List<Span> {
  proved require @is_ready(inputs)
  claim @is_ready(inputs) and input.follow(inputs, old inputs)
  claim if succeeds and are_intact(inputs) { span.are_same_spans(result, @spans) }

  var spans = List<Span>(), rest: Search? = Search { window: everywhere, order: text_order }
  while rest is some(search) and @ask_operands(search, edit inputs) is some(found) {
    invariant if are_intact(inputs) {
      every span: Span {
        @spans.has(span) == (spans.has(span) or (@spans.has(span) and is_admitted(rest, span)))
      }
    }

    spans.push(found)
    rest = search.after(found, @is_flat)
  }

  spans
}

fn Operator.ask_operands(edit self, search: Search, edit inputs: [Input]) -> Span? {
  proved require @is_ready(inputs)
  claim @is_ready(inputs) and input.follow(inputs, old inputs)
  claim if succeeds and are_intact(inputs) { search.finds(result, @spans) }

  @seeks += 1
  (found, driver) = match edit @kind {
    :operand(at) => return input.seek_in(edit inputs, at, search)
    :filter(filter) => filter.seek(search, edit inputs)
    :union(left, right) => {
      from_left = left.seek(search, edit inputs)

      // `and` and `except` ask for one particular span, so the first operand that has it is enough.
      is_settled = from_left is some(only) and search.window == window.exactly(only)
      from_right = if is_settled { none } else { right.seek(search, edit inputs) }
      earlier(from_left, from_right, search.order)
    }
  }

  if driver is :left { @driven_by_left += 1 } else { @driven_by_right += 1 }
  Trace.searched(@query, driver, found)
  found
}

// A union is driven by the operand whose span comes first.
fn earlier(left: Span?, right: Span?, order: Order) -> (Span?, Side) {
  claim result.0 == if result.1 is :left { left } else { right }
  claim if left is some(span) { result.0 is some(first) and not order.precedes(span, first) }
  claim if right is some(span) { result.0 is some(first) and not order.precedes(span, first) }

  from_right = right else return (left, :left)
  from_left = left else return (right, :right)
  if order.precedes(from_right, from_left) { (right, :right) } else { (left, :left) }
}

// Returns the seeks that this operator and all of those below it have had to work out.
pub fn Operator.total_seeks(self) -> Int {
  @seeks + match @kind {
    :operand(_) => 0
    :union(left, right) => left.total_seeks() + right.total_seeks()
    :filter(filter) => filter.subjects.total_seeks() + filter.partners.total_seeks()
  }
}
