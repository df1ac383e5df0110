// Turns a query into a tree of operators. A span is handled by every operator above its operand, so
// a list that leans to one side would do work in proportion to its length for each span. So each
// list is regrouped into a shallow tree. The operands keep their order.
import ./input { Input, answer_to, indexed_by }
import ./operator { Operator }
import ./query { Condition, Query }
import ./span { Span, are_same_spans }
import ./tuning { Tuning }

const exclusion = Condition { relation: :equal, is_negated: true }

pub fn plan(query: Query, inputs: [Input], tuning: Tuning) -> Operator {
  claim are_same_spans(result.spans, answer_to(query, inputs))
  claim result.is_right_about(indexed_by(inputs))

  Planner { inputs, tuning }.plan(query)
}

type Planner { inputs: [Input], tuning: Tuning }

spec fn Planner.finds(self, query: Query, span: Span) -> Bool {
  answer_to(query, @inputs).has(span)
}

spec fn Planner.is_right(self, operator: Operator) -> Bool {
  operator.is_right_about(indexed_by(@inputs))
}

spec fn Planner.are_right(self, operators: [Operator]) -> Bool {
  every operator in operators { @is_right(operator) }
}

spec fn any_has(operators: [Operator], span: Span) -> Bool {
  any operator in operators { operator.spans.has(span) }
}

fn Planner.plan(self, query: Query) -> Operator {
  claim @is_right(result)
  claim every span: Span { result.spans.has(span) == @finds(query, span) }

  match query {
    :operand(operand) => Operator.operand(operand, @inputs, @tuning)
    :union(_, _) => {
      var alternatives = List<Operator>()
      @add_alternatives(query, edit alternatives)
      @any_of(alternatives)
    }

    // `a except b except c` is `a except (b or c)`, so a chain becomes a list.
    :filter(_, condition, _) if condition == exclusion => {
      (subjects, excluded) = take @chain(query)
      Operator.filter(subjects, exclusion, @any_of(excluded), @tuning)
    }
    :filter(left, condition, right) =>
      Operator.filter(@plan(left), condition, @plan(right), @tuning)
  }
}

// Adds the operands of a list of ors, however they're grouped.
fn Planner.add_alternatives(self, query: Query, edit list: List<Operator>) {
  claim if @are_right(old list) { @are_right(list) }
  claim every span: Span {
    any_has(list, span) == (any_has(old list, span) or @finds(query, span))
  }

  if query is :union(left, right) {
    @add_alternatives(left, edit list)
    @add_alternatives(right, edit list)
  } else {
    list.push(@plan(query))
  }
}

// Returns what a chain of excepts begins with, and all that it leaves out.
fn Planner.chain(self, query: Query) -> (Operator, List<Operator>) {
  claim @is_right(result.0) and @are_right(result.1)
  claim every span: Span {
    @finds(query, span) == (result.0.spans.has(span) and not any_has(result.1, span))
  }

  if query is not :filter(left, condition, right) or condition != exclusion {
    return (@plan(query), [])
  }

  var (subjects, excluded) = @chain(left)
  @add_alternatives(right, edit excluded)
  (subjects, excluded)
}

fn Planner.any_of(self, take list: List<Operator>) -> Operator {
  claim if @are_right(old list) { @is_right(result) }
  claim every span: Span { result.spans.has(span) == any_has(old list, span) }

  least_weight = list.sum(it => it.max_count) / list.size + 1
  @join(list, least_weight)
}

// Joins the list in halves of about equal weight, so that those with many spans are near the top.
// A count is only a bound, so each one also has a `least_weight`, which keeps it from sinking far.
fn Planner.join(self, take list: List<Operator>, least_weight: Int) -> Operator {
  claim if @are_right(old list) { @is_right(result) }
  claim every span: Span { result.spans.has(span) == any_has(old list, span) }

  if list.size == 1 { return list.remove(0) }

  later = list.split_off(middle(list.map(it => least_weight + it.max_count)))
  Operator.union(@join(list, least_weight), @join(later, least_weight), @tuning)
}

// Returns the cut that divides the weights most evenly. Of two such cuts, it's the later.
fn middle(weights: [Int]) -> Size {
  require weights.size >= 2

  total = weights.sum()
  var at = 1, before = weights[0]
  while at < weights.size - 1 and 2 * before + weights[at] <= total {
    before += weights[at]
    at += 1
  }

  at
}
