// A span is handled by every operator above its operand, so a list that leans to one side does work
// in proportion to its length for each span. This gives each list a shallow tree before it's run.
// The operands keep their order.
import ./input { Input, answer_to }
import ./query { Condition, Query }
import ./span { Span, are_same_spans }

const exclusion = Condition { relation: :equal, is_negated: true }

pub fn regroup(query: Query, inputs: [Input]) -> Query {
  claim are_same_spans(answer_to(result, inputs), answer_to(query, inputs))

  Regrouper { inputs }.regroup(query).query
}

type Regrouper { inputs: [Input] }

// A query that has been regrouped, and the most spans that it could have.
data Part { query: Query, max_count: Int }

spec fn Regrouper.finds(self, query: Query, span: Span) -> Bool {
  answer_to(query, @inputs).has(span)
}

spec fn Regrouper.any_finds(self, parts: [Part], span: Span) -> Bool {
  any part in parts { @finds(part.query, span) }
}

fn Regrouper.regroup(self, query: Query) -> Part {
  claim every span: Span { @finds(result.query, span) == @finds(query, span) }

  match query {
    :operand(operand) => {
      at = input.position_of(operand, @inputs)
      Part { query, max_count: @inputs[at].index.count() }
    }
    :union(_, _) => @any_of(@alternatives(query))

    // `a except b except c` is `a except (b or c)`, so a chain becomes a list.
    :filter(_, condition, _) if condition == exclusion => {
      (Part { query: subjects, max_count }, excluded) = @chain(query)
      Part { query: :filter(subjects, exclusion, @any_of(excluded).query), max_count }
    }
    :filter(left, condition, right) => {
      Part { query: subjects, max_count } = @regroup(left)
      Part { query: :filter(subjects, condition, @regroup(right).query), max_count }
    }
  }
}

// Returns the operands of a list of ors, however they're grouped.
fn Regrouper.alternatives(self, query: Query) -> List<Part> {
  claim every span: Span { @any_finds(result, span) == @finds(query, span) }

  :union(left, right) = query else return [@regroup(query)]
  @alternatives(left) + @alternatives(right)
}

// Returns what a chain of excepts begins with, and all that it leaves out.
fn Regrouper.chain(self, query: Query) -> (Part, List<Part>) {
  claim every span: Span {
    @finds(query, span) == (@finds(result.0.query, span) and not @any_finds(result.1, span))
  }

  if query is not :filter(left, condition, right) or condition != exclusion {
    return (@regroup(query), [])
  }

  (subjects, excluded) = @chain(left)
  (subjects, excluded + @alternatives(right))
}

fn Regrouper.any_of(self, parts: [Part]) -> Part {
  claim every span: Span { @finds(result.query, span) == @any_finds(parts, span) }

  max_count = parts.sum(part => part.max_count)
  Part { query: @join(parts, least_weight: max_count / parts.size + 1), max_count }
}

// Joins the parts in halves of about equal weight, so that those with many spans are near the top.
// A count is only a bound, so each part also has a `least_weight`, which keeps it from sinking far.
fn Regrouper.join(self, parts: [Part], least_weight: Int) -> Query {
  claim every span: Span { @finds(result, span) == @any_finds(parts, span) }

  if parts is [only] { return only.query }

  at = middle(parts.map(part => least_weight + part.max_count))
  :union(@join(parts[..at], least_weight), @join(parts[at..], least_weight))
}

// Returns the cut that divides the weights most evenly. Of two such cuts, it's the later.
fn middle(weights: [Int]) -> Size {
  require weights.size >= 2

  total = weights.sum()
  var at = 1, before = weights[0]
  while at < weights.size - 1 and 2 * before + weights[at] <= total {
    before += weights[at]
    at += 1
  }

  at
}
