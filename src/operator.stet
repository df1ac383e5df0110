// The tree of operators that runs a query. Each operator answers searches, in any order and in
// either direction, by making searches of its operands.
import ./filter { Filter }
import ./index { Index }
import ./query { LayerName, Query }
import ./search { Answer, Search }
import ./span { Span, text_order }
import ./tuning { Tuning }
import ./window { everywhere }

pub type Operator {
  kind: Kind,
  pub readonly is_flat: Bool,  // This is true only if its spans can't nest.
  pub readonly max_count: Int,
  pub readonly seeks: Int = 0,

  // The latest answer in each order. A parent often asks again before it has got as far as that.
  answers: List<Answer> = [],

  // An operator that keeps going over the same ground finds all of its spans once, and answers from
  // those. Otherwise the work could multiply with each level of the tree.
  saved: Index? = none,
  spare_seeks: Size,
}

// A layer holds the position of its index, which all of the layer's mentions share.
type Kind = layer(Size) | union(Operator, Operator) | filter(Box<Filter>)

// `indexes` has the index for each of the `names`.
pub fn plan(query: Query, names: [LayerName], indexes: [Index], tuning: Tuning) -> Operator {
  spare_seeks = tuning.spare_seeks
  match query {
    :layer(name) => {
      at = names.find(name) else panic("every layer of the query is open")
      Operator {
        kind: :layer(at),
        is_flat: indexes[at].is_flat(),
        max_count: indexes[at].count(),
        spare_seeks,
      }
    }

    // Spans from two flat layers may well nest with each other.
    :union(left_query, right_query) => {
      left = plan(left_query, names, indexes, tuning)
      right = plan(right_query, names, indexes, tuning)
      max_count = left.max_count + right.max_count
      Operator { kind: :union(left, right), is_flat: false, max_count, spare_seeks }
    }

    // A filter returns some of its left operand's spans, so it's flat if they are.
    :filter(left_query, condition, right_query) => {
      left = plan(left_query, names, indexes, tuning)
      right = plan(right_query, names, indexes, tuning)
      (is_flat, max_count) = (left.is_flat, left.max_count)
      filter = Filter.new(left, condition, right, tuning)
      Operator { kind: :filter(Box.of(filter)), is_flat, max_count, spare_seeks }
    }
  }
}

pub fn Operator.seek(edit self, search: Search, edit indexes: [Index]) -> Span? {
  slot = @answers.find_where(answer => answer.search.order == search.order)
  if slot is some(at) and @answers[at].settles(search) { return @answers[at].found }

  found = @work_out(search, edit indexes)
  answer = Answer { search, found }
  if slot is some(at) { @answers[at] = answer } else { @answers.push(answer) }
  found
}

fn Operator.work_out(edit self, search: Search, edit indexes: [Index]) -> Span? {
  @seeks += 1
  if @saved is none and @is_repeating_work() { @saved = Index.in_memory(@all_spans(edit indexes)) }
  if edit @saved is some(index) { return index.seek(search) }

  @ask_operands(search, edit indexes)
}

// A single scan seeks the left operand at most twice for each of its spans.
fn Operator.is_repeating_work(self) -> Bool {
  left_seeks = match @kind {
    :layer(_) => return false
    :union(left, _) => left.seeks
    :filter(filter) => filter.subjects.seeks
  }

  left_seeks > 2 * @max_count + @spare_seeks
}

fn Operator.all_spans(edit self, edit indexes: [Index]) -> List<Span> {
  var spans = List<Span>(), rest: Search? = Search { window: everywhere, order: text_order }
  while rest is some(search) and @ask_operands(search, edit indexes) is some(found) {
    spans.push(found)
    rest = search.after(found, @is_flat)
  }

  spans
}

fn Operator.ask_operands(edit self, search: Search, edit indexes: [Index]) -> Span? {
  match edit @kind {
    :layer(at) => indexes[at].seek(search)
    :filter(filter) => filter.seek(search, edit indexes)
    :union(left, right) => {
      from_left = left.seek(search, edit indexes)
      from_right = right.seek(search, edit indexes) else return from_left
      if from_left is some(span) and not search.order.precedes(from_right, span) {
        span
      } else {
        from_right
      }
    }
  }
}

// Returns the seeks that this operator and all of those below it have had to work out.
pub fn Operator.total_seeks(self) -> Int {
  @seeks + match @kind {
    :layer(_) => 0
    :union(left, right) => left.total_seeks() + right.total_seeks()
    :filter(filter) => filter.subjects.total_seeks() + filter.partners.total_seeks()
  }
}
