// The tree of operators that runs a query. Each operator answers searches, in any order and in
// either direction, by making searches of its operands.
import ./filter { Filter }
import ./index { Index }
import ./query { LayerName, Query }
import ./search { Search }
import ./span { Span }

pub type Operator {
  kind: Kind,
  pub readonly is_flat: Bool,  // This is true only if its spans can't nest.
}

// A layer holds the position of its index, which all of the layer's mentions share.
type Kind = layer(Size) | union(Operator, Operator) | filter(Box<Filter>)

// `indexes` has the index for each of the `names`.
pub fn plan(query: Query, names: [LayerName], indexes: [Index]) -> Operator {
  match query {
    :layer(name) => {
      at = names.find(name) else panic("every layer of the query is open")
      Operator { kind: :layer(at), is_flat: indexes[at].is_flat() }
    }

    // Spans from two flat layers may well nest with each other.
    :union(left, right) => Operator {
      kind: :union(plan(left, names, indexes), plan(right, names, indexes)),
      is_flat: false,
    }

    // A filter returns some of its left operand's spans, so it's flat if they are.
    :filter(left, condition, right) => {
      subjects = plan(left, names, indexes)
      is_flat = subjects.is_flat
      Operator {
        kind: :filter(Box.of(Filter.new(subjects, condition, plan(right, names, indexes)))),
        is_flat,
      }
    }
  }
}

pub fn Operator.seek(edit self, search: Search, edit indexes: [Index]) -> Span? {
  match edit @kind {
    :layer(at) => indexes[at].seek(search)
    :filter(filter) => filter.seek(search, edit indexes)
    :union(left, right) => {
      from_left = left.seek(search, edit indexes)
      from_right = right.seek(search, edit indexes) else return from_left
      if from_left is some(span) and not search.order.precedes(from_right, span) {
        span
      } else {
        from_right
      }
    }
  }
}

// Returns the next span of a scan, and moves `rest` past it.
pub fn Operator.next(edit self, edit rest: Search?, edit indexes: [Index]) -> Span? {
  search = try rest.take()
  found = try @seek(search, edit indexes)
  rest = search.after(found, @is_flat)
  found
}
