// The direct check of every span. It works on sets of characters, and calls nothing of the
// engine's.
import random
import ./query { Condition, LayerName, Operand, Query }
import ./relation { Relation }
import ./span { Span }

pub type Layers = Map<Text, List<Span>>

pub fn layer(name: LayerName) -> Query { :operand(Operand { layer: name }) }

// Returns the query's spans in text order.
pub fn answer(query: Query, layers: Layers) -> List<Span> {
  spans = match query {
    :operand(operand) => layers.get(operand.layer) else panic("the test defines each layer")
    :union(left, right) => answer(left, layers) + answer(right, layers)
    :filter(left, condition, right) => {
      partners = answer(right, layers)
      answer(left, layers).filter(
        subject => partners.any(it => is_related(subject, condition.relation, it))
          != condition.is_negated
      )
    }
  }

  Set.of(spans).keys().sorted_by(it => (it.start, it.end))
}

// Grows each span a character at a time. Returns the different passages, in text order.
pub fn widened(spans: [Span], width: Size, size: Size = text_size) -> List<Span> {
  var passages = Set<Span>()
  for span in spans {
    var start = span.start, end = span.end
    for _ in 0..width {
      if start > 0 { start -= 1 }
      if end < size { end += 1 }
    }

    passages.add(Span { start, end })
  }

  passages.keys().sorted_by(it => (it.start, it.end))
}

// A set of characters is a mask, so the text can have up to 62 of them.
fn characters(span: Span) -> Int { (1 << span.end) - (1 << span.start) }

fn is_related(subject: Span, relation: Relation, partner: Span) -> Bool {
  (a, b) = (characters(subject), characters(partner))
  shared = a & b
  match relation {
    :within => shared == a
    :containing => shared == b
    :overlapping => shared != 0
    :crossing => shared != 0 and shared != a
    :before(limit) => shared == 0 and a < b and partner.start - subject.end <= (limit else 99)
    :after(limit) => shared == 0 and a > b and subject.start - partner.end <= (limit else 99)
    :equal => a == b
  }
}

// A layer with labels, as each span and the labels that it has.
pub type Labelled = Map<Span, Set<Text>>

// Returns the spans that have this label, or that have none if it's empty, in text order.
pub fn spans_with(label: Str, layer: Labelled) -> List<Span> {
  in_text_order(layer.filter((_, labels) => if label == "" {
    labels.is_empty()
  } else {
    labels.has(label)
  }))
}

pub fn labels_of(span: Span, layer: Labelled) -> List<Text> {
  labels = layer.get(span) else return []
  labels.keys().sorted_by(label => label.char_list().map(c => Int(c)))
}

fn citation(passage: Span, layer: Labelled) -> Text {
  var cited = List<Text>()
  for span in in_text_order(layer).filter(it => is_related(it, :overlapping, passage)) {
    for label in labels_of(span, layer) { cited.push_unique(label) }
  }

  cited.join("; ")
}

// Returns what a query prints for these passages of the text, with a column for each cited layer.
pub fn lines(passages: [Span], text: Str, cited: [Labelled] = []) -> Text {
  letters = text.char_list().map(c => "{c}")
  passages
    .map(it => {
      citations = cited.map(layer => "\t{citation(it, layer)}").join("")
      "{it.start}\t{it.end}{citations}\t{letters[it.start..it.end].join("")}\n"
    })
    .join("")
}

pub fn summary(layer: Labelled) -> Text {
  nests = layer.any((a, _) => layer.any((b, _) => a != b and is_related(a, :within, b)))
  labels = Set.of(layer.values().flat_map(it => it.keys())).size
  "{layer.size.with_noun("span", "spans")}, {if nests { "nested" } else { "flat" }}"
    + if labels == 0 { "" } else { ", {labels.with_noun("label", "labels")}" }
}

fn in_text_order(layer: Labelled) -> List<Span> { layer.keys().sorted_by(it => (it.start, it.end)) }

pub const text_size = 60
const names: List<LayerName> = ["a", "b", "c", "d"]

// Each layer is a partition like pages, flat with overlaps, or free to nest.
pub fn random_layers(edit rng: random.Rng) -> Layers {
  var layers = Layers()
  for name in names {
    longest = 1 + rng.below(1 + rng.below(30))
    shape = rng.below(3)
    var spans = List<Span>(), start = rng.below(20)
    for _ in 0..rng.below(25) {
      size = if shape == 1 { longest } else { 1 + rng.below(longest) }
      if shape != 0 { start = rng.below(text_size) }
      if start + size <= text_size { spans.push(Span { start, end: start + size }) }
      start += size
    }

    layers[name] = spans
  }

  layers
}

pub fn random_query(edit rng: random.Rng, depth: Int) -> Query {
  if depth == 0 or rng.below(8) == 0 { return layer(names[rng.below(names.size)]) }

  left = random_query(edit rng, depth - 1)
  right = random_query(edit rng, depth - 1)
  if rng.below(5) == 0 { return :union(left, right) }

  distance = rng.below(8)
  :filter(left, random_condition(edit rng, distance), right)
}

pub fn random_condition(edit rng: random.Rng, distance: Size) -> Condition {
  all = conditions(distance)
  all[rng.below(all.size)]
}

pub fn conditions(distance: Size) -> List<Condition> {
  relations: List<Relation> = [
    :within,
    :containing,
    :overlapping,
    :crossing,
    :equal,
    :before(none),
    :after(none),
    :before(distance),
    :after(distance),
  ]

  relations.flat_map(relation => [
    Condition { relation, is_negated: false },
    Condition { relation, is_negated: true },
  ])
}
