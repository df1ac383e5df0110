// How much work a query takes, counted in seeks and in pages.
import random
import ./execution { scan, start }
import ./index { Index }
import ./margin { Margin }
import ./model { Layers }
import ./operator { Operator }
import ./query { Query }
import ./samples { spans }
import ./span { Direction, Span }
import ./tuning { Tuning }

pub fn tiles(size: Size, from: Size = 0, to: Size = 100_000) -> List<Span> {
  List.filled_by((to - from) / size, at => samples.span(from + at * size, from + (at + 1) * size))
}

// Words fill the text, and so do phrases, which nest. The divisions are the whole saga and its
// chapters. The other layers are rare or bunched up.
pub fn long_saga() -> Layers {
  Map.of_pairs([
    ("word", tiles(10)),
    ("phrase", tiles(10) + tiles(50)),
    ("division", tiles(100_000) + tiles(12_500)),
    ("wide", tiles(10) + tiles(100_000)),
    ("name", spans([(20_003, 20_008), (50_000, 50_010), (80_005, 80_025)])),
    ("speech", spans([(30_005, 30_105), (30_020, 30_045), (70_000, 70_100), (70_033, 70_066)])),
    ("hand", spans([(0, 50_050), (50_100, 100_000)])),
    ("quire", spans([(30, 50_050), (50_100, 99_970)])),
    ("gloss", tiles(1, from: 40_000, to: 40_020) + tiles(1, from: 100_000, to: 130_000)),
  ])
}

// Returns how many seeks it takes to find all of a query's spans.
fn cost(text: Str, layers: Layers, direction: Direction) -> Int {
  var execution = start(query.parse(text), layers)
  _ = scan(edit execution, direction)
  execution.root.total_seeks()
}

test "a rare operand skips over 10,000 spans, whichever side it's on and whichever layer nests" {
  layers = long_saga()
  dense = each("word", "phrase")
  rare = each("name", "speech")
  relation = each("within", "containing", "overlapping", "crossing", "before/5", "after/5", "and")
  direction = each(Direction.all)
  expect cost("{dense} {relation} {rare}", layers, direction) < 300
  expect cost("{rare} {relation} {dense}", layers, direction) < 50
}

test "a span over the whole text doesn't stop a rare operand from skipping" {
  set_time_limit(120s)
  layers = long_saga()
  dense = each("wide", "(word or division)")
  relation = each("within", "containing", "overlapping", "crossing", "before/5", "after/5", "and")
  for direction in Direction.all {
    expect cost("{dense} {relation} name", layers, direction) < 1000
    expect cost("name {relation} {dense}", layers, direction) < 100
  }
}

test "a span over the whole text doesn't stop a negated filter from skipping" {
  dense = each("wide", "(word or division)")
  relation = each("within", "overlapping")
  expect cost("{dense} not {relation} quire", long_saga(), each(Direction.all)) < 300
}

test "a span over the whole text doesn't stop an operator that's searched by end from skipping" {
  layers = long_saga()
  relation = each("containing", "overlapping", "crossing", "after")
  expect cost("speech {relation} (wide overlapping name)", layers, each(Direction.all)) < 1000
}

test "a scan skips over the spans of a deep nest that have no partner" {
  dolls = List.filled_by(10_000, at => samples.span(at, 30_000 - at))
  layers: Layers = Map.of_pairs([("doll", dolls), ("name", spans([(25_000, 25_010)]))])
  relation = each("before/5", "after/5", "within")
  expect cost("doll {relation} name", layers, each(Direction.all)) < 200
}

test "a larger right operand takes over when the left one keeps missing" {
  expect cost("word containing gloss", long_saga(), each(Direction.all)) < 50
}

test "a negated filter skips all the subjects that one partner rules out" {
  dense = each("word", "phrase")
  relation = each("within", "overlapping")
  expect cost("{dense} not {relation} hand", long_saga(), each(Direction.all)) < 50
}

test "a union doesn't repeat one operand's long search for each span of the other" {
  layers: Layers = Map.of_pairs([("word", tiles(10, to: 10_000)), ("line", tiles(10, to: 10_000))])
  expect cost("(word except line) or word", layers, each(Direction.all)) < 5000
}

test "an operator that's asked about the same ground again and again saves its spans" {
  // Each word's search for an earlier mismatch goes all the way back to the start of the text.
  layers: Layers = Map.of_pairs([("word", tiles(10, to: 10_000)), ("line", tiles(10, to: 10_000))])
  var execution = start(query.parse("word not after (word except line)"), layers)
  expect scan(edit execution, :forward) == tiles(10, to: 10_000)
  expect execution.root.total_seeks() < 20_000  // It would otherwise take a million.
}

test "the work doesn't double with each crossing in a chain of ever smaller layers" {
  var layers: Layers = Map.of_pairs([("l1", tiles(10, to: 10))]), text = "l1"
  for count in 2..=18 {
    layers["l{count}"] = tiles(10, to: 10 * count)
    text = "l{count} crossing ({text})"
  }

  expect cost(text, layers, each(Direction.all)) < 10_000
}

data Sizes { own: Int, total: Int }

// `own` is the most spans that a query could have, and `total` adds that up over all of its parts.
fn size_of_operands(query: Query, layers: Layers) -> Sizes {
  match query {
    :operand(operand) => {
      own = (layers.get(operand.layer) else panic("the test defines each layer")).size + 1
      Sizes { own, total: own }
    }
    :union(left, right) | :filter(left, _, right) => {
      (a, b) = (size_of_operands(left, layers), size_of_operands(right, layers))
      own = if query is :union(_, _) { a.own + b.own } else { a.own }
      Sizes { own, total: own + a.total + b.total }
    }
  }
}

test "no query takes more than a few scans of each operator's operands" (seed: u32) {
  var rng = random.new(seed)
  query = model.random_query(edit rng, depth: 7)
  layers = model.random_layers(edit rng)

  var execution = start(query, layers, Tuning { spare_seeks: 0 })
  expect scan(edit execution, :forward) == model.answer(query, layers)
  expect execution.root.total_seeks() <= 20 * size_of_operands(query, layers).total
}

type Growth = rising | level | falling

// Work that multiplies at each level only shows in a deep query. How the layers' sizes change along
// the chain decides which operand drives.
test "a long chain of conditions takes a few scans of each operand, whichever way it leans" (
  seed: u32,
) {
  set_time_limit(120s)
  links = 20
  var rng = random.new(seed), layers = Layers()
  growth = each(Growth.all)
  size = 1 + rng.below(6)
  for at in 0..=links {
    count = match growth {
      :rising => 1 + at
      :level => 3
      :falling => 1 + links - at
    }

    var starts = List.filled_by(model.text_size - size, it => it)
    rng.shuffle(edit starts)
    layers["l{at}"] = starts[..count].map(it => samples.span(it, it + size))
  }

  conditions = model.conditions(distance: rng.below(8))
  leans_left = each(false, true)
  for first in conditions {
    second = if rng.below(2) == 0 { first } else { conditions[rng.below(conditions.size)] }
    var query = model.layer("l0")
    for at in 1..=links {
      (layer, condition) = (model.layer("l{at}"), if at % 2 == 0 { first } else { second })
      query = if leans_left {
        :filter(query, condition, layer)
      } else {
        :filter(layer, condition, query)
      }
    }

    expected = model.answer(query, layers)
    for direction in Direction.all {
      var execution = start(query, layers, Tuning { spare_seeks: 0 })
      expect scan(edit execution, direction)
        == if direction is :forward { expected } else { expected.reversed() }
      expect execution.root.total_seeks() <= 20 * size_of_operands(query, layers).total
    }
  }
}

// Adds up a measure of the indexes that this operator, and those below it, have saved.
pub fn sum_saved(operator: Operator, measure: fn(Index) -> Int) -> Int {
  own = if operator.saved is some(index) { measure(index) } else { 0 }
  own + match operator.kind {
    :operand(_) => 0
    :union(left, right) => sum_saved(left, measure) + sum_saved(right, measure)
    :filter(filter) => sum_saved(filter.subjects, measure) + sum_saved(filter.partners, measure)
  }
}

// Returns how many pages a query visits for each span of its operands.
fn visits_per_span(query: Query, layers: Layers, direction: Direction) -> Int {
  var execution = start(query, layers)
  _ = scan(edit execution, direction)
  visits = execution.inputs.sum(it => it.index.pages_visited)
    + sum_saved(execution.root, it => it.pages_visited)
  visits / size_of_operands(query, layers).total
}

// Returns spans of one size, of which one starts at every `step`th character.
fn sliding(size: Size, step: Size, to: Size) -> List<Span> {
  List.filled_by((to - size) / step, at => samples.span(at * step, at * step + size))
}

// The first two layers have words and very long spans all through each other, and nothing of the
// sizes that the other two have. So each of their pages may seem to hold what a search wants.
fn uneven_saga(size: Size) -> Layers {
  words = tiles(6, to: size)
  heads = List.filled_by(size / 12, at => samples.span(0, at * 12 + 7))
  tails = List.filled_by(size / 12, at => samples.span(at * 12 + 1, size))
  Map.of_pairs([
    ("mixed", words + sliding(size / 2, step: 6, to: size)),
    ("ends", words + heads + tails),
    ("third", sliding(size / 3, step: 6, to: size)),
    ("tenth", sliding(size / 10, step: 50, to: size)),
  ])
}

test "a search for a size of span that a layer lacks isn't made over and over" {
  text = each(
    "third containing (mixed containing tenth)",      // by the leaps of one search
    "third not containing (mixed containing tenth)",  // by one search for each subject
  )

  expect visits_per_span(query.parse(text), uneven_saga(60_000), :forward) < 15
}

test "no two conditions visit more than a few pages for each span of uneven layers" {
  set_time_limit(120s)
  layers = uneven_saga(18_000)
  conditions = model.conditions(distance: 3)
  inner = Query.filter(model.layer(each("mixed", "ends")), each(conditions), model.layer("tenth"))
  for outer in conditions {
    for direction in Direction.all {
      expect visits_per_span(:filter(inner, outer, model.layer("third")), layers, direction) < 40
      expect visits_per_span(:filter(model.layer("third"), outer, inner), layers, direction) < 40
    }
  }
}

test "a few widened passages take a few seeks, wherever they are and whether or not spans nest" {
  layers = long_saga()
  text = each("word", "phrase", "wide", "word or division", "wide within hand")
  var execution = start(query.parse(text), layers)
  margin = Margin { width: 40, text_size: 130_000 }
  for (direction, position) in [
    (Direction.forward, 0),
    (:forward, 70_000),
    (:backward, 1),
    (:backward, 70_000),
    (:backward, 130_000),
  ] {
    before = execution.root.total_seeks()
    execution.seek(direction, position, margin)
    for _ in 0..3 { expect execution.next() is not none }
    expect execution.root.total_seeks() - before < 40
  }
}

test "putting the first passages in order doesn't wait for a later one that's slow to find" {
  words = tiles(10, to: 10_000)
  layers: Layers = Map.of_pairs([("word", words + [samples.span(0, 15)]), ("line", words[1..])])
  var execution = start(query.parse("word except line"), layers)
  execution.seek(:forward, none, Margin { width: 40, text_size: 10_000 })
  expect execution.next() == samples.span(0, 50) and execution.next() == samples.span(0, 55)
  expect execution.root.total_seeks() < 40
}
