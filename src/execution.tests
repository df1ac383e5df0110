// What a query finds, compared with the model. What that takes is in costs.tests.
import random
import ./model { Layers }
import ./samples { all_spans, first_by_hand, span, spans }
import ./tuning { Side }
import ./window { exactly }

pub fn start(query: Query, layers: Layers, tuning: Tuning = Tuning {}) -> Execution {
  Execution.new(query, tuning, operand => {
    Index.in_memory(
      layers.get(operand.layer) else panic("the test defines each layer"),
      page_size: 3,
    )
  })
}

// The same, but without regrouping the query's lists.
pub fn start_as_written(query: Query, layers: Layers, tuning: Tuning) -> Execution {
  Execution { inputs, .. } = take start(query, layers)
  Execution { root: plan_as_written(query, inputs, tuning), inputs }
}

fn plan_as_written(query: Query, inputs: [Input], tuning: Tuning) -> Operator {
  match query {
    :operand(operand) => Operator.operand(operand, inputs, tuning)
    :union(left, right) => Operator.union(
      plan_as_written(left, inputs, tuning),
      plan_as_written(right, inputs, tuning),
      tuning,
    )
    :filter(left, condition, right) => Operator.filter(
      plan_as_written(left, inputs, tuning),
      condition,
      plan_as_written(right, inputs, tuning),
      tuning,
    )
  }
}

pub fn scan(
  edit execution: Execution,
  direction: Direction,
  position: Size? = none,
  margin: Margin = no_margin,
) -> List<Span> {
  execution.seek(direction, position, margin)
  var found = List<Span>()
  while execution.next() is some(next) { found.push(next) }
  found
}

// Scans each way from the position, or with none, from each end. `expected` is the whole answer.
pub fn expect_scans(
  edit execution: Execution,
  expected: [Span],
  position: Size? = none,
  margin: Margin = no_margin,
) {
  onward = expected.filter(it => position is not some(at) or it.start >= at)
  earlier = expected.filter(it => position is not some(at) or it.start < at)
  expect scan(edit execution, :forward, position, margin) == onward
  expect scan(edit execution, :backward, position, margin) == earlier.reversed()
}

fn answer(text: Str, layers: [(Text, List<Span>)]) -> List<Span> {
  var execution = start(query.parse(text), Map.of_pairs(layers))
  scan(edit execution, :forward)
}

test "verses inside a speech that continues across a page break" {
  layers: List<(Text, List<Span>)> = [
    ("page", spans([(0, 20), (20, 40), (40, 60)])),
    ("speech", spans([(5, 20), (30, 50), (50, 60)])),
    ("verse", spans([(8, 12), (28, 33), (33, 38), (45, 50), (52, 58)])),
  ]

  expect answer("verse within (speech crossing page)", layers) == spans([(33, 38), (45, 50)])
}

test "two flat layers can nest with each other" {
  layers: List<(Text, List<Span>)> = [
    ("speech", spans([(0, 20)])),
    ("verse", spans([(2, 5), (8, 12)])),
    ("hand", spans([(1, 15)])),
  ]

  expect answer("speech or verse", layers) == spans([(0, 20), (2, 5), (8, 12)])
  expect answer("(speech or verse) within hand", layers) == spans([(2, 5), (8, 12)])
}

// Returns every layer of up to `most` spans.
fn small_layers(text_size: Size, most: Int) -> List<List<Span>> {
  var layers: List<List<Span>> = [[]]
  for next in all_spans(text_size) {
    layers += layers.filter(layer => layer.size < most).map(layer => layer + [next])
  }

  layers
}

test "every condition matches the direct check on every pair of small layers" {
  set_time_limit(120s)
  query = Query.filter(model.layer("a"), each(model.conditions(distance: 1)), model.layer("b"))
  tuning = each(
    Tuning { driver: :left },
    Tuning { driver: :right },
    Tuning { driver: :right, misses_per_leap: 1 },
  )
  for subjects in small_layers(4, most: 3) {
    for partners in small_layers(4, most: 2) {
      layers: Layers = Map.of_pairs([("a", subjects), ("b", partners)])
      expected = model.answer(query, layers)
      var execution = start(query, layers, tuning)
      expect_scans(edit execution, expected)
    }
  }
}

pub fn random_tuning(edit rng: random.Rng) -> Tuning {
  Tuning {
    driver: Side.all.get(rng.below(3)),
    patience: rng.below(5),
    misses_per_leap: 1 + rng.below(4),
    spare_seeks: if rng.below(2) == 0 { 0 } else { 1 << 40 },
  }
}

test "a scan from any position matches the direct check" (seed: u32) {
  var rng = random.new(seed)
  layers = model.random_layers(edit rng)
  for _ in 0..10 {
    query = model.random_query(edit rng, depth: 3)
    expected = model.answer(query, layers)
    position = rng.below(model.text_size + 2)

    var execution = start(query, layers, random_tuning(edit rng))
    expect_scans(edit execution, expected, position)
    expect_scans(edit execution, expected)
  }
}

fn random_span(edit rng: random.Rng) -> Span {
  start = rng.below(model.text_size)
  span(start, start + 1 + rng.below(model.text_size - start))
}

test "an operator answers unrelated searches, one after another" (seed: u32) {
  var rng = random.new(seed)
  layers = model.random_layers(edit rng)
  query = model.random_query(edit rng, depth: 3)
  expected = model.answer(query, layers)

  var execution = start(query, layers, random_tuning(edit rng))
  for _ in 0..50 {
    var places = exactly(random_span(edit rng))
    for _ in 0..rng.below(8) { places = places.hull(exactly(random_span(edit rng))) }

    search = Search {
      window: places,
      order: Order { edge: Edge.all[rng.below(2)], direction: Direction.all[rng.below(2)] },
      past: if rng.below(2) == 0 { random_span(edit rng) } else { none },
    }

    expect execution.root.seek(search, edit execution.inputs) == first_by_hand(expected, search)
  }
}

test "widened passages are in their own order, and none comes twice" {
  layers: Layers = Map.of_pairs([("a", spans([(0, 9), (1, 3), (2, 3), (5, 8), (5, 10), (6, 7)]))])
  expected = spans([(0, 5), (0, 10), (3, 10), (4, 9)])
  margin = Margin { width: 2, text_size: 10 }
  var execution = start(model.layer("a"), layers)
  expect_scans(edit execution, expected, none, margin)
}

test "every small layer is widened as the model says, by every width and from every position" {
  width = each(0..=6)
  margin = Margin { width, text_size: 5 }
  for layer in small_layers(5, most: 3) {
    expected = model.widened(layer, width, size: 5)
    var execution = start(model.layer("a"), Map.of_pairs([("a", layer)]))
    for position in 0..=6 { expect_scans(edit execution, expected, position, margin) }
  }
}

test "any query's answer is widened as the model says" (seed: u32) {
  var rng = random.new(seed)
  layers = model.random_layers(edit rng)
  for _ in 0..10 {
    query = model.random_query(edit rng, depth: 3)
    margin = Margin { width: rng.below(1 + rng.below(70)), text_size: model.text_size }
    expected = model.widened(model.answer(query, layers), margin.width)
    position = rng.below(model.text_size + 2)

    var execution = start(query, layers, random_tuning(edit rng))
    expect_scans(edit execution, expected, position, margin)
    expect_scans(edit execution, expected, none, margin)
  }
}
