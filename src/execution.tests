import random
import ./costs { sum_saved, tiles }
import ./model { Layers }
import ./samples { all_spans, first_by_hand, span, spans }
import ./tuning { Side }
import ./window { exactly }

pub fn start(query: Query, layers: Layers, tuning: Tuning = Tuning {}) -> Execution {
  Execution.new(query, tuning, name => {
    Index.in_memory(layers.get(name.layer) else panic("the test defines each layer"), page_size: 3)
  })
}

pub fn scan(
  edit execution: Execution,
  direction: Direction,
  position: Size? = none,
  margin: Margin = no_margin,
) -> List<Span> {
  execution.seek(direction, position, margin)
  var found = List<Span>()
  while execution.next() is some(next) { found.push(next) }
  found
}

// Scans each way from the position, or with none, from each end. `expected` is the whole answer.
fn expect_scans(
  edit execution: Execution,
  expected: [Span],
  position: Size? = none,
  margin: Margin = no_margin,
) {
  onward = expected.filter(it => position is not some(at) or it.start >= at)
  earlier = expected.filter(it => position is not some(at) or it.start < at)
  expect scan(edit execution, :forward, position, margin) == onward
  expect scan(edit execution, :backward, position, margin) == earlier.reversed()
}

fn answer(text: Str, layers: [(Text, List<Span>)]) -> List<Span> {
  var execution = start(query.parse(text), Map.of_pairs(layers))
  scan(edit execution, :forward)
}

test "verses inside a speech that continues across a page break" {
  layers: List<(Text, List<Span>)> = [
    ("page", spans([(0, 20), (20, 40), (40, 60)])),
    ("speech", spans([(5, 20), (30, 50), (50, 60)])),
    ("verse", spans([(8, 12), (28, 33), (33, 38), (45, 50), (52, 58)])),
  ]

  expect answer("verse within (speech crossing page)", layers) == spans([(33, 38), (45, 50)])
}

test "two flat layers can nest with each other" {
  layers: List<(Text, List<Span>)> = [
    ("speech", spans([(0, 20)])),
    ("verse", spans([(2, 5), (8, 12)])),
    ("hand", spans([(1, 15)])),
  ]

  expect answer("speech or verse", layers) == spans([(0, 20), (2, 5), (8, 12)])
  expect answer("(speech or verse) within hand", layers) == spans([(2, 5), (8, 12)])
}

// Returns every layer of up to `most` spans.
fn small_layers(text_size: Size, most: Int) -> List<List<Span>> {
  var layers: List<List<Span>> = [[]]
  for next in all_spans(text_size) {
    layers += layers.filter(layer => layer.size < most).map(layer => layer + [next])
  }

  layers
}

test "every condition matches the direct check on every pair of small layers" {
  set_time_limit(120s)
  query = Query.filter(model.layer("a"), each(model.conditions(distance: 1)), model.layer("b"))
  tuning = each(
    Tuning { driver: :left },
    Tuning { driver: :right },
    Tuning { driver: :right, misses_per_leap: 1 },
  )
  for subjects in small_layers(4, most: 3) {
    for partners in small_layers(4, most: 2) {
      layers: Layers = Map.of_pairs([("a", subjects), ("b", partners)])
      expected = model.answer(query, layers)
      var execution = start(query, layers, tuning)
      expect_scans(edit execution, expected)
    }
  }
}

fn random_tuning(edit rng: random.Rng) -> Tuning {
  Tuning {
    driver: Side.all.get(rng.below(3)),
    patience: rng.below(5),
    misses_per_leap: 1 + rng.below(4),
    spare_seeks: if rng.below(2) == 0 { 0 } else { 1 << 40 },
  }
}

test "a scan from any position matches the direct check" (seed: u32) {
  var rng = random.new(seed)
  layers = model.random_layers(edit rng)
  for _ in 0..10 {
    query = model.random_query(edit rng, depth: 3)
    expected = model.answer(query, layers)
    position = rng.below(model.text_size + 2)

    var execution = start(query, layers, random_tuning(edit rng))
    expect_scans(edit execution, expected, position)
    expect_scans(edit execution, expected)
  }
}

fn random_span(edit rng: random.Rng) -> Span {
  start = rng.below(model.text_size)
  span(start, start + 1 + rng.below(model.text_size - start))
}

test "an operator answers unrelated searches, one after another" (seed: u32) {
  var rng = random.new(seed)
  layers = model.random_layers(edit rng)
  query = model.random_query(edit rng, depth: 3)
  expected = model.answer(query, layers)

  var execution = start(query, layers, random_tuning(edit rng))
  for _ in 0..50 {
    var places = exactly(random_span(edit rng))
    for _ in 0..rng.below(8) { places = places.hull(exactly(random_span(edit rng))) }

    search = Search {
      window: places,
      order: Order { edge: Edge.all[rng.below(2)], direction: Direction.all[rng.below(2)] },
      past: if rng.below(2) == 0 { random_span(edit rng) } else { none },
    }

    expect execution.root.seek(search, edit execution.indexes) == first_by_hand(expected, search)
  }
}

test "widened passages are in their own order, and none comes twice" {
  layers: Layers = Map.of_pairs([("a", spans([(0, 9), (1, 3), (2, 3), (5, 8), (5, 10), (6, 7)]))])
  expected = spans([(0, 5), (0, 10), (3, 10), (4, 9)])
  margin = Margin { width: 2, text_size: 10 }
  var execution = start(model.layer("a"), layers)
  expect_scans(edit execution, expected, none, margin)
}

test "every small layer is widened as the model says, by every width and from every position" {
  width = each(0..=6)
  margin = Margin { width, text_size: 5 }
  for layer in small_layers(5, most: 3) {
    expected = model.widened(layer, width, size: 5)
    var execution = start(model.layer("a"), Map.of_pairs([("a", layer)]))
    for position in 0..=6 { expect_scans(edit execution, expected, position, margin) }
  }
}

test "any query's answer is widened as the model says" (seed: u32) {
  var rng = random.new(seed)
  layers = model.random_layers(edit rng)
  for _ in 0..10 {
    query = model.random_query(edit rng, depth: 3)
    margin = Margin { width: rng.below(1 + rng.below(70)), text_size: model.text_size }
    expected = model.widened(model.answer(query, layers), margin.width)
    position = rng.below(model.text_size + 2)

    var execution = start(query, layers, random_tuning(edit rng))
    expect_scans(edit execution, expected, position, margin)
    expect_scans(edit execution, expected, none, margin)
  }
}

// Each word has one of the forms w1 to w300, which are as uneven as a language's.
fn worded_saga() -> Layers {
  var rng = random.new(1), layers: Layers = Map.of_pairs([("word", tiles(10, to: 30_000))])
  for form in 1..=300 { layers["w{form}"] = [] }
  for word in tiles(10, to: 30_000) {
    layers.get_or_insert("w{F64(300).pow(rng.float()).to_int_clamped(1, 300)}", []).push(word)
  }

  layers
}

fn forms(count: Size) -> List<Text> { List.filled_by(count, at => "w{at + 1}") }

fn in_halves(operands: [Text]) -> Text {
  if operands is [only] { return only }

  half = operands.size / 2
  "({in_halves(operands[..half])} or {in_halves(operands[half..])})"
}

// The query has to find what `baseline` does, with about as much work as that takes when it's run
// just as it's written, or less.
fn expect_as_quick(text: Str, baseline: Str, layers: Layers, direction: Direction = :forward) {
  tuning = Tuning { spare_seeks: 0 }  // On layers this small, those would be most of the work.
  written = query.parse(baseline)
  Execution { names, indexes, .. } = take start(written, layers)
  var by_hand = Execution { root: operator.plan(written, names, indexes, tuning), names, indexes }

  var execution = start(query.parse(text), layers, tuning)
  expect scan(edit execution, direction) == scan(edit by_hand, direction)

  // Seeks stand for time, and saved spans for memory. An operator saves all of its spans or none,
  // so even where the halves save little, a good tree may save one copy of the layers.
  one_copy = by_hand.indexes.sum(it => it.count())
  expect execution.root.total_seeks() <= by_hand.root.total_seeks() * 3 / 2 + 100
  expect sum_saved(execution.root, it => it.count())
    <= sum_saved(by_hand.root, it => it.count()) * 3 / 2 + one_copy
}

test "a long list of ors is as quick as one that's grouped in halves" {
  (list, halves) = (forms(100).join(" or "), in_halves(forms(100)))
  expect_as_quick(list, halves, worded_saga())
  expect_as_quick("word except ({list})", "word except {halves}", worded_saga())
}

type Grouping = to_the_left | to_the_right | from_both_ends | at_random

fn grouped(operands: [Text], grouping: Grouping, edit rng: random.Rng) -> Text {
  if operands is [only] { return only }

  last = operands.size - 1
  at = match grouping {
    :to_the_left => last
    :to_the_right => 1
    :from_both_ends => if rng.below(2) == 0 { 1 } else { last }
    :at_random => 1 + rng.below(last)
  }

  "({grouped(operands[..at], grouping, edit rng)} or {grouped(operands[at..], grouping, edit rng)})"
}

const odd_operands: List<Text> = ["w1", "(w2 before/30 w3)", "(word except w1)"]

// Returns forms in any order, some of them repeated or filtered.
fn random_operands(edit rng: random.Rng) -> List<Text> {
  var operands = forms(2 + rng.below(150))
  if rng.below(2) == 0 { rng.shuffle(edit operands) }
  for _ in 0..rng.below(4) {
    operands[rng.below(operands.size)] = odd_operands[rng.below(odd_operands.size)]
  }

  operands
}

test "any list of ors is as quick as its halves, however it's grouped and wherever it stands" (
  seed: u32,
) {
  set_time_limit(120s)
  var rng = random.new(seed)
  operands = random_operands(edit rng)
  condition = model.random_condition(edit rng, distance: 20).source()
  place = each("_", "word {condition} _", "_ {condition} w2", "w4 or (_ {condition} word)")
  expect_as_quick(
    place.replace("_", grouped(operands, Grouping.all[rng.below(Grouping.all.size)], edit rng)),
    place.replace("_", in_halves(operands)),
    worded_saga(),
    Direction.all[rng.below(2)],
  )
}

test "a list that's written with its one large operand at the top stays as quick" {
  rare = forms(300)[200..].join(" or ")
  text = each("{rare} or word", "word or ({rare})")
  expect_as_quick(text, text, worded_saga())
}

test "the first few passages of a long list take a few seeks of each operand" {
  list = forms(100).join(" or ")
  text = each(list, "word except ({list})", "word except {list.replace(" or ", " except ")}")
  var execution = start(query.parse(text), worded_saga())
  execution.seek(each(Direction.all))
  for _ in 0..5 { expect execution.next() is not none }
  expect execution.root.total_seeks() < 100 * 100
}

test "a long chain of excepts is as quick as one except of halves" {
  chain = "word except {forms(100).join(" except ")}"
  expect_as_quick(chain, "word except {in_halves(forms(100))}", worded_saga())
}

test "any chain of excepts is as quick as one except of halves, wherever it stands" (seed: u32) {
  set_time_limit(120s)
  var rng = random.new(seed)
  operands = random_operands(edit rng)
  subjects = ["word", "(word or w1)", "(word and word)", "word not after/0 w3"][rng.below(4)]
  links = operands.chunks(1 + rng.below(4)).map(list => grouped(list, :at_random, edit rng))
  condition = model.random_condition(edit rng, distance: 20).source()
  place = each("_", "word {condition} (_)", "(_) {condition} w2", "w4 or _")
  expect_as_quick(
    place.replace("_", "{subjects} except {links.join(" except ")}"),
    place.replace("_", "{subjects} except {in_halves(operands)}"),
    worded_saga(),
    Direction.all[rng.below(2)],
  )
}

test "a span that one except leaves out isn't sought in the rest of the chain" {
  var layers = worded_saga()
  layers["prologue"] = tiles(10, to: 20_000)
  var execution =
    start(query.parse("word except prologue except {forms(100).join(" except ")}"), layers)
  execution.seek(:forward)
  expect execution.next() is not none
  expect execution.root.total_seeks() < 6 * 2000
}

// Returns a query that's nearly all lists and chains, with other conditions among their links.
fn random_lists(edit rng: random.Rng, operands: Int) -> Text {
  if operands == 1 { return ["a", "b", "c", "d"][rng.below(4)] }

  on_right = if rng.below(2) == 0 { 1 } else { 1 + rng.below(operands - 1) }
  word = ["or", "or", "or", "except", "except", "except", "and", "not within"][rng.below(8)]
  "({random_lists(edit rng, operands - on_right)} {word} {random_lists(edit rng, on_right)})"
}

test "regrouping changes no answer" (seed: u32) {
  var rng = random.new(seed)
  layers = model.random_layers(edit rng)
  for operands in 3..12 {
    asked = query.parse(random_lists(edit rng, operands))
    expected = model.answer(asked, layers)
    var execution = start(asked, layers, random_tuning(edit rng))
    expect_scans(edit execution, expected)
  }
}
