import random
import ./model { Layers }
import ./samples { all_spans, first_by_hand, span, spans }
import ./tuning { Side }
import ./window { exactly }

fn start(query: Query, layers: Layers, tuning: Tuning = Tuning {}) -> Execution {
  Execution.new(query, tuning, name => {
    Index.in_memory(layers.get(name.layer) else panic("the test defines each layer"), page_size: 3)
  })
}

fn Execution.scan(
  edit self,
  direction: Direction,
  position: Size? = none,
  margin: Margin = no_margin,
) -> List<Span> {
  @seek(direction, position, margin)
  var found = List<Span>()
  while @next() is some(next) { found.push(next) }
  found
}

// Scans each way from the position, or with none, from each end. `expected` is the whole answer.
fn Execution.expect_scans(
  edit self,
  expected: [Span],
  position: Size? = none,
  margin: Margin = no_margin,
) {
  onward = expected.filter(it => position is not some(at) or it.start >= at)
  earlier = expected.filter(it => position is not some(at) or it.start < at)
  expect @scan(:forward, position, margin) == onward
  expect @scan(:backward, position, margin) == earlier.reversed()
}

fn answer(text: Str, layers: [(Text, List<Span>)]) -> List<Span> {
  var execution = start(query.parse(text), Map.of_pairs(layers))
  execution.scan(:forward)
}

test "verses inside a speech that continues across a page break" {
  layers: List<(Text, List<Span>)> = [
    ("page", spans([(0, 20), (20, 40), (40, 60)])),
    ("speech", spans([(5, 20), (30, 50), (50, 60)])),
    ("verse", spans([(8, 12), (28, 33), (33, 38), (45, 50), (52, 58)])),
  ]

  expect answer("verse within (speech crossing page)", layers) == spans([(33, 38), (45, 50)])
}

test "two flat layers can nest with each other" {
  layers: List<(Text, List<Span>)> = [
    ("speech", spans([(0, 20)])),
    ("verse", spans([(2, 5), (8, 12)])),
    ("hand", spans([(1, 15)])),
  ]

  expect answer("speech or verse", layers) == spans([(0, 20), (2, 5), (8, 12)])
  expect answer("(speech or verse) within hand", layers) == spans([(2, 5), (8, 12)])
}

// Returns every layer of up to `most` spans.
fn small_layers(text_size: Size, most: Int) -> List<List<Span>> {
  var layers: List<List<Span>> = [[]]
  for next in all_spans(text_size) {
    layers += layers.filter(layer => layer.size < most).map(layer => layer + [next])
  }

  layers
}

test "every condition matches the direct check on every pair of small layers" {
  set_time_limit(120s)
  query = Query.filter(model.layer("a"), each(model.conditions(distance: 1)), model.layer("b"))
  tuning = each(
    Tuning { driver: :left },
    Tuning { driver: :right },
    Tuning { driver: :right, misses_per_leap: 1 },
  )
  for subjects in small_layers(4, most: 3) {
    for partners in small_layers(4, most: 2) {
      layers: Layers = Map.of_pairs([("a", subjects), ("b", partners)])
      expected = model.answer(query, layers)
      var execution = start(query, layers, tuning)
      execution.expect_scans(expected)
    }
  }
}

fn random_tuning(edit rng: random.Rng) -> Tuning {
  Tuning {
    driver: Side.all.get(rng.below(3)),
    patience: rng.below(5),
    misses_per_leap: 1 + rng.below(4),
    spare_seeks: if rng.below(2) == 0 { 0 } else { 1 << 40 },
  }
}

test "a scan from any position matches the direct check" (seed: u32) {
  var rng = random.new(seed)
  layers = model.random_layers(edit rng)
  for _ in 0..10 {
    query = model.random_query(edit rng, depth: 3)
    expected = model.answer(query, layers)
    position = rng.below(model.text_size + 2)

    var execution = start(query, layers, random_tuning(edit rng))
    execution.expect_scans(expected, position)
    execution.expect_scans(expected)
  }
}

fn random_span(edit rng: random.Rng) -> Span {
  start = rng.below(model.text_size)
  span(start, start + 1 + rng.below(model.text_size - start))
}

test "an operator answers unrelated searches, one after another" (seed: u32) {
  var rng = random.new(seed)
  layers = model.random_layers(edit rng)
  query = model.random_query(edit rng, depth: 3)
  expected = model.answer(query, layers)

  var execution = start(query, layers, random_tuning(edit rng))
  for _ in 0..50 {
    var places = exactly(random_span(edit rng))
    for _ in 0..rng.below(8) { places = places.hull(exactly(random_span(edit rng))) }

    search = Search {
      window: places,
      order: Order { edge: Edge.all[rng.below(2)], direction: Direction.all[rng.below(2)] },
      past: if rng.below(2) == 0 { random_span(edit rng) } else { none },
    }

    expect execution.root.seek(search, edit execution.indexes) == first_by_hand(expected, search)
  }
}

fn tiles(size: Size, from: Size = 0, to: Size = 100_000) -> List<Span> {
  List.filled_by((to - from) / size, at => span(from + at * size, from + (at + 1) * size))
}

// Words fill the text, and so do phrases, which nest. The divisions are the whole saga and its
// chapters. The other layers are rare or bunched up.
fn long_saga() -> Layers {
  Map.of_pairs([
    ("word", tiles(10)),
    ("phrase", tiles(10) + tiles(50)),
    ("division", tiles(100_000) + tiles(12_500)),
    ("wide", tiles(10) + tiles(100_000)),
    ("name", spans([(20_003, 20_008), (50_000, 50_010), (80_005, 80_025)])),
    ("speech", spans([(30_005, 30_105), (30_020, 30_045), (70_000, 70_100), (70_033, 70_066)])),
    ("hand", spans([(0, 50_050), (50_100, 100_000)])),
    ("quire", spans([(30, 50_050), (50_100, 99_970)])),
    ("gloss", tiles(1, from: 40_000, to: 40_020) + tiles(1, from: 100_000, to: 130_000)),
  ])
}

// Returns how many seeks it takes to find all of a query's spans.
fn cost(text: Str, layers: Layers, direction: Direction) -> Int {
  var execution = start(query.parse(text), layers)
  _ = execution.scan(direction)
  execution.root.total_seeks()
}

test "a rare operand skips over 10,000 spans, whichever side it's on and whichever layer nests" {
  layers = long_saga()
  dense = each("word", "phrase")
  rare = each("name", "speech")
  relation = each("within", "containing", "overlapping", "crossing", "before/5", "after/5", "and")
  direction = each(Direction.all)
  expect cost("{dense} {relation} {rare}", layers, direction) < 300
  expect cost("{rare} {relation} {dense}", layers, direction) < 50
}

test "a span over the whole text doesn't stop a rare operand from skipping" {
  set_time_limit(120s)
  layers = long_saga()
  dense = each("wide", "(word or division)")
  relation = each("within", "containing", "overlapping", "crossing", "before/5", "after/5", "and")
  for direction in Direction.all {
    expect cost("{dense} {relation} name", layers, direction) < 1000
    expect cost("name {relation} {dense}", layers, direction) < 100
  }
}

test "a span over the whole text doesn't stop a negated filter from skipping" {
  dense = each("wide", "(word or division)")
  relation = each("within", "overlapping")
  expect cost("{dense} not {relation} quire", long_saga(), each(Direction.all)) < 300
}

test "a span over the whole text doesn't stop an operator that's searched by end from skipping" {
  layers = long_saga()
  relation = each("containing", "overlapping", "crossing", "after")
  expect cost("speech {relation} (wide overlapping name)", layers, each(Direction.all)) < 1000
}

test "a scan skips over the spans of a deep nest that have no partner" {
  dolls = List.filled_by(10_000, at => span(at, 30_000 - at))
  layers: Layers = Map.of_pairs([("doll", dolls), ("name", spans([(25_000, 25_010)]))])
  relation = each("before/5", "after/5", "within")
  expect cost("doll {relation} name", layers, each(Direction.all)) < 200
}

test "a larger right operand takes over when the left one keeps missing" {
  expect cost("word containing gloss", long_saga(), each(Direction.all)) < 50
}

test "a negated filter skips all the subjects that one partner rules out" {
  dense = each("word", "phrase")
  relation = each("within", "overlapping")
  expect cost("{dense} not {relation} hand", long_saga(), each(Direction.all)) < 50
}

test "a union doesn't repeat one operand's long search for each span of the other" {
  layers: Layers = Map.of_pairs([("word", tiles(10, to: 10_000)), ("line", tiles(10, to: 10_000))])
  expect cost("(word except line) or word", layers, each(Direction.all)) < 5000
}

test "an operator that's asked about the same ground again and again saves its spans" {
  // Each word's search for an earlier mismatch goes all the way back to the start of the text.
  layers: Layers = Map.of_pairs([("word", tiles(10, to: 10_000)), ("line", tiles(10, to: 10_000))])
  var execution = start(query.parse("word not after (word except line)"), layers)
  expect execution.scan(:forward) == tiles(10, to: 10_000)
  expect execution.root.total_seeks() < 20_000  // It would otherwise take a million.
}

test "the work doesn't double with each crossing in a chain of ever smaller layers" {
  var layers: Layers = Map.of_pairs([("l1", tiles(10, to: 10))]), text = "l1"
  for count in 2..=18 {
    layers["l{count}"] = tiles(10, to: 10 * count)
    text = "l{count} crossing ({text})"
  }

  expect cost(text, layers, each(Direction.all)) < 10_000
}

test "no query takes more than a few scans of each operator's operands" (seed: u32) {
  var rng = random.new(seed)
  query = model.random_query(edit rng, depth: 7)
  layers = model.random_layers(edit rng)

  var execution = start(query, layers, Tuning { spare_seeks: 0 })
  expect execution.scan(:forward) == model.answer(query, layers)
  expect execution.root.total_seeks() <= 20 * size_of_operands(query, layers).total
}

type Growth = rising | level | falling

// Work that multiplies at each level only shows in a deep query. How the layers' sizes change along
// the chain decides which operand drives.
test "a long chain of conditions takes a few scans of each operand, whichever way it leans" (
  seed: u32,
) {
  set_time_limit(120s)
  links = 20
  var rng = random.new(seed), layers = Layers()
  growth = each(Growth.all)
  size = 1 + rng.below(6)
  for at in 0..=links {
    count = match growth {
      :rising => 1 + at
      :level => 3
      :falling => 1 + links - at
    }

    var starts = List.filled_by(model.text_size - size, it => it)
    rng.shuffle(edit starts)
    layers["l{at}"] = starts[..count].map(it => span(it, it + size))
  }

  conditions = model.conditions(distance: rng.below(8))
  leans_left = each(false, true)
  for first in conditions {
    second = if rng.below(2) == 0 { first } else { conditions[rng.below(conditions.size)] }
    var query = model.layer("l0")
    for at in 1..=links {
      (layer, condition) = (model.layer("l{at}"), if at % 2 == 0 { first } else { second })
      query = if leans_left {
        :filter(query, condition, layer)
      } else {
        :filter(layer, condition, query)
      }
    }

    expected = model.answer(query, layers)
    for direction in Direction.all {
      var execution = start(query, layers, Tuning { spare_seeks: 0 })
      expect execution.scan(direction)
        == if direction is :forward { expected } else { expected.reversed() }
      expect execution.root.total_seeks() <= 20 * size_of_operands(query, layers).total
    }
  }
}

data Sizes { own: Int, total: Int }

// `own` is the most spans that a query could have, and `total` adds that up over all of its parts.
fn size_of_operands(query: Query, layers: Layers) -> Sizes {
  match query {
    :layer(name) => {
      own = (layers.get(name.layer) else panic("the test defines each layer")).size + 1
      Sizes { own, total: own }
    }
    :union(left, right) | :filter(left, _, right) => {
      (a, b) = (size_of_operands(left, layers), size_of_operands(right, layers))
      own = if query is :union(_, _) { a.own + b.own } else { a.own }
      Sizes { own, total: own + a.total + b.total }
    }
  }
}

// Adds up a measure of the indexes that this operator, and those below it, have saved.
fn sum_saved(operator: Operator, measure: fn(Index) -> Int) -> Int {
  own = if operator.saved is some(index) { measure(index) } else { 0 }
  own + match operator.kind {
    :layer(_) => 0
    :union(left, right) => sum_saved(left, measure) + sum_saved(right, measure)
    :filter(filter) => sum_saved(filter.subjects, measure) + sum_saved(filter.partners, measure)
  }
}

// Returns how many pages a query visits for each span of its operands.
fn visits_per_span(query: Query, layers: Layers, direction: Direction) -> Int {
  var execution = start(query, layers)
  _ = execution.scan(direction)
  visits = execution.indexes.sum(it => it.pages_visited)
    + sum_saved(execution.root, it => it.pages_visited)
  visits / size_of_operands(query, layers).total
}

// Returns spans of one size, of which one starts at every `step`th character.
fn sliding(size: Size, step: Size, to: Size) -> List<Span> {
  List.filled_by((to - size) / step, at => span(at * step, at * step + size))
}

// The first two layers have words and very long spans all through each other, and nothing of the
// sizes that the other two have. So each of their pages may seem to hold what a search wants.
fn uneven_saga(size: Size) -> Layers {
  words = tiles(6, to: size)
  heads = List.filled_by(size / 12, at => span(0, at * 12 + 7))
  tails = List.filled_by(size / 12, at => span(at * 12 + 1, size))
  Map.of_pairs([
    ("mixed", words + sliding(size / 2, step: 6, to: size)),
    ("ends", words + heads + tails),
    ("third", sliding(size / 3, step: 6, to: size)),
    ("tenth", sliding(size / 10, step: 50, to: size)),
  ])
}

test "a search for a size of span that a layer lacks isn't made over and over" {
  text = each(
    "third containing (mixed containing tenth)",      // by the leaps of one search
    "third not containing (mixed containing tenth)",  // by one search for each subject
  )

  expect visits_per_span(query.parse(text), uneven_saga(60_000), :forward) < 15
}

test "no two conditions visit more than a few pages for each span of uneven layers" {
  set_time_limit(120s)
  layers = uneven_saga(18_000)
  conditions = model.conditions(distance: 3)
  inner = Query.filter(model.layer(each("mixed", "ends")), each(conditions), model.layer("tenth"))
  for outer in conditions {
    for direction in Direction.all {
      expect visits_per_span(:filter(inner, outer, model.layer("third")), layers, direction) < 40
      expect visits_per_span(:filter(model.layer("third"), outer, inner), layers, direction) < 40
    }
  }
}

fn explanation(text: Str, layers: Layers) -> Text {
  var execution = start(query.parse(text), layers)
  _ = execution.scan(:forward)
  execution.explanation()
}

test "the explanation shows which operand drove the searches" {
  expect explanation("(word within speech) or (name within hand)", long_saga()) == """
    operator      searches  left drove  right drove
    or                  23          20            3
    ├─ within           20           0           20
    │  ├─ word          21                           10,000 spans, flat
    │  └─ speech         5                           4 spans, nested
    └─ within            4           0            4
       ├─ name           4                           3 spans, flat
       └─ hand           3                           2 spans, flat
    80 searches in all, and 31 index pages read
    """
}

test "the explanation says when an operator saved its spans" {
  layers: Layers = Map.of_pairs([("word", tiles(10, to: 10_000))])
  expect explanation("word not after (word except word)", layers).contains("saved its 0 spans")
}

test "widened passages are in their own order, and none comes twice" {
  layers: Layers = Map.of_pairs([("a", spans([(0, 9), (1, 3), (2, 3), (5, 8), (5, 10), (6, 7)]))])
  expected = spans([(0, 5), (0, 10), (3, 10), (4, 9)])
  margin = Margin { width: 2, text_size: 10 }
  var execution = start(model.layer("a"), layers)
  execution.expect_scans(expected, none, margin)
}

test "every small layer is widened as the model says, by every width and from every position" {
  width = each(0..=6)
  margin = Margin { width, text_size: 5 }
  for layer in small_layers(5, most: 3) {
    expected = model.widened(layer, width, size: 5)
    var execution = start(model.layer("a"), Map.of_pairs([("a", layer)]))
    for position in 0..=6 { execution.expect_scans(expected, position, margin) }
  }
}

test "any query's answer is widened as the model says" (seed: u32) {
  var rng = random.new(seed)
  layers = model.random_layers(edit rng)
  for _ in 0..10 {
    query = model.random_query(edit rng, depth: 3)
    margin = Margin { width: rng.below(1 + rng.below(70)), text_size: model.text_size }
    expected = model.widened(model.answer(query, layers), margin.width)
    position = rng.below(model.text_size + 2)

    var execution = start(query, layers, random_tuning(edit rng))
    execution.expect_scans(expected, position, margin)
    execution.expect_scans(expected, none, margin)
  }
}

test "a few widened passages take a few seeks, wherever they are and whether or not spans nest" {
  layers = long_saga()
  text = each("word", "phrase", "wide", "word or division", "wide within hand")
  var execution = start(query.parse(text), layers)
  margin = Margin { width: 40, text_size: 130_000 }
  for (direction, position) in [
    (Direction.forward, 0),
    (:forward, 70_000),
    (:backward, 1),
    (:backward, 70_000),
    (:backward, 130_000),
  ] {
    before = execution.root.total_seeks()
    execution.seek(direction, position, margin)
    for _ in 0..3 { expect execution.next() is not none }
    expect execution.root.total_seeks() - before < 40
  }
}

test "putting the first passages in order doesn't wait for a later one that's slow to find" {
  words = tiles(10, to: 10_000)
  layers: Layers = Map.of_pairs([("word", words + [span(0, 15)]), ("line", words[1..])])
  var execution = start(query.parse("word except line"), layers)
  execution.seek(:forward, none, Margin { width: 40, text_size: 10_000 })
  expect execution.next() == span(0, 50) and execution.next() == span(0, 55)
  expect execution.root.total_seeks() < 40
}

// Each word has one of the forms w1 to w300, which are as uneven as a language's.
fn worded_saga() -> Layers {
  var rng = random.new(1), layers: Layers = Map.of_pairs([("word", tiles(10, to: 30_000))])
  for form in 1..=300 { layers["w{form}"] = [] }
  for word in tiles(10, to: 30_000) {
    layers.get_or_insert("w{F64(300).pow(rng.float()).to_int_clamped(1, 300)}", []).push(word)
  }

  layers
}

fn forms(count: Size) -> List<Text> { List.filled_by(count, at => "w{at + 1}") }

fn in_halves(operands: [Text]) -> Text {
  if operands is [only] { return only }

  half = operands.size / 2
  "({in_halves(operands[..half])} or {in_halves(operands[half..])})"
}

// The query has to find what `baseline` does, with about as much work as that takes when it's run
// just as it's written, or less.
fn expect_as_quick(text: Str, baseline: Str, layers: Layers, direction: Direction = :forward) {
  tuning = Tuning { spare_seeks: 0 }  // On layers this small, those would be most of the work.
  written = query.parse(baseline)
  Execution { names, indexes, .. } = take start(written, layers)
  var by_hand = Execution { root: operator.plan(written, names, indexes, tuning), names, indexes }

  var execution = start(query.parse(text), layers, tuning)
  expect execution.scan(direction) == by_hand.scan(direction)

  // Seeks stand for time, and saved spans for memory. An operator saves all of its spans or none,
  // so even where the halves save little, a good tree may save one copy of the layers.
  one_copy = by_hand.indexes.sum(it => it.count())
  expect execution.root.total_seeks() <= by_hand.root.total_seeks() * 3 / 2 + 100
  expect sum_saved(execution.root, it => it.count())
    <= sum_saved(by_hand.root, it => it.count()) * 3 / 2 + one_copy
}

test "a long list of ors is as quick as one that's grouped in halves" {
  (list, halves) = (forms(100).join(" or "), in_halves(forms(100)))
  expect_as_quick(list, halves, worded_saga())
  expect_as_quick("word except ({list})", "word except {halves}", worded_saga())
}

type Grouping = to_the_left | to_the_right | from_both_ends | at_random

fn grouped(operands: [Text], grouping: Grouping, edit rng: random.Rng) -> Text {
  if operands is [only] { return only }

  last = operands.size - 1
  at = match grouping {
    :to_the_left => last
    :to_the_right => 1
    :from_both_ends => if rng.below(2) == 0 { 1 } else { last }
    :at_random => 1 + rng.below(last)
  }

  "({grouped(operands[..at], grouping, edit rng)} or {grouped(operands[at..], grouping, edit rng)})"
}

const odd_operands: List<Text> = ["w1", "(w2 before/30 w3)", "(word except w1)"]

// Returns forms in any order, some of them repeated or filtered.
fn random_operands(edit rng: random.Rng) -> List<Text> {
  var operands = forms(2 + rng.below(150))
  if rng.below(2) == 0 { rng.shuffle(edit operands) }
  for _ in 0..rng.below(4) {
    operands[rng.below(operands.size)] = odd_operands[rng.below(odd_operands.size)]
  }

  operands
}

test "any list of ors is as quick as its halves, however it's grouped and wherever it stands" (
  seed: u32,
) {
  set_time_limit(120s)
  var rng = random.new(seed)
  operands = random_operands(edit rng)
  condition = model.random_condition(edit rng, distance: 20).source()
  place = each("_", "word {condition} _", "_ {condition} w2", "w4 or (_ {condition} word)")
  expect_as_quick(
    place.replace("_", grouped(operands, Grouping.all[rng.below(Grouping.all.size)], edit rng)),
    place.replace("_", in_halves(operands)),
    worded_saga(),
    Direction.all[rng.below(2)],
  )
}

test "a list that's written with its one large operand at the top stays as quick" {
  rare = forms(300)[200..].join(" or ")
  text = each("{rare} or word", "word or ({rare})")
  expect_as_quick(text, text, worded_saga())
}

test "the first few passages of a long list take a few seeks of each operand" {
  list = forms(100).join(" or ")
  text = each(list, "word except ({list})", "word except {list.replace(" or ", " except ")}")
  var execution = start(query.parse(text), worded_saga())
  execution.seek(each(Direction.all))
  for _ in 0..5 { expect execution.next() is not none }
  expect execution.root.total_seeks() < 100 * 100
}

test "a long chain of excepts is as quick as one except of halves" {
  chain = "word except {forms(100).join(" except ")}"
  expect_as_quick(chain, "word except {in_halves(forms(100))}", worded_saga())
}

test "any chain of excepts is as quick as one except of halves, wherever it stands" (seed: u32) {
  set_time_limit(120s)
  var rng = random.new(seed)
  operands = random_operands(edit rng)
  subjects = ["word", "(word or w1)", "(word and word)", "word not after/0 w3"][rng.below(4)]
  links = operands.chunks(1 + rng.below(4)).map(list => grouped(list, :at_random, edit rng))
  condition = model.random_condition(edit rng, distance: 20).source()
  place = each("_", "word {condition} (_)", "(_) {condition} w2", "w4 or _")
  expect_as_quick(
    place.replace("_", "{subjects} except {links.join(" except ")}"),
    place.replace("_", "{subjects} except {in_halves(operands)}"),
    worded_saga(),
    Direction.all[rng.below(2)],
  )
}

test "a span that one except leaves out isn't sought in the rest of the chain" {
  var layers = worded_saga()
  layers["prologue"] = tiles(10, to: 20_000)
  var execution =
    start(query.parse("word except prologue except {forms(100).join(" except ")}"), layers)
  execution.seek(:forward)
  expect execution.next() is not none
  expect execution.root.total_seeks() < 6 * 2000
}

// Returns a query that's nearly all lists and chains, with other conditions among their links.
fn random_lists(edit rng: random.Rng, operands: Int) -> Text {
  if operands == 1 { return ["a", "b", "c", "d"][rng.below(4)] }

  on_right = if rng.below(2) == 0 { 1 } else { 1 + rng.below(operands - 1) }
  word = ["or", "or", "or", "except", "except", "except", "and", "not within"][rng.below(8)]
  "({random_lists(edit rng, operands - on_right)} {word} {random_lists(edit rng, on_right)})"
}

test "regrouping changes no answer" (seed: u32) {
  var rng = random.new(seed)
  layers = model.random_layers(edit rng)
  for operands in 3..12 {
    asked = query.parse(random_lists(edit rng, operands))
    expected = model.answer(asked, layers)
    var execution = start(asked, layers, random_tuning(edit rng))
    execution.expect_scans(expected)
  }
}
