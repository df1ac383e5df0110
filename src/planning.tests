import random
import ./costs { sum_saved, tiles }
import ./execution { expect_scans, random_tuning, scan, start, start_as_written }
import ./model
import ./span { Direction }
import ./tuning { Tuning }

// Returns a query that's nearly all lists and chains, with other conditions among their links.
fn random_lists(edit rng: random.Rng, operands: Int) -> Text {
  if operands == 1 { return ["a", "b", "c", "d"][rng.below(4)] }

  on_right = if rng.below(2) == 0 { 1 } else { 1 + rng.below(operands - 1) }
  word = ["or", "or", "or", "except", "except", "except", "and", "not within"][rng.below(8)]
  "({random_lists(edit rng, operands - on_right)} {word} {random_lists(edit rng, on_right)})"
}

test "regrouping changes no answer" (seed: u32) {
  var rng = random.new(seed)
  layers = model.random_layers(edit rng)
  for operands in 3..12 {
    asked = query.parse(random_lists(edit rng, operands))
    expected = model.answer(asked, layers)
    var execution = start(asked, layers, random_tuning(edit rng))
    expect_scans(edit execution, expected)
  }
}

// Each word has one of the forms w1 to w300, which are as uneven as a language's.
fn worded_saga() -> model.Layers {
  var rng = random.new(1), layers: model.Layers = Map.of_pairs([("word", tiles(10, to: 30_000))])
  for form in 1..=300 { layers["w{form}"] = [] }
  for word in tiles(10, to: 30_000) {
    layers.get_or_insert("w{F64(300).pow(rng.float()).to_int_clamped(1, 300)}", []).push(word)
  }

  layers
}

fn forms(count: Size) -> List<Text> { List.filled_by(count, at => "w{at + 1}") }

fn in_halves(operands: [Text]) -> Text {
  if operands is [only] { return only }

  half = operands.size / 2
  "({in_halves(operands[..half])} or {in_halves(operands[half..])})"
}

// The query has to find what `baseline` does, with about as much work as that takes when it's run
// just as it's written, or less.
fn expect_as_quick(
  text: Str,
  baseline: Str,
  layers: model.Layers,
  direction: Direction = :forward,
) {
  tuning = Tuning { spare_seeks: 0 }  // On layers this small, those would be most of the work.
  var by_hand = start_as_written(query.parse(baseline), layers, tuning)
  var execution = start(query.parse(text), layers, tuning)
  expect scan(edit execution, direction) == scan(edit by_hand, direction)

  // Seeks stand for time, and saved spans for memory. An operator saves all of its spans or none,
  // so even where the halves save little, a good tree may save one copy of the layers.
  one_copy = by_hand.inputs.sum(it => it.index.count())
  expect execution.root.total_seeks() <= by_hand.root.total_seeks() * 3 / 2 + 100
  expect sum_saved(execution.root, it => it.count())
    <= sum_saved(by_hand.root, it => it.count()) * 3 / 2 + one_copy
}

test "a long list of ors is as quick as one that's grouped in halves" {
  (list, halves) = (forms(100).join(" or "), in_halves(forms(100)))
  expect_as_quick(list, halves, worded_saga())
  expect_as_quick("word except ({list})", "word except {halves}", worded_saga())
}

type Grouping = to_the_left | to_the_right | from_both_ends | at_random

fn grouped(operands: [Text], grouping: Grouping, edit rng: random.Rng) -> Text {
  if operands is [only] { return only }

  last = operands.size - 1
  at = match grouping {
    :to_the_left => last
    :to_the_right => 1
    :from_both_ends => if rng.below(2) == 0 { 1 } else { last }
    :at_random => 1 + rng.below(last)
  }

  "({grouped(operands[..at], grouping, edit rng)} or {grouped(operands[at..], grouping, edit rng)})"
}

const odd_operands: List<Text> = ["w1", "(w2 before/30 w3)", "(word except w1)"]

// Returns forms in any order, some of them repeated or filtered.
fn random_operands(edit rng: random.Rng) -> List<Text> {
  var operands = forms(2 + rng.below(150))
  if rng.below(2) == 0 { rng.shuffle(edit operands) }
  for _ in 0..rng.below(4) {
    operands[rng.below(operands.size)] = odd_operands[rng.below(odd_operands.size)]
  }

  operands
}

test "any list of ors is as quick as its halves, however it's grouped and wherever it stands" (
  seed: u32,
) {
  set_time_limit(120s)
  var rng = random.new(seed)
  operands = random_operands(edit rng)
  condition = model.random_condition(edit rng, distance: 20).source()
  place = each("_", "word {condition} _", "_ {condition} w2", "w4 or (_ {condition} word)")
  expect_as_quick(
    place.replace("_", grouped(operands, Grouping.all[rng.below(Grouping.all.size)], edit rng)),
    place.replace("_", in_halves(operands)),
    worded_saga(),
    Direction.all[rng.below(2)],
  )
}

test "a list that's written with its one large operand at the top stays as quick" {
  rare = forms(300)[200..].join(" or ")
  text = each("{rare} or word", "word or ({rare})")
  expect_as_quick(text, text, worded_saga())
}

test "a long chain of excepts is as quick as one except of halves" {
  chain = "word except {forms(100).join(" except ")}"
  expect_as_quick(chain, "word except {in_halves(forms(100))}", worded_saga())
}

test "any chain of excepts is as quick as one except of halves, wherever it stands" (seed: u32) {
  set_time_limit(120s)
  var rng = random.new(seed)
  operands = random_operands(edit rng)
  subjects = ["word", "(word or w1)", "(word and word)", "word not after/0 w3"][rng.below(4)]
  links = operands.chunks(1 + rng.below(4)).map(list => grouped(list, :at_random, edit rng))
  condition = model.random_condition(edit rng, distance: 20).source()
  place = each("_", "word {condition} (_)", "(_) {condition} w2", "w4 or _")
  expect_as_quick(
    place.replace("_", "{subjects} except {links.join(" except ")}"),
    place.replace("_", "{subjects} except {in_halves(operands)}"),
    worded_saga(),
    Direction.all[rng.below(2)],
  )
}

test "a span that one except leaves out isn't sought in the rest of the chain" {
  var layers = worded_saga()
  layers["prologue"] = tiles(10, to: 20_000)
  var execution =
    start(query.parse("word except prologue except {forms(100).join(" except ")}"), layers)
  execution.seek(:forward)
  expect execution.next() is not none
  expect execution.root.total_seeks() < 6 * 2000
}

test "the first few passages of a long list take a few seeks of each operand" {
  list = forms(100).join(" or ")
  text = each(list, "word except ({list})", "word except {list.replace(" or ", " except ")}")
  var execution = start(query.parse(text), worded_saga())
  execution.seek(each(Direction.all))
  for _ in 0..5 { expect execution.next() is not none }
  expect execution.root.total_seeks() < 100 * 100
}
