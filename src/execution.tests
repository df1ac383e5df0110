import random
import ./model { Layers }
import ./samples { all_spans, first_by_hand, span, spans }
import ./span as orders { Edge }
import ./window { exactly }

fn start(query: Query, layers: Layers) -> Execution {
  Execution.new(query, name => {
    Index.in_memory(layers.get(name) else panic("the test defines each layer"), page_size: 3)
  })
}

fn Execution.scan(edit self, direction: Direction, position: Size? = none) -> List<Span> {
  @seek(direction, position)
  var found = List<Span>()
  while @next() is some(next) { found.push(next) }
  found
}

fn answer(text: Str, layers: [(Text, List<Span>)]) -> List<Span> {
  var execution = start(query.parse(text), Map.of_pairs(layers))
  execution.scan(:forward)
}

test "verses inside a speech that continues across a page break" {
  layers: List<(Text, List<Span>)> = [
    ("page", spans([(0, 20), (20, 40), (40, 60)])),
    ("speech", spans([(5, 20), (30, 50), (50, 60)])),
    ("verse", spans([(8, 12), (28, 33), (33, 38), (45, 50), (52, 58)])),
  ]

  expect answer("verse within (speech crossing page)", layers) == spans([(33, 38), (45, 50)])
}

test "two flat layers can nest with each other" {
  layers: List<(Text, List<Span>)> = [
    ("speech", spans([(0, 20)])),
    ("verse", spans([(2, 5), (8, 12)])),
    ("hand", spans([(1, 15)])),
  ]

  expect answer("speech or verse", layers) == spans([(0, 20), (2, 5), (8, 12)])
  expect answer("(speech or verse) within hand", layers) == spans([(2, 5), (8, 12)])
}

// Returns every layer of up to `most` spans.
fn small_layers(text_size: Size, most: Int) -> List<List<Span>> {
  var layers: List<List<Span>> = [[]]
  for next in all_spans(text_size) {
    layers += layers.filter(layer => layer.size < most).map(layer => layer + [next])
  }

  layers
}

test "every condition matches the direct check on every pair of small layers" {
  set_time_limit(120s)
  query = Query.filter(:layer("a"), each(model.conditions(distance: 1)), :layer("b"))
  for subjects in small_layers(4, most: 3) {
    for partners in small_layers(4, most: 2) {
      layers: Layers = Map.of_pairs([("a", subjects), ("b", partners)])
      expected = model.answer(query, layers)
      var execution = start(query, layers)
      expect execution.scan(:forward) == expected
      expect execution.scan(:backward) == expected.reversed()
    }
  }
}

test "a scan from any position matches the direct check" (seed: u32) {
  var rng = random.new(seed)
  layers = model.random_layers(edit rng)
  for _ in 0..10 {
    query = model.random_query(edit rng, depth: 3)
    expected = model.answer(query, layers)
    position = rng.below(model.text_size + 2)

    var execution = start(query, layers)
    expect execution.scan(:forward, position) == expected.filter(it => it.start >= position)
    expect execution.scan(:backward, position)
      == expected.filter(it => it.start < position).reversed()
    expect execution.scan(:forward) == expected
    expect execution.scan(:backward) == expected.reversed()
  }
}

fn random_span(edit rng: random.Rng) -> Span {
  start = rng.below(model.text_size)
  span(start, start + 1 + rng.below(model.text_size - start))
}

test "an operator answers unrelated searches, one after another" (seed: u32) {
  var rng = random.new(seed)
  layers = model.random_layers(edit rng)
  query = model.random_query(edit rng, depth: 3)
  expected = model.answer(query, layers)

  var execution = start(query, layers)
  for _ in 0..50 {
    var places = exactly(random_span(edit rng))
    for _ in 0..rng.below(8) { places = places.hull(exactly(random_span(edit rng))) }

    search = Search {
      window: places,
      order: Order { edge: Edge.all[rng.below(2)], direction: Direction.all[rng.below(2)] },
      past: if rng.below(2) == 0 { random_span(edit rng) } else { none },
    }

    expect execution.root.seek(search, edit execution.indexes) == first_by_hand(expected, search)
  }
}
