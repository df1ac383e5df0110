import random
import ../model

// The claims are about the scans that succeed, so this shows that they do. The model shares no code
// with `is_match`.
test "a scan in memory succeeds, and agrees with the model" (seed: u32, direction: Direction) {
  var rng = random.new(seed), layers = ContentsByName()
  named = model.random_layers(edit rng)
  for name, spans in named { layers[try LayerName.of(name)] = Contents.new(spans) }

  query = model.random_query(edit rng, depth: 3)
  margin = Margin { width: each(0, 3), text_size: model.text_size }
  expected = model.widened(model.answer(query, named), margin.width)
  expect scan(query, layers, Tuning {}, direction, none, margin)
    == if direction is :forward { expected } else { expected.reversed() }
}
