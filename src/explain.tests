import ./costs { long_saga, tiles }
import ./execution { scan, start }
import ./model { Layers }
import ./query

fn explanation(text: Str, layers: Layers) -> Text {
  var execution = start(query.parse(text), layers)
  _ = scan(edit execution, :forward)
  execution.explanation()
}

test "the explanation shows which operand drove the searches" {
  expect explanation("(word within speech) or (name within hand)", long_saga()) == """
    operator      searches  left drove  right drove
    or                  23          20            3
    ├─ within           20           0           20
    │  ├─ word          21                           10,000 spans, flat
    │  └─ speech         5                           4 spans, nested
    └─ within            4           0            4
       ├─ name           4                           3 spans, flat
       └─ hand           3                           2 spans, flat
    80 searches in all, and 31 index pages read
    """
}

test "the explanation says when an operator saved its spans" {
  layers: Layers = Map.of_pairs([("word", tiles(10, to: 10_000))])
  expect explanation("word not after (word except word)", layers).contains("saved its 0 spans")
}
