// The proofs stop at the parsers, the files and the printing. So these tests run random changes and
// queries through all three, and compare what's printed with the model.
import random
import server/scenarios { run_command }
import ../main { Change, no_spans, prints, refuses, with_text }
import ../model
import ../query
import ../samples { SmallSpan }
import ../span { Span }

// A line of a span list.
data Row { span: Span, labels: List<Text> = [] }

fn listing(rows: [Row]) -> Text {
  rows
    .map(row => "{row.span.start} {row.span.end}{row.labels.map(it => "\t{it} ").join("")}\n")
    .join("")
}

// Makes a change both to the corpus and to the model of one of its layers.
fn change_both(change: Change, name: Str, rows: [Row], edit layer: model.Labelled) {
  result = run_command(change.command(name), input: listing(rows))
  if change is :replace | :replace_labels {
    if rows.is_empty() {
      expect result == refuses(no_spans)
      return
    }

    layer.clear()
  }

  for row in rows {
    match change {
      :add_labels | :replace_labels => layer.get_or_insert(row.span, Set()).extend(row.labels)
      :add | :replace => _ = layer.get_or_insert(row.span, Set())
      :remove_labels => if edit layer.get(row.span) is some(own) {
        own.retain(it => not row.labels.has(it))
      }
      :remove => layer.swap_remove(row.span)
    }
  }

  expect result == prints("{name}: {model.summary(layer)}\n")
}

// This is as long as a SmallSpan can be, and has letters of one, two and four bytes.
const short_text = "Þá kvað𐌰"

type Name = a | b
type PlainChange = Change where it is :add | :replace | :remove
type Steps = List<(PlainChange, Name, List<SmallSpan>)> where it.size <= 6

test "after any changes, a query prints what the model finds" (steps: Steps, seed: u32)
    with scenarios {
  set_time_limit(120s)
  var rng = random.new(seed), a = model.Labelled(), b = model.Labelled()
  with_text(short_text, () => {
    change_both(:add, "a", [], edit a)
    change_both(:add, "b", [], edit b)
    for (change, name, given) in steps {
      edit layer = if name is :a { a } else { b }
      change_both(change, name.name, given.map(it => Row { span: it }), edit layer)
    }

    layers: model.Layers = Map.of_pairs([("a", a.keys()), ("b", b.keys())])
    distance = rng.below(3)
    for _ in 0..4 {
      subjects: query.Query = if rng.below(2) == 0 {
        model.layer("a")
      } else {
        :union(model.layer("a"), model.layer("b"))
      }

      condition = model.random_condition(edit rng, distance)
      asked = query.Query.filter(subjects, condition, model.layer("b"))
      found = model.answer(asked, layers)
      expect run_command("query saga '{asked.source()}'") == prints(model.lines(found, short_text))
      expect run_command("query saga '{asked.source()}' --backward")
        == prints(model.lines(found.reversed(), short_text))
    }
  })
}

// These are in the order of their code points.
table Sample | label: Str | in_query: Str {
  odd        | `[a] \; b` | `[a\] \\; b`
  combined   | "a\u{301}" | " a\u{301}"
  composed   | "á"        | "á "
  wide       | "\u{ff5e}" | "\u{ff5e}"
  gothic     | "𐌰"        | "𐌰"
}

// The spans are so few that they often recur.
fn change_at_random(name: Str, edit layer: model.Labelled, edit rng: random.Rng) {
  changes = Change.all[..] + [Change.add_labels, :add_labels, :remove_labels]
  spans = samples.all_spans(4)
  rows = List.filled_by(1 + rng.below(8), _ => Row {
    span: spans[rng.below(spans.size)],
    labels: List.filled_by(rng.below(4), _ => "{Sample.all[rng.below(Sample.all.size)].label}"),
  })

  change_both(changes[rng.below(changes.size)], name, rows, edit layer)
}

test "after any changes, labels are listed, asked by and shown as the model says" (seed: u32)
    with scenarios {
  set_time_limit(120s)
  var rng = random.new(seed), a = model.Labelled(), b = model.Labelled()
  text = "Þá k"
  with_text(text, () => {
    for name in ["a", "b"] { expect run_command("add saga {name} -").exit_code == 0 }
    for _ in 0..=rng.below(4) {
      change_at_random("a", edit a, edit rng)
      change_at_random("b", edit b, edit rng)
    }

    counts = Sample.all.map(it => (it, model.spans_with(it.label, a).size)).filter(it => it.1 > 0)
    expect run_command("labels saga a")
      == prints(counts.map(it => "{it.0.label}\t{it.1}\n").join(""))

    // The model is asked about layers of their own.
    sample = Sample.all[rng.below(Sample.all.size)]
    own: model.Layers = Map.of_pairs([
      ("p", model.spans_with(sample.label, a)),
      ("q", model.spans_with("", b)),
      ("b", b.keys()),
    ])
    condition = model.random_condition(edit rng, distance: 1).source()
    found = model.answer(query.parse("p {condition} b or q"), own)
    command = "query saga 'a[{sample.in_query}] {condition} b or b[]'"
    if own["p"].is_empty() {
      expect run_command(command) == refuses("the layer a has no label \"{sample.label}\"")
      return
    }

    expect run_command("{command} --cite b,a") == prints(model.lines(found, text, cited: [b, a]))
    expect run_command("{command} --cite b,a --backward")
      == prints(model.lines(found.reversed(), text, cited: [b, a]))

    labelled =
      found.map(it => (["{it.start}", "{it.end}"] + model.labels_of(it, a)).join("\t") + "\n")
    expect run_command("{command} --labels a") == prints(labelled.join(""))
  })
}

test "with any options, widened passages are printed as the model says" (
  stored: List<SmallSpan>,
  seed: u32,
) with scenarios {
  set_time_limit(120s)
  pages: model.Labelled = Map.of_pairs([
    (samples.span(0, 3), Set.of<Text>(["1r"])),
    (samples.span(3, 7), Set.of<Text>(["1v"])),
  ])
  var rng = random.new(seed)
  with_text(short_text, () => {
    expect run_command("add saga a -", input: listing(stored.map(it => Row { span: it }))).exit_code
      == 0
    expect run_command("add saga page - --labels", input: "0 3\t1r\n3 7\t1v").exit_code == 0

    for direction in span.Direction.all {
      (width, from, limit) =
        (rng.below(1 + rng.below(10)), rng.below(1 + rng.below(10)), rng.below(8))
      all = model.widened(stored, width, size: short_text.char_count())
      (option, found) = match direction {
        :forward => ("", all.filter(it => it.start >= from))
        :backward => ("--backward", all.filter(it => it.start < from).reversed())
      }

      command = "query saga a --widen {width} --from {from} {option}"
      expect run_command("{command} --limit {limit} --cite page")
        == prints(model.lines(found.first_items(limit), short_text, cited: [pages]))
      expect run_command("{command} --count") == prints("{found.size}\n")
    }
  })
}
