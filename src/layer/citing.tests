import io
import random
import system { FakeDisk }
import ../samples

test "a layer finds a span's own labels, and those of the spans that overlap it" (lines: Lines) {
  var layer = open(file_of(lines))
  everywhere = samples.all_spans(samples.text_size)
  own = everywhere.map(
    it => Name.all.filter(name => spans_with(name, lines).has(it)).map(name => "{name}")
  )
  for at, passage in everywhere {
    var cited = List<Label>()
    for position, other in everywhere {
      if max(other.start, passage.start) >= min(other.end, passage.end) { continue }
      for label in own[position] { cited.push_unique(label) }
    }

    expect layer.labels_of(passage) == own[at] and layer.cite(passage) == cited

    // It's the same whichever way is taken.
    if edit layer.form is :labelled(file) {
      expect file.labels_by_span(overlapping(passage), max_pages: 100) == cited
      expect file.labels_by_label(overlapping(passage)) == cited
    }
  }
}

test "a label or a citation takes one page at each level, and a few more under a long span" {
  var contents = Contents.new()
  contents.add_span(samples.span(0, 100_000), ["all"])
  for at in 0..10_000 {
    contents.add_span(samples.span(at * 10, at * 10 + 5), ["word {at}"])
  }

  var layer = open(build(contents))
  expect layer.cite(samples.span(50_005, 50_011)) == ["all", "word 5001"]
  :labelled(file) = edit layer.form else panic("it has labels")
  expect file.index_of("word 5001") is not none
  expect file.by_span.pages_read == 5 and file.by_label.pages_read == 3
}

with Fs, Disk, FileInfo, FileControl = FakeDisk.new()

// Returns the citation, and how many reads of the layer's file it takes when nothing is cached.
fn citation_from_disk(contents: Contents, passage: Span) -> (List<Label>, Int) {
  io.save("thread.layer", build(contents))
  var layer = Layer.new(blocks.Reader.new(io.open("thread.layer")))
  before = Disk.read_at.calls.size
  (layer.cite(passage), Disk.read_at.calls.size - before)
}

test "citing 10,000 overlapping spans with three labels takes a few reads" {
  var contents = Contents.new()
  for at in 0..10_000 {
    label: Label = if at == 9999 { "dream" } else if at % 2 == 0 { "voyage" } else { "feud" }
    contents.add_span(samples.span(at, 20_000 + at), [label])
  }

  (cited, reads) = citation_from_disk(contents, samples.span(15_000, 15_005))
  expect cited == ["voyage", "feud", "dream"]
  expect reads < 30
}

test "a citation takes a few reads for each label, or for each span if those are fewer" (
  seed: u32,
) {
  set_time_limit(120s)
  text_size = 100_000
  var rng = random.new(seed), contents = Contents.new(), tags = List<(Span, Label)>()
  (label_count, longest) = (each(1, 3, 8, 2000), each(10, 1000, text_size))
  for _ in 0..5000 {
    start = rng.below(text_size)
    listed = samples.span(start, min(start + 1 + rng.below(longest), text_size))
    labels = List.filled_by(rng.below(3), _ => "l{rng.below(1 + rng.below(label_count))}")
    contents.add_span(listed, labels)
    for label in labels { tags.push((listed, label)) }
  }

  start = rng.below(text_size)
  passage = samples.span(start, start + 1 + rng.below(each(5, text_size)))
  over = tags.filter(((it, _)) => it.start < passage.end and passage.start < it.end).sorted()

  (cited, reads) = citation_from_disk(contents, passage)
  expect cited == Set.of(over.map(it => copy it.1)).keys()
  expect reads <= 10 + min(10 * label_count, over.size)
}
