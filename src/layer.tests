import io
import random
import system { FakeDisk }
import ./samples { SmallSpan, arranged }
import ./span { text_order }

type Name = a | b | c | d | e
type Lines = List<(SmallSpan, List<Name>)>

fn contents_of(lines: Lines) -> Contents {
  var contents = Contents.new()
  for (listed, names) in lines { contents.add_span(listed, names.map(it => "{it}")) }
  contents
}

// With two rows to a page, the trees are deep.
fn file_of(lines: Lines) -> List<u8> { build(contents_of(lines), page_size: 2) }

fn open(file: [u8]) -> Layer { Layer.new(blocks.Reader.in_memory(copy file)) }

fn spans_with(name: Name, lines: Lines) -> List<Span> {
  arranged(lines.filter(line => line.1.has(name)).map(line => line.0), text_order)
}

test "a layer gives back its spans and their labels, once each" (lines: Lines) {
  contents = open(file_of(lines)).into_contents()
  expect arranged(contents.spans, text_order) == arranged(lines.map(line => line.0), text_order)
  for name in Name.all {
    expect contents.select(:labelled("{name}")) == spans_with(name, lines)
  }
}

test "each label has an index of just its spans" (lines: Lines, name: Name) {
  var index = open(file_of(lines)).into_index(:labelled("{name}")) catch MissingLabel { label } {
    expect label == "{name}" and spans_with(name, lines).is_empty()
    return
  }

  expect index.count() > 0 and index.spans() == spans_with(name, lines)
}

test "a layer finds a span's own labels, and those of the spans that overlap it" (lines: Lines) {
  var layer = open(file_of(lines))
  everywhere = samples.all_spans(samples.text_size)
  own = everywhere.map(
    it => Name.all.filter(name => spans_with(name, lines).has(it)).map(name => "{name}")
  )
  for at, passage in everywhere {
    var cited = List<Label>()
    for position, other in everywhere {
      if max(other.start, passage.start) >= min(other.end, passage.end) { continue }
      for label in own[position] { cited.push_unique(label) }
    }

    expect layer.labels_of(passage) == own[at] and layer.cite(passage) == cited

    // It's the same whichever way is taken.
    if edit layer.form is :labelled(file) {
      expect file.labels_by_span(overlapping(passage), max_pages: 100) == cited
      expect file.labels_by_label(overlapping(passage)) == cited
    }
  }
}

test "a label or a citation takes one page at each level, and a few more under a long span" {
  var contents = Contents.new()
  contents.add_span(samples.span(0, 100_000), ["all"])
  for at in 0..10_000 {
    contents.add_span(samples.span(at * 10, at * 10 + 5), ["word {at}"])
  }

  var layer = open(build(contents))
  expect layer.cite(samples.span(50_005, 50_011)) == ["all", "word 5001"]
  :labelled(file) = edit layer.form else panic("it has labels")
  expect file.index_of("word 5001") is not none
  expect file.by_span.pages_read == 5 and file.by_label.pages_read == 3
}

test "a layer counts the spans that have each label" (lines: Lines) {
  var layer = open(file_of(lines))
  counts: List<(Label, Size)> =
    Name.all.map(name => ("{name}", Size(spans_with(name, lines).size))).filter(it => it.1 > 0)
  expect layer.label_counts() == counts
  expect layer.reach() == (lines.map(line => line.0.end).max() else 0)
}

test "without labels, a layer's file is just an index" (spans: List<Span>) {
  expect build(Contents.new(spans)) == index.build(spans).contents
}

type Reading = counts | citation | citation_by_label | spans(Selection)

// Returns none if it finds damage.
fn reading_of(file: [u8], reading: Reading) -> Text? {
  {
    var layer = open(file)
    match reading {
      :counts => "{layer.label_counts()}"
      :citation => "{layer.cite(samples.span(0, 8))}"
      :citation_by_label => {
        :labelled(labelled) = edit layer.form else panic("it has labels")
        "{labelled.labels_by_label(overlapping(samples.span(0, 8)))}"
      }
      :spans(selection) => {
        var found = layer.into_index(selection) catch MissingLabel(_) { return "no such label" }
        "{found.spans()}"
      }
    }
  } catch blocks.Damaged(_) {
    none
  }
}

// Each of its indexes is flat, so it has no tree by end, which these readings wouldn't need.
test "damage to any byte of a layer with labels is reported, and never changes an answer" {
  set_time_limit(120s)
  var lines: Lines = [(samples.span(6, 7), [])]
  for at, name in Name.all { lines.push((samples.span(at, at + 1), [name, :a])) }

  readings = [Reading.counts, :citation, :citation_by_label, :spans(:all), :spans(:unlabelled)][..]
    + Name.all.map(name => Reading.spans(:labelled("{name}")))
  sound = file_of(lines)
  right = readings.map(reading => reading_of(sound, reading))
  expect not right.has(none)

  for at in 0..sound.size {
    var damaged = copy sound
    damaged[at] ^= u8(1 << (at % 8))
    results = readings.map(reading => reading_of(damaged, reading))
    expect results.has(none)
    for step, result in results { expect result is none or result == right[step] }
  }
}

with Fs, Disk, FileInfo, FileControl = FakeDisk.new()

// Returns the citation, and how many reads of the layer's file it takes when nothing is cached.
fn citation_from_disk(contents: Contents, passage: Span) -> (List<Label>, Int) {
  io.save("thread.layer", build(contents))
  var layer = Layer.new(blocks.Reader.new(io.open("thread.layer")))
  before = Disk.read_at.calls.size
  (layer.cite(passage), Disk.read_at.calls.size - before)
}

test "citing 10,000 overlapping spans with three labels takes a few reads" {
  var contents = Contents.new()
  for at in 0..10_000 {
    label: Label = if at == 9999 { "dream" } else if at % 2 == 0 { "voyage" } else { "feud" }
    contents.add_span(samples.span(at, 20_000 + at), [label])
  }

  (cited, reads) = citation_from_disk(contents, samples.span(15_000, 15_005))
  expect cited == ["voyage", "feud", "dream"]
  expect reads < 30
}

test "a citation takes a few reads for each label, or for each span if those are fewer" (
  seed: u32,
) {
  set_time_limit(120s)
  text_size = 100_000
  var rng = random.new(seed), contents = Contents.new(), tags = List<(Span, Label)>()
  (label_count, longest) = (each(1, 3, 8, 2000), each(10, 1000, text_size))
  for _ in 0..5000 {
    start = rng.below(text_size)
    listed = samples.span(start, min(start + 1 + rng.below(longest), text_size))
    labels = List.filled_by(rng.below(3), _ => "l{rng.below(1 + rng.below(label_count))}")
    contents.add_span(listed, labels)
    for label in labels { tags.push((listed, label)) }
  }

  start = rng.below(text_size)
  passage = samples.span(start, start + 1 + rng.below(each(5, text_size)))
  over = tags.filter(((it, _)) => it.start < passage.end and passage.start < it.end).sorted()

  (cited, reads) = citation_from_disk(contents, passage)
  expect cited == Set.of(over.map(it => copy it.1)).keys()
  expect reads <= 10 + min(10 * label_count, over.size)
}
