import ./samples { SmallSpan, arranged }
import ./span { text_order }

type Name = a | b | c | d | e
type Lines = List<(SmallSpan, List<Name>)>

fn contents_of(lines: Lines) -> Contents {
  var contents = Contents.new()
  for (listed, names) in lines { contents.add_span(listed, names.map(it => "{it}")) }
  contents
}

// With two rows to a page, the trees are deep.
fn file_of(lines: Lines) -> List<u8> { build(contents_of(lines), page_size: 2) }

fn open(file: [u8]) -> Layer { Layer.new(blocks.Reader.in_memory(copy file)) }

fn spans_with(name: Name, lines: Lines) -> List<Span> {
  arranged(lines.filter(line => line.1.has(name)).map(line => line.0), text_order)
}

test "a layer gives back its spans and their labels, once each" (lines: Lines) {
  contents = open(file_of(lines)).into_contents()
  expect arranged(contents.spans, text_order) == arranged(lines.map(line => line.0), text_order)
  for name in Name.all {
    expect contents.select(:labelled("{name}")) == spans_with(name, lines)
  }
}

test "each label has an index of just its spans" (lines: Lines, name: Name) {
  var index = open(file_of(lines)).into_index(:labelled("{name}")) catch MissingLabel { label } {
    expect label == "{name}" and spans_with(name, lines).is_empty()
    return
  }

  expect index.count() > 0 and index.spans() == spans_with(name, lines)
}

test "a layer counts the spans that have each label" (lines: Lines) {
  var layer = open(file_of(lines))
  counts: List<(Label, Size)> =
    Name.all.map(name => ("{name}", Size(spans_with(name, lines).size))).filter(it => it.1 > 0)
  expect layer.label_counts() == counts
  expect layer.reach() == (lines.map(line => line.0.end).max() else 0)
}

test "without labels, a layer's file is just an index" (spans: List<Span>) {
  expect build(Contents.new(spans)) == index.build(spans).contents
}

type Reading = counts | citation | citation_by_label | spans(Selection)

// Returns none if it finds damage.
fn reading_of(file: [u8], reading: Reading) -> Text? {
  {
    var layer = open(file)
    match reading {
      :counts => "{layer.label_counts()}"
      :citation => "{layer.cite(samples.span(0, 8))}"
      :citation_by_label => {
        :labelled(labelled) = edit layer.form else panic("it has labels")
        "{labelled.labels_by_label(overlapping(samples.span(0, 8)))}"
      }
      :spans(selection) => {
        var found = layer.into_index(selection) catch MissingLabel(_) { return "no such label" }
        "{found.spans()}"
      }
    }
  } catch blocks.Damaged(_) {
    none
  }
}

// Each of its indexes is flat, so it has no tree by end, which these readings wouldn't need.
test "damage to any byte of a layer with labels is reported, and never changes an answer" {
  set_time_limit(120s)
  var lines: Lines = [(samples.span(6, 7), [])]
  for at, name in Name.all { lines.push((samples.span(at, at + 1), [name, :a])) }

  readings = [Reading.counts, :citation, :citation_by_label, :spans(:all), :spans(:unlabelled)][..]
    + Name.all.map(name => Reading.spans(:labelled("{name}")))
  sound = file_of(lines)
  right = readings.map(reading => reading_of(sound, reading))
  expect not right.has(none)

  for at in 0..sound.size {
    var damaged = copy sound
    damaged[at] ^= u8(1 << (at % 8))
    results = readings.map(reading => reading_of(damaged, reading))
    expect results.has(none)
    for step, result in results { expect result is none or result == right[step] }
  }
}
