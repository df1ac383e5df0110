// A layer's file. Without labels, it's just the index of the spans. With them, it holds that index
// whole, and one more for each label and for the spans that have none. So a query reads any of them
// exactly as it reads a layer. One tree leads from a label to its index, and another from a span to
// its labels.
import bytes { Bytes }
import ./blocks { Address }
import ./contents { Contents }
import ./index { Index, PageSize }
import ./label { Label, Selection }
import ./relation { Relation }
import ./search { Search }
import ./span { Span, text_order }
import ./tree { Bounds, Tree }
import ./window { Window }

// Seeking in a label's index takes about as long as going through this many pages of spans.
const pages_per_label = 2

// Each index that's open has a cache, so a layer with more labels than this is always cited by
// span.
const max_open_labels = 1000

data Header {
  reach: Size,
  label_count: Size,
  all: Address,
  unlabelled: Address,
  by_label: Address,
  by_span: Address,
}

data LabelRow { label: Label, count: Size, index: Address }
data SpanRow { span: Span, labels: List<Label> }

// Both ends are inclusive.
data LabelRange { first: Label, last: Label }

LabelRange is Bounds {
  fn hull(self, other: LabelRange) -> LabelRange {
    LabelRange { first: min(@first, other.first), last: max(@last, other.last) }
  }
}

data Region { window: Window }

Region is Bounds {
  fn hull(self, other: Region) -> Region { Region { window: @window.hull(other.window) } }
}

Header is Bytes { is_saved = true }
LabelRow is Bytes
SpanRow is Bytes
LabelRange is Bytes
Region is Bytes

// Returns the layer's file. `page_size` is for the two trees, whose pages are searched row by row.
pub fn build(take contents: Contents, page_size: PageSize = 32) -> List<u8> {
  labels = contents.labels()
  if labels.is_empty() { return index.build(contents.into_spans()).contents }

  var writer = blocks.Writer.new()
  header = Header {
    reach: contents.spans.max_by(span => span.end)?.end else panic("some span has a label"),
    label_count: labels.size,
    all: writer.add_file(index.build(contents.select(:all)).contents),
    unlabelled: writer.add_file(index.build(contents.select(:unlabelled)).contents),
    by_label: add_label_rows(contents, labels, page_size, edit writer),
    by_span: add_span_rows(contents, labels, page_size, edit writer),
  }

  writer.finish(header)
}

fn add_label_rows(
  contents: Contents,
  labels: [Label],
  page_size: PageSize,
  edit writer: blocks.Writer,
) -> Address {
  var rows = tree.Builder.new<LabelRow, LabelRange>(page_size)
  for label in labels {
    var spans = contents.select(:labelled(label))
    span.normalize(edit spans)
    row = LabelRow { label, count: spans.size, index: writer.add_file(index.build(spans).contents) }
    rows.add(row, LabelRange { first: label, last: label }, edit writer)
  }

  rows.finish(edit writer)
}

fn add_span_rows(
  contents: Contents,
  labels: [Label],
  page_size: PageSize,
  edit writer: blocks.Writer,
) -> Address {
  var rows = tree.Builder.new<SpanRow, Region>(page_size)
  for tags in contents.tags(labels).chunks_by(tag => tag.span) {
    row = SpanRow { span: tags[0].span, labels: tags.map(tag => copy labels[tag.label]) }
    rows.add(row, Region { window: window.exactly(tags[0].span) }, edit writer)
  }

  rows.finish(edit writer)
}

pub type Layer { form: Form }

type Form = bare(Index) | labelled(Labelled)

type Labelled {
  reader: blocks.Reader,
  header: Header,
  by_label: Tree<LabelRow, LabelRange>,
  by_span: Tree<SpanRow, Region>,

  // All of them, once a citation has needed them. They share `reader`'s open file, so that a
  // thousand labels don't take a thousand files, and can be read only for as long as it's here.
  label_indexes: List<(Label, Index)> = [],
}

pub fn Layer.new(take reader: blocks.Reader) -> Layer {
  claim if succeeds { blocks.Reader.damaged never called }

  // Nothing in a file says which form it has, since a bare index is older than labels. But a header
  // is checked before it's decoded, so one that doesn't decode is an index's, and isn't damaged.
  header = reader.try_header<Header>() else return Layer { form: :bare(Index.new(reader)) }
  by_label = Tree.new<LabelRow, LabelRange>(header.by_label)
  by_span = Tree.new<SpanRow, Region>(header.by_span)
  Layer { form: :labelled(Labelled { reader, header, by_label, by_span }) }
}

// Returns the last position at which a span ends, or 0 if there are none.
pub fn Layer.reach(self) -> Size {
  match @form {
    :bare(spans) => spans.reach()
    :labelled(file) => file.header.reach
  }
}

// Describes the layer, as in "3 spans, nested, 2 labels".
pub fn Layer.into_summary(take self) -> Text {
  match take @form {
    :bare(spans) => spans.summary()
    :labelled(file) => {
      labels = file.header.label_count.with_noun("label", "labels")
      "{file.into_index_at(file.header.all).summary()}, {labels}"
    }
  }
}

// No span of the layer has this label.
pub data MissingLabel { label: Label }

// Returns the index of these spans.
pub fn Layer.into_index(take self, selection: Selection) -> Index {
  match take @form {
    :bare(spans) => {
      if selection is :labelled(label) { fail MissingLabel { label } }

      spans
    }
    :labelled(file) => file.into_index(selection)
  }
}

fn Labelled.into_index(take self, selection: Selection) -> Index {
  address = match selection {
    :all => @header.all
    :unlabelled => @header.unlabelled
    :labelled(label) => @index_of(label) else fail MissingLabel { label }
  }

  @into_index_at(address)
}

fn Labelled.into_index_at(take self, address: Address) -> Index {
  Index.new(@reader.into_inner(address))
}

fn Labelled.index_of(edit self, label: Label) -> Address? {
  var found: Address? = none
  @by_label.search(
    edit @reader,
    range => range.first <= label <= range.last,
    row => {
      if row.label == label { found = row.index }
    },
  )

  found
}

// Returns each label in order, with the number of spans that have it.
pub fn Layer.label_counts(edit self) -> List<(Label, Size)> {
  var counts = List<(Label, Size)>()
  if edit @form is :labelled(file) {
    file.by_label.search(edit file.reader, _ => true, row => counts.push((row.label, row.count)))
  }

  counts
}

// Returns the labels of this very span, in order.
pub fn Layer.labels_of(edit self, span: Span) -> List<Label> { @labels_in(window.exactly(span)) }

// Returns the labels of the spans that overlap the passage, in the text order of those spans.
pub fn Layer.cite(edit self, passage: Span) -> List<Label> { @labels_in(overlapping(passage)) }

fn overlapping(passage: Span) -> Window {
  claim every span: Span {
    result.has(span) == Relation.overlapping.holds(span, passage)
  }

  window.bounded(max_start: passage.end - 1, min_end: passage.start + 1)
    else panic("a passage overlaps itself")
}

// Each label comes only the first time that it's met. This goes through the spans, unless there are
// so many that it's quicker to go through the labels.
fn Layer.labels_in(edit self, places: Window) -> List<Label> {
  :labelled(file) = edit @form else return []
  count = file.header.label_count
  max_pages: Int? = if count <= max_open_labels { count * pages_per_label } else { none }
  file.labels_by_span(places, max_pages) else file.labels_by_label(places)
}

// Returns none if that would take more than `max_pages`.
fn Labelled.labels_by_span(edit self, places: Window, max_pages: Int?) -> List<Label>? {
  var labels = Set<Label>()
  is_done = @by_span.try_search(
    edit @reader,
    max_pages,
    region => region.window.intersection(places) is not none,
    row => if places.has(row.span) { labels.extend(row.labels) },
  )

  if is_done { labels.keys() } else { none }
}

// Seeks each label's first span in these places.
fn Labelled.labels_by_label(edit self, places: Window) -> List<Label> {
  if @label_indexes.is_empty() {
    var rows = List<LabelRow>()
    @by_label.search(edit @reader, _ => true, row => rows.push(row))
    @label_indexes = rows.map(row => (row.label, Index.new(@reader.inner(row.index))))
  }

  var firsts = List<(Span, Label)>()
  for edit labelled in @label_indexes {
    first = labelled.1.seek(Search { window: places, order: text_order }) else continue
    firsts.push((first, labelled.0))
  }

  firsts.sort()
  firsts.map(first => copy first.1)
}

// Reads every span and label, in order to change them.
pub fn Layer.into_contents(take self) -> Contents {
  claim if succeeds { blocks.Reader.damaged never called }

  var labelled = Contents.new()
  if edit @form is :labelled(file) {
    file.by_span.search(edit file.reader, _ => true, row => labelled.add_span(row.span, row.labels))
  }

  var unlabelled = match take @form {
    :bare(spans) => spans
    :labelled(file) => file.into_index_at(file.header.unlabelled)
  }

  var whole = Contents.new(unlabelled.spans())
  whole.add(labelled)
  whole
}
