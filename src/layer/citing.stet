// Finds the labels that are printed with a passage. It goes through the spans over the passage, or
// where those far outnumber the layer's labels, seeks each label's first span there.
part of layer

// Seeking in a label's index takes about as long as going through this many pages of spans.
const pages_per_label = 2

// Each index that's open has a cache, so a layer with more labels than this is always cited by
// span.
const max_open_labels = 1000

// Returns the labels of this very span, in order.
pub fn Layer.labels_of(edit self, span: Span) -> List<Label> { @labels_in(window.exactly(span)) }

// Returns the labels of the spans that overlap the passage, in the text order of those spans.
pub fn Layer.cite(edit self, passage: Span) -> List<Label> { @labels_in(overlapping(passage)) }

fn overlapping(passage: Span) -> Window {
  claim every span: Span {
    result.has(span) == Relation.overlapping.holds(span, passage)
  }

  window.bounded(max_start: passage.end - 1, min_end: passage.start + 1)
    else panic("a passage overlaps itself")
}

// Each label comes only the first time that it's met.
fn Layer.labels_in(edit self, places: Window) -> List<Label> {
  :labelled(file) = edit @form else return []
  count = file.header.label_count
  max_pages: Int? = if count <= max_open_labels { count * pages_per_label } else { none }
  file.labels_by_span(places, max_pages) else file.labels_by_label(places)
}

// Returns none if that would take more than `max_pages`.
fn Labelled.labels_by_span(edit self, places: Window, max_pages: Int?) -> List<Label>? {
  var labels = Set<Label>()
  is_done = @by_span.try_search(
    edit @reader,
    max_pages,
    region => region.window.intersection(places) is not none,
    row => if places.has(row.span) { labels.extend(row.labels) },
  )

  if is_done { labels.keys() } else { none }
}

// Seeks each label's first span in these places.
fn Labelled.labels_by_label(edit self, places: Window) -> List<Label> {
  if @label_indexes.is_empty() {
    var rows = List<LabelRow>()
    @by_label.search(edit @reader, _ => true, row => rows.push(row))
    @label_indexes = rows.map(row => (row.label, Index.new(@reader.inner(row.index))))
  }

  var firsts = List<(Span, Label)>()
  for edit labelled in @label_indexes {
    first = labelled.1.seek(Search { window: places, order: text_order }) else continue
    firsts.push((first, labelled.0))
  }

  firsts.sort()
  firsts.map(first => copy first.1)
}
