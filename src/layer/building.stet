// Writes a layer's file.
part of layer

// Returns the layer's file. `page_size` is for the two trees, whose pages are searched row by row.
pub fn build(take contents: Contents, page_size: PageSize = 32) -> List<u8> {
  labels = contents.labels()
  if labels.is_empty() { return index.build(contents.into_spans()).contents }

  var writer = blocks.Writer.new()
  header = Header {
    reach: contents.spans.max_by(span => span.end)?.end else panic("some span has a label"),
    label_count: labels.size,
    all: writer.add_file(index.build(contents.select(:all)).contents),
    unlabelled: writer.add_file(index.build(contents.select(:unlabelled)).contents),
    by_label: add_label_rows(contents, labels, page_size, edit writer),
    by_span: add_span_rows(contents, labels, page_size, edit writer),
  }

  writer.finish(header)
}

fn add_label_rows(
  contents: Contents,
  labels: [Label],
  page_size: PageSize,
  edit writer: blocks.Writer,
) -> Address {
  var rows = tree.Builder.new<LabelRow, LabelRange>(page_size)
  for label in labels {
    var spans = contents.select(:labelled(label))
    span.normalize(edit spans)
    row = LabelRow { label, count: spans.size, index: writer.add_file(index.build(spans).contents) }
    rows.add(row, LabelRange { first: label, last: label }, edit writer)
  }

  rows.finish(edit writer)
}

fn add_span_rows(
  contents: Contents,
  labels: [Label],
  page_size: PageSize,
  edit writer: blocks.Writer,
) -> Address {
  var rows = tree.Builder.new<SpanRow, Region>(page_size)
  for tags in contents.tags(labels).chunks_by(tag => tag.span) {
    row = SpanRow { span: tags[0].span, labels: tags.map(tag => copy labels[tag.label]) }
    rows.add(row, Region { window: window.exactly(tags[0].span) }, edit writer)
  }

  rows.finish(edit writer)
}
