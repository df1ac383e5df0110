import ./samples { span, spans }

fn speeches() -> Contents {
  var contents = Contents.new(spans([(19, 29)]))
  contents.add_span(span(0, 18), ["Njáll"])
  contents.add_span(span(8, 12), ["Hǫ́skuldr", "Gunnar"])
  contents.add_span(span(3, 8), ["Gunnar"])
  contents
}

expect speeches().labels() == ["Gunnar", "Hǫ́skuldr", "Njáll"]
expect speeches().select(:labelled("Gunnar")) == spans([(8, 12), (3, 8)])
expect speeches().select(:unlabelled) == spans([(19, 29)])

test "adding a span again adds to its labels" {
  var contents = speeches(), more = Contents.new(spans([(3, 8)]))
  more.add_span(span(19, 29), ["Njáll"])
  contents.add(more)
  expect contents.select(:labelled("Njáll")) == spans([(0, 18), (19, 29)])
  expect contents.select(:unlabelled) == []
}

test "a label is gone once no span has it" {
  var contents = speeches(), listed = Contents.new()
  listed.add_span(span(0, 18), ["Njáll", "Gunnar"])
  contents.remove_labels(listed)
  contents.remove_spans(spans([(8, 12)]))
  expect contents.labels() == ["Gunnar"]
  expect contents.select(:unlabelled) == spans([(19, 29), (0, 18)])
}

test "labels are in the order of their code points" {
  var contents = Contents.new()
  contents.add_span(span(0, 1), ["𐌰", "\u{ff5e}", "á", "a\u{301}", "a", "Z", "9v", "10r"])
  expect contents.labels() == ["10r", "9v", "Z", "a", "a\u{301}", "á", "\u{ff5e}", "𐌰"]
}
