// A layer's spans and their labels, as they're held in memory while it's changed. A span list is
// read into the same form.
import ./label { Label, Selection }
import ./span { Span }

// The lists are in no order, and may have repeats.
pub type Contents { pub readonly spans: List<Span> = [], by_label: Map<Label, List<Span>> = Map() }
  // No label outlives its span.
  claim every label: Label {
    every span: Span {
      if @has_label(span, label) { @spans.has(span) }
    }
  }

pub spec fn Contents.has_label(self, span: Span, label: Label) -> Bool {
  is_listed(@by_label, label, span)
}

spec fn is_listed(by_label: Map<Label, List<Span>>, label: Label, span: Span) -> Bool {
  by_label.get(label) is some(spans) and spans.has(span)
}

pub spec fn Contents.has(self, span: Span, selection: Selection) -> Bool {
  match selection {
    :all => @spans.has(span)
    :unlabelled => @spans.has(span) and every label: Label { not @has_label(span, label) }
    :labelled(label) => @has_label(span, label)
  }
}

pub fn Contents.new(take spans: List<Span> = []) -> Contents {
  claim result.spans == old spans
  claim every label: Label {
    every span: Span { not result.has_label(span, label) }
  }

  Contents { spans }
}

pub inline fn Contents.add_span(edit self, span: Span, labels: [Label]) {
  claim @spans == old @spans + [span]
  claim every label: Label {
    every other: Span {
      @has_label(other, label)
        == ((old self).has_label(other, label) or (other == span and labels.has(label)))
    }
  }

  @spans.push(span)
  for label in labels { @by_label.get_or_insert(label, []).push(span) }
}

pub fn Contents.add(edit self, take more: Contents) {
  claim @spans == old @spans + old more.spans
  claim every label: Label {
    every span: Span {
      @has_label(span, label)
        == ((old self).has_label(span, label) or (old more).has_label(span, label))
    }
  }

  for label, spans in more.by_label {
    invariant every other: Label {
      every span: Span {
        is_listed(@by_label, other, span)
          == (is_listed(old @by_label, other, span)
            or (is_listed(more.by_label, other, span) and not _rest.has(other)))
      }
    }

    @by_label.get_or_insert(label, []).extend(spans)
  }

  @spans.append(take more.spans)
}

// Takes these spans away, with their labels.
pub fn Contents.remove_spans(edit self, spans: [Span]) {
  claim every span: Span {
    @spans.has(span) == ((old @spans).has(span) and not spans.has(span))
  }

  claim every label: Label {
    every span: Span {
      @has_label(span, label) == ((old self).has_label(span, label) and not spans.has(span))
    }
  }

  unwanted = Set.of(spans)
  @spans.retain(span => not unwanted.has(span))
  for _, edit labelled in @by_label {
    invariant every label: Label {
      every span: Span {
        is_listed(@by_label, label, span)
          == (is_listed(old @by_label, label, span) and (_rest.has(label) or not spans.has(span)))
      }
    }

    labelled.retain(span => not unwanted.has(span))
  }
}

// Takes each listed label off the span that it's listed with.
pub fn Contents.remove_labels(edit self, listed: Contents) {
  claim @spans == old @spans
  claim every label: Label {
    every span: Span {
      @has_label(span, label)
        == ((old self).has_label(span, label) and not listed.has_label(span, label))
    }
  }

  for label, spans in listed.by_label {
    invariant every other: Label {
      every span: Span {
        is_listed(@by_label, other, span)
          == (is_listed(old @by_label, other, span)
            and (_rest.has(other) or not listed.has_label(span, other)))
      }
    }

    edit labelled = @by_label.get(label) else continue
    unwanted = Set.of(spans)
    labelled.retain(span => not unwanted.has(span))
  }
}

// Returns the labels that some span has, in order.
pub fn Contents.labels(self) -> List<Label> {
  claim every label: Label {
    result.has(label) == any span: Span { @has_label(span, label) }
  }

  prove every label, spans in @by_label { spans.is_empty() or @has_label(spans[0], label) }
  @by_label.filter_map((label, spans) => if spans.is_empty() { none } else { copy label }).sorted()
}

pub fn Contents.select(self, selection: Selection) -> List<Span> {
  claim every span: Span { result.has(span) == @has(span, selection) }

  match selection {
    :all => @spans
    :labelled(label) => @by_label.get(label) else []
    :unlabelled => {
      var labelled = Set<Span>()
      for _, spans in @by_label { labelled.extend(spans) }
      @spans.filter(span => not labelled.has(span))
    }
  }
}

// One label of one span. The label is a position in a list.
pub data Tag { span: Span, label: Size }

pub Tag is Ordered

// Returns these labels' spans in text order, and each span's labels in the order of the list.
pub fn Contents.tags(self, labels: [Label]) -> List<Tag> {
  claim every tag: Tag {
    result.has(tag) == (tag.label < labels.size and @has_label(tag.span, labels[tag.label]))
  }

  claim every j in 0..result.size {
    every i in 0..j { result[i] < result[j] }
  }

  var tags = List<Tag>()
  for at, label in labels {
    invariant every tag: Tag {
      tags.has(tag) == (tag.label < at and @has_label(tag.span, labels[tag.label]))
    }

    tags.append(@select(:labelled(label)).map(span => Tag { span, label: at }))
  }

  tags.sort()
  tags.dedup()
  tags
}

pub fn Contents.into_spans(take self) -> List<Span> { take @spans }
