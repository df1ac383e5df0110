// A layer's file. Without labels, it's just the index of the spans. With them, it holds that index
// whole, and one more for each label and for the spans that have none. So a query reads any of them
// exactly as it reads a layer. One tree leads from a label to its index, and another from a span to
// its labels.
part of layer

data Header {
  reach: Size,
  label_count: Size,
  all: Address,
  unlabelled: Address,
  by_label: Address,
  by_span: Address,
}

data LabelRow { label: Label, count: Size, index: Address }
data SpanRow { span: Span, labels: List<Label> }

// Both ends are inclusive.
data LabelRange { first: Label, last: Label }

LabelRange is Bounds {
  fn hull(self, other: LabelRange) -> LabelRange {
    LabelRange { first: min(@first, other.first), last: max(@last, other.last) }
  }
}

data Region { window: Window }

Region is Bounds {
  fn hull(self, other: Region) -> Region { Region { window: @window.hull(other.window) } }
}

Header is Bytes { is_saved = true }
LabelRow is Bytes
SpanRow is Bytes
LabelRange is Bytes
Region is Bytes
