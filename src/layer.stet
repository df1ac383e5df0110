// An open layer, and the indexes that a query or a change reads from it.
part layer/building, layer/citing, layer/format

import bytes { Bytes }
import ./blocks { Address }
import ./contents { Contents }
import ./index { Index, PageSize }
import ./label { Label, Selection }
import ./relation { Relation }
import ./search { Search }
import ./span { Span, text_order }
import ./tree { Bounds, Tree }
import ./window { Window }

pub type Layer { form: Form }

type Form = bare(Index) | labelled(Labelled)

type Labelled {
  reader: blocks.Reader,
  header: Header,
  by_label: Tree<LabelRow, LabelRange>,
  by_span: Tree<SpanRow, Region>,

  // All of them, once a citation has needed them. They share `reader`'s open file, so that a
  // thousand labels don't take a thousand files, and can be read only for as long as it's here.
  label_indexes: List<(Label, Index)> = [],
}

pub fn Layer.new(take reader: blocks.Reader) -> Layer {
  claim if succeeds { blocks.Reader.damaged never called }

  // Nothing in a file says which form it has, since a bare index is older than labels. But a header
  // is checked before it's decoded, so one that doesn't decode is an index's, and isn't damaged.
  header = reader.try_header<Header>() else return Layer { form: :bare(Index.new(reader)) }
  by_label = Tree.new<LabelRow, LabelRange>(header.by_label)
  by_span = Tree.new<SpanRow, Region>(header.by_span)
  Layer { form: :labelled(Labelled { reader, header, by_label, by_span }) }
}

// Returns the last position at which a span ends, or 0 if there are none.
pub fn Layer.reach(self) -> Size {
  match @form {
    :bare(spans) => spans.reach()
    :labelled(file) => file.header.reach
  }
}

// Describes the layer, as in "3 spans, nested, 2 labels".
pub fn Layer.into_summary(take self) -> Text {
  match take @form {
    :bare(spans) => spans.summary()
    :labelled(file) => {
      labels = file.header.label_count.with_noun("label", "labels")
      "{file.into_index_at(file.header.all).summary()}, {labels}"
    }
  }
}

// No span of the layer has this label.
pub data MissingLabel { label: Label }

// Returns the index of these spans.
pub fn Layer.into_index(take self, selection: Selection) -> Index {
  match take @form {
    :bare(spans) => {
      if selection is :labelled(label) { fail MissingLabel { label } }

      spans
    }
    :labelled(file) => file.into_index(selection)
  }
}

fn Labelled.into_index(take self, selection: Selection) -> Index {
  address = match selection {
    :all => @header.all
    :unlabelled => @header.unlabelled
    :labelled(label) => @index_of(label) else fail MissingLabel { label }
  }

  @into_index_at(address)
}

fn Labelled.into_index_at(take self, address: Address) -> Index {
  Index.new(@reader.into_inner(address))
}

fn Labelled.index_of(edit self, label: Label) -> Address? {
  var found: Address? = none
  @by_label.search(
    edit @reader,
    range => range.first <= label <= range.last,
    row => {
      if row.label == label { found = row.index }
    },
  )

  found
}

// Returns each label in order, with the number of spans that have it.
pub fn Layer.label_counts(edit self) -> List<(Label, Size)> {
  var counts = List<(Label, Size)>()
  if edit @form is :labelled(file) {
    file.by_label.search(edit file.reader, _ => true, row => counts.push((row.label, row.count)))
  }

  counts
}

// Reads every span and label, in order to change them.
pub fn Layer.into_contents(take self) -> Contents {
  claim if succeeds { blocks.Reader.damaged never called }

  var labelled = Contents.new()
  if edit @form is :labelled(file) {
    file.by_span.search(edit file.reader, _ => true, row => labelled.add_span(row.span, row.labels))
  }

  var unlabelled = match take @form {
    :bare(spans) => spans
    :labelled(file) => file.into_index_at(file.header.unlabelled)
  }

  var whole = Contents.new(unlabelled.spans())
  whole.add(labelled)
  whole
}
