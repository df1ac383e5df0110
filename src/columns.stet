// What's printed of each passage, after its START and END.
import ./corpus_text { CorpusText }
import ./layer { Layer }
import ./query { LayerName }
import ./span { Span }

// `L` is a layer's name until the layer is opened.
pub type Columns<L> =
  | text(cited: List<L>)  // a citation from each of these layers, if any, and then the text
  | labels(L)             // the labels that this very span has in the layer

pub fn open<E>(
  columns: Columns<LayerName>,
  open_layer: fn(LayerName) -> Layer fails E,
) -> Columns<Layer> fails E {
  match columns {
    :text(cited) => :text(cited: cited.map(name => open_layer(name)))
    :labels(name) => :labels(open_layer(name))
  }
}

// Puts the passage's line in `line`, in place of what was there. It's made whole before any of it
// is printed, since it may meet damage.
pub fn write_line(
  passage: Span,
  edit columns: Columns<Layer>,
  edit text: CorpusText,
  edit line: Text,
) {
  line.clear()
  line.add("{passage.start}\t{passage.end}")
  match edit columns {
    :text(cited) => {
      for edit layer in cited { line.add("\t{layer.cite(passage).join("; ")}") }
      line.push('\t')
      line.add(text.quote(passage))
    }
    :labels(layer) => for label in layer.labels_of(passage) { line.add("\t{label}") }
  }

  line.push('\n')
}
