// What's printed of each passage, after its START and END.
import ./corpus_text { CorpusText }
import ./layer { Layer }
import ./query { LayerName }
import ./span { Span }

// `L` is a layer's name until the layer is opened.
pub type Columns<L> =
  | text(cited: List<L>)  // a citation from each of these layers, if any, and then the text
  | labels(L)             // the labels that this very span has in the layer

pub fn open<E>(
  columns: Columns<LayerName>,
  open_layer: fn(LayerName) -> Layer fails E,
) -> Columns<Layer> fails E {
  match columns {
    :text(cited) => :text(cited: cited.map(name => open_layer(name)))
    :labels(name) => :labels(open_layer(name))
  }
}

// A line is made whole before any of it is printed, since it may meet damage.
pub fn line(passage: Span, edit columns: Columns<Layer>, edit text: CorpusText) -> Text {
  var printed = "{passage.start}\t{passage.end}"
  match edit columns {
    :text(cited) => {
      for edit layer in cited { printed.add("\t{layer.cite(passage).join("; ")}") }
      printed.add("\t{text.quote(passage)}")
    }
    :labels(layer) => for label in layer.labels_of(passage) { printed.add("\t{label}") }
  }

  printed.push('\n')
  printed
}
