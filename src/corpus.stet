// A corpus is a folder with a text and its layers, each in one file. The text never changes. A
// change to a layer saves a whole new file in place of the old one, so a crash leaves one or the
// other. Its labels are in that file too.
import system
import ./blocks
import ./columns { Columns }
import ./contents { Contents }
import ./execution { Execution }
import ./folder { Access, Folder, text_file }
import ./index { Index }
import ./label { Label }
import ./layer { Layer }
import ./corpus_text { CorpusText }
import ./query { LayerName, Operand, Query }
import ./span { Span }
import ./tuning { Tuning }

const layer_suffix = ".layer"

pub type Refusal =
  | already_a_corpus(Text)
  | no_such_layer(LayerName)
  | no_such_label(LayerName, Label)
  | past_the_text(LayerName)
  | no_spans

pub Refusal is Shown {
  fn text(self) -> LogLine {
    match self {
      :already_a_corpus(path) => "{path} already holds a corpus"
      :no_such_layer(name) => "there's no layer named {name}"
      :no_such_label(name, wanted) =>
        system.unquoted_line("the layer {name} has no label \"{wanted}\"")
      :past_the_text(name) => "the layer {name} goes past the end of the text"
      :no_spans => "the list has no spans, so nothing was replaced (to delete a layer, use drop)"
    }
  }
}

pub fn create(path: Path, text: Str) {
  opened = Folder.open_or_create(path)
  _lock = opened.lock()

  // Layers that were left behind would point into the wrong text.
  if opened.names().any(name => name == text_file or name.ends_with(layer_suffix)) {
    fail Refusal.already_a_corpus("{path}")
  }

  opened.save(text_file, corpus_text.build(text))
}

pub type Corpus { folder: Folder, pub text: CorpusText }

pub fn Corpus.open(path: Path, access: Access) -> Corpus {
  opened = Folder.open(path, access)
  Corpus { text: CorpusText.new(blocks.Reader.new(opened.text())), folder: opened }
}

// Returns a summary of every layer, by name.
pub fn Corpus.layers(self) -> List<(LayerName, Text)> {
  _lock = @folder.lock(shared: true)
  names = @folder.names().filter_map(file => LayerName.of(try file.strip_suffix(layer_suffix)))
  names.sorted().map(name => (name, @layer(name).into_summary()))
}

// Opens all of the query's layers, and those whose labels are `shown`, at one moment. Later changes
// don't affect them, and they don't hold those up.
pub fn Corpus.start(self, query: Query, shown: Columns<LayerName>) -> (Execution, Columns<Layer>) {
  _lock = @folder.lock(shared: true)
  execution = Execution.new(query, Tuning {}, operand => @index(operand))
  (execution, columns.open(shown, name => @layer(name)))
}

fn Corpus.index(self, operand: Operand) -> Index {
  @layer(operand.layer).into_index(operand.selection) catch layer.MissingLabel { label: wanted } {
    fail Refusal.no_such_label(operand.layer, wanted)
  }
}

// Adds to a layer, which it creates if need be. Like each change, it returns the new summary.
pub fn Corpus.add(self, name: LayerName, take listed: Contents, is_replacing: Bool) -> Text {
  // A command that fails leaves an empty list in its pipe, and the old spans can't be got back.
  if is_replacing and listed.spans.is_empty() { fail Refusal.no_spans }

  _lock = @folder.lock()
  if not is_replacing and @folder.has(file_of(name)) { listed.add(@layer(name).into_contents()) }
  @save(name, listed)
}

// Spans that the layer doesn't have are ignored.
pub fn Corpus.remove(self, name: LayerName, spans: [Span]) -> Text {
  _lock = @folder.lock()
  var kept = @layer(name).into_contents()
  kept.remove_spans(spans)
  @save(name, kept)
}

// Labels that a span doesn't have are ignored, and every span stays.
pub fn Corpus.remove_labels(self, name: LayerName, listed: Contents) -> Text {
  _lock = @folder.lock()
  var kept = @layer(name).into_contents()
  kept.remove_labels(listed)
  @save(name, kept)
}

// This doesn't read the layer, so it works on a damaged one.
pub fn Corpus.drop_layer(self, name: LayerName) {
  _lock = @folder.lock()
  if not @folder.has(file_of(name)) { fail Refusal.no_such_layer(name) }

  @folder.remove(file_of(name))
}

fn Corpus.save(self, name: LayerName, take contents: Contents) -> Text {
  file = layer.build(contents)
  @folder.save(file_of(name), file)
  Layer.new(blocks.Reader.in_memory(file)).into_summary()
}

// The layer stays as it is now, even if it's changed while it's being read.
pub fn Corpus.layer(self, name: LayerName) -> Layer {
  file = @folder.file(file_of(name)) else fail Refusal.no_such_layer(name)

  // This catches a file that was copied from the corpus of a longer text.
  opened = Layer.new(blocks.Reader.new(file))
  if opened.reach() > @text.size() { fail Refusal.past_the_text(name) }

  opened
}

fn file_of(name: LayerName) -> Text { "{name}{layer_suffix}" }
