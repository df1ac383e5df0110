import cli
import file_changes
import io
import system
import ./blocks
import ./columns { Columns }
import ./corpus { Corpus }
import ./folder { Folder }
import ./margin { Margin }
import ./query { LayerName }
import ./span_list
import ./trace { Trace }

// Keeps layers of spans over a text, and finds passages by how they lie against each other.
type Command =
  // make a corpus from a UTF-8 text
  | init(corpus: cli.File, text: cli.FileOrDash)
  // add spans to a layer, from lines of START END
  | add(corpus: cli.File, layer: LayerName, spans: cli.FileOrDash, AddOptions)
  // remove spans from a layer
  | remove(corpus: cli.File, layer: LayerName, spans: cli.FileOrDash, RemoveOptions)
  // delete a layer
  | drop(corpus: cli.File, layer: LayerName)
  // list the layers
  | layers(corpus: cli.File)
  // list a layer's labels, and how many spans have each
  | labels(corpus: cli.File, layer: LayerName)
  // print the passages that match, as in 'verse within (speech crossing page)'
  | query(corpus: cli.File, query: Text, QueryOptions)

data AddOptions {
  replace: Bool,  // discard the spans that the layer has, and their labels
  labels: Bool,   // keep each tab-separated field after END as a label
}

data RemoveOptions {
  labels: Bool,  // take just the listed labels off the spans, and leave the spans
}

data QueryOptions {
  from: Size?,  // only passages that start at or after this position (with --backward, before it)
  backward: Bool,  // last passage first
  limit: Size?,  // stop after N passages
  count: Bool,  // print only how many there are
  widen: Size?,  // start each passage N characters earlier, and end it N characters later
  // before the text, a column of labels for each of these layers, as in page,speech
  cite: LayerNames?,
  labels: LayerName?,  // in place of the text, the labels that each passage has in this layer
  explain: Bool,       // show the operators, and which operand drove them, on standard error
  trace: Bool,         // show which operand drove each single search, on standard error
}
  where cite is none or labels is none, "--cite and --labels can't be used together",
    widen is none or labels is none, "--widen and --labels can't be used together"

data LayerNames { names: List<LayerName> }

LayerNames is Shown, FromText {
  misfit = "must be layers' names with commas between them"

  fn text(self) -> Text { @names.join(",") }

  fn read(text: Str) -> LayerNames? {
    var names = List<LayerName>()
    for name in text.split(',') { names.push(try LayerName.of(name)) }
    LayerNames { names }
  }
}

Command is cli.Cli

QueryOptions is cli.Cli {
  from as "--from POSITION", cite as "--cite LAYERS", labels as "--labels LAYER"
}

data BadQuery { problem: Text }

BadQuery is Shown {
  fn text(self) -> LogLine { "can't read the query: {system.unquoted_line(@problem)}" }
}

// A file is only ever replaced or removed whole, in an open folder, and only after taking the
// writers' lock.
claim never uses files except [
  files.read,
  io.Folder.open_or_create,
  io.Folder.open_to_edit,
  io.Folder.lock,
  Folder.save,
  io.Folder.remove,
]

claim before Folder.save() { io.Folder.lock(shared: false) returned _ }
claim before io.Folder.remove() { io.Folder.lock(shared: false) returned _ }

// Nothing is saved once damage has been found.
claim before Folder.save() { blocks.Reader.damaged never called }

fn main() -> u8 {
  command = cli.read<Command>("spans") catch e { return cli.report(e) }
  run(command) catch e { return io.report(1, "spans: {e}") }

  0
}

spec fn Command.is_replacement(self) -> Bool { self is :add(_, _, _, options) and options.replace }

fn run(command: Command) {
  // A replacement never leaves a layer with no spans, and one that's refused changes no file.
  claim before Corpus.save(_, _, saved) {
    not (command.is_replacement() and saved.spans.is_empty())
  }

  claim if command.is_replacement() { io.Folder.remove never called }
  claim never uses Folder.save except [corpus.create, Corpus.save]
  claim if (fails corpus.Refusal) or (fails span_list.Mistake) { Folder.save never called }

  // A command that finds no corpus, or finds that its own has gone, has changed nothing. It may
  // have begun a save, so this is about the step that puts the new file in place.
  claim if fails folder.NoCorpus(_) {
    file_changes.PendingFile.commit never called and io.Folder.remove never called
  }

  match command {
    :init(place, text) => corpus.create(place.path(), read_text(text))
    :add(place, name, list, options) => {
      opened = Corpus.open(place.path(), :editing)
      listed = span_list.read(reader_of(list), opened.text.size(), has_labels: options.labels)
      print_layer(name, opened.add(name, listed, is_replacing: options.replace))
    }
    :remove(place, name, list, options) => {
      opened = Corpus.open(place.path(), :editing)
      listed = span_list.read(reader_of(list), opened.text.size(), has_labels: options.labels)
      summary = if options.labels {
        opened.remove_labels(name, listed)
      } else {
        opened.remove(name, listed.spans)
      }

      print_layer(name, summary)
    }
    :drop(place, name) => Corpus.open(place.path(), :editing).drop_layer(name)
    :layers(place) => for (name, summary) in Corpus.open(place.path(), :reading).layers() {
      print_layer(name, summary)
    }
    :labels(place, name) => print_labels(Corpus.open(place.path(), :reading), name)
    :query(place, text, options) => with Trace = trace.ErrorStream { is_on: options.trace } {
      run_query(Corpus.open(place.path(), :reading), text, options)
    }
  }
}

fn print_layer(name: LayerName, summary: Str) { Console.print("{name}: {summary}") }

fn print_labels(opened: Corpus, name: LayerName) {
  claim never uses files except [files.read]

  var layer = opened.layer(name)
  counts = layer.label_counts()
  io.with_stdout(add => for (label, count) in counts { add("{label}\t{count}\n") })
}

fn run_query(take opened: Corpus, text: Str, options: QueryOptions) {
  claim never uses files except [files.read, io.Folder.lock]

  parsed = query.parse(text) catch e { fail BadQuery { problem: e.text() } }
  var (execution, shown) = opened.start(parsed, options.columns()), count = 0
  margin = Margin { width: options.widen else 0, text_size: opened.text.size() }
  execution.seek(if options.backward { :backward } else { :forward }, options.from, margin)

  io.with_stdout(add => {
    var line = ""  // Reusing this saves an allocation for each passage.
    while options.limit != count and execution.next() is some(passage) {
      count += 1
      if options.count { continue }

      columns.write_line(passage, edit shown, edit opened.text, edit line)
      add(line)
    }

    if options.count { add("{count}\n") }
  })

  if options.explain {
    io.print_error("{execution.source()}\n{execution.explanation()}")
  }
}

fn QueryOptions.columns(self) -> Columns<LayerName> {
  if @labels is some(name) { :labels(name) } else { :text(cited: @cite?.names else []) }
}

fn reader_of(file: cli.FileOrDash) -> io.Reader { io.reader_or_stdin(file.path()) }

fn read_text(file: cli.FileOrDash) -> Text {
  reader_of(file).read_all().into_text() else fail io.Error { path: file.text(), reason: :not_utf8 }
}
