import cli
import io
import ./corpus { Corpus }
import ./explain
import ./query { LayerName }
import ./span { Span }
import ./span_list

// Keeps layers of spans over a text, and finds passages by how they lie against each other.
type Command =
  | init(corpus: cli.File, text: cli.FileOrDash)  // make a corpus from a UTF-8 text
  // add spans to a layer, from lines of START END
  | add(corpus: cli.File, layer: LayerName, spans: cli.FileOrDash, AddOptions)
  | layers(corpus: cli.File)  // list the layers

data AddOptions {
  replace: Bool,  // discard the spans that the layer has
}

Command is cli.Cli

fn main() -> u8 {
  command = cli.read<Command>("spans") catch e { return cli.report(e) }
  run(command) catch e { return io.report(1, "spans: {e}") }

  0
}

fn run(command: Command) {
  match command {
    :init(folder, text) => corpus.create(folder.path(), read_text(text))
    :add(folder, name, list, options) => {
      opened = Corpus.open(folder.path())
      layer = opened.add(name, read_spans(list, opened.text.size()), is_replacing: options.replace)
      Console.print("{name}: {explain.summary(layer)}")
    }
    :layers(folder) => for (name, layer) in Corpus.open(folder.path()).layers() {
      Console.print("{name}: {explain.summary(layer)}")
    }
  }
}

fn read_text(file: cli.FileOrDash) -> Text {
  io.reader_or_stdin(file.path()).read_all().into_text()
    else fail io.Error { path: file.text(), reason: :not_utf8 }
}

fn read_spans(file: cli.FileOrDash, text_size: Size) -> List<Span> {
  var spans = List<Span>(), line_number = 0
  io.reader_or_stdin(file.path()).each_line(line => {
    line_number += 1
    parsed = span_list.parse_line(line, text_size) catch problem {
      fail span_list.Mistake { line_number, problem }
    }

    if parsed is some(span) { spans.push(span) }
  })

  spans
}
