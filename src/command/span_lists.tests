// Which span lists are accepted. One that's refused changes nothing.
import server/scenarios { run_command, write_file }
import ../main {
  Change, all_files, all_layers, no_spans, prints, refuses, said, with_labelled_saga, with_machine,
  with_saga, with_text,
}
import ../model
import ../samples { SmallSpan }
import ../span { Span }

test "one bad line refuses the whole list" with scenarios {
  with_saga(() => {
    expect run_command("add saga page -", input: "1 2\n\n50 52")
      == refuses("line 3: the text ends at 51")
    expect run_command("add saga page -", input: "1 2\n5 5")
      == refuses("line 2: a span has to end after it starts")
    expect run_command("add saga new -", input: "one two")
      == refuses("line 1: expected a start and an end")
    expect run_command("layers saga") == prints(all_layers)
  })
}

test "one bad label refuses the whole list" with scenarios {
  command = each(Change.add_labels, :replace_labels, :remove_labels).command("speech")
  with_labelled_saga(() => {
    before = all_files()
    expect run_command(command, input: concat(["3 8\tGunnar\n0 18\tNj", [0xe1], "ll"]))
      == refuses("line 2: a label has to be UTF-8")
    expect run_command(command, input: "3 8\tGunnar\n0 18\tNjáll\u{c}\r\n")
      == refuses("line 2: a label can't have a control character")
    expect all_files() == before
  })
}

test "a list whose lines end with CR alone is refused, and isn't read as one line" with scenarios {
  list = each("0\t7\tÞá kvað\r14\t30\tFögur\r", "# pages\r0 7\r14 30\r")
  with_saga(() => {
    expect run_command("add saga page - --replace", input: list)
      == refuses("line 1: a line has to end with LF or CR LF, and not with CR alone")
    expect run_command("layers saga") == prints(all_layers)
  })
}

test "a row that lacks its start or its end is a bad line, and changes nothing" with scenarios {
  command = each(Change.all).command("page")
  row = each("10\t\t25", "10\t \t25", "\t0\t23")
  with_saga(() => {
    before = all_files()
    expect run_command(command, input: "23\t51\t1\n\n{row}\n")
      == refuses("line 3: a tab leaves the start or the end empty")
    expect all_files() == before
  })
}

test "a spreadsheet's rows are kept, unless a tab leaves a start or an end empty" with scenarios {
  pages = "  0 \t 8\t9\n\t\t\n\t# the next leaf\n8\t19\t\t10\r\n19   29\t11\t\n"
  with_text("Þá kvað hann vísu. Njáll hló.", () => {
    expect run_command("add saga page - --labels", input: pages)
      == prints("page: 3 spans, flat, 3 labels\n")
    expect run_command("add saga page - --labels", input: "0\t3\t1\n10\t \t25\n")
      == refuses("line 2: a tab leaves the start or the end empty")
    expect run_command("remove saga page -", input: "0\t8\n\n\t8\t19\n")
      == refuses("line 3: a tab leaves the start or the end empty")
    expect run_command("query saga page --labels page")
      == prints("0\t8\t9\n8\t19\t10\n19\t29\t11\n")
  })
}

table Ending | characters: Str {
  lf         | "\n"
  cr_lf      | "\r\n"
  cr         | "\r"
}

// A line of a span list, as a person or a spreadsheet might write it.
type Line = blank | comment | bare(SmallSpan) | noted(SmallSpan)
type Lines = List<(Line, Ending)> where it.size <= 8

test "a list is kept whole or refused whole, however its lines look" (lines: Lines) with scenarios {
  set_time_limit(120s)
  var list = "", listed = List<Span>()
  for (line, ending) in lines {
    list.add(match line {
      :blank => " "
      :comment => "# 9 10"
      :bare(it) => "{it.start} {it.end}"
      :noted(it) => "{it.start}\t{it.end}\t9 10"
    })

    list.add(ending.characters)
    if line is :bare(it) | :noted(it) { listed.push(it) }
  }

  text = "x".repeat(10)
  with_text(text, () => {
    added = run_command("add saga a -", input: list)
    if added.exit_code == 0 {
      expect run_command("query saga a")
        == prints(model.lines(samples.arranged(listed, span.text_order), text))
    } else {
      expect added.exit_code == 1 and lines.any(line => line.1 is :cr)
      expect run_command("layers saga") == prints("")
    }
  })
}

test "a mistyped query that's piped into a replacement leaves the layer" with scenarios {
  with_saga(() => {
    mistyped = run_command("query saga 'speech within pgae'")
    expect mistyped == refuses("there's no layer named pgae")
    expect run_command("add saga speech - --replace", input: mistyped.stdout) == refuses(no_spans)
    expect run_command("layers saga") == prints(all_layers)
  })
}

test "a folder that isn't a corpus is reported before a list with no spans is" with scenarios {
  with_saga(() => {
    expect run_command("add sgaa speech - --replace") == refuses("\"sgaa\" isn't a corpus")
  })
}

test "remove accepts a list with no spans, and can take a layer's last span" with scenarios {
  with_saga(() => {
    expect run_command("remove saga speech -") == prints("speech: 1 span, flat\n")
    expect run_command("remove saga speech speech.txt") == prints("speech: 0 spans, flat\n")
  })
}

test "a list with no spans can be added, but can't replace a layer or make one" with scenarios {
  with_machine(() => {
    write_file("saga.txt", "Þá kvað hann vísu.")
    write_file("verse.txt", "# none found yet\r\n\r\n  \n# 8 12\n")
    expect run_command("init saga saga.txt") == prints("")
    expect run_command("add saga speech -", input: "0 18\n3 7\n")
      == prints("speech: 2 spans, nested\n")

    expect run_command("add saga speech - --replace") == refuses(no_spans)
    expect run_command("add saga verse verse.txt --replace") == refuses(no_spans)
    expect run_command("add saga hand -") == prints("hand: 0 spans, flat\n")
    expect run_command("layers saga") == prints("hand: 0 spans, flat\nspeech: 2 spans, nested\n")
    expect run_command("query saga speech") == prints("0\t18\tÞá kvað hann vísu.\n3\t7\tkvað\n")

    expect run_command("add saga speech - --replace", input: "# only one is left\n\n8 12\n")
      == prints("speech: 1 span, flat\n")
  })
}

table Filler | line: Str {
  nothing    | "\n"
  blanks     | " \t\r\n"
  comment    | "# 8 12\n"
  indented   | "  #\r\n"
}

type Fillers = List<Filler> where it.size <= 4

test "whatever the layer and the list, a replacement has a span or changes no file" (
  fillers: Fillers,
  has_mark: Bool,
  is_piped: Bool,
) with scenarios {
  set_time_limit(120s)
  padding = (if has_mark { "\u{feff}" } else { "" }) + fillers.map(it => it.line).join("")
  with_saga(() => {
    expect run_command("add saga empty -") == prints("empty: 0 spans, flat\n")
    write_file("saga/damaged.layer", "spans\n")

    for name in ["speech", "empty", "damaged", "missing"] {
      command = "add saga {name} {if is_piped { "-" } else { "list.txt" }} --replace"
      for (last_line, expected) in [
        ("", refuses(no_spans)),
        ("# 0 7", refuses(no_spans)),
        ("0", refuses("line {fillers.size + 1}: expected a start and an end")),
        ("0 7", prints("{name}: 1 span, flat\n")),
      ] {
        list = padding + last_line
        write_file("list.txt", list)
        before = all_files()
        expect run_command(command, input: list) == expected
        expect (all_files() == before) == (expected.exit_code != 0)
      }

      expect run_command("query saga {name}") == prints(said)
    }
  })
}
