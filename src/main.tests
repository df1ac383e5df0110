// These tests run the real main on a simulated machine.
import server/scenarios { CommandResult, main_host, read_file_bytes, run_command, write_file }

const files: [(Str, [u8])] = [
  ("saga.txt", "Þá kvað hann: Fögur er hlíðin,\nog mun eg ríða heim."),
  ("page.txt", "0 23\n23 51\n"),
  ("speech.txt", "# Gunnar\n14\t51\tat the river\n"),
  ("verse.txt", "31 51\n0 7\n14 30\n31 51\n"),
]

// Runs a test on a machine that has the program, and no files.
pub fn with_machine(scene: fn()) { scenarios.run(main, autostart: false, scene) }

// Runs a test on a corpus named saga, which has this text and no layers.
pub fn with_text(text: Str, scene: fn()) {
  with_machine(() => {
    expect run_command("init saga -", input: text) == prints("")
    scene()
  })
}

// Runs a test on a corpus named saga, which has the layers page, speech and verse.
pub fn with_saga(scene: fn()) {
  scenarios.run(main, autostart: false, files: files, () => {
    expect run_command("init saga saga.txt") == CommandResult {}
    for layer in ["page", "speech", "verse"] {
      expect run_command("add saga {layer} {layer}.txt").exit_code == 0
    }

    scene()
  })
}

pub fn contents(path: Str) -> List<u8> { read_file_bytes(path) else panic("the file is there") }

pub fn prints(stdout: Str) -> CommandResult { CommandResult { stdout } }

pub fn refuses(message: Str) -> CommandResult {
  CommandResult { exit_code: 1, stderr: "spans: {message}\n" }
}

// The ways to change a layer with a list of spans.
pub table Change | arguments: Str {
  add            | "add"
  add_labels     | "add --labels"
  replace        | "add --replace"
  replace_labels | "add --labels --replace"
  remove         | "remove"
  remove_labels  | "remove --labels"
}

pub fn Change.command(self, layer: Str, list: Str = "-") -> Text {
  "{@arguments} saga {layer} {list}"
}

pub const all_layers = "page: 2 spans, flat\nspeech: 1 span, flat\nverse: 3 spans, flat\n"

pub const no_spans = "the list has no spans, so nothing was replaced (to delete a layer, use drop)"

pub const said = "0\t7\tÞá kvað\n"
pub const first_line = "14\t30\tFögur er hlíðin,\n"
const second_line = "31\t51\tog mun eg ríða heim.\n"

test "a query prints its passages" with scenarios {
  with_saga(() => {
    expect run_command("query saga 'verse within (speech crossing page)'")
      == prints(first_line + second_line)
    expect run_command("query saga 'page containing speech'") == prints("")
    expect run_command("query saga speech")
      == prints("14\t51\tFögur er hlíðin,\\nog mun eg ríða heim.\n")
  })
}

test "a query goes either way from a position, and stops at a limit" with scenarios {
  with_saga(() => {
    expect run_command("query saga verse --backward") == prints(second_line + first_line + said)
    expect run_command("query saga verse --from 14") == prints(first_line + second_line)
    expect run_command("query saga verse --from 14 --backward") == prints(said)
    expect run_command("query saga verse --from 0 --backward") == prints("")
    expect run_command("query saga verse --from 1 --limit 1") == prints(first_line)
    expect run_command("query saga verse --limit 0") == prints("")
    expect run_command("query saga verse --count") == prints("3\n")
    expect run_command("query saga verse --from 72057594037927936 --count") == prints("0\n")
    expect run_command("query saga verse --from=-1").exit_code == 2
  })
}

test "a query's output can be added as a layer" with scenarios {
  with_saga(() => {
    found = run_command("query saga 'verse or speech'")
    expect run_command("add saga both -", input: found.stdout) == prints("both: 4 spans, nested\n")
    expect run_command("query saga both") == found
  })
}

test "a query that can't be run says why" with scenarios {
  with_saga(() => {
    expect run_command("query saga 'verse within hand'") == refuses("there's no layer named hand")
    expect run_command("query saga 'verse inside page'")
      == refuses("can't read the query: expected an operator, on line 1, column 7")

    expect run_command("init short -", input: "Þá") == CommandResult {}
    write_file("short/page.layer", contents("saga/page.layer"))
    expect run_command("query short page")
      == refuses("the layer page goes past the end of the text")
  })
}

// The fake disk also lists files that have lost their names, under keys that begin with NUL.
pub fn all_files() -> Map<Text, List<u8>> {
  var named = main_host().edit_disk(disk => copy disk.files)
  named.retain((path, _) => not path.starts_with("\u{0}"))
  named
}

const speakers = "0 18\tNjáll\n8 12\t Hǫ́skuldr \t\tGunnar\r\n# the speaker of the last is unknown\n"
  + "19 29\n0 18\tscribe [?]\tNjáll\n3 8\tGunnar\n13 17\tGunar\n"

// Runs a test on a corpus named saga, whose layers speech and page have labels.
pub fn with_labelled_saga(scene: fn()) {
  with_text("Þá kvað hann vísu. Njáll hló.", () => {
    expect run_command("add saga speech - --labels", input: speakers)
      == prints("speech: 5 spans, nested, 5 labels\n")
    expect run_command("add saga page - --labels", input: "19\t24\t10v\n0\t8\t9v\n8\t19\t10r\n")
      == prints("page: 3 spans, flat, 3 labels\n")
    expect run_command(
      "remove saga speech - --labels",
      input: "13 17\tGunar\n3 8\tNjáll\n0 2\tGunnar\n8 12\n",
    ) == prints("speech: 5 spans, nested, 4 labels\n")
    scene()
  })
}

const labelled_layers = "page: 3 spans, flat, 3 labels\nspeech: 5 spans, nested, 4 labels\n"
const speech_labels = "Gunnar\t2\nHǫ́skuldr\t1\nNjáll\t1\nscribe [?]\t1\n"

test "labels are kept between runs, and listed with their counts" with scenarios {
  with_labelled_saga(() => {
    expect run_command("layers saga") == prints(labelled_layers)
    expect run_command("labels saga speech") == prints(speech_labels)
    expect run_command("labels saga verse") == refuses("there's no layer named verse")
  })
}

test "without --labels, notes are ignored and old labels stay" with scenarios {
  with_labelled_saga(() => {
    expect run_command("add saga speech -", input: concat(["0 18\tFlosi\n0 2\t", [0xff, 0]]))
      == prints("speech: 6 spans, nested, 4 labels\n")
    expect run_command("labels saga speech") == prints(speech_labels)
  })
}

test "a span's labels go with it, whether it's removed or replaced" with scenarios {
  with_labelled_saga(() => {
    expect run_command("remove saga speech -", input: "0 18\tNjáll\n8 12")
      == prints("speech: 3 spans, flat, 1 label\n")
    expect run_command("add saga speech -", input: "0 18")
      == prints("speech: 4 spans, nested, 1 label\n")
    expect run_command("add saga speech - --replace --labels", input: "3 8\ta\\b \"c\"")
      == prints("speech: 1 span, flat, 1 label\n")
    expect run_command("labels saga speech") == prints("a\\b \"c\"\t1\n")
    expect run_command("add saga speech - --replace", input: "3 8\tGunnar")
      == prints("speech: 1 span, flat\n")
    expect run_command("labels saga speech") == prints("")
  })
}

test "a query asks for the spans that have a label, or that have none" with scenarios {
  with_labelled_saga(() => {
    expect run_command("query saga 'speech[Gunnar]'") == prints("3\t8\tkvað \n8\t12\thann\n")
    expect run_command("query saga 'speech[] within page[10r]'") == prints("13\t17\tvísu\n")
    expect run_command("query saga 'page[]'") == prints("")
  })

  with_saga(() => {
    expect run_command("query saga 'verse[]'") == run_command("query saga verse")
  })
}

test "a label that the layer lacks fails the query" with scenarios {
  options = each("", "--count", "--limit 0")
  with_labelled_saga(() => {
    expect run_command("add saga bare -", input: "0 2\tGunnar") == prints("bare: 1 span, flat\n")
    for (name, wanted) in [
      ("speech", "Gunar"),
      ("page", "Njáll"),
      ("bare", "Gunnar"),
      ("page", "a \"b\""),
    ] {
      expect run_command("query saga 'page not overlapping {name}[{wanted}]' {options}")
        == refuses("the layer {name} has no label \"{wanted}\"")
    }
  })
}

test "a query cites the labels of the spans that overlap each passage" with scenarios {
  with_labelled_saga(() => {
    asked = `'speech[Gunnar] or speech[scribe [?\]] crossing page or speech[]'`
    expect run_command("query saga {asked} --cite page,speech --backward") == prints(
      "19\t29\t10v\t\tNjáll hló.\n"
        + "13\t17\t10r\tNjáll; scribe [?]\tvísu\n"
        + "8\t12\t10r\tNjáll; scribe [?]; Gunnar; Hǫ́skuldr\thann\n"
        + "3\t8\t9v\tNjáll; scribe [?]; Gunnar\tkvað \n"
        + "0\t18\t9v; 10r\tNjáll; scribe [?]; Gunnar; Hǫ́skuldr\tÞá kvað hann vísu.\n"
    )

    expect run_command("add saga bare -", input: "0 2").exit_code == 0
    expect run_command("query saga bare --cite page,bare,page") == prints("0\t2\t9v\t\t9v\tÞá\n")
  })
}

test "a query prints each span's own labels, so that a layer can be narrowed" with scenarios {
  with_labelled_saga(() => {
    expect run_command("query saga 'speech or page[9v]' --labels speech") == prints(
      "0\t8\n0\t18\tNjáll\tscribe [?]\n3\t8\tGunnar\n8\t12\tGunnar\tHǫ́skuldr\n13\t17\n19\t29\n"
    )

    found = run_command("query saga 'speech within page' --labels speech")
    expect run_command("add saga speech - --labels --replace", input: found.stdout)
      == prints("speech: 3 spans, flat, 2 labels\n")
    expect run_command("query saga speech --labels speech") == found
  })
}

test "a count is only a count, but the layers to show have to be there" with scenarios {
  option = each("--cite", "--labels")
  with_labelled_saga(() => {
    expect run_command("query saga speech {option} page --count") == prints("5\n")
    expect run_command("query saga speech {option} hand {each("", "--count")}")
      == refuses("there's no layer named hand")
  })
}

test "labels are shown in only one way, for names that layers could have" with scenarios {
  options = each(
    "--cite page --labels page",
    "--cite page,",
    "--cite ''",
    "--cite ../page",
    "--labels page,speech",
  )
  with_labelled_saga(() => {
    expect run_command("query saga speech {options}").exit_code == 2
  })
}

// Each Change does something different with this list.
pub const new_labels = "0 2\tFlosi\n3 8\tGunnar\tFlosi\n"

// Runs a test on a corpus named saga, whose layers word and page have labels.
pub fn with_worded_saga(scene: fn()) {
  words = "0 2\tþá\n3 7\tkveða\n8 12\thann\n13 17\tvísa\n19 24\tNjáll\n25 28\thlæja\n"
  with_text("Þá kvað hann vísu.\nNjáll hló.", () => {
    expect run_command("add saga word - --labels", input: words)
      == prints("word: 6 spans, flat, 6 labels\n")
    expect run_command("add saga page - --labels", input: "0 8\t9v\n8 19\t10r\n19 29\t10v\n")
      == prints("page: 3 spans, flat, 3 labels\n")
    scene()
  })
}

// Runs a test on a corpus named saga, whose layer word has phrases too, so that it nests.
fn with_phrased_saga(scene: fn()) {
  words = "0 2\tþá\n3 7\tkveða\tverb\n3 17\tverb\tphrase\n8 12\thann\n13 17\tvísa\n19 24\tNjáll\n"
    + "19 28\tphrase\n25 28\thlæja\tverb\n"
  with_text("Þá kvað hann vísu. Njáll hló.", () => {
    expect run_command("add saga word - --labels", input: words)
      == prints("word: 8 spans, nested, 8 labels\n")
    expect run_command("add saga page - --labels", input: "0 8\t9\n8 19\t10\n19 29\t11\n")
      == prints("page: 3 spans, flat, 3 labels\n")
    scene()
  })
}

test "a list of ors finds each of its operands' spans once" with scenarios {
  list = "word[verb] or word[þá] or word[phrase] or word[kveða] or word[hann] within page[9]"
    + " or word[verb]"
  with_phrased_saga(() => {
    expect run_command("query saga '{list}' --backward --cite page") == prints(
      "25\t28\t11\thló\n19\t28\t11\tNjáll hló\n3\t17\t9; 10\tkvað hann vísu\n3\t7\t9\tkvað\n"
        + "0\t2\t9\tÞá\n"
    )
  })
}

test "a chain of excepts leaves out the spans of each of its links" with scenarios {
  chain = "word except word[þá] except word[kveða] except (word[verb] except word[phrase])"
    + " except word[Njáll] except word[hann] or word[þá]"
  with_phrased_saga(() => {
    expect run_command("query saga '{chain}'")
      == prints("0\t2\tÞá\n3\t17\tkvað hann vísu\n13\t17\tvísu\n19\t28\tNjáll hló\n")
  })
}

test "a citation has each label once, in the text order of its spans" with scenarios {
  with_phrased_saga(() => {
    expect run_command("query saga page --cite word") == prints(
      "0\t8\tþá; kveða; verb; phrase\tÞá kvað \n8\t19\tphrase; verb; hann; vísa\thann vísu. \n"
        + "19\t29\tNjáll; phrase; hlæja; verb\tNjáll hló.\n"
    )
  })
}
