// Helpers and sample corpora for the tests in command/, which run the real main on a simulated
// machine.
import server/scenarios { CommandResult, main_host, read_file_bytes, run_command }

pub fn prints(stdout: Str) -> CommandResult { CommandResult { stdout } }

pub fn refuses(message: Str) -> CommandResult {
  CommandResult { exit_code: 1, stderr: "spans: {message}\n" }
}

pub const no_spans = "the list has no spans, so nothing was replaced (to delete a layer, use drop)"

pub fn contents(path: Str) -> List<u8> { read_file_bytes(path) else panic("the file is there") }

// The fake disk also lists files that have lost their names, under keys that begin with NUL.
pub fn all_files() -> Map<Text, List<u8>> {
  var named = main_host().edit_disk(disk => copy disk.files)
  named.retain((path, _) => not path.starts_with("\u{0}"))
  named
}

// The ways to change a layer with a list of spans.
pub table Change | arguments: Str {
  add            | "add"
  add_labels     | "add --labels"
  replace        | "add --replace"
  replace_labels | "add --labels --replace"
  remove         | "remove"
  remove_labels  | "remove --labels"
}

pub fn Change.command(self, layer: Str, list: Str = "-") -> Text {
  "{@arguments} saga {layer} {list}"
}

// Runs a test on a machine that has the program, and no files.
pub fn with_machine(scene: fn()) { scenarios.run(main, autostart: false, scene) }

// Runs a test on a corpus named saga, which has this text and no layers.
pub fn with_text(text: Str, scene: fn()) {
  with_machine(() => {
    expect run_command("init saga -", input: text) == prints("")
    scene()
  })
}

const files: [(Str, [u8])] = [
  ("saga.txt", "Þá kvað hann: Fögur er hlíðin,\nog mun eg ríða heim."),
  ("page.txt", "0 23\n23 51\n"),
  ("speech.txt", "# Gunnar\n14\t51\tat the river\n"),
  ("verse.txt", "31 51\n0 7\n14 30\n31 51\n"),
]

// Runs a test on a corpus named saga, which has the layers page, speech and verse.
pub fn with_saga(scene: fn()) {
  scenarios.run(main, autostart: false, files: files, () => {
    expect run_command("init saga saga.txt") == CommandResult {}
    for layer in ["page", "speech", "verse"] {
      expect run_command("add saga {layer} {layer}.txt").exit_code == 0
    }

    scene()
  })
}

pub const all_layers = "page: 2 spans, flat\nspeech: 1 span, flat\nverse: 3 spans, flat\n"

// These are its verses, as a query prints them.
pub const said = "0\t7\tÞá kvað\n"
pub const first_line = "14\t30\tFögur er hlíðin,\n"
pub const second_line = "31\t51\tog mun eg ríða heim.\n"

const speakers = "0 18\tNjáll\n8 12\t Hǫ́skuldr \t\tGunnar\r\n# the speaker of the last is unknown\n"
  + "19 29\n0 18\tscribe [?]\tNjáll\n3 8\tGunnar\n13 17\tGunar\n"

// Runs a test on a corpus named saga, whose layers speech and page have labels.
pub fn with_labelled_saga(scene: fn()) {
  with_text("Þá kvað hann vísu. Njáll hló.", () => {
    expect run_command("add saga speech - --labels", input: speakers)
      == prints("speech: 5 spans, nested, 5 labels\n")
    expect run_command("add saga page - --labels", input: "19\t24\t10v\n0\t8\t9v\n8\t19\t10r\n")
      == prints("page: 3 spans, flat, 3 labels\n")
    expect run_command(
      "remove saga speech - --labels",
      input: "13 17\tGunar\n3 8\tNjáll\n0 2\tGunnar\n8 12\n",
    ) == prints("speech: 5 spans, nested, 4 labels\n")
    scene()
  })
}

// Each Change does something different to its speeches with this list.
pub const new_labels = "0 2\tFlosi\n3 8\tGunnar\tFlosi\n"

// Runs a test on a corpus named saga, whose layers word and page have labels.
pub fn with_worded_saga(scene: fn()) {
  words = "0 2\tþá\n3 7\tkveða\n8 12\thann\n13 17\tvísa\n19 24\tNjáll\n25 28\thlæja\n"
  with_text("Þá kvað hann vísu.\nNjáll hló.", () => {
    expect run_command("add saga word - --labels", input: words)
      == prints("word: 6 spans, flat, 6 labels\n")
    expect run_command("add saga page - --labels", input: "0 8\t9v\n8 19\t10r\n19 29\t10v\n")
      == prints("page: 3 spans, flat, 3 labels\n")
    scene()
  })
}

// Runs a test on a corpus named saga, whose layer word has phrases too, so that it nests.
pub fn with_phrased_saga(scene: fn()) {
  words = "0 2\tþá\n3 7\tkveða\tverb\n3 17\tverb\tphrase\n8 12\thann\n13 17\tvísa\n19 24\tNjáll\n"
    + "19 28\tphrase\n25 28\thlæja\tverb\n"
  with_text("Þá kvað hann vísu. Njáll hló.", () => {
    expect run_command("add saga word - --labels", input: words)
      == prints("word: 8 spans, nested, 8 labels\n")
    expect run_command("add saga page - --labels", input: "0 8\t9\n8 19\t10\n19 29\t11\n")
      == prints("page: 3 spans, flat, 3 labels\n")
    scene()
  })
}

// Runs a test on a corpus named saga, whose text has characters that are printed as escapes.
pub fn with_escaped_saga(scene: fn()) {
  words = "0 2\tþá\n3 7\tkveða\n8 12\thann\n13 17\tvísa\n20 25\tNjáll\n26 29\thlæja\n"
  with_text("Þá kvað\thann\\vísu.\r\nNjáll\u{1b}hló.", () => {
    expect run_command("add saga word - --labels", input: words)
      == prints("word: 6 spans, flat, 6 labels\n")
    expect run_command("add saga page -", input: "20 30\n0 8\t9v\n8 20\n0 8\n")
      == prints("page: 3 spans, flat\n")
    scene()
  })
}
