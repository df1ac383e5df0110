// These tests run the real main on a simulated machine.
import server/scenarios { CommandResult, run_command }

const files: [(Str, [u8])] = [
  ("saga.txt", "Þá kvað hann: Fögur er hlíðin,\nog mun eg ríða heim."),
  ("page.txt", "0 23\n23 51\n"),
  ("speech.txt", "# Gunnar\n14\t51\tat the river\n"),
  ("verse.txt", "31 51\n0 7\n14 30\n31 51\n"),
]

// Runs a test on a corpus named saga, which has the layers page, speech and verse.
fn with_saga(scene: fn()) {
  scenarios.run(main, autostart: false, files: files, () => {
    expect run_command("init saga saga.txt") == CommandResult {}
    for layer in ["page", "speech", "verse"] {
      expect run_command("add saga {layer} {layer}.txt").exit_code == 0
    }

    scene()
  })
}

fn prints(stdout: Str) -> CommandResult { CommandResult { stdout } }

fn refuses(message: Str) -> CommandResult {
  CommandResult { exit_code: 1, stderr: "spans: {message}\n" }
}

const all_layers = "page: 2 spans, flat\nspeech: 1 span, flat\nverse: 3 spans, flat\n"

test "layers are kept between runs, without repeats" with scenarios {
  with_saga(() => { expect run_command("layers saga") == prints(all_layers) })
}

test "a layer is nested from the moment that one of its spans is" with scenarios {
  with_saga(() => {
    expect run_command("add saga speech -", input: "23 29") == prints("speech: 2 spans, nested\n")
    expect run_command("add saga speech - --replace", input: "23 29")
      == prints("speech: 1 span, flat\n")
    expect run_command("add saga vísa -") == prints("vísa: 0 spans, flat\n")
  })
}

test "one bad line refuses the whole list" with scenarios {
  with_saga(() => {
    expect run_command("add saga page -", input: "1 2\n\n50 52")
      == refuses("line 3: the text ends at 51")
    expect run_command("add saga page -", input: "1 2\n5 5")
      == refuses("line 2: a span has to end after it starts")
    expect run_command("add saga new -", input: "one two")
      == refuses("line 1: expected a start and an end")
    expect run_command("layers saga") == prints(all_layers)
  })
}

test "a corpus is made once, from UTF-8" with scenarios {
  with_saga(() => {
    expect run_command("init saga -", input: "another text")
      == refuses("\"saga\" already holds a corpus")
    expect run_command("init latin -", input: [0xfe]) == refuses("\"-\": it isn't UTF-8 text")
    expect run_command("layers latin") == refuses("\"latin\" isn't a corpus")
  })
}

test "a layer's name can't be a path or an operator" with scenarios {
  with_saga(() => {
    expect run_command("add saga {each("../page", "within", "Page", "''")} page.txt").exit_code == 2
  })
}
