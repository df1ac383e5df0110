// A damaged file is reported, and is never printed or saved as if it were sound.
import server/scenarios { CommandResult, run_command, write_file }
import ../main {
  contents, new_labels, prints, refuses, with_labelled_saga, with_machine, with_saga,
}

test "a damaged byte in any file is reported, or else isn't needed" with scenarios {
  path = each("saga/corpus.text", "saga/verse.layer")
  with_saga(() => {
    expect run_command("add saga verse speech.txt").exit_code == 0  // It now has two trees.
    command = "query saga 'verse overlapping page'"
    right = run_command(command)
    sound = contents(path)

    for at in 0..sound.size {
      var damaged = copy sound
      damaged[at] ^= 0x10
      write_file(path, damaged)
      result = run_command(command)
      expect result == right or result == refuses("\"{path}\" is damaged")
    }
  })
}

test "a damaged layer is never added to, and can be replaced" with scenarios {
  with_saga(() => {
    write_file("saga/page.layer", "")
    expect run_command("add saga page page.txt") == refuses("\"saga/page.layer\" is damaged")
    expect run_command("add saga page page.txt --replace") == prints("page: 2 spans, flat\n")
  })
}

const word_count = 300

// Runs a test on a corpus named long. Its text has three blocks, and its layer word has two trees,
// each of which has a branch over three leaves.
fn with_long_saga(scene: fn()) {
  text = List.filled_by(word_count, at => "orð{at}".pad_end(30)).join("")
  words = List.filled_by(word_count, at => "{at * 30} {at * 30 + 8}\n").join("") + "0 38\n"
  with_machine(() => {
    expect run_command("init long -", input: text) == CommandResult {}
    expect run_command("add long word -", input: words) == prints("word: 301 spans, nested\n")
    scene()
  })
}

// Returns copies of the file that each have one damaged byte, at even steps through it.
fn damaged_copies(sound: [u8], count: Int) -> List<List<u8>> {
  List.filled_by(count, step => {
    var damaged = copy sound
    damaged[(2 * step + 1) * sound.size / (2 * count)] ^= 0x10
    damaged
  })
}

test "a query that meets damage partway has printed only right passages" with scenarios {
  set_time_limit(120s)
  path = each("long/corpus.text", "long/word.layer")
  command = "query long word {each("", "--backward")}"
  with_long_saga(() => {
    right = run_command(command)
    var stopped_partway = 0
    for damaged in damaged_copies(contents(path), 12) {
      write_file(path, damaged)
      result = run_command(command)
      if result == right { continue }  // The damage is in the tree by end.

      expect result == CommandResult { ..refuses("\"{path}\" is damaged"), stdout: result.stdout }
      expect right.stdout.starts_with(result.stdout)
      expect result.stdout.is_empty() or result.stdout.ends_with("\n")
      if not result.stdout.is_empty() { stopped_partway += 1 }
    }

    expect stopped_partway > 0
  })
}

test "a change never saves a layer with a damaged page as if it were sound" with scenarios {
  set_time_limit(120s)
  (command, input) = each(("add long word -", "1 2"), ("remove long word -", "30 38"))
  path = "long/word.layer"
  with_long_saga(() => {
    sound = contents(path)
    right = run_command(command, input: input)
    changed = contents(path)
    expect right.exit_code == 0 and changed != sound

    // A change reads the tree by start, which is the file's first half, and builds both anew.
    for step, damaged in damaged_copies(sound, 12) {
      write_file(path, damaged)

      // Its header is sound.
      expect run_command("layers long") == prints("word: 301 spans, nested\n")

      result = run_command(command, input: input)
      if step < 6 {
        expect result == refuses("\"{path}\" is damaged") and contents(path) == damaged
      } else {
        expect result == right and contents(path) == changed
      }
    }
  })
}

test "a layer with a damaged page can be replaced or dropped" with scenarios {
  with_long_saga(() => {
    damaged = damaged_copies(contents("long/word.layer"), 12)[0]
    write_file("long/word.layer", damaged)
    expect run_command("add long word - --replace", input: "0 4") == prints("word: 1 span, flat\n")
    expect run_command("query long word") == prints("0\t4\torð0\n")

    write_file("long/word.layer", damaged)
    expect run_command("drop long word") == prints("")
    expect run_command("layers long") == prints("")
  })
}

test "a damaged byte among labels is reported, and never printed or saved" with scenarios {
  set_time_limit(120s)
  command = each(
    "query saga 'speech[Gunnar] or speech[]'",
    "query saga page --cite speech",
    "query saga page --labels speech",
    "labels saga speech",
    "add saga speech new.txt",
    "remove saga speech new.txt --labels",
  )
  path = "saga/speech.layer"
  with_labelled_saga(() => {
    write_file("new.txt", new_labels)
    sound = contents(path)
    right = run_command(command)
    changed = contents(path)

    var reports = 0
    for damaged in damaged_copies(sound, 60) {
      write_file(path, damaged)
      result = run_command(command)
      if result == right {
        expect contents(path) == if changed == sound { damaged } else { changed }
      } else {
        expect result == refuses("\"{path}\" is damaged") and contents(path) == damaged
        reports += 1
      }
    }

    expect reports > 0
  })
}
