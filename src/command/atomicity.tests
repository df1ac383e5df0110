// A change happens whole or not at all, whatever fails and whatever else is running.
import sim
import server/scenarios {
  CommandResult, check_all_or_nothing, check_concurrent, run_command, write_file,
}
import ../main { Change, all_files, new_labels, prints, with_labelled_saga, with_saga, with_text }

// These add to a layer, make one, replace one, empty one and drop one.
fn plain_changes() -> List<Text> {
  [
    Change.add.command("verse", "speech.txt"),
    Change.add.command("hand", "page.txt"),
    Change.replace.command("verse", "page.txt"),
    Change.remove.command("verse", "verse.txt"),
    "drop saga verse",
  ]
}

const reads: List<Text> = ["layers saga", "query saga verse"]

const label_reads: List<Text> = [
  "layers saga",
  "labels saga speech",
  "query saga speech --labels speech",
]

test "whatever fails, a corpus is made whole or not at all" with scenarios {
  with_saga(() => check_all_or_nothing("init new saga.txt", reads: ["layers new"]))
}

test "whatever fails, a layer is the old one or the new one" with scenarios {
  set_time_limit(120s)
  command = each(plain_changes())
  with_saga(() => check_all_or_nothing(command, reads: reads))
}

test "whatever fails, spans and their labels change together or not at all" with scenarios {
  set_time_limit(120s)
  command = each(Change.all).command("speech", "new.txt")
  with_labelled_saga(() => {
    write_file("new.txt", new_labels)
    check_all_or_nothing(command, reads: label_reads)
  })
}

test "of two texts for one corpus, only one is kept" with scenarios {
  with_saga(() => check_concurrent("init new saga.txt", "init new page.txt"))
}

test "two commands at once act as if one ran after the other" with scenarios {
  set_time_limit(120s)
  commands = plain_changes() + ["layers saga", "query saga 'verse or page'"]
  (first, second) = (each(commands), each(commands))
  with_saga(() => check_concurrent(first, second, reads: reads))
}

test "two changes to labels at once act as if one ran after the other" with scenarios {
  set_time_limit(120s)
  first = each(Change.add_labels, :remove_labels).command("speech", "other.txt")
  second = each(Change.all).command("speech", "new.txt")
  with_labelled_saga(() => {
    write_file("new.txt", new_labels)
    write_file("other.txt", "3 8\tKári\tFlosi\n8 12\tGunnar\n")
    check_concurrent(first, second, reads: label_reads)
  })
}

// Pauses `reader` before each of its file operations in turn, and runs the changes in the pause,
// one after another. Each round begins with the same files. Returns the reader's different results.
fn results_during(reader: Str, changes: [Str]) -> Set<CommandResult> {
  start = all_files()
  var results = Set<CommandResult>(), operation = 1
  loop {
    // Time is simulated, and the changes need far less, so only a lock can make the pause run out.
    (result, have_changed) = sim.pause_at_file_operation(
      operation,
      1s,
      () => run_command(reader),
      _ => changes.all(change => run_command(change).exit_code == 0),
    )

    if have_changed is none { return results }  // The reader has no more operations.

    expect have_changed == true
    results.add(result)
    restore(start)
    operation += 1
  }
}

fn restore(saved: Map<Text, List<u8>>) {
  for path, bytes in saved { write_file(path, bytes) }
  expect all_files() == saved
}

// The reader has to give what it would before the changes, between two of them, or after them.
fn expect_one_moment(reader: Str, changes: [Str]) {
  start = all_files()
  var moments: List<CommandResult> = [run_command(reader)]
  for change in changes {
    expect run_command(change).exit_code == 0
    moments.push(run_command(reader))
  }

  restore(start)
  results = results_during(reader, changes)
  expect Set.of(moments).has_all(results)
  expect results.has(moments[0]) and results.has(moments[changes.size])
}

test "a passage that's moved to another layer during a query is counted once" with scenarios {
  set_time_limit(120s)
  reader = "query saga '{each("speech or verse", "verse or speech")}' --count"
  with_text("x".repeat(322), () => {
    expect run_command("add saga speech -", input: "61 144\n164 320\n188 226").exit_code == 0
    expect run_command("add saga verse -", input: "90 144\n252 320").exit_code == 0
    write_file("moved.txt", "90 144")

    changes: List<Str> = ["add saga speech moved.txt", "remove saga verse moved.txt"]
    expect results_during(reader, changes).keys() == [prints("5\n")]
  })
}

test "whenever several layers change, a reader sees them all at one moment" with scenarios {
  set_time_limit(120s)
  reader = each(
    "query saga 'page or speech or verse'",
    "query saga 'verse or speech or page'",
    "layers saga",
  )
  changes: List<Str> = [
    "add saga page new.txt",
    "add saga speech new.txt --replace",
    "remove saga verse verse.txt",
    "drop saga page",
  ]

  with_saga(() => {
    write_file("new.txt", "1 2")
    expect_one_moment(reader, changes)
  })
}

test "whenever labels change, a reader sees them and the spans at one moment" with scenarios {
  set_time_limit(120s)
  reader = each(
    "query saga 'speech[Gunnar] or speech[]' --cite page,speech",
    "query saga speech --labels speech",
    "labels saga speech",
  )

  with_labelled_saga(() => {
    write_file("new.txt", new_labels)
    expect_one_moment(reader, [
      "add saga speech new.txt --labels",
      "add saga page new.txt --labels --replace",
      "remove saga speech new.txt --labels",
    ])
  })
}
