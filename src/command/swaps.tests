// A command keeps to its own corpus, even if another is put in its place.
import file_details
import io
import sim
import server/scenarios { CommandResult, main_host, run_command, write_file }
import ../main { all_files, prints, with_machine, with_text }

// Runs `change` on the machine's files, as the user's shell would.
fn in_shell(change: fn() fails io.Error) {
  main_host().run_function(() => change() catch e { panic("the shell failed: {e}") })
}

test "an add that's waiting for its list leaves alone a corpus that has taken its place"
    with scenarios {
  with_text("Þá kvað hann vísu. Njáll hló.", () => {
    slow = scenarios.start_command("add saga word -")
    expect slow.wait_for_exit(1s) is none

    in_shell(() => io.remove_tree("saga"))
    expect run_command("init saga -", input: "Þá kvað hann vísu.") == prints("")
    expect run_command("add saga word - --labels", input: "3 7\tkveða").exit_code == 0

    slow.type_text("25 28\n")
    slow.close_input()
    expect slow.wait_for_exit(1s) == 1
    expect slow.stderr() == "spans: \"saga\" was replaced or removed while it was in use\n"
    expect run_command("query saga word --cite word") == prints("3\t7\tkveða\tkvað\n")
  })
}

// The ways to make room for another corpus named saga.
type Swap = switch_link | move | delete | empty

fn make_room(swap: Swap) {
  in_shell(() => match swap {
    :switch_link => {
      io.remove("saga")
      io.make_folders("new")
      file_details.make_symlink("new", at: "saga")
    }
    :move => io.rename("saga", "old")
    :delete => io.remove_tree("saga")
    :empty => for name in io.list_names("saga") { io.remove("saga/{name}") }
  })
}

// The two editions have layers of the same names, and no text, span or label in common.
table Edition | text: Str        | words: Str         | pages: Str {
  first       | "Gunnar rode"    | "0 6\ta\n7 11\tb"  | "0 11\t1r"
  second      | "Then Njal came" | "5 9\ta\n10 14\tc" | "0 14\t2v"
}

fn Edition.make(self) {
  expect run_command("init saga -", input: @text) == prints("")
  expect run_command("add saga word - --labels", input: @words).exit_code == 0
  expect run_command("add saga page - --labels", input: @pages).exit_code == 0
}

fn with_edition(edition: Edition, is_linked: Bool, scene: fn()) {
  with_machine(() => {
    write_file("list.txt", "0 6\ta\n5 9\ta\n1 2\td")
    if is_linked {
      in_shell(() => {
        io.make_folders("old")
        file_details.make_symlink("old", at: "saga")
      })
    }

    edition.make()
    scene()
  })
}

type Files = Map<Text, List<u8>>

fn files_in(folder: Str) -> Files {
  Map.of_pairs(
    all_files().filter_map((path, bytes) => (copy try path.strip_prefix("{folder}/"), copy bytes))
  )
}

data Run { before: Files, result: CommandResult, after: Files }

fn run_alone(command: Str, edition: Edition) -> Run {
  var run: Run? = none
  with_edition(edition, is_linked: false, () => {
    run = Run { before: files_in("saga"), result: run_command(command), after: files_in("saga") }
  })

  run else panic("the scene has run")
}

test "whenever and however its corpus is replaced, a command finishes on it or changes nothing"
    with scenarios {
  set_time_limit(120s)
  swap = each(Swap.all)
  command = each(
    "add saga word list.txt --labels",
    "add saga word list.txt --replace",
    "add saga hand list.txt",
    "remove saga word list.txt",
    "remove saga word list.txt --labels",
    "drop saga word",
    "layers saga",
    "labels saga word",
    "query saga 'word[a] within page' --cite word,page",
  )

  (first, second) = (run_alone(command, :first), run_alone(command, :second))
  expect first.result.exit_code == 0 and second.result.exit_code == 0

  var operation = 1, is_over = false
  while not is_over {
    with_edition(:first, is_linked: swap is :switch_link, () => {
      (result, open_files) = sim.pause_at_file_operation(
        operation,
        1s,
        () => run_command(command),
        _ => {
          count = main_host().edit_disk(disk => disk.open_count())
          make_room(swap)
          Edition.second.make()
          count
        },
      )

      is_over = open_files is none
      had_open = open_files else return
      in_place = files_in(if swap is :switch_link { "new" } else { "saga" })
      is_kept = swap is :switch_link | :move

      // It hasn't opened the corpus until it has opened a file, or two if the folder is reused.
      if had_open <= (if swap is :empty { 1 } else { 0 }) and result == second.result {
        if in_place == second.after {
          expect not is_kept or files_in("old") == first.before
          return
        }
      }

      expect in_place == second.before
      if result == first.result {
        expect not is_kept or files_in("old") == first.after
      } else {
        expect result.exit_code == 1 and result.stdout == "" and result.stderr.contains("spans: ")
        expect not is_kept or files_in("old") == first.before
      }
    })

    operation += 1
  }
}
