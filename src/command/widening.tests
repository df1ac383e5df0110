// Passages with --widen.
import server/scenarios { CommandResult, run_command }
import ../main { prints, with_worded_saga }

test "widened passages overlap, stop at the ends of the text, and can be added as a layer"
    with scenarios {
  with_worded_saga(() => {
    found = run_command("query saga word --widen 2")
    expect found == prints(
      "0\t4\tÞá k\n1\t9\tá kvað h\n6\t14\tð hann v\n11\t19\tn vísu.\\n\n"
        + "17\t26\t.\\nNjáll h\n23\t29\tl hló.\n"
    )

    expect run_command("add saga context -", input: found.stdout)
      == prints("context: 6 spans, flat\n")
    expect run_command("query saga context") == found
  })
}

test "a position, a limit and a citation go by the widened passages" with scenarios {
  with_worded_saga(() => {
    expect run_command("query saga 'word within page[10r]' --widen 3 --cite page")
      == prints("5\t15\t9v; 10r\tað hann ví\n10\t20\t10r; 10v\tnn vísu.\\nN\n")
    expect run_command("query saga word --widen 2 --from 7 --backward --limit 2")
      == prints("6\t14\tð hann v\n1\t9\tá kvað h\n")
    expect run_command("query saga word --widen 2 --from 7 --limit 1")
      == prints("11\t19\tn vísu.\\n\n")
    expect run_command("query saga word --widen 3 --from 0 --count") == prints("6\n")
    expect run_command("query saga word --widen 3 --from 1 --count") == prints("4\n")
  })
}

test "a margin that's longer than the text gives the whole text, once" with scenarios {
  width = each(1000, 1 << 56)
  with_worded_saga(() => {
    for asked in ["word[kveða]", "word", "word or page"] {
      command = "query saga '{asked}' --widen {width}"
      expect run_command(command) == prints("0\t29\tÞá kvað hann vísu.\\nNjáll hló.\n")
      expect run_command("{command} --count") == prints("1\n")
      expect run_command("{command} --from {width} --count") == prints("0\n")
      expect run_command("{command} --from {width} --backward --count") == prints("1\n")
    }
  })
}

test "widening by 0 changes nothing, not even the searches" with scenarios {
  options = each("", "--backward", "--from 3 --limit 2", "--cite page")
  command = "query saga '(word or page) within page' --explain --trace {options}"
  with_worded_saga(() => {
    expect run_command("{command} --widen 0") == run_command(command)
  })
}

test "a margin is a whole number, and doesn't go with a span's own labels" with scenarios {
  with_worded_saga(() => {
    for bad in ["", "''", "-1", "1.5", "two", "--count"] {
      result = run_command("query saga word --widen {bad}")
      expect result.exit_code == 2 and result.stdout == "" and result.stderr.contains("--widen")
    }

    for width in [0, 2] {
      expect run_command("query saga word --widen {width} --labels word") == CommandResult {
        exit_code: 2,
        stderr: "spans: --widen and --labels can't be used together (see --help)\n",
      }
    }
  })
}
