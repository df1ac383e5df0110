// Running a query, and printing its passages.
import server/scenarios { CommandResult, run_command, write_file }
import ../main {
  contents, first_line, prints, refuses, said, second_line, with_escaped_saga, with_phrased_saga,
  with_saga,
}

test "a query prints its passages" with scenarios {
  with_saga(() => {
    expect run_command("query saga 'verse within (speech crossing page)'")
      == prints(first_line + second_line)
    expect run_command("query saga 'page containing speech'") == prints("")
    expect run_command("query saga speech")
      == prints("14\t51\tFögur er hlíðin,\\nog mun eg ríða heim.\n")
  })
}

test "a query goes either way from a position, and stops at a limit" with scenarios {
  with_saga(() => {
    expect run_command("query saga verse --backward") == prints(second_line + first_line + said)
    expect run_command("query saga verse --from 14") == prints(first_line + second_line)
    expect run_command("query saga verse --from 14 --backward") == prints(said)
    expect run_command("query saga verse --from 0 --backward") == prints("")
    expect run_command("query saga verse --from 1 --limit 1") == prints(first_line)
    expect run_command("query saga verse --limit 0") == prints("")
    expect run_command("query saga verse --count") == prints("3\n")
    expect run_command("query saga verse --from 72057594037927936 --count") == prints("0\n")
    expect run_command("query saga verse --from=-1").exit_code == 2
  })
}

test "a query's output can be added as a layer" with scenarios {
  with_saga(() => {
    found = run_command("query saga 'verse or speech'")
    expect run_command("add saga both -", input: found.stdout) == prints("both: 4 spans, nested\n")
    expect run_command("query saga both") == found
  })
}

test "a list of ors finds each of its operands' spans once" with scenarios {
  list = "word[verb] or word[þá] or word[phrase] or word[kveða] or word[hann] within page[9]"
    + " or word[verb]"
  with_phrased_saga(() => {
    expect run_command("query saga '{list}' --backward --cite page") == prints(
      "25\t28\t11\thló\n19\t28\t11\tNjáll hló\n3\t17\t9; 10\tkvað hann vísu\n3\t7\t9\tkvað\n"
        + "0\t2\t9\tÞá\n"
    )
  })
}

test "a chain of excepts leaves out the spans of each of its links" with scenarios {
  chain = "word except word[þá] except word[kveða] except (word[verb] except word[phrase])"
    + " except word[Njáll] except word[hann] or word[þá]"
  with_phrased_saga(() => {
    expect run_command("query saga '{chain}'")
      == prints("0\t2\tÞá\n3\t17\tkvað hann vísu\n13\t17\tvísu\n19\t28\tNjáll hló\n")
  })
}

test "a query that can't be run says why" with scenarios {
  with_saga(() => {
    expect run_command("query saga 'verse within hand'") == refuses("there's no layer named hand")
    expect run_command("query saga 'verse inside page'")
      == refuses("can't read the query: expected an operator, on line 1, column 7")

    expect run_command("init short -", input: "Þá") == CommandResult {}
    write_file("short/page.layer", contents("saga/page.layer"))
    expect run_command("query short page")
      == refuses("the layer page goes past the end of the text")
  })
}

test "a passage is printed on one line, with its control characters escaped" with scenarios {
  asked = "page containing word[Njáll] or page before/0 page and page not overlapping word[hann]"
  with_escaped_saga(() => {
    expect run_command("query saga '{asked}'")
      == prints("0\t8\tÞá kvað\\t\n20\t30\tNjáll\\u\{1b}hló.\n")
  })
}
