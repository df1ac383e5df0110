// Adding, removing and listing spans and layers.
import server/scenarios { run_command }
import ../main { all_layers, prints, refuses, said, with_escaped_saga, with_saga }

test "layers are kept between runs, without repeats" with scenarios {
  with_saga(() => { expect run_command("layers saga") == prints(all_layers) })
}

test "a layer is nested from the moment that one of its spans is" with scenarios {
  with_saga(() => {
    expect run_command("add saga speech -", input: "23 29") == prints("speech: 2 spans, nested\n")
    expect run_command("add saga speech - --replace", input: "23 29")
      == prints("speech: 1 span, flat\n")
    expect run_command("add saga vísa -") == prints("vísa: 0 spans, flat\n")
  })
}

test "removing a span removes just that one, and can make a layer flat again" with scenarios {
  with_saga(() => {
    expect run_command("add saga page -", input: "0 7") == prints("page: 3 spans, nested\n")
    expect run_command("remove saga page -", input: "0 23\n30 40")
      == prints("page: 2 spans, flat\n")
    expect run_command("query saga 'page and verse'") == prints(said)
    expect run_command("remove saga hand page.txt") == refuses("there's no layer named hand")
  })
}

test "dropping a layer leaves the others" with scenarios {
  with_saga(() => {
    expect run_command("drop saga speech") == prints("")
    expect run_command("layers saga") == prints("page: 2 spans, flat\nverse: 3 spans, flat\n")
    expect run_command("drop saga speech") == refuses("there's no layer named speech")
  })
}

test "a layer's name can't be a path or an operator" with scenarios {
  with_saga(() => {
    expect run_command("add saga {each("../page", "within", "Page", "''")} page.txt").exit_code == 2
  })
}

test "a layer that has been dropped can't be cited, even for a count" with scenarios {
  with_escaped_saga(() => {
    expect run_command("drop saga page") == prints("")
    expect run_command("query saga word --cite page --count")
      == refuses("there's no layer named page")
  })
}
