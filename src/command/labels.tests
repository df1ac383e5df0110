// Keeping labels, asking by them, and printing them.
import server/scenarios { run_command }
import ../main {
  prints, refuses, with_escaped_saga, with_labelled_saga, with_phrased_saga, with_saga,
}

const labelled_layers = "page: 3 spans, flat, 3 labels\nspeech: 5 spans, nested, 4 labels\n"
const speech_labels = "Gunnar\t2\nHǫ́skuldr\t1\nNjáll\t1\nscribe [?]\t1\n"

test "labels are kept between runs, and listed with their counts" with scenarios {
  with_labelled_saga(() => {
    expect run_command("layers saga") == prints(labelled_layers)
    expect run_command("labels saga speech") == prints(speech_labels)
    expect run_command("labels saga verse") == refuses("there's no layer named verse")
  })
}

test "without --labels, notes are ignored and old labels stay" with scenarios {
  with_labelled_saga(() => {
    expect run_command("add saga speech -", input: concat(["0 18\tFlosi\n0 2\t", [0xff, 0]]))
      == prints("speech: 6 spans, nested, 4 labels\n")
    expect run_command("labels saga speech") == prints(speech_labels)
  })
}

test "a span's labels go with it, whether it's removed or replaced" with scenarios {
  with_labelled_saga(() => {
    expect run_command("remove saga speech -", input: "0 18\tNjáll\n8 12")
      == prints("speech: 3 spans, flat, 1 label\n")
    expect run_command("add saga speech -", input: "0 18")
      == prints("speech: 4 spans, nested, 1 label\n")
    expect run_command("add saga speech - --replace --labels", input: "3 8\ta\\b \"c\"")
      == prints("speech: 1 span, flat, 1 label\n")
    expect run_command("labels saga speech") == prints("a\\b \"c\"\t1\n")
    expect run_command("add saga speech - --replace", input: "3 8\tGunnar")
      == prints("speech: 1 span, flat\n")
    expect run_command("labels saga speech") == prints("")
  })
}

test "a query asks for the spans that have a label, or that have none" with scenarios {
  with_labelled_saga(() => {
    expect run_command("query saga 'speech[Gunnar]'") == prints("3\t8\tkvað \n8\t12\thann\n")
    expect run_command("query saga 'speech[] within page[10r]'") == prints("13\t17\tvísu\n")
    expect run_command("query saga 'page[]'") == prints("")
  })

  with_saga(() => {
    expect run_command("query saga 'verse[]'") == run_command("query saga verse")
  })
}

test "a label that the layer lacks fails the query" with scenarios {
  options = each("", "--count", "--limit 0")
  with_labelled_saga(() => {
    expect run_command("add saga bare -", input: "0 2\tGunnar") == prints("bare: 1 span, flat\n")
    for (name, wanted) in [
      ("speech", "Gunar"),
      ("page", "Njáll"),
      ("bare", "Gunnar"),
      ("page", "a \"b\""),
    ] {
      expect run_command("query saga 'page not overlapping {name}[{wanted}]' {options}")
        == refuses("the layer {name} has no label \"{wanted}\"")
    }
  })
}

test "a query cites the labels of the spans that overlap each passage" with scenarios {
  with_labelled_saga(() => {
    asked = `'speech[Gunnar] or speech[scribe [?\]] crossing page or speech[]'`
    expect run_command("query saga {asked} --cite page,speech --backward") == prints(
      "19\t29\t10v\t\tNjáll hló.\n"
        + "13\t17\t10r\tNjáll; scribe [?]\tvísu\n"
        + "8\t12\t10r\tNjáll; scribe [?]; Gunnar; Hǫ́skuldr\thann\n"
        + "3\t8\t9v\tNjáll; scribe [?]; Gunnar\tkvað \n"
        + "0\t18\t9v; 10r\tNjáll; scribe [?]; Gunnar; Hǫ́skuldr\tÞá kvað hann vísu.\n"
    )

    expect run_command("add saga bare -", input: "0 2").exit_code == 0
    expect run_command("query saga bare --cite page,bare,page") == prints("0\t2\t9v\t\t9v\tÞá\n")
  })
}

test "a citation has each label once, in the text order of its spans" with scenarios {
  with_phrased_saga(() => {
    expect run_command("query saga page --cite word") == prints(
      "0\t8\tþá; kveða; verb; phrase\tÞá kvað \n8\t19\tphrase; verb; hann; vísa\thann vísu. \n"
        + "19\t29\tNjáll; phrase; hlæja; verb\tNjáll hló.\n"
    )
  })
}

test "a query prints each span's own labels, so that a layer can be narrowed" with scenarios {
  with_labelled_saga(() => {
    expect run_command("query saga 'speech or page[9v]' --labels speech") == prints(
      "0\t8\n0\t18\tNjáll\tscribe [?]\n3\t8\tGunnar\n8\t12\tGunnar\tHǫ́skuldr\n13\t17\n19\t29\n"
    )

    found = run_command("query saga 'speech within page' --labels speech")
    expect run_command("add saga speech - --labels --replace", input: found.stdout)
      == prints("speech: 3 spans, flat, 2 labels\n")
    expect run_command("query saga speech --labels speech") == found
  })
}

test "a count is only a count, but the layers to show have to be there" with scenarios {
  option = each("--cite", "--labels")
  with_labelled_saga(() => {
    expect run_command("query saga speech {option} page --count") == prints("5\n")
    expect run_command("query saga speech {option} hand {each("", "--count")}")
      == refuses("there's no layer named hand")
  })
}

test "labels are shown in only one way, for names that layers could have" with scenarios {
  options = each(
    "--cite page --labels page",
    "--cite page,",
    "--cite ''",
    "--cite ../page",
    "--labels page,speech",
  )
  with_labelled_saga(() => {
    expect run_command("query saga speech {options}").exit_code == 2
  })
}

test "without --labels, remove takes a span whatever its note says" with scenarios {
  with_escaped_saga(() => {
    expect run_command("remove saga word -", input: "3 7\tverb\n8 11\n")
      == prints("word: 5 spans, flat, 5 labels\n")
  })
}
