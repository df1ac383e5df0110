// Making a corpus, and reading one that an earlier version made.
import codec
import server/scenarios { run_command, write_file }
import ../main { contents, prints, refuses, with_machine, with_saga, with_text }

test "a corpus is made once, from UTF-8" with scenarios {
  with_saga(() => {
    expect run_command("init saga -", input: "another text")
      == refuses("\"saga\" already holds a corpus")
    expect run_command("init latin -", input: [0xfe]) == refuses("\"-\": it isn't UTF-8 text")
    expect run_command("layers latin") == refuses("\"latin\" isn't a corpus")
  })
}

test "a new text is never put under old layers" with scenarios {
  with_saga(() => {
    write_file("old/page.layer", contents("saga/page.layer"))
    expect run_command("init old saga.txt") == refuses("\"old\" already holds a corpus")
  })
}

// The other tests read only what the same code wrote, so they wouldn't notice a change of format.
test "a corpus that an earlier version wrote can still be read" with scenarios {
  text = "7370616e730a4fc39ec3a1206b7661c3b02068616e6e837a05ceb7fcfa190010a10387ab02c7fcfa1b82bbc1"
    + "2206100c160000000000000025fd910c"
  layer = "7370616e730ac11deba302241ff46102000c000703c11deba302241ff461020007030c008245e471f903c2b6"
    + "70842b7bc0905e97f8bb8387ab02c7fcfa1ba8bba993060f82241ff461020084a64d9662bfb931d202000c03"
    + "82241ff4610703842b7bc0905e97f8bb8387ab02c7fcfa1bd1094257150f82241ff461020084a64d9662bfb9"
    + "31d202000c0382241ff4610c0024000000000000008c5c22e6"
  with_machine(() => {
    write_file("saga/corpus.text", codec.from_hex(text) else panic("it's hex"))
    write_file("saga/word.layer", codec.from_hex(layer) else panic("it's hex"))
    expect run_command("query saga word") == prints("0\t2\tÞá\n0\t12\tÞá kvað hann\n3\t7\tkvað\n")
    expect run_command("query saga 'word after/1 word'") == prints("3\t7\tkvað\n")
  })
}

test "a layer with labels that an earlier version wrote can still be read" with scenarios {
  layer = "7370616e730a7370616e730ac11deba202241ff461020007038245e471f902c1700d842b7bc0905e97f8bb"
    + "8387ab02c7fcfa1b7793761a060d82241ff461020084a64d9662bfb931d20200070382241ff46107031300"
    + "000000000000d290126d7370616e730ac11deba102241ff46107038245e471f901c1700d842b7bc0905e97"
    + "f8bb8387ab02c7fcfa1bb9515795060b82241ff461070384a64d9662bfb931d20703070382241ff4610703"
    + "1100000000000000a3f0f9b87370616e730ac11deba102241ff46102008245e471f901c1700d842b7bc090"
    + "5e97f8bb8387ab02c7fcfa1be65b2fdb060b82241ff461020084a64d9662bfb931d20200020082241ff461"
    + "02001100000000000000a9a03d85c11deba103a1a06ae145e48387ab02c7fcfa1ba9a03d8518b8185844c3"
    + "bec3a101c11deba10250a9c0ab6144c3bec3a182241ff461020086851c8e25ad45e1589c76b4eb078387ab"
    + "02c7fcfa1ba3736570193101168387ab02c7fcfa1ba3f0f9b8186018588387ab02c7fcfa1bd290126d0618"
    + "5a018387ab02c7fcfa1bb76cfa34191001182147010000000000009b8b263c"
  with_text("Þá kvað hann", () => {
    write_file("saga/word.layer", codec.from_hex(layer) else panic("it's hex"))
    expect run_command("layers saga") == prints("word: 2 spans, flat, 1 label\n")
    expect run_command("query saga 'word[þá] or word[]' --labels word")
      == prints("0\t2\tþá\n3\t7\n")
  })
}
