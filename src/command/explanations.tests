// What --explain and --trace report.
import server/scenarios { CommandResult, run_command }
import ../main { first_line, with_escaped_saga, with_labelled_saga, with_saga, with_worded_saga }

test "an explanation goes to standard error" with scenarios {
  with_saga(() => {
    result = run_command("query saga 'verse within speech crossing page' --explain")
    expect result.stdout == first_line
    expect result.stderr == """
      (verse within speech) crossing page
      operator      searches  left drove  right drove
      crossing             2           0            2
      ├─ within            3           0            3
      │  ├─ verse          2                           3 spans, flat
      │  └─ speech         2                           1 span, flat
      └─ page              6                           2 spans, flat
      15 searches in all, and 3 index pages read

      """
  })
}

test "a trace names the driver of each search" with scenarios {
  with_saga(() => {
    expect run_command("query saga 'verse within (speech crossing page)' --trace").stderr == """
      speech crossing page: driven by speech, found 14 51
      verse within (speech crossing page): driven by (speech crossing page), found 14 30
      verse within (speech crossing page): driven by (speech crossing page), found 31 51
      verse within (speech crossing page): driven by (speech crossing page), found nothing

      """
  })
}

test "a list of ors is explained and traced as it was regrouped" with scenarios {
  asked = "word[þá] or word[hann] or word[vísa] or word[hlæja]"
  with_worded_saga(() => {
    result = run_command("query saga '{asked}' --from 10 --limit 1 --explain --trace")
    expect result.stdout == "13\t17\tvísu\n"
    expect result.stderr == """
      word[þá] or word[hann]: driven by word[þá], found nothing
      word[vísa] or word[hlæja]: driven by word[vísa], found 13 17
      (word[þá] or word[hann]) or (word[vísa] or word[hlæja]): driven by (word[vísa] or word[hlæja]), found 13 17
      (word[þá] or word[hann]) or (word[vísa] or word[hlæja])
      operator           searches  left drove  right drove
      or                        1           0            1
      ├─ or                     1           1            0
      │  ├─ word[þá]            1                           1 span, flat
      │  └─ word[hann]          1                           1 span, flat
      └─ or                     1           1            0
         ├─ word[vísa]          1                           1 span, flat
         └─ word[hlæja]         1                           1 span, flat
      7 searches in all, and 2 index pages read

      """
  })
}

test "a label's spans are searched and explained just as a layer of their own is" with scenarios {
  with_labelled_saga(() => {
    // Their names are as wide as the operands that they stand for.
    expect run_command("add saga gunnar--------  -", input: "3 8\n8 12").exit_code == 0
    expect run_command("add saga unknown- -", input: "13 17\n19 29").exit_code == 0
    own = run_command("query saga 'page containing (gunnar-------- or unknown-)' --explain --trace")
    stderr = own.stderr.replace("gunnar--------", "speech[Gunnar]").replace("unknown-", "speech[]")
    expect run_command(
      "query saga 'page containing (speech[Gunnar] or speech[])' --explain --trace"
    ) == CommandResult { stdout: own.stdout, stderr }
    expect stderr.contains("2 spans, flat") and not stderr.contains("label")
  })
}

test "an operand is explained and traced with its backslashes" with scenarios {
  operand = `speech[scribe [?\]]`
  with_labelled_saga(() => {
    expect run_command("query saga '{operand}' --explain").stderr.count(operand) == 2
    expect run_command("query saga '{operand} or page' --trace --limit 1 --backward").stderr
      == "{operand} or page: driven by page, found 19 24\n"
  })
}

test "a widened query is explained and traced by its own operators and stored spans"
    with scenarios {
  with_worded_saga(() => {
    flat = "query saga 'word within page' --explain --trace"
    expect run_command("{flat} --widen 3").stderr == run_command(flat).stderr

    expect run_command("query saga 'word[kveða] or page[9v]' --widen 3 --explain --trace")
      == CommandResult {
        stdout: "0\t10\tÞá kvað ha\n0\t11\tÞá kvað han\n",
        stderr: """
          word[kveða] or page[9v]: driven by word[kveða], found 3 7
          word[kveða] or page[9v]: driven by page[9v], found 0 8
          word[kveða] or page[9v]: driven by word[kveða], found nothing
          word[kveða] or page[9v]: driven by word[kveða], found nothing
          word[kveða] or page[9v]
          operator        searches  left drove  right drove
          or                     4           3            1
          ├─ word[kveða]         3                           1 span, flat
          └─ page[9v]            3                           1 span, flat
          10 searches in all, and 2 index pages read

          """,
      }
  })
}

test "a count from a position is explained too" with scenarios {
  with_escaped_saga(() => {
    result = run_command("query saga 'word after/1 word' --from 4 --count --explain")
    expect result.exit_code == 0 and result.stdout == "3\n" and result.stderr.contains("drove")
  })
}
