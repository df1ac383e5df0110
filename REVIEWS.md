# Reviews

## 2027-01-09, at 1ce8285

One bug, of speed and memory. No wrong answer, panic or unreported damage was seen.

### Bug: a long list of `or`s takes minutes and gigabytes, where seconds would do

Someone who wants every word but the commonest forms, or the forms on a word list, writes them one
after another with `or`. This corpus has README.md's 10 million words, with forms as uneven as a
language's:

    python3 -c "print('þáttr ' * 10**7, end='')" | tmp/main init tmp/ten -
    python3 -c "
    import random; random.seed(1)
    for i in range(10**7): print(f'{6*i} {6*i+5}\tw{int(50000 ** random.random())}')
    " | tmp/main add tmp/ten word - --labels

    forms() { seq -f 'word[w%g]' -s ' or ' $1; }    # word[w1] or word[w2] or …
    tmp/main query tmp/ten "word except ($(forms 300))" --count
    tmp/main query tmp/ten "$(forms 1000)" --count

| Query, with `--count` | Its answer | As written above | With its `or`s grouped in halves |
|-|-|-|-|
| `word except (`100 forms`)` | 5734342 | 94 s and 4.4 GB | 11 s and 0.7 GB |
| `word except (`300 forms`)` | 4725264 | 7 minutes | 17 s |
| 300 forms | 5274736 | 44 s | 2 s |
| 1,000 forms | 6385622 | 220 s | 3 s |

The answers are the same both ways, and each should take seconds. The last column is the same query
with more parentheses, as in `(a or b) or (c or d)`. Counting the whole layer takes under 2 s. Adding
the 300 forms as a layer and asking for `word except` that layer takes 6 s in all. NOTES.md allows
1,000 operands, and README.md said that a query's work stays in proportion to its layers in long
chains of operators.

For the first row, `--explain` reports 1.4 billion searches. Listing the 1,000 forms in alphabetical
order still took 176 s. A query with `--limit 5` is quick.

### For the owner to decide

Each of these follows README.md or NOTES.md, but could hurt a user, and `add` or `query` exits with 0.

1. **A query that fails partway still replaces a layer.** With one damaged byte in the middle of the
   text, `query C w | add C w - --replace` reported the damage, and cut the sound layer `w` from
   100,000 spans to 49,834. Should a query's output show where it ends, so that `add` can tell?
2. **Forgetting `--labels` on the query replaces the labels with the text.** After
   `query C speech | add C speech - --labels --replace`, the speakers are gone, and each speech is
   labelled with its own words. The summary is still `3 spans, nested, 3 labels`.
3. **A layer's file from another corpus quotes the wrong words.** The example's verb.layer, copied
   beside a text of 400 `x`s, printed four passages of `x`s. Should a layer record its text's checksum?
4. **Two labels can look the same and not match.** With `Njáll` on one span, and on another with a
   combining accent, `labels` lists it twice, and asking for it finds only one of the spans.
5. **A citation can't tell one label from two.** The label `a; b` prints just as `a` and `b` do.

### What was tried

- 249,000 random queries after 56,000 random changes, through the built program, against a new model
  in Python. They had every operator and most mixes of options, odd labels, CR LF, texts of 1 to 9,000
  characters, and widths, distances and positions up to 2^56. All agreed.
- 52,000 random queries of up to 10 operands, timed with and without `--widen`, on flat and nested
  layers of up to 2 million spans. None took over 15 s. Of the 40,000 that asked for five passages of
  a short query, widening by 40 slowed two noticeably, from a few ms to under 0.3 s.
- A layer and a text cut short at every length, 300 kills during changes, 120 writers at once through
  a folder and a link to it, linked and dangling layer files, and a corpus inside another.
- Queries piped into `add` and `remove`, a full output device, an empty text, a text of 2.4 billion
  characters, a line of 100 MB, and odd numbers, layer names and encodings.

## 2027-01-09, a second review, at d23df63

Two bugs. The first loses a layer and quotes wrong words, but only if a corpus is replaced while a
command is using it. The second is another way into the slowness above, which is still there.

### Bug 1: replacing a corpus while it's in use overwrites the new one's layer, and misquotes it

A corpus's text never changes, so to correct it you make a new corpus and put that in the old one's
place. A command that's running then mixes the two, and exits with 0. With a fresh tmp/ten from the
review above, where a change takes about 10 s:

    python3 -c "print('kvæði ' * 10**7, end='')" | tmp/main init tmp/new -
    printf '6 11\tkvæði\n' | tmp/main add tmp/new word - --labels
    ln -s ten tmp/saga

    printf '0 5\tfirst\n' | tmp/main add tmp/saga word - --labels &
    sleep 1; tmp/main query tmp/saga word --limit 1 --cite word &
    sleep 1; ln -sfn new tmp/saga; wait

Each command should work on just one of the two corpora, or fail. NOTES.md's rule 8 says that an
answer is right for the corpus as it stood at one moment, and rule 9 that a span keeps the labels
that it was given. Instead:

- **The new corpus lost its layer.** Its `word` had 1 span, and now has the old corpus's 10,000,000.
  `word[kvæði]` is gone for good, and the old corpus didn't get the change either. Moving the folders,
  as in `mv saga old; mv new saga`, did the same, though there the waiting query failed.
- **The query printed `6 11 kvæði þáttr`,** which is the new corpus's span and label with the old one's
  text. That needs no large layer and no change. With a link that kept switching between `0 6` of
  `Gunnar rode` and `5 9` of `Then Njal came`, 92 of 3,000 queries printed `Then N` or `r ro`.

A small corpus is also at risk for as long as `add` is waiting for a slow list:

    printf 'Þá kvað hann vísu. Njáll hló.' | tmp/main init tmp/small -
    (sleep 2; echo '25 28') | tmp/main add tmp/small word - &
    sleep 1; rm -r tmp/small; printf 'Þá kvað hann vísu.' | tmp/main init tmp/small -
    printf '3 7\tkveða\n' | tmp/main add tmp/small word - --labels; wait

The slow `add` should refuse its list, since the text now ends at 18. It printed
`word: 2 spans, flat, 1 label`. After that, `query`, `labels`, `layers` and `remove` all failed with
`the layer word goes past the end of the text`, so the sound span and its label can't be got back.

NOTES.md warns of a layer's file that the user copies or leaves beside another text. Here nobody
touched a layer's file, and both corpora were sound until the program wrote to one.

### Bug 2: a long list of `except`s takes minutes too

This is the other natural way to leave out the commonest forms, and it has no `or`:

    tmp/main query tmp/ten "word except $(seq -f 'word[w%g]' -s ' except ' 300)" --count

It took 9 minutes, and 100 forms took 144 s, with two other queries running on four cores. The
answers are right, and it needs only about 100 MB. It should take seconds, since the review above got
the same answers in 17 s and 11 s.

### For the owner to decide

1. **A row with an empty cell can become a wrong span.** Take a spreadsheet of START, END and a page
   number. With `add --labels`, the row `10⇥⇥25`, which lacks its END, was kept as the span `10 25`.
   The row `⇥5⇥12`, which lacks its START, was kept as `5 12`. Should these be bad lines?
2. **README.md's "safer" way to replace a layer discards its labels.** On the example corpus, it
   leaves the speeches with no speakers, and README.md's later `speech[Gunnar]` then fails. The
   version that keeps them comes two sections further on.
3. **A citation is slow where thousands of spans overlap, however few labels they have.** Citing
   10,000 random long spans with 3 labels, for each of a million words, took 60 s. Citing pages took
   0.8 s, as at most did `word overlapping thread[feud]` for each label. README.md says that a citation
   reads only a few pages. I don't count it as a bug, since such a layer is unusual.

### What was tried

- 510,000 timed queries of up to 5 operands, on 19 shapes of layer, such as syntax trees, n-grams,
  shared starts or ends, and mixed lengths. Slow ones were run again on layers 8 times as large. None
  failed, and none took over 10 s.
- 3,700 chains of 20 to 1,000 operands, leaning each way. None that ended failed or overflowed the
  stack. Every slow one had many `or`s, and three were stopped after 60 s, on layers of at most
  10,000 spans.
- `--trace` against `--explain` on 5,000 queries. Their counts agreed, each traced span was in its
  operator's answer, and each `or` named the right driver for the span that it found.
- Every code point in a text, and every printable one in a label, which all came back unchanged or
  rightly escaped. That includes the private-use letters of medieval fonts.
- Signals during `add --replace` and `query`, closed and non-blocking streams, pipes that stall for
  two minutes, limits on file size and open files, file modes, and a list with a byte-order mark.
- Odd paths, and layers named like options. `init` refuses a path that ends in `/.`, with an obscure
  message, though the folder `.` works.
