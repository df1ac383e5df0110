# Reviews

## 2027-01-09, at 1ce8285

One bug, of speed and memory. No wrong answer, panic or unreported damage was seen.

### Bug: a long list of `or`s takes minutes and gigabytes, where seconds would do

Someone who wants every word but the commonest forms, or the forms on a word list, writes them one
after another with `or`. This corpus has README.md's 10 million words, with forms as uneven as a
language's:

    python3 -c "print('þáttr ' * 10**7, end='')" | tmp/main init tmp/ten -
    python3 -c "
    import random; random.seed(1)
    for i in range(10**7): print(f'{6*i} {6*i+5}\tw{int(50000 ** random.random())}')
    " | tmp/main add tmp/ten word - --labels

    forms() { seq -f 'word[w%g]' -s ' or ' $1; }    # word[w1] or word[w2] or …
    tmp/main query tmp/ten "word except ($(forms 300))" --count
    tmp/main query tmp/ten "$(forms 1000)" --count

| Query, with `--count` | Its answer | As written above | With its `or`s grouped in halves |
|-|-|-|-|
| `word except (`100 forms`)` | 5734342 | 94 s and 4.4 GB | 11 s and 0.7 GB |
| `word except (`300 forms`)` | 4725264 | 7 minutes | 17 s |
| 300 forms | 5274736 | 44 s | 2 s |
| 1,000 forms | 6385622 | 220 s | 3 s |

The answers are the same both ways, and each should take seconds. The last column is the same query
with more parentheses, as in `(a or b) or (c or d)`. Counting the whole layer takes under 2 s. Adding
the 300 forms as a layer and asking for `word except` that layer takes 6 s in all. NOTES.md allows
1,000 operands, and README.md said that a query's work stays in proportion to its layers in long
chains of operators.

For the first row, `--explain` reports 1.4 billion searches. Listing the 1,000 forms in alphabetical
order still took 176 s. A query with `--limit 5` is quick.

### For the owner to decide

Each of these follows README.md or NOTES.md, but could hurt a user, and `add` or `query` exits with 0.

1. **A query that fails partway still replaces a layer.** With one damaged byte in the middle of the
   text, `query C w | add C w - --replace` reported the damage, and cut the sound layer `w` from
   100,000 spans to 49,834. Should a query's output show where it ends, so that `add` can tell?
2. **Forgetting `--labels` on the query replaces the labels with the text.** After
   `query C speech | add C speech - --labels --replace`, the speakers are gone, and each speech is
   labelled with its own words. The summary is still `3 spans, nested, 3 labels`.
3. **A layer's file from another corpus quotes the wrong words.** The example's verb.layer, copied
   beside a text of 400 `x`s, printed four passages of `x`s. Should a layer record its text's checksum?
4. **Two labels can look the same and not match.** With `Njáll` on one span, and on another with a
   combining accent, `labels` lists it twice, and asking for it finds only one of the spans.
5. **A citation can't tell one label from two.** The label `a; b` prints just as `a` and `b` do.

### What was tried

- 249,000 random queries after 56,000 random changes, through the built program, against a new model
  in Python. They had every operator and most mixes of options, odd labels, CR LF, texts of 1 to 9,000
  characters, and widths, distances and positions up to 2^56. All agreed.
- 52,000 random queries of up to 10 operands, timed with and without `--widen`, on flat and nested
  layers of up to 2 million spans. None took over 15 s. Of the 40,000 that asked for five passages of
  a short query, widening by 40 slowed two noticeably, from a few ms to under 0.3 s.
- A layer and a text cut short at every length, 300 kills during changes, 120 writers at once through
  a folder and a link to it, linked and dangling layer files, and a corpus inside another.
- Queries piped into `add` and `remove`, a full output device, an empty text, a text of 2.4 billion
  characters, a line of 100 MB, and odd numbers, layer names and encodings.
