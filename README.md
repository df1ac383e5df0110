# spans

`spans` is a command for people who mark up one text in several ways at once, as saga scholars do
with speeches, verses, manuscript pages and scribal hands. It keeps each kind of mark as a *layer* of
*spans*, and finds passages by how they lie against each other. Layers may cross each other freely,
and a layer's own spans may overlap and nest.

## Try it

The examples on this page run in order, from the top of a fresh checkout. First build the program,
make a *corpus* from a text, and add four layers to it:

    stet build
    tmp/main init tmp/saga example/saga.txt
    for layer in page speech verse second_hand; do
      tmp/main add tmp/saga $layer example/$layer.txt --labels
    done

Then ask for the verses inside a speech that continues across a page break:

    tmp/main query tmp/saga 'verse within (speech crossing page)' --explain

It prints each passage as its start, its end and its text, with tabs between them. `--explain` adds
how they were found:

    252	320	Fair is the slope, and pale the fields,\nI will ride home and not go.
    verse within (speech crossing page)
    operator      searches  left drove  right drove
    within               2           2            0
    ├─ verse             3                           2 spans, flat
    └─ crossing          2           0            2
       ├─ speech         2                           3 spans, nested
       └─ page           8                           2 spans, flat
    17 searches in all, and 3 index pages read

## Commands

| Command | What it does |
|-|-|
| `init CORPUS TEXT` | Makes the folder CORPUS from a UTF-8 text |
| `add CORPUS LAYER SPANS` | Adds spans to a layer, new or old. `--replace` discards the ones that it had. `--labels` keeps their labels |
| `remove CORPUS LAYER SPANS` | Removes those spans from a layer. `--labels` removes only the listed labels |
| `drop CORPUS LAYER` | Deletes a layer |
| `layers CORPUS` | Lists the layers. A *flat* one has no span that contains another |
| `labels CORPUS LAYER` | Lists a layer's labels in code-point order, each with a tab and how many spans have it |
| `query CORPUS QUERY` | Prints the passages, in text order |

SPANS is a file with a line `START END` for each span. Positions count characters from 0, and END is
just past the span. A line may go on with a tab and a note, which is ignored without `--labels`, so a
query's output can be added as a layer. A tab before START, or more than one between START and END,
is an empty cell of a spreadsheet, and makes a bad line. One bad line refuses the whole list.

A file named `-` is standard input. The exit code is 1 for a failure, and 2 for a wrong command line.
It's 101 if `add`, `remove` or `layers` did its work but couldn't print.

## Queries

A query's operands are layers' names, with or without a label, or queries in parentheses.

| Query | The spans of A that |
|-|-|
| `A within B` | lie inside a span of B, or equal it |
| `A containing B` | hold a whole span of B |
| `A overlapping B` | share a character with a span of B |
| `A crossing B` | are partly inside a span of B, and partly outside it |
| `A before B`, `A after B` | end by the time that a span of B starts, or start once one has ended |
| `A before/20 B`, `A after/20 B` | do so with at most 20 characters in between |
| `A not within B`, and so on | have no such span in B |
| `A and B`, `A except B` | are also in B, or aren't |

`A or B` has the spans of both. It binds loosest, then `and` and `except`, and then the relations.
Each groups to the left, so `verse within speech crossing page` means the verses that cross a page.

| Option | What it does |
|-|-|
| `--backward` | Prints the last passage first |
| `--from P` | Gives only the passages that start at or after P, or with `--backward`, all the others |
| `--limit N` | Stops after N passages |
| `--count` | Prints only how many there are |
| `--widen N` | Adds N characters on each side of each passage (see "A concordance") |
| `--cite`, `--labels` | Print labels (see "Labels") |
| `--explain` | Shows on standard error how many of each operator's searches each operand drove |
| `--trace` | Shows on standard error which operand drove every single search |

A passage is printed on one line, with `\\`, `\n`, `\r`, `\t` and `\u{…}` for backslashes and control
characters.

A list of `or`s is regrouped before it's run, whatever parentheses it has, so a long one needs none.
A chain `A except B except C` is run as `A except (B or C)`. The operands keep their order, and
`--explain` and `--trace` show the query as it ran.

## Labels

When a list is added with `--labels`, each tab-separated field after END is a label, such as a speaker
or a page number. Spaces at its ends are trimmed, and empty fields are ignored. A label that isn't
UTF-8, or has a character that passages print as `\u{…}`, makes a bad line.

A span may have any number of labels, which belong to it in that layer alone. Adding it again adds to
them, and adding it without `--labels` leaves them. `remove --labels` takes the listed ones off and
leaves the span. Plain `remove` and `add --replace` discard a span's labels with it. A layer's line
says how many different ones it has, as in `speech: 3 spans, nested, 3 labels`.

| In a query | Means |
|-|-|
| `speech[Gunnar]` | The speeches with that label. If there are none, the query fails |
| `speech[]` | The speeches with no label, if any |
| `--cite page,speech` | Before the text, print a column for each of these layers, with the labels of its spans that overlap the passage |
| `--labels speech` | In place of the text, print the labels that this very span has in that layer, each after a tab |

The bracket directly follows the name. Inside it, write `\]` for `]` and `\\` for `\`. A query takes
`--cite` or `--labels` but not both, and their layers needn't be in it. They print labels as they
are, without escapes. A citation joins them with `; `, once each, in the text order of their spans,
and one span's labels are in code-point order. So this finds Gunnar's verses:

    tmp/main query tmp/saga 'verse within speech[Gunnar]' --cite page,speech

It prints each with its page and its speaker:

    252	320	1v	Gunnar	Fair is the slope, and pale the fields,\nI will ride home and not go.

## A concordance

With `--widen N`, each passage starts N characters earlier and ends N characters later, stopping at
the ends of the text. This looks up a verb by its dictionary form:

    tmp/main add tmp/saga verb example/verb.txt --labels
    tmp/main query tmp/saga 'verb[ride]' --widen 12 --cite page

The query shows how each form of it is used, and on which page:

    0	23	1r	Gunnar rode home, and N
    287	315	1v	lds,\nI will ride home and no

The query is answered on the spans as they're stored, but `--from`, `--backward`, `--limit`,
`--count` and `--cite` go by the widened passages. Those may overlap, and aren't joined. Where an end
of the text makes several of them the very same, that passage comes once. `--widen` can't be given
with `--labels`, since those belong to the span as it's stored.

## Replacing a layer or a text

To replace a layer with a query's answer, save the answer to a file, and add it only if the query
succeeded. Give `--labels` to both commands, or the labels are lost. This keeps just the speeches that
hold a verse, along with their speakers:

    tmp/main query tmp/saga 'speech containing verse' --labels speech > tmp/found.txt &&
      tmp/main add tmp/saga speech tmp/found.txt --labels --replace

Don't pipe one command into the other. `add --replace` refuses a list with no spans, which is what a
query that fails at once leaves in a pipe, but it accepts a list that was cut off partway. To delete a
layer, use `drop`.

A corpus's text never changes. To correct it, make a new corpus and put it in the old one's place,
even while that's in use. If you switch a link or move the folders, a command that's running finishes
on the old corpus. If you delete or empty the folder, the command fails and changes nothing, unless it
has already opened all that it needs to read.

## Limits

- A query can name layers up to 1,000 times.
- Nothing ties a layer's file to its text. If you copy one from another corpus, or leave it beside
  another text, it quotes the wrong words with no warning, unless it goes past the end of that text.
- Labels match code point for code point, so `á` isn't the same as `a` with a combining accent. In a
  citation, the one label `a; b` looks just like two.
- A change rewrites its whole layer in memory, so a large layer with many labels needs gigabytes.

These are rough figures for a text of 60 million characters, with a layer of 10 million words:

| Job | Time | Memory, if it's much |
|-|-|-|
| Finding the words inside 20 rare spans, five widened words, or a rare label | under 30 ms | |
| Counting all of the words | 2 s | |
| Counting a list of the 1,000 commonest forms | 10 s | |
| Leaving out the 100 commonest forms with `except` | 25 s | 0.7 GB |
| Leaving out the 999 commonest | 45 s | 1.4 GB |
| Changing the layer, if it has no labels | 1 s | 0.3 GB |
| Changing it with 460,000 different labels, which make its file five times as large | 10 s | 1.4 GB |
| Changing it with a different label on every word | 20 s | 4.3 GB |

At that size, three kinds of query can take minutes:
- **A long chain of `and`s or relations** is slow if millions of spans get through each link. So write
  `word not overlapping A not overlapping B …` as `word not overlapping (A or B or …)`.
- **A long list whose operands each go through millions of spans,** such as
  `(word except A) or (word except B) or …`, takes at least as long as all of them together.
- **Citing thousands of overlapping spans** for a million passages takes 2 s if they have 3 different
  labels, but 20 s with 50, and over a minute with hundreds.

## How it works

Each layer is a file of its own, which holds a B-tree of its spans and another for each label. Every
index and operator answers one request: it finds the first span, forward or backward, whose start and
end are within given bounds. The smaller operand *drives* a search, which means that its spans decide
where the other is sought. If the left one keeps missing, the right one takes over.

Flat spans are in the same order by their ends as by their starts, which lets a search narrow both
bounds at once. A layer that nests gets a second tree, sorted by end, in place of that shortcut. One
long span can hold a search's bounds open, so a search that keeps missing among nested spans *leaps*:
it seeks on each side of the miss separately.

AGENTS.md says where each part of the code is, and NOTES.md has the finer rules.

## What's proved, and what's tested

`stet prove` shows that these hold for every input:
- **A query finds exactly the spans that checking every span would,** or with `--widen`, exactly the
  passages that those widen to. They come in text order or its exact reverse, from any position. None
  comes twice or reaches outside the text. src/proofs/whole_query.stet states this in a few lines.
- **Spans that only touch never overlap or cross, and spans that nest are never given a shortcut.**
- **An index gives back exactly the spans that it was built from.**
- **In memory, adding labels, taking them off and removing spans each do just that.** No label outlives
  its span, and a label picks exactly the spans that have it. A label that's read from a list is never
  empty, and has no control character.
- **A file is only ever saved or removed whole, after an exclusive lock has been taken.** A query
  changes no file. Nothing is saved once damage has been found, or by a command that refuses its list
  or says that its corpus was replaced. `add --replace` never empties or deletes a layer.

The proofs about queries begin once the query and the lists have been read, and end with each
passage's START and END. They suppose that an index reads back as this program wrote it. They don't
show that a query ends, or how soon, or that it never fails or crashes.

The rest is only tested, by `stet test --scripts`:
- **Reading, storing and printing** are compared with a simple model, on random changes and queries
  that run through the whole command. That covers the parsers, what `add` and `remove` leave in a
  layer, finding labels in its file, the options, and each passage's text and citations. Fixed
  examples cover bad lines, `--explain` and `--trace`.
- **Changes are all or nothing, and a query sees one moment of one corpus.** The tests kill commands,
  cut the power, fail the disk and run two commands at once. They also pause a command before each of
  its file operations, while layers change or the corpus is replaced, and check that a query that has
  begun printing holds up no change.
- **Damage is reported, and never changes an answer.** The tests damage each byte of small files, and
  swap and zero their pages.
- **Queries end, and skip what they don't need.** The tests count the seeks and pages of long chains,
  long lists, nested layers and citations, and run the built program on millions of words.

Two things are checked as the program runs: each part of a file has to match its checksum, and each
span that a query finds has to come after the one before it and lie inside the text.
