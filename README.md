# spans

Keeps independent layers of annotation over one text, such as speeches, verses, pages and scribal
hands, and finds passages by how they lie against each other. Layers may cross each other freely,
and a layer's own spans may overlap and nest.

## Try it

    stet build    # writes tmp/main
    tmp/main init tmp/saga example/saga.txt
    for layer in page speech verse second_hand; do
      tmp/main add tmp/saga $layer example/$layer.txt --labels
    done
    tmp/main query tmp/saga 'verse within (speech crossing page)' --explain

That asks for the verses inside a speech that continues across a page break. It prints each passage
as its start, its end and its text, with tabs between them, and then how it was found:

    252	320	Fair is the slope, and pale the fields,\nI will ride home and not go.
    verse within (speech crossing page)
    operator      searches  left drove  right drove
    within               2           2            0
    ├─ verse             3                           2 spans, flat
    └─ crossing          2           0            2
       ├─ speech         2                           3 spans, nested
       └─ page           8                           2 spans, flat
    17 searches in all, and 3 index pages read

## Commands

| Command | What it does |
|-|-|
| `init CORPUS TEXT` | Makes the folder CORPUS from a UTF-8 text |
| `add CORPUS LAYER SPANS` | Adds spans to a layer, new or old. `--replace` discards the ones that it had. `--labels` keeps their labels |
| `remove CORPUS LAYER SPANS` | Removes those spans from a layer. `--labels` removes only the listed labels |
| `drop CORPUS LAYER` | Deletes a layer |
| `layers CORPUS` | Lists the layers. A *flat* one has no span that contains another |
| `labels CORPUS LAYER` | Lists a layer's labels in code-point order, each with a tab and how many spans have it |
| `query CORPUS QUERY` | Prints the passages, in text order |

A query takes `--from POSITION`, `--backward`, `--limit N`, `--count` and `--widen N`. `--explain`
shows how many of each operator's searches each operand drove, and `--trace` names the driver of
every single one. Both write to standard error. `--from P` gives the passages that start at or after
P, or with `--backward` all the others. A passage is printed on one line, with `\\`, `\n`, `\r`, `\t`
and `\u{…}` for control characters.

SPANS has a line `START END` for each span. Positions count characters from 0, and END is just past
the span. A line may go on with a tab and a note, which is ignored without `--labels`, so a query's
output can be added as a layer. A tab before START, or more than one between START and END, is an
empty cell of a spreadsheet, and makes a bad line. One bad line refuses the whole list.
A file named `-` is standard input. The exit code
is 1 for a failure, and 2 for a wrong command line. It's 101 if `add`, `remove` or `layers` did its
work but couldn't print.

`add --replace` refuses a list with no spans, which is what a query that fails at once leaves in a
pipe. To delete a layer, use `drop`. But a list that's cut off partway is still accepted, so it's
safer to save a query's output to a file, and replace the layer only if the query succeeded:

    tmp/main query tmp/saga 'speech within page' > tmp/found.txt &&
      tmp/main add tmp/saga speech tmp/found.txt --replace

To correct a text, make a new corpus and put it in the old one's place, even while that's in use. If
you switch a link or move the folders, a command that's running finishes on the old corpus. If you
delete or empty the folder, it fails and changes nothing, unless it has already opened all that it
needs to read.

## Queries

A query's operands are layers' names, with or without a label, or queries in parentheses. It can
have up to 1,000 of them.

| Query | The spans of A that |
|-|-|
| `A within B` | lie inside a span of B, or equal it |
| `A containing B` | hold a whole span of B |
| `A overlapping B` | share a character with a span of B |
| `A crossing B` | are partly inside a span of B, and partly outside it |
| `A before B`, `A after B` | end by the time that a span of B starts, or start once one has ended |
| `A before/20 B`, `A after/20 B` | do so with at most 20 characters in between |
| `A not within B`, and so on | have no such span in B |
| `A and B`, `A except B` | are also in B, or aren't |

`A or B` has the spans of both. It binds loosest, then `and` and `except`, and then the relations.
Each groups to the left, so `verse within speech crossing page` means the verses that cross a page.

A list of `or`s is regrouped before it's run, whatever parentheses it has, so a long one needs none.
A chain `A except B except C` is run as `A except (B or C)`. The operands keep their order.
`--explain` and `--trace` show the query as it ran.

## Labels

With `--labels`, each tab-separated field after END is a label, such as a speaker or a page number.
Spaces at its ends are trimmed, and empty fields are ignored. Labels match code point for code point.
One that isn't UTF-8, or has a character that passages print as `\u{…}`, makes a bad line.

A span may have any number of labels, which belong to it in that layer alone. Adding it again adds to
them, and adding it without `--labels` leaves them. `remove --labels` takes the listed ones off and
leaves the span. Plain `remove` and `add --replace` discard a span's labels with it. A layer's line
says how many different ones it has, as in `speech: 3 spans, nested, 3 labels`.

| In a query | Means |
|-|-|
| `speech[Gunnar]` | The speeches with that label. If there are none, the query fails |
| `speech[]` | The speeches with no label, if any |
| `--cite page,speech` | Before the text, print a column for each of these layers, with the labels of its spans that overlap the passage |
| `--labels speech` | In place of the text, print the labels that this very span has in that layer, each after a tab |

The bracket directly follows the name. Inside it, write `\]` for `]` and `\\` for `\`. A query takes
`--cite` or `--labels` but not both, and their layers needn't be in it. They print labels as they
are, without escapes. A citation joins them with `; `, once each, in the text order of their spans,
and one span's labels are in code-point order:

    tmp/main query tmp/saga 'verse within speech[Gunnar]' --cite page,speech
    252	320	1v	Gunnar	Fair is the slope, and pale the fields,\nI will ride home and not go.

To narrow a layer without losing its labels, give `--labels` to both commands:

    tmp/main query tmp/saga 'speech within page' --labels speech > tmp/found.txt &&
      tmp/main add tmp/saga speech tmp/found.txt --labels --replace

## A concordance

With `--widen N`, each passage starts N characters earlier and ends N characters later, stopping at
the ends of the text. This shows how each form of a verb is used, and on which pages:

    tmp/main add tmp/saga verb example/verb.txt --labels
    tmp/main query tmp/saga 'verb[ride]' --widen 12 --cite page
    0	23	1r	Gunnar rode home, and N
    287	315	1v	lds,\nI will ride home and no

The query is answered on the spans as they're stored, but `--from`, `--backward`, `--limit`,
`--count` and `--cite` go by the widened passages. Those may overlap, and aren't joined. Where an end
of the text makes several of them the very same, that passage comes once. `--widen` can't be given
with `--labels`, since those belong to the span as it's stored.

## How it works

Each layer is a B-tree in a file of its own (src/index.stet). Every index and operator answers one
request: the first span, forward or backward, whose start and end are within given bounds
(src/search.stet). The smaller operand drives a search, and its spans decide where the other is
sought. If the left one keeps missing, the right one takes over (src/filter.stet).

Flat spans are in the same order by their ends as by their starts, which lets a search narrow both
bounds at once. A layer that nests gets a second tree, sorted by end, in place of that shortcut. One
long span can hold a search's bounds open, so a search that keeps missing among nested spans *leaps*:
it seeks on each side of the miss separately (src/leaps.stet).

Widening keeps spans in order, except that those near the start of the text all come to start at 0.
If they may nest, they're sought by their ends, so nothing has to be held and sorted
(src/execution.stet).

With a text of 60 million characters and a layer of 10 million words, finding the words inside 20
rare spans took 2 ms, as did five words widened by 40, and counting all of the words took 2 s. A
change rewrites its whole layer in memory: loading those words took under a second and 270 MB.

Labels are in their layer's file, so they change with it (src/layer.stet). Each label has an index of
its own there. One tree leads from a label to that index, and another from a span to its labels. With
460,000 dictionary forms on those words, a change took about 10 s and 1.4 GB, and the file was five
times as large. With a different label on every word, it took 20 s and 4.3 GB. Finding one of those
and citing it still took under 30 ms.

A citation goes through the spans over its passage. Where those far outnumber the layer's labels, it
seeks each label's first span in that label's index instead. Citing 10,000 long, overlapping spans
with 3 labels, for each of a million words, took under 2 s.

## What's still slow

On those 10 million words, counting a list of the 1,000 commonest forms takes about 10 s. Leaving out
the 100 commonest with `except` takes about 25 s and 0.7 GB, and leaving out 999 takes about 45 s and
1.4 GB. These can still take minutes:
- **A long chain of `and`s or relations,** if millions of spans get through each link. Only `or`s and
  unbroken runs of `except`s are regrouped. So write `word not overlapping A not overlapping B …` as
  `word not overlapping (A or B or …)`. With 100 forms, that took 30 s in place of over 4 minutes.
- **A long list whose operands each go through millions of spans,** as in
  `(word except A) or (word except B) or …`. It takes at least as long as all of them together.
- **Citing thousands of overlapping spans that have many labels,** for a million passages. With 50
  labels, the citations above took 20 s, and with hundreds they take over a minute.

## What's proved, and what's tested

Proved of queries, for every query and all layers:
- **A query finds exactly the spans that checking every span would,** in text order or its exact
  reverse, and none twice. That holds from any position, however its lists are regrouped, and however
  the search skips through the indexes. src/proofs/whole_query.stet states it in a few lines.
- **A widened query finds exactly the passages that those spans widen to,** for any width. They too
  are in text order or its exact reverse, and none comes twice or reaches outside the text.
- **Spans that nest are never given a shortcut.** A layer is marked flat exactly when none of its
  spans contains another. Part of a query is treated as flat only if the same is true of its spans.
- **Spans that touch never overlap or cross.** Two spans overlap exactly when they share a
  character. What each other relation means is proved in terms of characters too.
- An index holds all of the spans that it was given and no others, and gives back just those when its
  layer is changed.

Proved of labels while they're in memory. Storing them, and finding them again, is only tested:
- **Adding labels, taking them off and removing spans each do just that,** and no label outlives its
  span. That `add` and `remove` take the right ones of these steps is only tested.
- **A label picks exactly the spans that have it,** and `[]` those that have none.
- A label that's read from a list is never empty, and has no tab, line break or control character.

Proved of files:
- The program changes a file only by saving or removing it whole, and only after it has taken an
  exclusive lock. It saves nothing once it has found damage, and a query changes no file.
- `add --replace` never saves a layer from a list with no spans, and never deletes one. A command
  that refuses a list, for that or for a bad line, has saved nothing.
- A command that says that its corpus was replaced has changed nothing. Noticing it is only tested.

Where those proofs stop:
- They don't show that a query ends, or how soon, or that it never fails or crashes.
- They suppose that an index's file was written by this program, and reads back as it was written.
- Nothing ties a layer's file to its text. One that's copied from another corpus is refused only if
  it goes past the end of this text.
- They begin once the query and the lists have been read, and end with each passage's START and END,
  before anything is printed.

Only tested:
- Reading queries and span lists, opening the right file for each layer and reading the right part
  of it, what `add` and `remove` leave in a layer, `--limit`, `--count`, and quoting and printing
  passages. Random changes and queries are run through the whole command, and compared with a model.
- That `--widen` is given the text's own size, and that a widened passage's text and citations are
  those of its START and END, against a model. Also that a few such passages take only a few seeks.
- Writing labels to a layer's file and reading them back, including the labelled spans when it's
  changed. So what `labels`, `--cite` and `--labels` print is only tested, against a model, and so is
  that finding a label reads only a few pages, and that a citation reads only a few for each label or
  for each span over its passage.
- That a row with an empty START or END is a bad line, on every short row.
- That `add --replace` accepts every good list that has a span, and what it says of the others.
- That queries do end with an answer: on every pair of very small layers, and on random ones.
- That searches skip, by counting seeks and pages. That includes both directions under a span that
  covers the whole text.
- That each operator's work stays in proportion to its operands: in long chains of operators, and
  where words and very long spans share a layer. And that a list of `or`s, however it's grouped, or a
  chain of `except`s, takes about the work of a list that's grouped in halves, or less.
- The drivers that `--explain` and `--trace` report.
- That a change to spans and labels is all or nothing through kills, power cuts, disk failures and
  other commands. So it's only tested that the lock is the corpus's own, and is held for long enough.
- That a query, or `layers`, sees all of its layers and labels at one moment. The tests pause it
  before each of its file operations, and change several layers meanwhile.
- That a command keeps to one corpus. The tests pause each one but `init` before each of its file
  operations, and switch a link, move the folder, or delete or empty it and make another corpus there.
- That a query that has begun printing doesn't hold up a change, even if nobody reads its output.
- That damage is reported, and never changes an answer. The tests damage each byte of a deep tree,
  of a layer with labels and of a text of several blocks, swap and zero pages, and change layers that
  have a damaged page.

Checked as the program runs: each part of a file matches its checksum when it's read, and each span
that a query finds comes after the one before it and lies inside the text.
