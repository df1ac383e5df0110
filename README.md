# spans

Keeps independent layers of annotation over one text, such as speeches, verses, pages and scribal
hands, and finds passages by how they lie against each other. Layers may cross each other freely,
and a layer's own spans may overlap and nest.

## Try it

    stet build    # writes tmp/main
    tmp/main init tmp/saga example/saga.txt
    for layer in page speech verse second_hand; do tmp/main add tmp/saga $layer example/$layer.txt; done
    tmp/main query tmp/saga 'verse within (speech crossing page)' --explain

That asks for the verses inside a speech that continues across a page break. It prints each passage
as its start, its end and its text, with tabs between them, and then how it was found:

    252	320	Fair is the slope, and pale the fields,\nI will ride home and not go.
    verse within (speech crossing page)
    operator      searches  left drove  right drove
    within               2           2            0
    ├─ verse             3                           2 spans, flat
    └─ crossing          2           0            2
       ├─ speech         2                           3 spans, nested
       └─ page           8                           2 spans, flat
    17 searches in all, and 3 index pages read

## Commands

| Command | What it does |
|-|-|
| `init CORPUS TEXT` | Makes the folder CORPUS from a UTF-8 text |
| `add CORPUS LAYER SPANS` | Adds spans to a layer, new or old. `--replace` discards the ones that it had |
| `remove CORPUS LAYER SPANS` | Removes those spans from a layer |
| `drop CORPUS LAYER` | Deletes a layer |
| `layers CORPUS` | Lists the layers. A *flat* one has no span that contains another |
| `query CORPUS QUERY` | Prints the passages, in text order |

A query takes `--from POSITION`, `--backward`, `--limit N` and `--count`. `--explain` shows how many
of each operator's searches each operand drove, and `--trace` names the driver of every single one.
Both write to standard error.

SPANS has a line `START END` for each span. Positions count characters from 0, and END is just past
the span. A line may go on with a tab and a note, which isn't kept, so a query's output can be added
as a layer. A file named `-` is standard input. The exit code is 1 for a failure, and 2 for a wrong
command line. It's 101 if `add`, `remove` or `layers` did its work but couldn't print.

`add --replace` refuses a list with no spans, which is what a query that fails at once leaves in a
pipe. To delete a layer, use `drop`. But a list that's cut off partway is still accepted, so it's
safer to save a query's output to a file, and replace the layer only if the query succeeded:

    tmp/main query tmp/saga 'speech within page' > tmp/found.txt &&
      tmp/main add tmp/saga speech tmp/found.txt --replace

## Queries

A query's operands are layers' names, or queries in parentheses.

| Query | The spans of A that |
|-|-|
| `A within B` | lie inside a span of B, or equal it |
| `A containing B` | hold a whole span of B |
| `A overlapping B` | share a character with a span of B |
| `A crossing B` | are partly inside a span of B, and partly outside it |
| `A before B`, `A after B` | end by the time that a span of B starts, or start once one has ended |
| `A before/20 B`, `A after/20 B` | do so with at most 20 characters in between |
| `A not within B`, and so on | have no such span in B |
| `A and B`, `A except B` | are also in B, or aren't |

`A or B` has the spans of both. It binds loosest, then `and` and `except`, and then the relations.
Each groups to the left, so `verse within speech crossing page` means the verses that cross a page.

## How it works

Each layer is a B-tree in a file of its own (src/index.stet). Every index and operator answers one
request: the first span, forward or backward, whose start and end are within given bounds
(src/search.stet). The smaller operand drives a search, and its spans decide where the other is
sought. If the left one keeps missing, the right one takes over (src/filter.stet).

Flat spans are in the same order by their ends as by their starts, which lets a search narrow both
bounds at once. A layer that nests gets a second tree, sorted by end, in place of that shortcut. One
long span can hold a search's bounds open, so a search that keeps missing among nested spans *leaps*:
it seeks on each side of the miss separately (src/leaps.stet).

With a text of 60 million characters and a layer of 10 million words, finding the words inside 20
rare spans took 2 ms, and counting all of the words took 2 s. A change rewrites its whole layer in
memory: loading those words took under a second and 270 MB.

## What's proved, and what's tested

Proved, for every query and all layers:
- **A query yields exactly the spans that a direct check finds,** in text order or its exact reverse,
  and none twice. That holds from any position, and whichever operand drives. It covers building the
  indexes down to their bytes, the walks through them, the page cache, every skip and leap, unions,
  and reused and saved answers. src/proofs/whole_query.stet states it in a few lines.
- **Spans that nest are never given a shortcut.** An index is marked flat exactly when none of its
  spans contains another, and a union or a filter is marked flat only if none of its spans does.
- **Spans that touch never overlap or cross.** Two spans overlap exactly when they share a
  character. Every other relation has a claim in terms of characters too.
- An index has all of the spans that it was given and no others, and the pages of both of its trees
  are sorted. Listing a layer in order to change it gives back just those spans.
- The program changes a file only by saving or removing it whole, and only after it has taken an
  exclusive lock. It saves nothing once it has found damage, and a query changes no file.
- `add --replace` never saves a layer from a list with no spans, and never deletes one. A command
  that refuses a list, for that or for a bad line, has saved nothing.

Where those proofs stop:
- They're about calls that return an answer. They don't show that a query ends, or how soon, or that
  it never fails or panics.
- For an index in a file, they suppose that `build` wrote it, and that the program gets back the
  bytes that were written. Nothing is supposed of an index in memory.
- Nothing ties a layer's file to its text. One that's copied from another corpus is refused only if
  it goes past the end of this text.
- They begin at a parsed query and lists of spans, and end at the spans that are yielded.

Only tested:
- Reading queries and span lists, opening the right file for each layer and reading the right part
  of it, what `add` and `remove` leave in a layer, `--limit`, `--count`, and quoting and printing
  passages. Random changes and queries are run through the whole command, and compared with a model.
- That `add --replace` accepts every good list that has a span, and what it says of the others.
- That queries do end with an answer: on every pair of very small layers, and on random ones.
- That searches skip, by counting seeks and pages. That includes both directions under a span that
  covers the whole text.
- That a query's work stays in proportion to its layers: in long chains of operators, and where
  words and very long spans share a layer.
- The drivers that `--explain` and `--trace` report.
- That a change is all or nothing through kills, power cuts, disk failures and other commands. So
  it's only tested that the lock is the corpus's own, and that it's held for long enough.
- That a query, or `layers`, sees all of its layers at one moment. The tests pause it before each of
  its file operations, and change several layers meanwhile.
- That a query that has begun printing doesn't hold up a change, even if nobody reads its output.
- That damage is reported, and never changes an answer. The tests damage each byte of a deep tree
  and of a text of several blocks, swap and zero pages, and change layers that have a damaged page.

Checked at run time: every block's checksum as it's read, and that each result of a query comes
after the one before it.
