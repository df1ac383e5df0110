# Notes

## Open questions
None.

## Rules that must always hold
1. A query gives me exactly the passages that I'd find by checking every span by hand.
2. They come in text order, or in its exact reverse if I search backward, and none comes twice.
3. Two spans that only touch never count as overlapping.
4. If my spans nest, no shortcut that assumes they don't is ever used on them. That includes the
   union of two layers that don't nest by themselves.
5. A change to a layer happens completely or not at all, even if the power fails or someone else is
   changing it too.
6. A damaged file is reported to me, and never gives me a wrong answer.
7. `add --replace` never leaves me with an empty layer, and when it refuses my list, the corpus is
   just as it was.
8. A query's answer is right for the corpus as it stood at one moment, however many changes are made
   while it runs.
9. A span has exactly the labels that I gave it and haven't taken away, and never another span's.
10. Asking by label gives exactly what I'd get if those spans were a layer of their own.
11. Labels are as safe as spans: they change together or not at all, a query sees and prints both as
    of one moment, and damage is reported.
12. A widened passage never reaches outside the text, and its text is exactly what lies between its
    START and END.
13. A command never mixes two corpora: all that it prints comes from one, and it never changes a
    corpus that took that one's place.
14. A row with an empty START or END cell is never kept or removed as a span, and its list changes
    nothing.

## Other rules that a user would notice
- A position counts Unicode code points from 0, so `þ` is one and not two.
- A span can't be empty. So mark the pages and not the breaks between them, and ask for
  `speech crossing page`.
- A speech continues across a page break if part of it is on some page, and part of it is off that
  page. One that ends exactly where its page ends doesn't count. One that fills two whole pages does.
- A span is within itself, so `speech within speech` is every speech.
- A span is before one that it touches, at a distance of 0.
- Of spans that start together, the one that ends first comes first in text order.
- A corpus's text never changes, and is kept as given: a byte-order mark or a CR is a character too.
- `init` refuses a folder that already has a text or any layer. It waits for a change that's running
  in that folder. If I empty the folder at the very instant of a save, that layer may be left behind.
- A corpus counts as replaced once its folder's `corpus.text` is another file, or has been written to
  or touched. Files that I copy or move into a corpus myself take no lock, so one that arrives at the
  very instant of a save or a `drop` can still be lost.
- A corpus's file may be a link to another file in its folder. Such a layer can be read or dropped, but
  not changed.
- A layer's name has only lower-case letters of any script, digits, `_` and `-`, and isn't an operator.
  It has no combining marks, which rules out `ǫ́`, and most words in Devanagari or Thai.
- A layer's file isn't tied to its text. One that's copied from another corpus, or left beside a
  replaced text, quotes the wrong words with no warning if its spans fit.
- A layer is a set: a span that's added twice is kept once, and removing one that isn't there does
  nothing.
- A span list may be in any order, and have blank lines and `#` comments. One bad line refuses it all.
- Its lines end with LF or CR LF. A CR inside a line is refused, even in a note or a comment.
- `add --replace` refuses a list with no spans even if the layer is empty, damaged or missing. A bad
  line, or a folder that isn't a corpus, is reported first.
- Plain `add` and `remove` accept a list with no spans. So `add` can make an empty layer, and `remove`
  may take a layer's last span.
- `--from P` gives the passages that start at or after P. With `--backward`, it gives all the others.
- A passage is printed on one line, with `\\`, `\n`, `\r`, `\t` and `\u{…}` for control characters.
- A query has at most 1,000 operands and 999 levels of parentheses, so that it fits on the stack.
- `layers` lists nothing if it can't open one of the layers, and names that one.
- A query sees its layers as they were when it began. Once it's printing, it holds up no change.
- Damage is found when a block is read, so a query may print some passages and then fail.
  `add --replace` and `drop` still work on a damaged layer. `add` and `remove` refuse it and leave it
  as it is, unless the damage is only in what they can build anew, which they may do without a word.
  That's its tree by end, and the extra copies of its labelled spans, which speed up queries.
- A search's driver is the operand that was driving when it ended. For `or`, that's the one whose
  span came first, or else the left. A negated operator's left operand always starts, and the right one
  takes over if one of its spans rules out a stretch of text, or if the search has to leap.
- A list of `or`s is cut into halves with about as many spans in each, so the same query may be
  explained differently on another corpus. That goes for a list of three too, and for two `except`s.
- When an `or` is asked for one particular span, as by `and` or `except`, it doesn't search its right
  operand if the left one has that span.
- An answer that's reused isn't counted as a search. An operator that keeps repeating work finds all
  of its spans once, and its later searches have no driver.
- Only the plain space, U+0020, is trimmed from a label. So `speech[ ]` is `speech[]`, and a no-break
  space is part of its label.
- A label exists for as long as some span of the layer has it.
- `remove --labels` ignores a span that the layer doesn't have, and a line with no labels.
- A missing label, or a missing layer after `--cite` or `--labels`, fails even with `--count` or
  `--limit 0`.
- `--cite` takes names with commas and no spaces between them. A layer that's listed twice gets two
  columns, and an empty or impossible name is a wrong command line.
- `--explain` describes `speech[Gunnar]` as it would a layer of those spans. It doesn't count labels,
  or the pages that were read to find or to print them.
- `--explain` and `--trace` write an operand as it's written in a query, with its backslashes.
- Spans that widen to the very same passage are printed, counted and limited as one.
- Widened passages are in text order by their own START and END. So those that reach the start of the
  text come shortest first, whichever of their spans starts first.
- `--widen` takes the numbers that `--limit` does, up to 2^56. Even `--widen 0` can't go with `--labels`.
- With `--widen`, `--explain` and `--trace` report the searches that were made, and the spans as they're
  stored. If a query's spans may nest, those that widen to the start of the text are sought separately,
  so the searches can differ from those without it.
- A version from before labels reports a layer that has some as damaged.
