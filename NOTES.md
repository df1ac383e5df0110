# Notes

## Open questions
None.

## Rules that must always hold
1. A query gives me exactly the passages that I'd find by checking every span by hand. Asking by
   label gives what I'd get if those spans were a layer of their own.
2. Passages come in text order, or in its exact reverse if I search backward, and none comes twice.
3. Two spans that only touch never count as overlapping.
4. If my spans nest, no shortcut that assumes they don't is ever used on them. That includes the
   union of two layers that don't nest by themselves.
5. A change to a layer's spans and labels happens completely or not at all, even if the power fails or
   someone else is changing it too. A query sees and prints them as they all stood at one moment.
6. A damaged file is reported to me, and never gives me a wrong passage or label.
7. A list that's refused leaves the corpus just as it was. `add --replace` never leaves me with an
   empty layer, and a row with an empty START or END cell is never kept or removed as a span.
8. A span has exactly the labels that I gave it and haven't taken away, and never another span's.
9. A widened passage never reaches outside the text, and its text is exactly what lies between its
   START and END.
10. A command never mixes two corpora: all that it prints comes from one, and it never changes a
    corpus that took that one's place.

## Other rules that a user would notice

### Texts and spans
- A character is a Unicode code point, so `þ` is one and not two. A text is kept as given, so a
  byte-order mark or a CR is a character too.
- A span can't be empty. So mark the pages and not the breaks between them.
- A speech that ends exactly where its page ends doesn't cross it. One that fills two whole pages does.
- A span is before one that it touches, at a distance of 0.
- Of spans that start together, the one that ends first comes first in text order.

### Layers and lists
- A layer's name has only lower-case letters of any script, digits, `_` and `-`, and isn't an operator.
  It has no combining marks, which rules out `ǫ́`, and most words in Devanagari or Thai.
- A layer is a set: a span that's added twice is kept once. `remove` ignores a span that isn't there,
  and `remove --labels` also ignores a line with no labels.
- A list may be in any order, and have blank lines and `#` comments. Its lines end with LF or CR LF. A
  CR inside a line is refused, even in a note or a comment.
- `add --replace` refuses a list with no spans even if the layer is empty, damaged or missing, but
  reports a bad line, or a folder that isn't a corpus, first. Plain `add` and `remove` accept such a
  list, and may leave a layer with no spans.
- Only the plain space, U+0020, is trimmed from a label. So `speech[ ]` is `speech[]`, and a no-break
  space is part of its label.
- A label exists for as long as some span of the layer has it.

### Queries
- A query has at most 999 levels of parentheses, so that it fits on the stack.
- A missing label, or a missing layer after `--cite` or `--labels`, fails even with `--count` or
  `--limit 0`.
- `--cite` takes names with commas and no spaces between them. A layer that's listed twice gets two
  columns, and an empty or impossible name is a wrong command line.
- `--widen` and `--limit` take whole numbers up to 2^56. Even `--widen 0` can't go with `--labels`.
- Widened passages are in text order by their own START and END. So those that reach the start of the
  text come shortest first, whichever of their spans starts first.

### `--explain` and `--trace`
- A search's driver is the operand that was driving when it ended. For `or`, that's the one whose
  span came first, or else the left. A negated operator's left operand always starts, and the right one
  takes over if one of its spans rules out a stretch of text, or if the search has to leap.
- Only the searches that were made are reported. A reused answer isn't one, and an `or` that's asked
  for one particular span, as by `and` or `except`, skips its right operand if the left has that span.
  An operator that keeps repeating work finds all of its spans once, and later searches have no driver.
- Even three `or`ed operands, or two `except`s, are cut into halves with about as many spans in each.
  So the same query may be explained differently on another corpus.
- An operand is written as in a query, with its backslashes, and is described as a layer of its spans
  would be. Labels aren't counted, and nor are the pages that were read to find or to print them.
- With `--widen`, spans are reported as they're stored. If they may nest, those that widen to the
  start of the text are sought separately, so the searches can differ from those without it.

### Files
- `init` refuses a folder that already has a text or any layer, and waits for a change that's running
  there.
- A corpus counts as replaced once its folder's `corpus.text` is another file, or has been written to
  or touched.
- My own `rm`, `cp` and `mv` take no lock. If I empty the folder at the very instant of a save, that
  layer may be left behind. A file that I put there at the instant of a save or a `drop` can be lost.
- A corpus's file may be a link to another file in its folder. Such a layer can be read or dropped, but
  not changed.
- Damage is found when a block is read, so a query may print some passages and then fail. `layers`
  lists nothing if it can't open a layer, and names that one. `add --replace` and `drop` work on a
  damaged layer. `add` and `remove` refuse it, unless the damage is only in its tree by end or the
  extra copies of its labelled spans, which they may build anew without a word.
- A version from before labels reports a layer that has some as damaged.
