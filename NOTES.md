# Notes

## Open questions
The spec is a short brief, so these were decided here. The owner may want them otherwise.

- **Can a span be empty?** No. An empty span would both touch its neighbours and lie inside them. So
  mark the pages and not the breaks between them, and ask for `speech crossing page`.
- **What is "continues across a page break"?** Part of the speech is on some page, and part of it is
  off that page. A speech that ends exactly where its page ends doesn't count. One that fills two
  whole pages does.
- **Is a span within itself?** Yes, so `speech within speech` is every speech.
- **Is a span before one that it touches?** Yes, at a distance of 0.
- **What is text order when spans start together?** The one that ends first comes first.
- **What does a position count?** Unicode code points from 0, so `þ` is one and not two.
- **Should a layer belong to one text?** It doesn't. A layer's file that's copied from another
  corpus, or left beside a replaced text, quotes the wrong words with no warning if its spans fit.
  Each layer could record its text's checksum. That changes the file format, and two spellings of a
  text with the same positions could no longer share a layer's file.
- **Should `add` and `remove` report damage that they can repair?** They don't. If only a layer's
  tree by end is damaged, they build it anew and lose nothing, but a failing disk goes unnoticed.
  They could read that tree too, and warn.
- **May a layer's name have combining marks?** No, so that one name can't have two spellings. That
  rules out `ǫ́`, and most words in Devanagari or Thai. Names could be normalized instead.

## Rules that must always hold
1. A query gives me exactly the passages that I'd find by checking every span by hand.
2. They come in text order, or in its exact reverse if I search backward, and none comes twice.
3. Two spans that only touch never count as overlapping.
4. If my spans nest, no shortcut that assumes they don't is ever used on them. That includes the
   union of two layers that don't nest by themselves.
5. A change to a layer happens completely or not at all, even if the power fails or someone else is
   changing it too.
6. A damaged file is reported to me, and never gives me a wrong answer.
7. `add --replace` never leaves me with an empty layer, and when it refuses my list, the corpus is
   just as it was.
8. A query's answer is right for the corpus as it stood at one moment, however many changes are made
   while it runs.

## Other rules that a user would notice
- A corpus's text never changes, and is kept as given: a byte-order mark or a CR is a character too.
- `init` refuses a folder that already has a text or any layer.
- A layer's name has only lower-case letters of any script, digits, `_` and `-`, and isn't an operator.
- A layer is a set: a span that's added twice is kept once, and removing one that isn't there does
  nothing.
- A span list may be in any order, and have blank lines and `#` comments. One bad line refuses it all.
- Its lines end with LF or CR LF. A CR inside a line is refused, even in a note or a comment.
- `add --replace` refuses a list with no spans even if the layer is empty, damaged or missing. A bad
  line, or a folder that isn't a corpus, is reported first.
- Plain `add` and `remove` accept a list with no spans. So `add` can make an empty layer, and `remove`
  may take a layer's last span.
- `--from P` gives the passages that start at or after P. With `--backward`, it gives all the others.
- A passage is printed on one line, with `\\`, `\n`, `\r`, `\t` and `\u{…}` for control characters.
- A query has at most 1,000 operands and 999 levels of parentheses, so that it fits on the stack.
- `layers` lists nothing if it can't open one of the layers, and names that one.
- A query sees its layers as they were when it began. Once it's printing, it holds up no change.
- Damage is found when a block is read, so a query may print some passages and then fail.
  `add --replace` and `drop` still work on a damaged layer. `add` and `remove` refuse it and leave it
  as it is, unless only its tree by end is damaged, which they build anew without reading.
- A search's driver is the operand that was driving when it ended. For `or`, that's the one whose
  span came first, or else the left. A negated operator's left operand always starts, and the right one
  takes over if one of its spans rules out a stretch of text, or if the search has to leap.
- An answer that's reused isn't counted as a search. An operator that keeps repeating work finds all
  of its spans once, and its later searches have no driver.
