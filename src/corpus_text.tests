import ./samples { all_spans, span }

fn stored(text: Str, block_size: BlockSize = 4096) -> CorpusText {
  CorpusText.new(blocks.Reader.in_memory(build(text, block_size)))
}

test "positions count characters, wherever the blocks end" {
  letters: List<Text> = ["Þ", "á", " ", "m", "æ", "l", "t", "i", "ᚠ", "𐌰"]
  var text = stored(letters.join(""), block_size: each(1..12))
  expect text.size() == 10

  for part in all_spans(10) {
    expect text.quote(part) == letters[part.start..part.end].join("")
  }
}

test "a passage stays on one line, and can't control the terminal" {
  var text = stored("a\r\nb\t\\n\u{1b}[m")
  expect text.quote(span(0, 10)) == `a\r\nb\t\\n\u{1b}[m`
}

expect stored("").size() == 0

test "damage to any block of a text is reported, and spoils no passage" {
  letters: List<Text> = ["Þ", "á", " ", "m", "æ", "l", "t", "i"]
  sound = build(letters.join(""), block_size: 3)
  for at in 0..sound.size {
    var damaged = copy sound
    damaged[at] ^= u8(1 << (at % 8))
    var text = CorpusText.new(blocks.Reader.in_memory(damaged)) catch blocks.Damaged(_) { continue }

    expect text.quote(span(0, 8)) fails blocks.Damaged { .. }
    var quoted = 0
    for part in all_spans(8) {
      passage = text.quote(part) catch blocks.Damaged(_) { continue }
      expect passage == letters[part.start..part.end].join("")
      quoted += 1
    }

    expect quoted >= 9  // The other two blocks can still be read.
  }
}

test "a text with more blocks than the cache holds is quoted rightly" {
  digits = List.filled_by(3 * cached_blocks, at => "{at % 7}").join("")
  var text = stored(digits, block_size: 1)
  for _ in 0..2 { expect text.quote(span(0, digits.size)) == digits }
}
