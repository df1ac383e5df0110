import ./samples { span }

fn span_on(line: [u8]) -> Span? { parse_line(line, text_size: 100)?.span }

fn labels_on(line: [u8]) -> List<Label> {
  parse_labels(parse_line(line, text_size: 100)?.notes else panic("the line has a span"))
}

expect span_on("0 100") == span(0, 100)
expect span_on("  3 \t 7 \r") == span(3, 7)
expect span_on("3\t7\tGunnarr mælti 12") == span(3, 7)
expect span_on(each("", " \t", "# 3 7")) is none

expect span_on(each("3", "3 x", "-3 7", "3.5 7", "1 000 2 000")) fails :not_two_numbers
expect span_on("3 99999999999999999999") fails :not_two_numbers
expect span_on(each("7 7", "7 3")) fails :empty
expect span_on("3 101") fails :past_the_end(100)

expect labels_on("8 12\t Hǫ́skuldr \t\tGunnar\r") == ["Hǫ́skuldr", "Gunnar"]
expect labels_on(" 3 \t 7 \t9\t# a  b\\n") == ["9", "# a  b\\n"]
expect labels_on("3 7\t\u{a0}Njáll\u{a0}") == ["\u{a0}Njáll\u{a0}"]
expect labels_on(each("3 7", "3\t7", "3\t7\t", "3 7\t \t \r")) == []

expect labels_on(concat(["3 7\tNj", [0xe1], "ll"])) fails :label_not_utf8

test "a character that passages escape by its number is refused anywhere in a label" {
  c = each("\u{0}", "\u{b}", "\u{c}", "\u{1b}", "\u{7f}", "\u{85}", "\u{2028}", "\u{202e}")
  expect labels_on("3 7\t" + each(c, "{c}a", "a{c}", "a{c}b", "a\t{c} ")) fails :unprintable_label
}

type Reading = skipped | found(Span) | bad

// Reads a row as a spreadsheet shows it. START is in its first cell, and END is there or in the
// next.
fn reading_by_cells(row: Str) -> Reading {
  if row.words().first() is not some(word) or word.starts_with("#") { return :skipped }

  cells = row.split('\t').map(cell => cell.words().list())
  (first, second) = match cells[..] {
    [[start, end], ..] | [[start], [end], ..] => (start, end)
    else => return :bad
  }

  (some(start), some(end)) = (first.parse_digits(10), second.parse_digits(10)) else return :bad
  if start < end <= 100 { :found(span(start, end)) } else { :bad }
}

test "every short row is read as its cells say" {
  ending = each("", "\r")
  var rows: List<Text> = [""]
  for _ in 0..7 {
    rows = rows.flat_map(row => ["\t", " ", "1", "7", "#"].map(next => row + next))
    for row in rows {
      reading: Reading = (if span_on(row + ending) is some(it) {
        :found(it)
      } else {
        :skipped
      }) catch _ {
        :bad
      }

      expect (row, reading) == (row, reading_by_cells(row))
    }
  }
}
