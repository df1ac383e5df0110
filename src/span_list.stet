// The format in which spans are given. Each line has a start and an end, and may go on with a tab
// and a note, or with labels that have tabs between them. So a query's output is a span list too.
import ./label { Label }
import ./span { Span }

pub data Mistake { line_number: Int, problem: Problem }

pub type Problem =
  | lone_cr
  | empty_cell
  | not_two_numbers
  | empty
  | past_the_end(Size)
  | label_not_utf8
  | unprintable_label

pub Mistake is Shown {
  fn text(self) -> LogLine {
    match @problem {
      :lone_cr => "line {@line_number}: a line has to end with LF or CR LF, and not with CR alone"
      :empty_cell => "line {@line_number}: a tab leaves the start or the end empty"
      :not_two_numbers => "line {@line_number}: expected a start and an end"
      :empty => "line {@line_number}: a span has to end after it starts"
      :past_the_end(size) => "line {@line_number}: the text ends at {size}"
      :label_not_utf8 => "line {@line_number}: a label has to be UTF-8"
      :unprintable_label => "line {@line_number}: a label can't have a control character"
    }
  }
}

const blanks = ascii_set(" \t")

// Returns none for a blank line or a comment.
pub fn parse_line(line: [u8], text_size: Size) -> Span? {
  claim if succeeds and result is some(span) { span.end <= text_size }

  // What follows a CR may be another span, which a note or a comment would swallow.
  content = line.trim()
  if content.has('\r') { fail Problem.lone_cr }
  if content.is_empty() or content.starts_with("#") { return none }

  (first, some(rest)) = content.cut_in(blanks) else fail Problem.not_two_numbers

  // A tab ends a spreadsheet's cell. If one is empty, a note could be taken for the end.
  if indent_of(line).has('\t') or indent_of(content[first.size..]).count(it => it == '\t') > 1 {
    fail Problem.empty_cell
  }

  start = first.parse_digits(10) else fail Problem.not_two_numbers
  end = rest.trim_start().cut('\t').0.trim_end().parse_digits(10) else fail Problem.not_two_numbers
  if end <= start { fail Problem.empty }
  if end > text_size { fail Problem.past_the_end(text_size) }

  Span { start, end }
}

fn indent_of(text: [u8]) -> [u8] { text[..text.size - text.trim_start().size] }

// Returns the labels on a line in which `parse_line` has found a span.
pub fn parse_labels(line: [u8]) -> List<Label> {
  // Labels are printed without escapes, so none may break a line or a column, or act on a terminal.
  claim if succeeds {
    every found in result {
      not found.is_empty() and not found.chars.any(c => c.is_unsafe_to_print())
    }
  }

  // Trimming all whitespace from the line's end would hide a form feed in its last label.
  (_, some(rest)) = line.trim_start().cut_in(blanks) else return []
  (_, some(fields)) = rest.trim_start().trim_end_chars("\r").cut('\t') else return []

  var labels = List<Label>()
  for field in fields.split('\t') {
    found = label.trimmed(field.utf8() else fail Problem.label_not_utf8)
    if found.chars.any(c => c.is_unsafe_to_print()) { fail Problem.unprintable_label }
    if not found.is_empty() { labels.push(found) }
  }

  labels
}
