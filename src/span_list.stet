// The format in which spans are given. Each line has a start and an end, and may go on with a tab
// and a note, or with labels that have tabs between them. So a query's output is a span list too.
import io
import ./contents { Contents }
import ./label { Label }
import ./span { Span }

pub data Mistake { line_number: Int, problem: Problem }

pub type Problem =
  | lone_cr
  | empty_cell
  | not_two_numbers
  | empty
  | past_the_end(Size)
  | label_not_utf8
  | unprintable_label

pub Mistake is Shown {
  fn text(self) -> LogLine {
    match @problem {
      :lone_cr => "line {@line_number}: a line has to end with LF or CR LF, and not with CR alone"
      :empty_cell => "line {@line_number}: a tab leaves the start or the end empty"
      :not_two_numbers => "line {@line_number}: expected a start and an end"
      :empty => "line {@line_number}: a span has to end after it starts"
      :past_the_end(size) => "line {@line_number}: the text ends at {size}"
      :label_not_utf8 => "line {@line_number}: a label has to be UTF-8"
      :unprintable_label => "line {@line_number}: a label can't have a control character"
    }
  }
}

// One bad line refuses the whole list. Without `has_labels`, what follows each span is ignored.
pub fn read(take input: io.Reader, text_size: Size, has_labels: Bool) -> Contents {
  var listed = Contents.new(), line_number = 0
  input.each_line(line => {
    line_number += 1
    {
      Row { span, notes } = parse_line(line, text_size) else return
      if has_labels {
        listed.add_span(span, parse_labels(notes))
      } else {
        listed.add_span(span, [])
      }
    } catch problem {
      fail Mistake { line_number, problem }
    }
  })

  listed
}

// A line's parts, in order. `indent` and `gap` are whitespace, and `notes` comes after the tab that
// follows END. Any of them may be empty.
data Parts { indent: [u8], start: [u8], gap: [u8], end: [u8], notes: [u8] }

const blanks = ascii_set(" \t")
const whitespace = ascii_set_where(c => c.is_space())

fn cut_up(line: [u8]) -> Parts {
  start_at = line.skip(0, whitespace)
  gap_at = start_at + line[start_at..].cut_in(blanks).0.size
  end_at = line.skip(gap_at, whitespace)
  (end, notes) = line[end_at..].cut('\t')
  Parts {
    indent: line[..start_at],
    start: line[start_at..gap_at],
    gap: line[gap_at..end_at],
    end: end.trim_end(),
    notes: notes else [],
  }
}

data Row { span: Span, notes: [u8] }

// Returns none for a blank line or a comment.
fn parse_line(line: [u8], text_size: Size) -> Row? {
  claim if succeeds and result is some(row) { row.span.end <= text_size }

  // What follows a CR may be another span, which a note or a comment would swallow.
  if line.trim().has('\r') { fail Problem.lone_cr }

  parts = cut_up(line)
  if parts.start.is_empty() or parts.start.starts_with("#") { return none }
  if parts.end.is_empty() { fail Problem.not_two_numbers }

  // A tab ends a spreadsheet's cell. If one is empty, a note could be taken for the end.
  if parts.indent.has('\t') or parts.gap.count(it => it == '\t') > 1 { fail Problem.empty_cell }

  start = parts.start.parse_digits(10) else fail Problem.not_two_numbers
  end = parts.end.parse_digits(10) else fail Problem.not_two_numbers
  if end <= start { fail Problem.empty }
  if end > text_size { fail Problem.past_the_end(text_size) }

  Row { span: Span { start, end }, notes: parts.notes }
}

fn parse_labels(notes: [u8]) -> List<Label> {
  // Labels are printed without escapes, so none may break a line or a column, or act on a terminal.
  claim if succeeds {
    every found in result {
      not found.is_empty() and not found.chars.any(c => c.is_unsafe_to_print())
    }
  }

  // Trimming all whitespace from the line's end would hide a form feed in its last label.
  fields = notes.trim_end_chars("\r")

  var labels = List<Label>()
  for field in fields.split('\t') {
    found = label.trimmed(field.utf8() else fail Problem.label_not_utf8)
    if found.chars.any(c => c.is_unsafe_to_print()) { fail Problem.unprintable_label }
    if not found.is_empty() { labels.push(found) }
  }

  labels
}
