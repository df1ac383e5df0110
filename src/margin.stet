// How much of the text is shown on each side of a span.
import ./span { Direction, Span }

// `width` may be longer than the text.
pub data Margin { width: Size, text_size: Size }

// This leaves the spans of any text as they are.
pub const no_margin = Margin { width: 0, text_size: 1 << 56 }

pub spec fn Margin.widens(self, span: Span, passage: Span) -> Bool {
  passage.start == max(span.start - @width, 0) and passage.end == min(span.end + @width, @text_size)
}

// The span's passage is `passage`, or comes after it in this direction.
pub spec fn Margin.is_no_earlier(self, span: Span, passage: Span, direction: Direction) -> Bool {
  (start, end) = (max(span.start - @width, 0), min(span.end + @width, @text_size))
  match direction {
    :forward => start > passage.start or (start == passage.start and end >= passage.end)
    :backward => start < passage.start or (start == passage.start and end <= passage.end)
  }
}

pub fn Margin.widen(self, span: Span) -> Span {
  require span.end <= @text_size
  claim @widens(span, result)

  // It never reaches outside the text, and loses none of the span.
  claim result.end <= @text_size and result.contains(span)
  claim if @width == 0 { result == span }

  Span { start: max(span.start - @width, 0), end: min(span.end + @width, @text_size) }
}

// Returns where a span has to start, at the earliest, for its passage to start at or after
// `position`.
pub fn Margin.first_start(self, position: Size) -> Int {
  claim every span: Span {
    every passage: Span {
      if @widens(span, passage) { (passage.start >= position) == (span.start >= result) }
    }
  }

  if position == 0 { 0 } else { position + @width }
}
