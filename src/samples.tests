// Spans for tests, over a text so short that they often touch, tie and nest.
import ./span { Span }

pub const text_size = 8

pub type SmallSpan = Span where it.end <= text_size

pub fn span(start: Size, end: Size) -> Span { Span { start, end } }

pub fn spans(pairs: [(Size, Size)]) -> List<Span> { pairs.map(((start, end)) => span(start, end)) }

// Returns every span of a text of this size, in text order.
pub fn all_spans(size: Size) -> List<Span> {
  var all = List<Span>()
  for start in 0..size {
    for end in start + 1..=size { all.push(span(start, end)) }
  }

  all
}
