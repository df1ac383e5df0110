// Reports each search of an operator as it ends, with the operand that drove it.
import io
import ./query { Query }
import ./span { Span }
import ./tuning { Side }

pub port Trace {
  searched(operator: Query, driver: Side, found: Span?)
}

pub data ErrorStream { is_on: Bool }

default Trace = ErrorStream { is_on: false }

pub ErrorStream is Trace {
  fn searched(self, operator: Query, driver: Side, found: Span?) {
    if not @is_on { return }

    (:union(left, right) | :filter(left, _, right)) =
      operator else panic("only an operator has a driver")
    operand = if driver is :left { left } else { right }
    outcome = if found is some(span) { "{span.start} {span.end}" } else { "nothing" }
    io.print_error("{operator.source()}: driven by {operand.as_operand()}, found {outcome}")
  }
}
