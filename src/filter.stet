// The operator for every relation. It keeps the subjects that have a partner, or those that don't.
//
// When the left operand drives a search, it offers its spans in turn, and the right one is asked
// for a partner of each. When the right operand drives, its next span decides where the left one is
// sought, and the subjects in between are never read.
part leaps

import ./input { Input, are_intact, indexed_by }
import ./operator { Operator }
import ./query { Condition }
import ./relation { Clause, has_partner_by }
import ./search { Search }
import ./skip
import ./span { Direction, Order, Span }
import ./tuning { Period, Side, Tuning }
import ./window { Window, is_in, is_in_any }

pub type Filter {
  pub readonly subjects: Operator,
  pub readonly partners: Operator,
  pub readonly condition: Condition,
  clauses: List<Clause>,
  first_driver: Side,
  patience: Size,
  misses_per_leap: Period,
  last_partner: Span? = none,  // Neighboring subjects often have the same partner.
}
  // The clauses add up to the relation.
  claim every subject: Span {
    every partner: Span {
      @condition.relation.holds(subject, partner)
        == @clauses.any(clause => clause.holds(subject, partner))
    }
  }
  claim every method { @is_like(old self) }

pub spec fn Filter.is_like(self, earlier: Filter) -> Bool {
  @condition == earlier.condition
    and @clauses == earlier.clauses
    and @subjects.spans == earlier.subjects.spans
    and @partners.spans == earlier.partners.spans
}

pub spec fn Filter.spans(self) -> [Span] { @condition.kept(@subjects.spans, @partners.spans) }

pub spec fn Filter.is_right_about(self, indexed: [[Span]]) -> Bool {
  @subjects.is_right_about(indexed)
    and @partners.is_right_about(indexed)
    and (@last_partner is not some(last) or @partners.spans.has(last))
}

pub spec fn Filter.is_ready(self, inputs: [Input]) -> Bool {
  not are_intact(inputs) or @is_right_about(indexed_by(inputs))
}

pub fn Filter.new(
  take subjects: Operator,
  condition: Condition,
  take partners: Operator,
  tuning: Tuning,
) -> Filter {
  smaller: Side = if partners.max_count < subjects.max_count { :right } else { :left }
  Filter {
    subjects,
    partners,
    condition,
    clauses: condition.relation.clauses(),
    first_driver: if condition.is_negated { :left } else { tuning.driver else smaller },
    patience: tuning.patience,
    misses_per_leap: tuning.misses_per_leap,
  }
}

pub fn Filter.pages_wasted(self, inputs: [Input]) -> Int {
  @subjects.pages_wasted(inputs) + @partners.pages_wasted(inputs)
}

// Returns the answer, and the operand that was driving when the search ended.
pub fn Filter.seek(edit self, search: Search, edit inputs: [Input]) -> (Span?, Side) {
  proved require @is_ready(inputs)
  claim @is_ready(inputs) and input.follow(inputs, old inputs)
  claim if succeeds and are_intact(inputs) { search.finds(result.0, @spans()) }

  var driver = @first_driver
  found = if @condition.is_negated {
    @seek_unpartnered(search, edit driver, edit inputs)
  } else {
    @seek_partnered(search, edit driver, edit inputs)
  }

  (found, driver)
}

fn Filter.seek_partnered(
  edit self,
  search: Search,
  edit driver: Side,
  edit inputs: [Input],
) -> Span? {
  proved require not @condition.is_negated
  proved require @is_ready(inputs)
  claim @is_ready(inputs) and input.follow(inputs, old inputs)
  claim if succeeds and are_intact(inputs) { search.finds(result, @spans()) }

  var rest = search, misses = 0
  loop {
    invariant rest.order == search.order
    invariant if are_intact(inputs) { rest.stands_for(search, @spans()) }

    if driver is :right { rest.window = try @skip_to_partner(rest, edit inputs) }

    subject = try @subjects.seek(rest, edit inputs)
    if @partner_of(subject, search.order.direction, edit inputs) is not none { return subject }

    rest = try rest.after(subject, @subjects.is_flat)
    misses += 1
    if misses >= @patience { driver = :right }
    if driver is :left { continue }

    rest.window = try @with_trailing_edge(rest, edit inputs)
    if @is_time_to_leap(misses, inputs) {
      rest.window = try @leap_to_partner(rest, subject, edit inputs)
    }
  }
}

// A partner can't lead to a subject that has none, so the left operand starts every search. But
// each partner that it meets rules out a stretch of subjects, and then the right one has taken
// over.
fn Filter.seek_unpartnered(
  edit self,
  search: Search,
  edit driver: Side,
  edit inputs: [Input],
) -> Span? {
  proved require @condition.is_negated
  proved require @is_ready(inputs)
  claim @is_ready(inputs) and input.follow(inputs, old inputs)
  claim if succeeds and are_intact(inputs) { search.finds(result, @spans()) }

  var rest = search, misses = 0
  loop {
    invariant if are_intact(inputs) { rest.stands_for(search, @spans()) }

    subject = try @subjects.seek(rest, edit inputs)
    partner = @partner_of(subject, search.order.direction, edit inputs) else return subject

    rest = try rest.after(subject, @subjects.is_flat)
    rest.window = try @with_trailing_edge(rest, edit inputs)
    for clause in @clauses {
      // Each skip passes over only subjects that have this partner.
      invariant if are_intact(inputs) { rest.stands_for(search, @spans()) }

      onward = skip.past_partner(rest.window, clause, partner)
      if onward != rest.window { driver = :right }
      rest.window = try onward
    }

    misses += 1
    if @is_time_to_leap(misses, inputs) {
      driver = :right
      rest.window = try @leap_past_partner(rest, subject, partner, edit inputs)
    }
  }
}

// Narrows the search's window to the subjects that the next partner, or a later one, could have.
fn Filter.skip_to_partner(edit self, search: Search, edit inputs: [Input]) -> Window? {
  proved require not @condition.is_negated
  proved require @is_ready(inputs)
  claim @is_ready(inputs) and input.follow(inputs, old inputs)
  claim if succeeds { search.window.encloses(result) }
  claim if succeeds and are_intact(inputs) { search.loses_none(result, @spans()) }

  var reachable: Window? = none
  for at, clause in @clauses {
    invariant if are_intact(inputs) {
      every subject: Span {
        if search.window.has(subject) and has_partner_by(@clauses[..at], subject, @partners.spans) {
          is_in(reachable, subject)
        }
      }
    }

    places = clause.partners_of(search.window) else continue
    order = clause.leading_order(search.order.direction)
    first = @partners.seek(Search { window: places, order }, edit inputs) else continue
    @last_partner = first

    onward = skip.to_partner(search.window, clause, places, first, order, @partners.is_flat)
    reachable = window.hull_of(reachable, onward)
  }

  reachable
}

// Going backward by start says nothing about how late the remaining subjects end, if they nest, and
// going forward by end says nothing about how early they start. So the partners that they've left
// behind would still look like candidates. This asks the left operand for that bound.
fn Filter.with_trailing_edge(edit self, search: Search, edit inputs: [Input]) -> Window? {
  proved require @is_ready(inputs)
  claim @is_ready(inputs) and input.follow(inputs, old inputs)
  claim if succeeds { search.window.encloses(result) }
  claim if succeeds and are_intact(inputs) { search.loses_none(result, @spans()) }

  Order { edge, direction } = search.order
  if @subjects.is_flat or (edge is :start) == (direction is :forward) { return search.window }

  order = Order { edge: edge.other(), direction }
  hindmost = try @subjects.seek(Search { window: search.window, order }, edit inputs)
  search.window.onward_from(hindmost, order, is_flat: false)
}

// This searches against the direction of travel, to find the partner that reaches furthest ahead
// and so suits the most subjects still to come.
fn Filter.partner_of(
  edit self,
  subject: Span,
  direction: Direction,
  edit inputs: [Input],
) -> Span? {
  proved require @is_ready(inputs)
  claim @is_ready(inputs) and input.follow(inputs, old inputs)
  claim if succeeds and are_intact(inputs) {
    match result {
      some(partner) => @partners.spans.has(partner) and @condition.relation.holds(subject, partner)
      none => not @condition.relation.has_partner(subject, @partners.spans)
    }
  }

  if @last_partner is some(last) and @condition.relation.holds(subject, last) { return last }

  for at, clause in @clauses {
    invariant @is_ready(inputs) and input.follow(inputs, old inputs) and @is_like(old self)
    invariant if are_intact(inputs) { not has_partner_by(@clauses[..at], subject, @partners.spans) }

    places = clause.partners_of(window.exactly(subject)) else continue
    search = Search { window: places, order: clause.leading_order(direction.reversed()) }
    if @partners.seek(search, edit inputs) is some(partner) {
      @last_partner = partner
      return partner
    }
  }

  none
}
