// The operator for every relation. It keeps the subjects that have a partner, or those that don't.
//
// When the left operand drives a search, it offers its spans in turn, and the right one is asked
// for a partner of each. When the right operand drives, its next span decides where the left one is
// sought, and the subjects in between are never read.
//
// Those skips narrow one window. Where subjects nest, a single long one can hold that window open
// over all of the short ones beneath it. So a search that keeps missing also *leaps*: it seeks on
// each side of the last miss separately, and goes on from the nearest subject that it finds.
import ./index { Index }
import ./operator { Operator }
import ./query { Condition }
import ./relation { Clause }
import ./search { Search }
import ./skip
import ./span { Direction, Order, Span }
import ./tuning { Period, Side, Tuning }
import ./window { Flank, Window }

pub type Filter {
  pub readonly subjects: Operator,
  pub readonly partners: Operator,
  pub readonly condition: Condition,
  clauses: List<Clause>,
  first_driver: Side,
  patience: Size,
  misses_per_leap: Period,
  last_partner: Span? = none,  // Neighboring subjects often have the same partner.
}
  claim every method {
    @condition == old @condition
      and @subjects.spans == old @subjects.spans
      and @partners.spans == old @partners.spans
  }

pub spec fn Filter.spans(self) -> [Span] { @condition.kept(@subjects.spans, @partners.spans) }

pub fn Filter.new(
  take subjects: Operator,
  condition: Condition,
  take partners: Operator,
  tuning: Tuning,
) -> Filter {
  smaller: Side = if partners.max_count < subjects.max_count { :right } else { :left }
  Filter {
    subjects,
    partners,
    condition,
    clauses: condition.relation.clauses(),
    first_driver: if condition.is_negated { :left } else { tuning.driver else smaller },
    patience: tuning.patience,
    misses_per_leap: tuning.misses_per_leap,
  }
}

// Returns the answer, and the operand that was driving when the search ended.
pub fn Filter.seek(edit self, search: Search, edit indexes: [Index]) -> (Span?, Side) {
  var driver = @first_driver
  found = if @condition.is_negated {
    @seek_unpartnered(search, edit driver, edit indexes)
  } else {
    @seek_partnered(search, edit driver, edit indexes)
  }

  (found, driver)
}

fn Filter.seek_partnered(
  edit self,
  search: Search,
  edit driver: Side,
  edit indexes: [Index],
) -> Span? {
  var rest = search, misses = 0
  loop {
    if driver is :right { rest.window = try @skip_to_partner(rest, edit indexes) }

    subject = try @subjects.seek(rest, edit indexes)
    if @partner_of(subject, search.order.direction, edit indexes) is not none { return subject }

    rest = try rest.after(subject, @subjects.is_flat)
    misses += 1
    if misses >= @patience { driver = :right }
    if driver is :left { continue }

    rest.window = try @with_trailing_edge(rest, edit indexes)
    if @is_time_to_leap(misses) {
      rest.window = try @leap_to_partner(rest, subject, edit indexes)
    }
  }
}

// A partner can't lead to a subject that has none, so the left operand starts every search. But
// each partner that it meets rules out a stretch of subjects, and then the right one has taken
// over.
fn Filter.seek_unpartnered(
  edit self,
  search: Search,
  edit driver: Side,
  edit indexes: [Index],
) -> Span? {
  var rest = search, misses = 0
  loop {
    subject = try @subjects.seek(rest, edit indexes)
    partner = @partner_of(subject, search.order.direction, edit indexes) else return subject

    rest = try rest.after(subject, @subjects.is_flat)
    rest.window = try @with_trailing_edge(rest, edit indexes)
    for clause in @clauses {
      onward = skip.past_partner(rest.window, clause, partner)
      if onward != rest.window { driver = :right }
      rest.window = try onward
    }

    misses += 1
    if @is_time_to_leap(misses) {
      driver = :right
      rest.window = try @leap_past_partner(rest, subject, partner, edit indexes)
    }
  }
}

// Narrows the search's window to the subjects that the next partner, or a later one, could have.
fn Filter.skip_to_partner(edit self, search: Search, edit indexes: [Index]) -> Window? {
  var reachable: Window? = none
  for clause in @clauses {
    places = clause.partners_of(search.window) else continue
    order = clause.leading_order(search.order.direction)
    first = @partners.seek(Search { window: places, order }, edit indexes) else continue
    @last_partner = first

    onward = skip.to_partner(search.window, clause, places, first, order, @partners.is_flat)
    reachable = window.hull_of(reachable, onward)
  }

  reachable
}

// Going backward by start says nothing about how late the remaining subjects end, if they nest, and
// going forward by end says nothing about how early they start. So the partners that they've left
// behind would still look like candidates. This asks the left operand for that bound.
fn Filter.with_trailing_edge(edit self, search: Search, edit indexes: [Index]) -> Window? {
  Order { edge, direction } = search.order
  if @subjects.is_flat or (edge is :start) == (direction is :forward) { return search.window }

  order = Order { edge: edge.other(), direction }
  hindmost = try @subjects.seek(Search { window: search.window, order }, edit indexes)
  search.window.onward_from(hindmost, order, is_flat: false)
}

fn Filter.is_time_to_leap(self, misses: Int) -> Bool {
  not @subjects.is_flat and misses % @misses_per_leap == 0
}

// `missed` has no partner, so there's a hole among the partners where one would be. The partner
// that's closest to the hole, on each side, says which subjects that side could have.
fn Filter.leap_to_partner(
  edit self,
  search: Search,
  missed: Span,
  edit indexes: [Index],
) -> Window? {
  var candidates = List<Window>()
  for clause in @clauses {
    places = clause.partners_of(search.window) else continue
    hole = clause.partners_of(window.exactly(missed))
    for flank in places.around(hole, search.order.edge) {
      Flank { window: partners, away: order } = flank
      first = @partners.seek(Search { window: partners, order }, edit indexes) else continue
      onward = skip.to_partner(search.window, clause, partners, first, order, @partners.is_flat)
      if onward is some(subjects) { candidates.push(subjects) }
    }
  }

  @leap(search, candidates, edit indexes)
}

// The partner of `missed` rules out a hole among the subjects.
fn Filter.leap_past_partner(
  edit self,
  search: Search,
  missed: Span,
  partner: Span,
  edit indexes: [Index],
) -> Window? {
  holes = @clauses.filter_map(clause => clause.subjects_of(window.exactly(partner)))
  flanks = search.window.around(holes.first_where(hole => hole.has(missed)), search.order.edge)
  @leap(search, flanks.map(flank => flank.window), edit indexes)
}

// Narrows the search's window to begin at the first subject that's in any of the candidates.
fn Filter.leap(edit self, search: Search, candidates: [Window], edit indexes: [Index]) -> Window? {
  var nearest: Span? = none
  for candidate in candidates {
    places = candidate.up_to(nearest, search.order) else continue
    found = @subjects.seek(Search { ..search, window: places }, edit indexes) else continue
    if nearest is not some(best) or search.order.precedes(found, best) { nearest = found }
  }

  search.window.onward_from(try nearest, search.order, @subjects.is_flat)
}

// This searches against the direction of travel, to find the partner that reaches furthest ahead
// and so suits the most subjects still to come.
fn Filter.partner_of(
  edit self,
  subject: Span,
  direction: Direction,
  edit indexes: [Index],
) -> Span? {
  if @last_partner is some(last) and @condition.relation.holds(subject, last) { return last }

  for clause in @clauses {
    places = clause.partners_of(window.exactly(subject)) else continue
    search = Search { window: places, order: clause.leading_order(direction.reversed()) }
    if @partners.seek(search, edit indexes) is some(partner) {
      @last_partner = partner
      return partner
    }
  }

  none
}
