// A filter's skips narrow one window. Where subjects nest, a single long one can hold that window
// open over all of the short ones beneath it. So a search that keeps missing also *leaps*: it seeks
// on each side of the last miss separately, and goes on from the nearest subject that it finds.
part of filter

// A leap's seeks have all four bounds, so they can waste many pages and skip nothing. Then the next
// leap waits until plain seeks have done as much work.
fn Filter.is_time_to_leap(self, misses: Int, inputs: [Input]) -> Bool {
  not @subjects.is_flat
    and misses % @misses_per_leap == 0
    and @pages_wasted(inputs) <= @subjects.seeks
}

// `missed` has no partner, so there's a hole among the partners where one would be. The partner
// that's closest to the hole, on each side, says which subjects that side could have.
fn Filter.leap_to_partner(
  edit self,
  search: Search,
  missed: Span,
  edit inputs: [Input],
) -> Window? {
  proved require not @condition.is_negated
  proved require if are_intact(inputs) {
    not @condition.relation.has_partner(missed, @partners.spans)
  }

  proved require @is_ready(inputs)
  claim @is_ready(inputs) and input.follow(inputs, old inputs)
  claim if succeeds { search.window.encloses(result) }
  claim if succeeds and are_intact(inputs) { search.loses_none(result, @spans()) }

  var candidates = List<Window>()
  for at, clause in @clauses {
    invariant @is_ready(inputs) and input.follow(inputs, old inputs) and @is_like(old self)
    invariant if are_intact(inputs) {
      every subject: Span {
        if search.window.has(subject) and has_partner_by(@clauses[..at], subject, @partners.spans) {
          is_in_any(candidates, subject)
        }
      }
    }

    candidates += beside_hole(edit @partners, clause, search, missed, edit inputs)
  }

  @leap(search, candidates, edit inputs)
}

// Returns where the subjects can be that have a partner by this clause, if `missed` has none.
fn beside_hole(
  edit partners: Operator,
  clause: Clause,
  search: Search,
  missed: Span,
  edit inputs: [Input],
) -> List<Window> {
  proved require partners.is_ready(inputs)
  claim partners.is_ready(inputs)
    and input.follow(inputs, old inputs)
    and partners.spans == old partners.spans
  claim if succeeds and are_intact(inputs) {
    every subject: Span {
      every partner: Span {
        if search.window.has(subject)
            and partners.spans.has(partner)
            and clause.holds(subject, partner) {
          is_in_any(result, subject) or clause.holds(missed, partner)
        }
      }
    }
  }

  places = clause.partners_of(search.window) else return []
  flanks = places.around(clause.partners_of(window.exactly(missed)), search.order.edge)
  var candidates = List<Window>()
  for at, flank in flanks {
    invariant if are_intact(inputs) {
      every subject: Span {
        every partner: Span {
          if search.window.has(subject)
              and partners.spans.has(partner)
              and clause.holds(subject, partner)
              and any i in 0..at { flanks[i].window.has(partner) } {
            is_in_any(candidates, subject)
          }
        }
      }
    }

    first =
      partners.seek(Search { window: flank.window, order: flank.away }, edit inputs) else continue
    onward =
      skip.to_partner(search.window, clause, flank.window, first, flank.away, partners.is_flat)
    if onward is some(subjects) { candidates.push(subjects) }
  }

  candidates
}

// The partner of `missed` rules out a hole among the subjects.
fn Filter.leap_past_partner(
  edit self,
  search: Search,
  missed: Span,
  partner: Span,
  edit inputs: [Input],
) -> Window? {
  proved require @condition.is_negated
  proved require if are_intact(inputs) { @partners.spans.has(partner) }
  proved require @is_ready(inputs)
  claim @is_ready(inputs) and input.follow(inputs, old inputs)
  claim if succeeds { search.window.encloses(result) }
  claim if succeeds and are_intact(inputs) { search.loses_none(result, @spans()) }

  holes = @clauses.filter_map(clause => clause.subjects_of(window.exactly(partner)))
  flanks = search.window.around(holes.first_where(hole => hole.has(missed)), search.order.edge)
  @leap(search, flanks.map(flank => flank.window), edit inputs)
}

// Narrows the search's window to begin at the first subject that's in any of the candidates.
fn Filter.leap(edit self, search: Search, candidates: [Window], edit inputs: [Input]) -> Window? {
  proved require if are_intact(inputs) {
    every span: Span {
      if @spans().has(span) and search.admits(span) { is_in_any(candidates, span) }
    }
  }

  proved require @is_ready(inputs)
  claim @is_ready(inputs) and input.follow(inputs, old inputs)
  claim if succeeds { search.window.encloses(result) }
  claim if succeeds and are_intact(inputs) { search.loses_none(result, @spans()) }

  var nearest: Span? = none
  for at, candidate in candidates {
    invariant if are_intact(inputs) {
      every span: Span {
        if @subjects.spans.has(span) and search.admits(span) and is_in_any(candidates[..at], span) {
          search.is_no_later(nearest, span)
        }
      }
    }

    places = candidate.up_to(nearest, search.order) else continue
    found = @subjects.seek(Search { ..search, window: places }, edit inputs) else continue
    if nearest is not some(best) or search.order.precedes(found, best) { nearest = found }
  }

  search.window.onward_from(try nearest, search.order, is_flat: false)
}
