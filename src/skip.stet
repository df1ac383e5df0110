// How far a filter may skip among its subjects, given one span of its right operand.
import ./relation { Clause }
import ./span { Order, Span }
import ./window { Window, is_in }

// `first` is the first span of the right operand, in `order`, that's among `partners`. Returns
// where the subjects that have a partner among those can be.
pub fn to_partner(
  subjects: Window,
  clause: Clause,
  partners: Window,
  first: Span,
  order: Order,
  are_partners_flat: Bool,
) -> Window? {
  // No subject that has a partner is skipped, unless partners nest that were said to be flat.
  claim every subject: Span {
    every partner: Span {
      if subjects.has(subject) and partners.has(partner) and clause.holds(subject, partner) {
        is_in(result, subject)
          or order.precedes(partner, first)
          or (are_partners_flat and partner.nests_with(first))
      }
    }
  }

  claim every subject: Span {
    if is_in(result, subject) { subjects.has(subject) }
  }

  claim subjects.encloses(result)

  remaining = try partners.onward_from(first, order, are_partners_flat)
  subjects.intersection(try clause.subjects_of(remaining))
}

// Returns where the subjects that have no partner can be, given one span of the right operand.
pub fn past_partner(subjects: Window, clause: Clause, partner: Span) -> Window? {
  // Only subjects of this very partner are skipped, whether or not any spans nest.
  claim every subject: Span {
    if subjects.has(subject) { is_in(result, subject) or clause.holds(subject, partner) }
  }

  claim every subject: Span {
    if is_in(result, subject) { subjects.has(subject) }
  }

  ruled_out = clause.subjects_of(window.exactly(partner)) else return subjects
  subjects.without(ruled_out)
}
