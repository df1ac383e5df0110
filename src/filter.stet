// The operator for every relation. It keeps the subjects that have a partner, or those that don't.
import ./index { Index }
import ./operator { Operator }
import ./query { Condition }
import ./relation { Clause }
import ./search { Search }
import ./span { Direction, Span }
import ./window

pub type Filter {
  subjects: Operator,
  partners: Operator,
  condition: Condition,
  clauses: List<Clause>,
  last_partner: Span? = none,  // Neighboring subjects often have the same partner.
}

pub fn Filter.new(
  take subjects: Operator,
  condition: Condition,
  take partners: Operator,
) -> Filter {
  Filter { subjects, partners, condition, clauses: condition.relation.clauses() }
}

pub fn Filter.seek(edit self, search: Search, edit indexes: [Index]) -> Span? {
  var rest = search
  loop {
    subject = try @subjects.seek(rest, edit indexes)
    partner = @partner_of(subject, search.order.direction, edit indexes)
    if (partner is none) == @condition.is_negated { return subject }

    rest = try rest.after(subject, @subjects.is_flat)
  }
}

// This searches against the direction of travel, to find the partner that reaches furthest ahead
// and so suits the most subjects still to come.
fn Filter.partner_of(
  edit self,
  subject: Span,
  direction: Direction,
  edit indexes: [Index],
) -> Span? {
  if @last_partner is some(last) and @condition.relation.holds(subject, last) { return last }

  for clause in @clauses {
    places = clause.partners_of(window.exactly(subject)) else continue
    search = Search { window: places, order: clause.leading_order(direction.reversed()) }
    if @partners.seek(search, edit indexes) is some(partner) {
      @last_partner = partner
      return partner
    }
  }

  none
}
