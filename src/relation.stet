// How a span of an operator's left operand, the *subject*, has to lie against a span of its right
// operand, the *partner*.
import ./span { Direction, Edge, Order, Span }
import ./window { Window, bounded, is_in }

pub type Relation =
  | within
  | containing
  | overlapping
  | crossing       // partly inside the partner and partly outside it
  | before(Size?)  // with at most this many characters in between, if there's a limit
  | after(Size?)
  | equal

pub fn Relation.holds(self, subject: Span, partner: Span) -> Bool {
  match self {
    :within => partner.contains(subject)
    :containing => subject.contains(partner)
    :overlapping => overlaps(subject, partner)
    :crossing => overlaps(subject, partner) and not partner.contains(subject)
    :before(limit) => is_before(subject, partner, limit)
    :after(limit) => is_before(partner, subject, limit)
    :equal => subject == partner
  }
}

pub spec fn Relation.has_partner(self, subject: Span, partners: [Span]) -> Bool {
  any partner: Span { partners.has(partner) and @holds(subject, partner) }
}

fn overlaps(a: Span, b: Span) -> Bool { a.start < b.end and b.start < a.end }

fn is_before(a: Span, b: Span, limit: Size?) -> Bool {
  a.end <= b.start and (limit is not some(gap) or b.start - a.end <= gap)
}

// Spans overlap only if some character is in both, so spans that merely touch never do.
pub proof fn overlap_means_a_shared_character(a: Span, b: Span) {
  claim Relation.overlapping.holds(a, b) == any at: Int { a.has(at) and b.has(at) }
  claim if a.end == b.start or b.end == a.start {
    not Relation.overlapping.holds(a, b) and not Relation.crossing.holds(a, b)
  }

  spec first = max(a.start, b.start)
  prove if overlaps(a, b) { a.has(first) and b.has(first) }
}

pub proof fn containment_means_every_character(a: Span, b: Span) {
  claim Relation.within.holds(a, b) == every at: Int {
    if a.has(at) { b.has(at) }
  }

  claim Relation.containing.holds(b, a) == Relation.within.holds(a, b)

  prove a.has(a.start) and a.has(a.end - 1)
}

pub proof fn crossing_means_partly_inside_and_partly_outside(a: Span, b: Span) {
  claim Relation.crossing.holds(a, b)
    == ((any at: Int { a.has(at) and b.has(at) }) and any at: Int { a.has(at) and not b.has(at) })

  overlap_means_a_shared_character(a, b)
  containment_means_every_character(a, b)
}

// Every character of one span comes before every character of the other.
pub proof fn order_means_every_character(a: Span, b: Span, limit: Size?) {
  claim Relation.before(none).holds(a, b) == every early: Int {
    every late: Int {
      if a.has(early) and b.has(late) { early < late }
    }
  }

  claim Relation.after(limit).holds(b, a) == Relation.before(limit).holds(a, b)

  prove a.has(a.end - 1) and b.has(b.start)
}

// Some character of one span has at most `gap` others between it and some character of the other.
pub proof fn distance_counts_the_characters_between(a: Span, b: Span, gap: Size) {
  claim Relation.before(gap).holds(a, b)
    == (Relation.before(none).holds(a, b) and any early: Int {
      any late: Int { a.has(early) and b.has(late) and late - early - 1 <= gap }
    })

  prove a.has(a.end - 1) and b.has(b.start)
}

pub proof fn equality_means_the_same_characters(a: Span, b: Span) {
  claim Relation.equal.holds(a, b) == every at: Int { a.has(at) == b.has(at) }

  prove a.has(a.start) and a.has(a.end - 1) and b.has(b.start) and b.has(b.end - 1)
}

// One way for a relation to hold, simple enough that a span's partners fill exactly one window.
pub type Clause =
  | within
  | containing
  | overlapping
  | over_start  // The subject has characters on both sides of the partner's start.
  | over_end
  | before(Size)
  | after(Size)
  | equal

pub fn Relation.clauses(self) -> List<Clause> {
  claim every subject: Span {
    every partner: Span {
      @holds(subject, partner) == result.any(clause => clause.holds(subject, partner))
    }
  }

  match self {
    :within => [:within]
    :containing => [:containing]
    :overlapping => [:overlapping]
    :crossing => [:over_start, :over_end]
    :before(limit) => [:before(limit else Size.largest())]
    :after(limit) => [:after(limit else Size.largest())]
    :equal => [:equal]
  }
}

pub spec fn Clause.holds(self, subject: Span, partner: Span) -> Bool {
  match self {
    :within => partner.start <= subject.start and subject.end <= partner.end
    :containing => subject.start <= partner.start and partner.end <= subject.end
    :overlapping => subject.start < partner.end and partner.start < subject.end
    :over_start => subject.start < partner.start < subject.end
    :over_end => subject.start < partner.end < subject.end
    :before(gap) => 0 <= partner.start - subject.end <= gap
    :after(gap) => 0 <= subject.start - partner.end <= gap
    :equal => subject == partner
  }
}

pub spec fn has_partner_by(clauses: [Clause], subject: Span, partners: [Span]) -> Bool {
  any partner: Span {
    partners.has(partner) and any clause in clauses { clause.holds(subject, partner) }
  }
}

// Returns where the partners of these subjects can be.
pub fn Clause.partners_of(self, subjects: Window) -> Window? {
  // No partner is left out.
  claim every subject: Span {
    every partner: Span {
      if subjects.has(subject) and @holds(subject, partner) { is_in(result, partner) }
    }
  }

  // For a single subject, the window holds nothing else.
  claim every subject: Span {
    every partner: Span {
      if subjects == window.exactly(subject) and is_in(result, partner) { @holds(subject, partner) }
    }
  }

  Window { min_start, max_start, min_end, max_end } = subjects
  match self {
    :within => bounded(max_start: max_start, min_end: min_end)
    :containing => bounded(min_start: min_start, max_end: max_end)
    :overlapping => bounded(max_start: max_end - 1, min_end: min_start + 1)
    :over_start => bounded(min_start: min_start + 1, max_start: max_end - 1)
    :over_end => bounded(min_end: min_start + 1, max_end: max_end - 1)
    :before(gap) => bounded(min_start: min_end, max_start: max_end + gap)
    :after(gap) => bounded(min_end: min_start - gap, max_end: max_start)
    :equal => subjects
  }
}

// Returns where the subjects of these partners can be.
pub fn Clause.subjects_of(self, partners: Window) -> Window? {
  // No subject is left out.
  claim every subject: Span {
    every partner: Span {
      if partners.has(partner) and @holds(subject, partner) { is_in(result, subject) }
    }
  }

  // For a single partner, the window holds nothing else.
  claim every subject: Span {
    every partner: Span {
      if partners == window.exactly(partner) and is_in(result, subject) { @holds(subject, partner) }
    }
  }

  Window { min_start, max_start, min_end, max_end } = partners
  match self {
    :within => bounded(min_start: min_start, max_end: max_end)
    :containing => bounded(max_start: max_start, min_end: min_end)
    :overlapping => bounded(max_start: max_end - 1, min_end: min_start + 1)
    :over_start => bounded(max_start: max_start - 1, min_end: min_start + 1)
    :over_end => bounded(max_start: max_end - 1, min_end: min_end + 1)
    :before(gap) => bounded(min_end: min_start - gap, max_end: max_start)
    :after(gap) => bounded(min_start: min_end, max_start: max_end + gap)
    :equal => partners
  }
}

// Returns the order in which the first partner says the most about how far a search for subjects
// can skip. Any order would give the right answers.
pub fn Clause.leading_order(self, direction: Direction) -> Order {
  Order { edge: leading_edge(self, direction), direction }
}

table leading_edge(clause: Clause, direction: Direction) -> Edge {
  :within or :overlapping             | :forward  => :start
  :within or :overlapping             | :backward => :end
  :containing                         | :forward  => :end
  :containing                         | :backward => :start
  :over_start or :before(_) or :equal | _         => :start
  :over_end or :after(_)              | _         => :end
}
