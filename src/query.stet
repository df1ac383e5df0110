// The query language, from the loosest operator to the tightest. Each groups to the left.
//
//   query     = common { "or" common }
//   common    = related { ("and" | "except") related }
//   related   = operand { ["not"] relation operand }
//   relation  = "within" | "containing" | "overlapping" | "crossing"
//             | ("before" | "after") ["/" distance]
//   operand   = layer ["[" [label] "]"] | "(" query ")"
import scan { Scanner }
import unicode
import ./label { Selection }
import ./relation { Relation }
import ./span { Span }

// Operators call each other recursively, so this keeps a query within the stack.
const max_operands = 1000

pub type Query = operand(Operand) | union(Query, Query) | filter(Query, Condition, Query)

// A layer, or the part of one that's picked by label. Each has an index of its own.
pub data Operand { layer: LayerName, selection: Selection = :all }

// A filter keeps the spans on its left that have a partner on its right, or those that have none.
pub data Condition { relation: Relation, is_negated: Bool }

pub spec fn Condition.kept(self, subjects: [Span], partners: [Span]) -> [Span] {
  claim every subject: Span {
    result.has(subject)
      == (subjects.has(subject) and @relation.has_partner(subject, partners) != @is_negated)
  }

  subjects.filter(subject => @relation.has_partner(subject, partners) != @is_negated)
}

// A name is also a file's name. Capitals are left out since some disks ignore case.
pub type LayerName = Text
  where is_layer_name(it), "must be lower-case letters, digits, _ and -, and can't be an operator"

const keywords: List<Text> = [
  "or", "and", "except", "not", "within", "containing", "overlapping", "crossing", "before",
  "after",
]

fn is_word_char(c: Char) -> Bool { unicode.is_letter(c) or c is '0'..='9' | '_' | '-' }

fn is_layer_name(word: Str) -> Bool {
  not word.is_empty()
    and word.chars.all(c => is_word_char(c) and unicode.lower_char(c) == c)
    and not keywords.any(keyword => keyword == word)
}

pub fn parse(text: Str) -> Query {
  var parser = Parser { input: scan.new(text) }
  query = parser.query() catch TooDeep(_) { fail parser.input.error("too many parentheses") }
  if parser.input.skip_to_token() is not none { fail parser.input.error("expected an operator") }

  query
}

type Parser { input: Scanner, operands: Int = 0 }

fn Parser.query(edit self) -> Query {
  max_depth max_operands

  var left = @common()
  while @eat("or") { left = :union(left, @common()) }
  left
}

fn Parser.common(edit self) -> Query {
  var left = @related()
  loop {
    is_negated = if @eat("and") { false } else if @eat("except") { true } else { return left }
    left = :filter(left, Condition { relation: :equal, is_negated }, @related())
  }
}

fn Parser.related(edit self) -> Query {
  var left = @operand()
  while @condition() is some(condition) { left = :filter(left, condition, @operand()) }
  left
}

fn Parser.condition(edit self) -> Condition? {
  is_negated = @eat("not")
  if @relation() is some(relation) { return Condition { relation, is_negated } }
  if is_negated { fail @input.error("expected a relation, such as within") }

  none
}

fn Parser.relation(edit self) -> Relation? {
  if @eat("within") { return :within }
  if @eat("containing") { return :containing }
  if @eat("overlapping") { return :overlapping }
  if @eat("crossing") { return :crossing }
  if @eat("before") { return :before(@distance()) }
  if @eat("after") { return :after(@distance()) }

  none
}

fn Parser.distance(edit self) -> Size? {
  if not @input.eat("/") { return none }

  problem = @input.error("expected a number of characters, up to 2^56")
  number = @input.eat_chars_while(is_word_char).parse_digits(10) else fail problem
  distance = Size.of(number) else fail problem
  distance
}

fn Parser.operand(edit self) -> Query {
  if @input.eat_token("(") {
    inner = @query()
    if not @input.eat_token(")") { fail @input.error("expected an operator or )") }

    return inner
  }

  start = @input.offset()
  word = @input.eat_chars_while(is_word_char)
  name = LayerName.of(word) else fail @input.error_at(start, "expected a layer's name or (")
  @operands += 1
  if @operands > max_operands {
    fail @input.error_at(start, "more than {max_operands} operands")
  }

  :operand(Operand { layer: name, selection: @selection() })
}

fn Parser.selection(edit self) -> Selection {
  start = @input.offset()
  if not @input.eat("[") { return :all }

  var written = ""
  loop {
    written.add(@input.eat_chars_while(c => c is not ']' | '\\'))
    if @input.eat("]") { break }
    if @input.is_at_end() { fail @input.error_at(start, "this [ is never closed") }

    if @input.eat(`\]`) {
      written.add("]")
    } else if @input.eat(`\\`) {
      written.add(`\`)
    } else {
      fail @input.error(`expected ] or \ after the backslash`)
    }
  }

  wanted = label.trimmed(written)
  if wanted.is_empty() { :unlabelled } else { :labelled(wanted) }
}

// Consumes the keyword if it comes next as a whole word.
fn Parser.eat(edit self, keyword: Str) -> Bool {
  _ = @input.skip_to_token()
  var ahead = @input
  if ahead.eat_chars_while(is_word_char) != keyword { return false }

  @input = ahead
  true
}

pub spec fn Query.mentions(self, operand: Operand) -> Bool {
  match self {
    :operand(own) => own == operand
    :union(left, right) | :filter(left, _, right) =>
      left.mentions(operand) or right.mentions(operand)
  }
}

// Returns the operands that the query mentions, once each.
pub fn Query.operands(self) -> List<Operand> {
  claim every operand: Operand { result.has(operand) == @mentions(operand) }

  match self {
    :operand(operand) => [operand]
    :union(left, right) | :filter(left, _, right) =>
      Set.of(left.operands() + right.operands()).keys()
  }
}

// Returns the query as it was understood, with parentheses around each inner operator.
pub fn Query.source(self) -> Text {
  match self {
    :operand(operand) => operand.source()
    :union(left, right) => "{left.as_operand()} or {right.as_operand()}"
    :filter(left, condition, right) =>
      "{left.as_operand()} {condition.source()} {right.as_operand()}"
  }
}

pub fn Query.as_operand(self) -> Text {
  if self is :operand(operand) { operand.source() } else { "({@source()})" }
}

pub fn Operand.source(self) -> Text {
  match @selection {
    :all => @layer
    :unlabelled => "{@layer}[]"
    :labelled(wanted) => @layer + "[" + wanted.replace(`\`, `\\`).replace("]", `\]`) + "]"
  }
}

pub fn Condition.source(self) -> Text {
  word: Text = match @relation {
    :equal => return if @is_negated { "except" } else { "and" }
    :within => "within"
    :containing => "containing"
    :overlapping => "overlapping"
    :crossing => "crossing"
    :before(none) => "before"
    :before(some(distance)) => "before/{distance}"
    :after(none) => "after"
    :after(some(distance)) => "after/{distance}"
  }

  if @is_negated { "not {word}" } else { word }
}
