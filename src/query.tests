import ./model

fn grouped(text: Str) -> Text { parse(text).source() }

fn problem(text: Str) -> Text {
  _ = parse(text) catch e { return "{e.column}: {e.message}" }
  "accepted"
}

expect grouped(" vísa ") == "vísa"
expect grouped("verse within(speech crossing page)") == "verse within (speech crossing page)"
expect grouped("verse within speech crossing page") == "(verse within speech) crossing page"
expect grouped("a or b except c not after/20 d") == "a or (b except (c not after/20 d))"
expect grouped("a before b and c or d") == "((a before b) and c) or d"
expect grouped("order or notes within hand-2") == "order or (notes within hand-2)"

expect problem("") == "1: expected a layer's name or ("
expect problem("verse within") == "13: expected a layer's name or ("
expect problem("verse within or") == "14: expected a layer's name or ("
expect problem("Verse") == "1: expected a layer's name or ("
expect problem("../verse") == "1: expected a layer's name or ("
expect problem("vísa inside speech") == "6: expected an operator"
expect problem("(verse") == "7: expected an operator or )"
expect problem("verse not speech") == "11: expected a relation, such as within"
expect problem("a before/-1 b") == "10: expected a number of characters, up to 2^56"
expect problem("a after/99999999999999999 b") == "9: expected a number of characters, up to 2^56"

test "a query that could overflow the stack is refused" {
  expect problem("a" + " or a".repeat(999)) == "accepted"
  expect problem("a" + " or a".repeat(1000)) == "5001: more than 1000 operands"
  expect problem("(".repeat(5000)).ends_with("too many parentheses")
}

test "every condition reads back as it was written" (inner: Condition, outer: Condition) {
  query = Query.filter(model.layer("a"), outer, :filter(model.layer("b"), inner, model.layer("c")))
  expect parse(query.source()) == query
}

// Reading back what was written wouldn't notice two words that had changed places in both.
test "each word means its own relation" {
  (word, relation) = each(
    ("within", Relation.within),
    ("containing", Relation.containing),
    ("overlapping", Relation.overlapping),
    ("crossing", Relation.crossing),
    ("before", Relation.before(none)),
    ("before/3", Relation.before(3)),
    ("after", Relation.after(none)),
    ("after/3", Relation.after(3)),
  )

  expect parse("a {word} b") == filter_of(relation, is_negated: false)
  expect parse("a not {word} b") == filter_of(relation, is_negated: true)
}

expect parse("a and b") == filter_of(:equal, is_negated: false)
expect parse("a except b") == filter_of(:equal, is_negated: true)

fn filter_of(relation: Relation, is_negated: Bool) -> Query {
  :filter(model.layer("a"), Condition { relation, is_negated }, model.layer("b"))
}

fn selection(text: Str) -> Selection? {
  if parse(text) is :operand(operand) { operand.selection } else { none }
}

expect selection("speech") == :all
expect selection(each("speech[]", "speech[  ]")) == :unlabelled
expect selection("speech[ Hǫ́skuldr or  (Njáll ] ") == :labelled("Hǫ́skuldr or  (Njáll")
expect selection(`speech[scribe [?\] \\]`) == :labelled(`scribe [?] \`)
expect grouped("a within(b[ x ]crossing c[])") == "a within (b[x] crossing c[])"

expect problem("speech [Gunnar]") == "8: expected an operator"
expect problem("speech[a][b]") == "10: expected an operator"
expect problem("(speech)[a]") == "9: expected an operator"
expect problem(each("speech[Gunnar", `speech[Gunnar\]`)) == "7: this [ is never closed"

expect problem(each(`speech[a\[]`, `speech[a\n]`, `speech[a\`))
  == `9: expected ] or \ after the backslash`

expect problem("a[x]" + " or a[y]".repeat(999)) == "accepted"

test "every label reads back as it was written" (middle: Text) {
  wanted = each("a", "]", `\`) + middle + each("[", "]", `\`)
  query = Query.operand(Operand { layer: "a", selection: :labelled(wanted) })
  expect parse(query.source()) == query
}
