import ./samples { span }

const page = span(10, 20)

test "spans that touch are in order, and don't overlap" {
  expect Relation.before(0).holds(span(5, 10), page) and Relation.after(0).holds(span(20, 25), page)

  relation = each(Relation.overlapping, :crossing, :within, :containing, :equal)
  expect not relation.holds(span(5, 10), page) and not relation.holds(span(20, 25), page)
}

test "one shared character is an overlap, and rules out an order" {
  expect Relation.overlapping.holds(span(5, 11), page)
  expect Relation.overlapping.holds(span(19, 25), page)
  expect not Relation.before(none).holds(span(5, 11), page)
  expect not Relation.after(none).holds(span(19, 25), page)
}

test "a span crosses a page if it continues past either edge" {
  expect Relation.crossing.holds(each(span(5, 11), span(19, 25), span(10, 30), span(0, 30)), page)
  expect not Relation.crossing.holds(each(page, span(10, 15), span(15, 20)), page)
}

test "a distance counts the characters in between" {
  expect Relation.before(3).holds(span(5, 7), page) and Relation.after(3).holds(span(23, 25), page)
  expect not Relation.before(2).holds(span(5, 7), page)
  expect not Relation.after(2).holds(span(23, 25), page)
}
