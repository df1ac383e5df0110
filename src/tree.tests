data Range is Bytes { low: Int, high: Int }

Range is Bounds {
  fn hull(self, other: Range) -> Range {
    Range { low: min(@low, other.low), high: max(@high, other.high) }
  }
}

data Row is Bytes { number: Int }

// Returns the numbers that a search finds, and how many pages it reads.
fn find(numbers: [Int], low: Int, high: Int, page_size: PageSize) -> (List<Int>, Int) {
  var writer = blocks.Writer.new(), builder = Builder.new<Row, Range>(page_size)
  for number in numbers {
    builder.add(Row { number }, Range { low: number, high: number }, edit writer)
  }

  var tree = Tree.new<Row, Range>(builder.finish(edit writer))
  var reader = blocks.Reader.in_memory(writer.contents), found = List<Int>()
  tree.search(
    edit reader,
    bounds => bounds.low <= high and low <= bounds.high,
    row => {
      if low <= row.number <= high { found.push(row.number) }
    },
  )

  (found, tree.pages_read)
}

test "a search finds what a look at every row does, in order" (numbers: List<Int>, a: Int, b: Int) {
  (low, high) = (min(a, b), max(a, b))
  expect find(numbers, low, high, each(2, 3, 32)).0 == numbers.filter(it => low <= it <= high)
}

test "every row is found, however full the last pages are" {
  numbers = List.filled_by(each(0..30), at => at)
  page_size: PageSize = each(2, 3)
  expect find(numbers, 0, 30, page_size).0 == numbers
  for number in numbers {
    expect find(numbers, number, number, page_size).0 == [number]
  }
}

expect find(List.filled_by(10_000, at => at), 5000, 5000, page_size: 32) == ([5000], 3)

test "a search with too many pages to go through gives up before it visits a row" {
  var writer = blocks.Writer.new(), builder = Builder.new<Row, Range>(page_size: 2)
  for number in 0..20 {
    builder.add(Row { number }, Range { low: number, high: number }, edit writer)
  }

  var tree = Tree.new<Row, Range>(builder.finish(edit writer))
  var reader = blocks.Reader.in_memory(writer.contents), visits = 0
  max_pages = each(0..=12)
  is_done = tree.try_search(edit reader, max_pages, _ => true, _ => { visits += 1 })
  expect (is_done, visits) == if max_pages >= 10 { (true, 20) } else { (false, 0) }
}
