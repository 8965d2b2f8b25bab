fn exactly(numbers: [Int]) -> List<Span> { numbers.map(number => Span.exactly(number)) }

test "running totals become their differences" {
  expect total(:running, exactly([30, 30, 80])) == Span.exactly(80)
  expect new_counts(:running, exactly([30, 30, 80]), 80) == [30, 0, 50]
}

test "new counts stay as they are" {
  expect total(:new, exactly([30, 0, 50])) == Span.exactly(80)
  expect new_counts(:new, exactly([30, 0, 50]), 80) == [30, 0, 50]
}

test "a running total can't fall" {
  expect find_fall(exactly([30, 50, 49, 60])) == 2
  expect find_fall(exactly([0, 30, 30])) is none
}

type Small = Int where 0 <= it <= 2
data SmallCell { least: Small, width: Small }
type SmallColumn = List<SmallCell> where it.size <= 4

// Lists every series of new counts that could have been written as these cells.
fn every_series(style: Style, cells: [Span]) -> List<List<Int>> {
  var found: List<List<Int>> = [[]]
  for cell in cells {
    var longer = List<List<Int>>()
    for counts in found {
      for count in 0..=4 {
        written = if style is :running { counts.sum() + count } else { count }
        if cell.least <= written <= cell.most { longer.push(counts + [count]) }
      }
    }

    found = longer
  }

  found
}

test "agrees with trying every series" (style: Style, column: SmallColumn) {
  cells = column.map(cell => Span { least: cell.least, most: cell.least + cell.width })
  series = every_series(style, cells)
  if style is :running { expect (find_fall(cells) is not none) == series.is_empty() }
  if series.is_empty() { return }
  for seeds in 0..=17 {
    ways = series.filter(counts => counts.sum() == seeds)
    expect total(style, cells).has(seeds) == not ways.is_empty()
    if ways.size == 1 { expect new_counts(style, cells, seeds) == ways[0] }
    if ways.size > 1 { expect new_counts(style, cells, seeds) is none }
  }
}
