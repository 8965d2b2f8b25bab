// One category's figures for one tray, in order of date. Each cell is the span of seeds that its
// figure can stand for, and is never empty or negative. Blanks are left out, since they add
// nothing.
import ./figure { Span }

// Whether a figure gives the seeds found that day, or all those found so far.
pub type Style = new | running

// Returns the first cell that's certainly below an earlier one, which no running total can be.
pub fn find_fall(cells: [Span]) -> Size? {
  var floor = 0
  for at, cell in cells {
    if cell.most < floor { return at }
    floor = max(floor, cell.least)
  }

  none
}

// Returns how many seeds the column can come to. Running totals mustn't have a fall.
pub fn total(style: Style, cells: [Span]) -> Span {
  match style {
    :new => Span { least: cells.sum(cell => cell.least), most: cells.sum(cell => cell.most) }
    :running => {
      last = cells.last() else return Span.exactly(0)
      Span { least: cells.map(cell => cell.least).max() else last.least, most: last.most }
    }
  }
}

// Returns the new count for each cell, given a number of seeds that the column can come to. Returns
// none if rounding leaves more than one way to share them among the cells.
pub fn new_counts(style: Style, cells: [Span], seeds: Int) -> List<Int>? {
  match style {
    :new => share_among_new(cells, seeds)
    :running => share_among_running(cells, seeds)
  }
}

fn share_among_new(cells: [Span], seeds: Int) -> List<Int>? {
  bounds = total(:new, cells)
  var counts = List<Int>()
  for cell in cells {
    // A cell has to take what the others can't, and leave them what they need.
    least = max(cell.least, seeds - (bounds.most - cell.most))
    most = min(cell.most, seeds - (bounds.least - cell.least))
    if least != most { return none }
    counts.push(least)
  }

  counts
}

fn share_among_running(cells: [Span], seeds: Int) -> List<Int>? {
  // The highest that each running total can be, since it can't exceed a later one.
  var ceilings = List.filled(cells.size, 0), ceiling = seeds
  for at, cell in reverse cells {
    ceiling = min(ceiling, cell.most)
    ceilings[at] = ceiling
  }

  var counts = List<Int>(), so_far = 0
  for at, cell in cells {
    floor = if at == cells.size - 1 { seeds } else { max(so_far, cell.least) }
    if floor != ceilings[at] { return none }
    counts.push(floor - so_far)
    so_far = floor
  }

  counts
}
