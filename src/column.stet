// One category's figures for one tray, in order of date. Each cell is the span of seeds that its
// figure can stand for, and is never empty or negative. Blanks are left out, since they add
// nothing.
import ./figure { Span, max_seeds }

// Whether a figure gives the seeds found that day, or all those found so far.
pub type Style = new | running

// More than there are days in the calendar.
pub const max_cells = 5_000_000

// Whether adding up these cells can't overflow.
pub spec fn are_modest(cells: [Span]) -> Bool {
  cells.size <= max_cells and every cell in cells { 0 <= cell.least <= cell.most <= max_seeds }
}

// Whether these new counts could have been written as these cells.
pub spec fn fits(style: Style, cells: [Span], counts: [Int]) -> Bool {
  counts.size == cells.size and every at in 0..cells.size { fits_at(style, cells, counts, at) }
}

pub spec fn fits_at(style: Style, cells: [Span], counts: [Int], at: Int) -> Bool {
  require counts.size == cells.size and 0 <= at < cells.size

  written = if style is :running { counts[..at + 1].sum() } else { counts[at] }
  counts[at] >= 0 and cells[at].least <= written <= cells[at].most
}

pub spec fn is_solution(style: Style, cells: [Span], seeds: Int, counts: [Int]) -> Bool {
  fits(style, cells, counts) and counts.sum() == seeds
}

// Whether no cell is certainly below an earlier one.
pub spec fn never_falls(cells: [Span]) -> Bool {
  every later in 0..cells.size {
    every earlier in 0..later { cells[earlier].least <= cells[later].most }
  }
}

// Whether the cells are as the top of this file says, and as running totals have to be.
pub spec fn is_column(style: Style, cells: [Span]) -> Bool {
  every cell in cells { 0 <= cell.least <= cell.most } and (style is :new or never_falls(cells))
}

// Returns the first cell that's certainly below an earlier one, which no running total can be.
pub fn find_fall(cells: [Span]) -> Size? {
  claim if result is not none {
    every counts: List<Int> { not fits(:running, cells, counts) }
  }

  claim if every cell in cells { cell.most >= 0 } { (result is none) == never_falls(cells) }

  var floor = 0
  for at, cell in cells {
    invariant floor == 0 or any earlier in 0..at { floor == cells[earlier].least }
    invariant never_falls(cells[..at]) and every earlier in 0..at { cells[earlier].least <= floor }

    if cell.most < floor { return at }
    floor = max(floor, cell.least)
  }

  none
}

spec fn least_total(style: Style, cells: [Span]) -> Int {
  match style {
    :new => cells.sum(cell => cell.least)
    :running => cells.map(cell => cell.least).max() else 0
  }
}

spec fn most_total(style: Style, cells: [Span]) -> Int {
  match style {
    :new => cells.sum(cell => cell.most)
    :running => cells.last()?.most else 0
  }
}

pub spec fn is_total(style: Style, cells: [Span], span: Span) -> Bool {
  claim if result and is_column(style, cells) { 0 <= span.least <= span.most }

  span.least == least_total(style, cells) and span.most == most_total(style, cells)
}

pub spec fn can_come_to(style: Style, cells: [Span], seeds: Int) -> Bool {
  is_column(style, cells) and least_total(style, cells) <= seeds <= most_total(style, cells)
}

pub proof fn fitting_counts_come_to(style: Style, cells: [Span], counts: [Int]) {
  require fits(style, cells, counts) and every cell in cells { 0 <= cell.least <= cell.most }
  claim can_come_to(style, cells, counts.sum())
}

// Returns how many seeds the column can come to. Running totals mustn't have a fall.
pub fn total(style: Style, cells: [Span]) -> Span {
  proved require are_modest(cells)
  claim never panics
  claim result.most <= max_cells * max_seeds
  claim every counts: List<Int> {
    if fits(style, cells, counts) { result.least <= counts.sum() <= result.most }
  }

  claim is_total(style, cells, result)

  match style {
    :new => Span { least: cells.sum(cell => cell.least), most: cells.sum(cell => cell.most) }
    :running => {
      last = cells.last() else return Span.exactly(0)
      Span { least: cells.map(cell => cell.least).max() else last.least, most: last.most }
    }
  }
}

// Returns the new count for each cell, given a number of seeds that the column can come to. Returns
// none if rounding leaves more than one way to share them among the cells.
pub fn new_counts(style: Style, cells: [Span], seeds: Int) -> List<Int>? {
  proved require are_modest(cells) and can_come_to(style, cells, seeds)
  claim never panics

  // These counts could have been written this way, and no others could.
  claim if result is some(found) { is_solution(style, cells, seeds, found) }

  claim if result is some(found) {
    every other: List<Int> {
      if is_solution(style, cells, seeds, other) { other == found }
    }
  }

  match style {
    :new => share_among_new(cells, seeds)
    :running => share_among_running(cells, seeds)
  }
}

fn share_among_new(cells: [Span], seeds: Int) -> List<Int>? {
  proved require are_modest(cells) and can_come_to(:new, cells, seeds)
  claim never panics
  claim if result is some(found) { is_solution(:new, cells, seeds, found) }

  claim if result is some(found) {
    every other: List<Int> {
      if is_solution(:new, cells, seeds, other) { other == found }
    }
  }

  bounds = total(:new, cells)
  var counts = List<Int>()
  for cell in cells {
    // A cell has to take what the others can't, and leave them what they need.
    least = max(cell.least, seeds - (bounds.most - cell.most))
    most = min(cell.most, seeds - (bounds.least - cell.least))
    if least != most { return none }
    counts.push(least)
  }

  counts
}

fn share_among_running(cells: [Span], seeds: Int) -> List<Int>? {
  proved require are_modest(cells) and can_come_to(:running, cells, seeds)
  claim never panics
  claim if result is some(found) { is_solution(:running, cells, seeds, found) }

  claim if result is some(found) {
    every other: List<Int> {
      if is_solution(:running, cells, seeds, other) { other == found }
    }
  }

  // The highest that each running total can be, since it can't exceed a later one.
  var ceilings = List.filled(cells.size, 0), ceiling = seeds
  for at, cell in reverse cells {
    invariant every other: List<Int> {
      if is_solution(:running, cells, seeds, other) {
        other[..at].sum() <= ceiling
          and every later in at..cells.size { other[..later + 1].sum() <= ceilings[later] }
      }
    }

    invariant every earlier in 0..at { cells[earlier].least <= ceiling }
      and ceiling <= seeds
      and every later in at..cells.size {
        cells[later].least <= ceilings[later] <= min(cells[later].most, seeds)
      }

    ceiling = min(ceiling, cell.most)
    ceilings[at] = ceiling
  }

  var counts = List<Int>(), so_far = 0
  for at, cell in cells {
    invariant counts.size == at and so_far == counts.sum()
    invariant fits(:running, cells[..at], counts)
      and so_far <= seeds
      and (at < cells.size or so_far == seeds)

    invariant every other: List<Int> {
      if is_solution(:running, cells, seeds, other) { other[..at] == counts }
    }

    floor = if at == cells.size - 1 { seeds } else { max(so_far, cell.least) }
    if floor != ceilings[at] { return none }
    counts.push(floor - so_far)
    so_far = floor
  }

  counts
}
