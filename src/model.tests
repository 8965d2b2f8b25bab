// Grows random trays, writes them down as an analyst would, and compares the conversion with what
// really happened, and with a model that tries every history. The model calls none of the program.
import random { Rng }
import ./samples { describe, sample_sheet }
import ./verdict { judge }

// A tray's new healthy, abnormal and dead seeds on each of two dates.
data History { seeds: Int, found: [Int; 6] }

fn History.totals(self) -> [Int; 4] {
  [@found[0] + @found[3], @found[1] + @found[4], @found[2] + @found[5], @seeds - @found.sum()]
}

// What was written for a tray, and for a sheet, in whole numbers.
data Written { seeds: Int, cells: [Int?; 6], left: Int? }
data Page { trays: List<Written>, final: [Int?; 4] }

data Way { is_running: Bool, is_percent: Bool }

fn grow(edit rng: Rng, sizes: [Int]) -> History {
  seeds = sizes[rng.below(sizes.size)]
  var found = [0; 6], left = seeds
  for at in [0, 3, 1, 4, 2, 5] {
    if rng.below(3) > 0 { found[at] = rng.below(left + 1) }
    left -= found[at]
  }

  if rng.below(2) == 0 { found[3] += left }
  History { seeds, found }
}

fn Way.write(self, count: Int, seeds: Int) -> Int {
  if @is_percent { (200 * count + seeds) / (2 * seeds) } else { count }
}

fn write_down(edit rng: Rng, histories: [History], way: Way) -> Page {
  var page = Page { trays: [], final: [none; 4] }
  for history in histories {
    var tray = Written { seeds: history.seeds, cells: [none; 6], left: none }
    for at, found in history.found {
      earlier = if way.is_running and at >= 3 { history.found[at - 3] } else { 0 }
      if found > 0 or rng.below(4) == 0 { tray.cells[at] = way.write(earlier + found, tray.seeds) }
    }

    if rng.below(2) == 0 { tray.left = way.write(history.totals()[3], tray.seeds) }
    page.trays.push(tray)
  }

  sown = histories.sum(history => history.seeds)
  for category in 0..4 {
    share = 100 * histories.sum(history => history.totals()[category])
    rounded = if rng.below(2) == 0 { share / sown } else { share.ceil_div(sown) }
    if rng.below(3) == 0 { page.final[category] = rounded }
  }

  page
}

fn Way.could_write(self, count: Int, seeds: Int, figure: Int) -> Bool {
  if not @is_percent { return count == figure }
  figure <= 100 and (F64(100 * count) / F64(seeds) - F64(figure)).abs() <= 0.5
}

fn histories_of(tray: Written, way: Way) -> List<History> {
  var histories: List<History> = [History { seeds: tray.seeds, found: [0; 6] }]
  for at, cell in tray.cells {
    figure = cell else continue
    var longer = List<History>()
    for history in histories {
      earlier = if way.is_running and at >= 3 { history.found[at - 3] } else { 0 }
      for count in 0..=history.totals()[3] {
        if not way.could_write(earlier + count, tray.seeds, figure) { continue }
        var next = history
        next.found[at] = count
        longer.push(next)
      }
    }

    histories = longer
  }

  left = tray.left else return histories
  histories.filter(history => way.could_write(history.totals()[3], tray.seeds, left))
}

fn gives_final(histories: [History], final: [Int?; 4]) -> Bool {
  sown = histories.sum(history => history.seeds)
  for category, written in final {
    figure = written else continue
    total = histories.sum(history => history.totals()[category])
    if (F64(100 * total) / F64(sown) - F64(figure)).abs() >= 1.0 { return false }
  }

  true
}

// Returns every set of observations that some convention could have turned into this page.
fn explanations(page: Page) -> Set<List<History>> {
  var found = Set<List<History>>()
  for code in 0..4 {
    way = Way { is_running: code % 2 == 1, is_percent: code >= 2 }
    var sheets: List<List<History>> = [[]]
    for tray in page.trays {
      histories = histories_of(tray, way)
      sheets = sheets.flat_map(earlier => histories.map(history => earlier + [history]))
    }

    for histories in sheets {
      if gives_final(histories, page.final) { found.add(histories) }
    }
  }

  found
}

fn cells(figures: [Int?]) -> Text {
  figures.map(figure => figure.map(number => "{number}") else "").join(",")
}

fn convert(page: Page) -> Text {
  var trays = List<Text>(), counts = List<Text>()
  for at, tray in page.trays {
    trays.push("{at},{tray.seeds},{cells([tray.left])}")
    counts.push("{at},day 7,{cells(tray.cells[3..])}; {at},day 4,{cells(tray.cells[..3])}")
  }

  match judge(sample_sheet(trays.join("; "), counts.join("; "), cells(page.final))).decision {
    :converted(tallies) => describe(tallies)
    :ambiguous(_) => "ambiguous"
    :rejected(reason) => if reason.contains("nothing accounts for") { "short" } else { reason }
  }
}

fn show(histories: [History]) -> Text {
  List
    .filled_by(histories.size, at => {
      [a, b, c, d, e, f] = histories[at].found
      "{at}: {a}/{b}/{c} {d}/{e}/{f}, {histories[at].totals()[3]} left"
    })
    .join("; ")
}

// Whether the final result could be true with no seeds left over.
fn may_have_none_left(page: Page) -> Bool {
  sown = page.trays.sum(tray => tray.seeds)
  if page.final[3] is some(figure) and figure > 0 { return false }
  most = page.final[..3].sum(figure => figure.map(n => ((n + 1) * sown - 1) / 100) else sown)
  most >= sown
}

fn model(page: Page) -> Text {
  found = explanations(page).keys()
  if found.is_empty() { return "no reading fits" }
  if found.size > 1 { return "ambiguous" }
  for at, history in found[0] {
    is_short = history.totals()[3] > 0 and page.trays[at].left is none
    if is_short and may_have_none_left(page) { return "short" }
  }

  show(found[0])
}

fn random_way(edit rng: Rng) -> Way {
  Way { is_running: rng.below(2) == 0, is_percent: rng.below(2) == 0 }
}

test "an honest sheet is never converted into something that didn't happen" {
  var rng = random.new(1), converted = 0
  for _ in 0..3000 {
    var truth = List<History>()
    for _ in 0..=rng.below(4) {
      truth.push(grow(edit rng, [3, 25, 30, 50, 100, 100, 200, 400]))
    }

    way = random_way(edit rng)
    outcome = convert(write_down(edit rng, truth, way))
    if outcome == "ambiguous" or outcome == "short" { continue }
    expect outcome == show(truth)
    converted += 1
  }

  expect converted > 1000
}

test "agrees with trying every history, even if a figure was miscopied" {
  set_time_limit(120s)
  var rng = random.new(2), outcomes = Map<Text, Int>()
  for _ in 0..1500 {
    var truth = List<History>()
    for _ in 0..=rng.below(2) { truth.push(grow(edit rng, [4, 25, 50, 100, 120, 200])) }
    way = random_way(edit rng)
    var page = write_down(edit rng, truth, way)
    if rng.below(4) == 0 { page.trays[0].cells[rng.below(6)] = rng.below(30) }
    expected = model(page)
    expect convert(page) == expected
    outcomes.increment(if expected.contains(":") { "converted" } else { expected })
  }

  expect outcomes.size == 4 and outcomes.all((_, count) => count >= 50)
}
