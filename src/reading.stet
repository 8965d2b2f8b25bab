// Reads a sheet by one convention, and tests that reading against its trays and final result.
import ./balance { Split }
import ./column { Style }
import ./division
import ./figure { Figure, Seeds, Span }
import ./sheet { Category, Sheet, Tray, ungerminated }
import ./tally { Observation, Tally }

pub table Convention  | style: Style | is_percent: Bool {
  new_counts          | :new         | false
  running_counts      | :running     | false
  new_percentages     | :new         | true
  running_percentages | :running     | true
}

pub type Outcome =
  | misfit(reason: Text)   // No observations could have been written this way.
  | inexact(reason: Text)  // Several could have, because of rounding.
  // `shortfall` tells of seeds that are left over, where the sheet doesn't say that any were.
  | exact(tallies: List<Tally>, shortfall: Text?)

pub data Reading { convention: Convention, outcome: Outcome }

pub fn Reading.fits(self) -> Bool { @outcome is not :misfit(_) }

type Setback = misfit(Text) | inexact(Text)

// A tray's figures as spans of seeds, with a column for each counted category.
data Worksheet { columns: List<List<Span>>, split: Split }

pub fn read_by(sheet: Sheet, convention: Convention) -> Reading {
  require sheet.mistake is none
  claim result.convention == convention

  outcome = solve(sheet, convention) catch setback {
    match setback {
      :misfit(reason) => Outcome.misfit(reason)
      :inexact(reason) => Outcome.inexact(reason)
    }
  }

  Reading { convention, outcome }
}

// Every test for a misfit comes before the first test for rounding, so an inexact reading does fit.
fn solve(sheet: Sheet, convention: Convention) -> Outcome {
  worksheets = sheet.trays.map(tray => work_out(tray, convention))
  splits = worksheets.map(worksheet => worksheet.split)
  final = final_split(sheet)
  narrowed = balance.narrow(splits, final) else fail Setback.misfit(imbalance(splits, final))

  var pieces = List<Tally>()
  for at, tray in sheet.trays {
    pieces.push(settle(tray, convention.style, worksheets[at].columns, narrowed[at]))
  }

  :exact(division.regroup(sheet.trays, pieces), find_shortfall(sheet, narrowed, final))
}

// Seeds that were never counted may mean a lost line, so only the sheet can call them ungerminated.
fn find_shortfall(sheet: Sheet, totals: [Split], final: Split) -> Text? {
  if final.possible(ungerminated).least > 0 { return none }
  for at, tray in sheet.trays {
    left = totals[at].spans[ungerminated].least
    if left > 0 and tray.ungerminated is none {
      return "tray {tray.label}: nothing accounts for {left} of its {tray.seeds} seeds"
    }
  }

  none
}

fn seeds_meant(figure: Figure, tray: Tray, convention: Convention) -> Span {
  span = if convention.is_percent {
    figure.as_percentage(tray.seeds, :nearest)
  } else {
    figure.as_count(tray.seeds)
  }

  if span.is_empty() {
    unit = if convention.is_percent { "percentage" } else { "count" }
    fail Setback.misfit(
      "tray {tray.label}: {figure.describe()} can't be a {unit} of {tray.seeds} seeds"
    )
  }

  span
}

fn work_out(tray: Tray, convention: Convention) -> Worksheet {
  var columns = List<List<Span>>(), spans = [Span { least: 0, most: tray.seeds }; 4]
  for category in 0..ungerminated {
    var cells = List<Span>()
    for count in tray.counts {
      if count.figures[category] is some(figure) {
        cells.push(seeds_meant(figure, tray, convention))
      }
    }

    if convention.style is :running and column.find_fall(cells) is some(at) {
      date = tray.counts.filter(count => count.figures[category] is not none)[at].date
      name = Category.all[category].name
      fail Setback.misfit("tray {tray.label}: the {name} total falls on {date}")
    }

    spans[category] = column.total(convention.style, cells)
    columns.push(cells)
  }

  if tray.ungerminated is some(figure) {
    spans[ungerminated] = seeds_meant(figure, tray, convention)
  }

  if tray.is_divided() { spans[ungerminated] = Span.exactly(0) }
  split = Split { seeds: tray.seeds - tray.moved, spans }
  accounted = split.accounted()
  if not accounted.has(split.seeds) {
    closest = if accounted.least > split.seeds { accounted.least } else { accounted.most }
    fail Setback.misfit(
      "tray {tray.label}: it accounts for {closest + tray.moved} seeds of {tray.seeds}"
    )
  }

  Worksheet { columns, split }
}

fn final_split(sheet: Sheet) -> Split {
  seeds = Seeds(sheet.seeds_sown())
  var spans = [Span { least: 0, most: seeds }; 4]
  for category, percentage in sheet.final {
    if percentage is some(figure) { spans[category] = figure.as_percentage(seeds, :up_or_down) }
  }

  if spans.any(span => span.is_empty()) or not Split { seeds, spans }.accounted().has(seeds) {
    fail Setback.misfit("no counts of {seeds} seeds give the final result")
  }

  Split { seeds, spans }
}

// Says why trays that each add up don't give the final result.
fn imbalance(trays: [Split], final: Split) -> Text {
  for category, wanted in final.spans {
    alone = Span {
      least: trays.sum(tray => tray.possible(category).least),
      most: trays.sum(tray => tray.possible(category).most),
    }

    if alone.most < wanted.least or wanted.most < alone.least {
      name = Category.all[category].name
      return "it gives {alone.describe()} {name} but the final result means {wanted.describe()}"
    }
  }

  "no totals suit both the trays and the final result"
}

// Works out each date's counts, once the tray's totals are as narrow as they can be.
fn settle(tray: Tray, style: Style, columns: [List<Span>], totals: Split) -> Tally {
  var found = List.filled(tray.counts.size, [0; 3])
  for category, cells in columns {
    name = Category.all[category].name
    total = totals.spans[category]
    if not total.is_exact() {
      fail Setback.inexact("tray {tray.label}: rounding allows {total.describe()} {name}")
    }

    counts = column.new_counts(style, cells, total.least)
      else fail Setback.inexact("tray {tray.label}: rounding hides the dates of some {name} seeds")

    var next = 0
    for at, count in tray.counts {
      if count.figures[category] is none { continue }
      found[at][category] = counts[next]
      next += 1
    }
  }

  var observations = List<Observation>()
  for at, count in tray.counts {
    [healthy, abnormal, dead] = found[at]
    observations.push(Observation { date: count.date, healthy, abnormal, dead })
  }

  left = totals.spans[ungerminated].least
  Tally { label: tray.label, sown: totals.seeds, observations, ungerminated: left }
}
