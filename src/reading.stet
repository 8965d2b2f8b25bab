// Reads a sheet by one convention, and tests that reading against its trays and final result.
part proofs/reading

import ./balance { Split, Totals, added }
import ./column { Style }
import ./division
import ./figure { Figure, Seeds, Span }
import ./history {
  could_be_cell, could_be_column, could_be_final, could_be_left, could_be_tray, could_mean,
  could_have_none_left, is_accounted_for, is_history,
}
import ./sheet { Category, Sheet, Tray, seeds_sown_in, ungerminated }
import ./tally { Observation, Tally }

pub table Convention  | style: Style | is_percent: Bool {
  new_counts          | :new         | false
  running_counts      | :running     | false
  new_percentages     | :new         | true
  running_percentages | :running     | true
}

pub type Outcome =
  | misfit(reason: Text)   // No observations could have been written this way.
  | inexact(reason: Text)  // Several could have, because of rounding.
  // `shortfall` tells of seeds that are left over, where the sheet doesn't say that any were.
  | exact(tallies: List<Tally>, shortfall: Text?)

pub data Reading { convention: Convention, outcome: Outcome }

pub fn Reading.fits(self) -> Bool { @outcome is not :misfit(_) }

type Setback = misfit(Text) | inexact(Text)

// A tray's figures as spans of seeds, with a column for each counted category.
data Worksheet { columns: List<List<Span>>, split: Split }

// Whether this sheet could have been written by this convention, and could only mean these tallies.
pub spec fn is_certain(sheet: Sheet, convention: Convention, tallies: [Tally]) -> Bool {
  any pieces: List<Tally> { is_history(sheet, convention, pieces) } and every pieces: List<Tally> {
    if is_history(sheet, convention, pieces) {
      division.is_regrouping(sheet.trays, pieces, tallies)
    }
  }
}

// Whether a reading reports a shortfall just when its history leaves seeds unaccounted for.
pub spec fn is_shortfall(sheet: Sheet, convention: Convention, shortfall: Text?) -> Bool {
  every pieces: List<Tally> {
    if is_history(sheet, convention, pieces) {
      (shortfall is none) == is_accounted_for(sheet, pieces)
    }
  }
}

pub fn read_by(sheet: Sheet, convention: Convention) -> Reading {
  require sheet.mistake is none
  proved require sheet.is_sound()
  claim result.convention == convention

  // No sheet can stop the run. In particular, every tally's counts are in range and add up.
  claim never panics

  // A reading is ruled out only if nothing that could have happened would have been written so.
  claim if result.outcome is :misfit(_) {
    every pieces: List<Tally> { not is_history(sheet, convention, pieces) }
  }

  // An exact reading is what happened: some history could have been written so, and any that
  // could comes to these tallies.
  claim if result.outcome is :exact(tallies, _) { is_certain(sheet, convention, tallies) }
  claim if result.outcome is :exact(_, shortfall) { is_shortfall(sheet, convention, shortfall) }

  outcome = solve(sheet, convention) catch setback {
    match setback {
      :misfit(reason) => Outcome.misfit(reason)
      :inexact(reason) => Outcome.inexact(reason)
    }
  }

  Reading { convention, outcome }
}

// Every test for a misfit comes before the first test for rounding, so an inexact reading does fit.
fn solve(sheet: Sheet, convention: Convention) -> Outcome {
  proved require sheet.is_sound()
  claim never panics
  claim if succeeds {
    result is :exact(tallies, shortfall)
      and is_certain(sheet, convention, tallies)
      and is_shortfall(sheet, convention, shortfall)
  }

  claim if fails Setback.misfit(_) {
    every pieces: List<Tally> { not is_history(sheet, convention, pieces) }
  }

  worksheets = sheet.trays.map(tray => work_out(tray, convention))
  splits = worksheets.map(worksheet => worksheet.split)
  final = final_split(sheet)
  prove are_worksheets(sheet, convention, worksheets, splits)
  prove every pieces: List<Tally> {
    if is_history(sheet, convention, pieces) { balance.is_solution(splits, final, rows_of(pieces)) }
  } by {
    history_is_solution(sheet, convention, worksheets, splits, final, pieces)
  }

  prove balance.is_well_posed(splits, final)
  narrowed = balance.narrow(splits, final) else fail Setback.misfit(imbalance(splits, final))

  prove every rows: List<Totals> {
    if balance.is_solution(splits, final, rows) { balance.is_solution(narrowed, final, rows) }
  }

  prove narrowed.size == splits.size

  var pieces = List<Tally>()
  for at, tray in sheet.trays {
    invariant pieces.size == at and are_deduced(sheet, convention, narrowed, pieces)

    prove any row: Totals { splits[at].allows(row) and narrowed[at].allows(row) }
    pieces.push(deduce_piece(tray, convention, worksheets[at], narrowed[at]))
  }

  prove every rows: List<Totals> {
    if balance.is_solution(narrowed, final, rows) { is_history(sheet, convention, pieces) }
  } by {
    deduced_is_history(sheet, convention, narrowed, final, pieces, rows)
  }

  prove is_history(sheet, convention, pieces)
  prove every other: List<Tally> {
    if is_history(sheet, convention, other) { other == pieces }
  } by {
    deduced_is_only(sheet, convention, narrowed, pieces, other)
  }

  prove division.are_pieces(sheet.trays, pieces)
  :exact(division.regroup(sheet.trays, pieces), find_shortfall(sheet, pieces, final))
}

// Seeds that were never counted may mean a lost line, so only the sheet can call them ungerminated.
fn find_shortfall(sheet: Sheet, pieces: [Tally], final: Split) -> Text? {
  proved require final.is_modest() and final.can_add_up() and pieces.size == sheet.trays.size
  proved require is_final_split(sheet, final)
  claim never panics
  claim (result is none) == is_accounted_for(sheet, pieces)

  proof none_left_suits_final(sheet, final)
  if balance.possible([final], ungerminated).least > 0 { return none }
  for at, tray in sheet.trays {
    left = pieces[at].ungerminated
    is_noted = tray.ungerminated is some(figure) and figure.digits > 0
    if left > 0 and not is_noted {
      return "tray {tray.label}: nothing accounts for {left} of its {tray.seeds} seeds"
    }
  }

  none
}

fn seeds_meant(figure: Figure, tray: Tray, convention: Convention) -> Span {
  claim if succeeds {
    is_meaning(result, figure, tray, convention) and 0 <= result.least <= result.most <= tray.seeds
  }

  claim if fails {
    every seeds: Int { not could_mean(figure, tray, convention, seeds) }
  }

  span = if convention.is_percent {
    figure.as_percentage(tray.seeds, :nearest)
  } else {
    figure.as_count(tray.seeds)
  }

  if span.is_empty() {
    unit = if convention.is_percent { "percentage" } else { "count" }
    fail Setback.misfit(
      "tray {tray.label}: {figure.describe()} can't be a {unit} of {tray.seeds} seeds"
    )
  }

  span
}

// Returns the cells of one category's column.
fn read_column(tray: Tray, convention: Convention, category: Int) -> List<Span> {
  require 0 <= category < ungerminated
  claim never panics
  claim if succeeds {
    every cell in result { cell.most <= tray.seeds }
  }

  claim if succeeds {
    are_cells(tray, convention, category, result, tray.counts.size)
      and column.is_column(convention.style, result)
  }

  claim if fails {
    every piece: Tally { not could_be_tray(tray, convention, piece) }
  }

  var cells = List<Span>()
  for line, count in tray.counts {
    invariant cells.size
      == tray.counts[..line].count(earlier => earlier.figures[category] is not none)

    if count.figures[category] is some(figure) { cells.push(seeds_meant(figure, tray, convention)) }
  }

  if convention.style is :running and column.find_fall(cells) is some(at) {
    prove every piece: Tally {
      if could_be_tray(tray, convention, piece) { column.never_falls(cells) }
    } by {
      column_fits_cells(tray, convention, category, cells, piece.column(category))
    }

    date = tray.counts.filter(count => count.figures[category] is not none)[at].date
    name = Category.all[category].name
    fail Setback.misfit("tray {tray.label}: the {name} total falls on {date}")
  }

  cells
}

fn work_out(tray: Tray, convention: Convention) -> Worksheet {
  proved require tray.moved <= tray.seeds and (tray.moved == 0 or tray.ungerminated is none)
  proved require tray.is_in_order()
  claim never panics
  claim if succeeds {
    is_worksheet(tray, convention, result) and result.split.can_add_up()
  }

  claim if fails {
    every piece: Tally { not could_be_tray(tray, convention, piece) }
  }

  proof lines_are_few(tray)
  var columns = List<List<Span>>(), spans = [Span { least: 0, most: tray.seeds }; 4]
  for category in 0..ungerminated {
    invariant columns.size == category
      and spans[ungerminated] == Span { least: 0, most: tray.seeds }

    cells = read_column(tray, convention, category)
    spans[category] = column.total(convention.style, cells)
    columns.push(cells)
  }

  if tray.ungerminated is some(figure) {
    spans[ungerminated] = seeds_meant(figure, tray, convention)
  }

  if tray.is_divided() { spans[ungerminated] = Span.exactly(0) }
  split = Split { seeds: tray.seeds - tray.moved, spans }
  worksheet = Worksheet { columns, split }
  accounted = split.accounted()
  if not accounted.has(split.seeds) {
    prove every piece: Tally {
      if could_be_tray(tray, convention, piece) { split.allows(totals_of(piece)) }
    } by {
      worksheet_allows(tray, convention, worksheet, piece)
    }

    closest = if accounted.least > split.seeds { accounted.least } else { accounted.most }
    fail Setback.misfit(
      "tray {tray.label}: it accounts for {closest + tray.moved} seeds of {tray.seeds}"
    )
  }

  worksheet
}

fn final_split(sheet: Sheet) -> Split {
  proved require sheet.is_sound()
  claim never panics
  claim if succeeds {
    is_final_split(sheet, result) and result.is_modest() and result.can_add_up()
  }

  claim if fails {
    every convention: Convention {
      every pieces: List<Tally> { not is_history(sheet, convention, pieces) }
    }
  }

  seeds = Seeds(sheet.seeds_sown())
  var spans = [Span { least: 0, most: seeds }; 4]
  for category, percentage in sheet.final {
    if percentage is some(figure) { spans[category] = figure.as_percentage(seeds, :up_or_down) }
  }

  final = Split { seeds, spans }
  prove is_final_split(sheet, final)
  if spans.any(span => span.is_empty()) or not final.accounted().has(seeds) {
    prove every convention: Convention {
      every pieces: List<Tally> {
        if is_history(sheet, convention, pieces) { final.allows(added(rows_of(pieces))) }
      }
    } by {
      final_allows(sheet, convention, final, pieces)
    }

    fail Setback.misfit("no counts of {seeds} seeds give the final result")
  }

  final
}

// Says why trays that each add up don't give the final result.
fn imbalance(trays: [Split], final: Split) -> Text {
  proved require balance.is_well_posed(trays, final) and every tray in trays { tray.can_add_up() }
  claim never panics

  for category, wanted in final.spans {
    alone = balance.possible(trays, category)
    if alone.most < wanted.least or wanted.most < alone.least {
      name = Category.all[category].name
      return "it gives {alone.describe()} {name} but the final result means {wanted.describe()}"
    }
  }

  "no totals suit both the trays and the final result"
}

// Works out each date's counts, once the tray's totals are as narrow as they can be.
fn deduce_piece(tray: Tray, convention: Convention, worksheet: Worksheet, totals: Split) -> Tally {
  proved require is_worksheet(tray, convention, worksheet)
  proved require any row: Totals { worksheet.split.allows(row) and totals.allows(row) }
  claim never panics
  claim if fails { fails Setback.inexact(_) }
  claim if succeeds {
    is_only_piece(tray, convention, totals, result) and is_deduced_from(totals, result)
  }

  var found = List<List<Int>>()
  for category, cells in worksheet.columns {
    invariant found.size == category and every done in 0..category {
      is_only_column(tray, convention, done, found[done])
        and found[done].sum() == totals.spans[done].least
        and totals.spans[done].least == totals.spans[done].most
    }

    total = totals.spans[category]
    if not total.is_exact() {
      name = Category.all[category].name
      fail Setback.inexact("tray {tray.label}: rounding allows {total.describe()} {name}")
    }

    found.push(deduce_column(tray, convention, category, cells, total.least))
  }

  prove every category in 0..3 {
    every seeds in found[category] { 0 <= seeds <= tray.seeds }
  }

  observations = List.filled_by(tray.counts.size, at => Observation {
    date: tray.counts[at].date,
    healthy: found[0][at],
    abnormal: found[1][at],
    dead: found[2][at],
  })

  left = totals.seeds - totals.spans[0].least - totals.spans[1].least - totals.spans[2].least
  piece = Tally { label: tray.label, sown: totals.seeds, observations, ungerminated: left }
  prove every category in 0..3 { piece.column(category) == found[category] }

  // The seeds that are left suit the tray.
  prove could_be_left(tray, convention, left)

  // So the whole piece fits it.
  prove could_be_tray(tray, convention, piece)

  // Any other that fits has the same columns.
  prove every other: Tally {
    if could_be_tray(tray, convention, other) and totals.allows(totals_of(other)) { other == piece }
  } by {
    // It has the same totals, and only one column comes to each of those.
    prove every category in 0..3 { other.column(category) == piece.column(category) } by {
      prove other.total(category) == found[category].sum()
      prove is_only_column(tray, convention, category, found[category])
    }

    // The columns leave nothing else to differ.
    same_columns(tray, convention, other, piece)
  }

  piece
}

// Returns the seeds of one category that were new on each date, given how many there were in all.
fn deduce_column(
  tray: Tray,
  convention: Convention,
  category: Int,
  cells: [Span],
  seeds: Int,
) -> List<Int> {
  proved require are_cells(tray, convention, category, cells, tray.counts.size)
  proved require column.are_modest(cells) and column.can_come_to(convention.style, cells, seeds)
  claim never panics
  claim if fails { fails Setback.inexact(_) }
  claim if succeeds {
    is_only_column(tray, convention, category, result) and result.sum() == seeds
  }

  name = Category.all[category].name
  counts = column.new_counts(convention.style, cells, seeds)
    else fail Setback.inexact("tray {tray.label}: rounding hides the dates of some {name} seeds")

  var found = List.filled(tray.counts.size, 0), next = 0
  for line, count in tray.counts {
    invariant found.size == tray.counts.size and next == cells_before(tray, category, line)

    if count.figures[category] is none { continue }
    found[line] = counts[next]
    next += 1
  }

  proof packing_keeps_fit(tray, convention, category, cells, found, counts, found.size)
  prove every other: Tally {
    if could_be_tray(tray, convention, other) and other.total(category) == seeds {
      other.column(category) == found
    }
  } by {
    column_is_only(tray, convention, category, cells, found, counts, other)
  }

  found
}
