// Ties a tray's lines, which may have blanks, to a column's cells, which leave them out.
part of reading

// How many of a tray's first lines have a figure in this category.
spec fn cells_before(tray: Tray, category: Int, line: Int) -> Int {
  require 0 <= category < 3 and line <= tray.counts.size
  claim 0 <= result <= max(line, 0)

  if line <= 0 { return 0 }
  cells_before(tray, category, line - 1)
    + if tray.counts[line - 1].figures[category] is none { 0 } else { 1 }
}

spec fn is_meaning(span: Span, figure: Figure, tray: Tray, convention: Convention) -> Bool {
  opaque
  every seeds: Int {
    (span.least <= seeds <= span.most) == could_mean(figure, tray, convention, seeds)
  }
}

// Whether these are the cells of a tray's first lines.
spec fn are_cells(
  tray: Tray,
  convention: Convention,
  category: Int,
  cells: [Span],
  lines: Int,
) -> Bool {
  0 <= category < 3
    and 0 <= lines <= tray.counts.size
    and cells.size == cells_before(tray, category, lines)
    and every line in 0..lines {
      if tray.counts[line].figures[category] is some(figure) {
        at = cells_before(tray, category, line)
        at < cells.size and is_meaning(cells[at], figure, tray, convention)
      }
    }
}

// Whether `counts` is `found` without the zeros of the blanks, for a tray's first lines.
spec fn is_packed(tray: Tray, category: Int, found: [Int], counts: [Int], lines: Int) -> Bool {
  0 <= category < 3
    and 0 <= lines <= tray.counts.size
    and lines <= found.size
    and cells_before(tray, category, lines) <= counts.size
    and every line in 0..lines {
      at = cells_before(tray, category, line)
      if tray.counts[line].figures[category] is none {
        found[line] == 0
      } else {
        at < counts.size and found[line] == counts[at]
      }
    }
}

spec fn packed(tray: Tray, category: Int, found: [Int], lines: Int) -> [Int] {
  require 0 <= category < 3 and 0 <= lines <= found.size and found.size == tray.counts.size
  require every line, count in tray.counts {
    if count.figures[category] is none { found[line] == 0 }
  }

  claim result.size == cells_before(tray, category, lines)
    and is_packed(tray, category, found, result, lines)

  if lines == 0 { return [] }
  earlier = packed(tray, category, found, lines - 1)
  if tray.counts[lines - 1].figures[category] is none {
    earlier
  } else {
    earlier + [found[lines - 1]]
  }
}

// Counts suit the cells just when they suit the lines.
proof fn packing_keeps_fit(
  tray: Tray,
  convention: Convention,
  category: Int,
  cells: [Span],
  found: [Int],
  counts: [Int],
  lines: Int,
) {
  require are_cells(tray, convention, category, cells, tray.counts.size)
  require found.size == tray.counts.size and counts.size == cells.size
  require is_packed(tray, category, found, counts, found.size) and 0 <= lines <= found.size

  spec size = cells_before(tray, category, lines)
  claim size <= counts.size and counts[..size].sum() == found[..lines].sum()
  claim (every at in 0..size { column.fits_at(convention.style, cells, counts, at) })
    == every line in 0..lines { could_be_cell(tray, convention, category, found, line) }

  if lines > 0 {
    line = lines - 1
    packing_keeps_fit(tray, convention, category, cells, found, counts, line)
  }
}

proof fn column_fits_cells(
  tray: Tray,
  convention: Convention,
  category: Int,
  cells: [Span],
  found: [Int],
) {
  require are_cells(tray, convention, category, cells, tray.counts.size)
  require could_be_column(tray, convention, category, found)
  require every cell in cells { 0 <= cell.least <= cell.most }
  claim column.can_come_to(convention.style, cells, found.sum())

  counts = packed(tray, category, found, found.size)
  packing_keeps_fit(tray, convention, category, cells, found, counts, found.size)
  column.fitting_counts_come_to(convention.style, cells, counts)
}

spec fn totals_of(piece: Tally) -> Totals {
  Totals {
    healthy: piece.total(0),
    abnormal: piece.total(1),
    dead: piece.total(2),
    ungerminated: piece.total(3),
  }
}

proof fn piece_adds_up(piece: Tally) {
  claim piece.total(0) + piece.total(1) + piece.total(2) + piece.total(3) == piece.sown
  claim every category in 0..4 { piece.total(category) >= 0 }
}

spec fn is_worked_column(
  tray: Tray,
  convention: Convention,
  category: Int,
  cells: [Span],
  total: Span,
) -> Bool {
  opaque

  claim if result { 0 <= total.least <= total.most <= 1 << 56 }

  are_cells(tray, convention, category, cells, tray.counts.size)
    and column.is_column(convention.style, cells)
    and column.is_total(convention.style, cells, total)
    and column.are_modest(cells)
    and total.most <= 1 << 56
}

spec fn is_left_span(tray: Tray, convention: Convention, span: Span) -> Bool {
  0 <= span.least <= span.most <= tray.seeds and every left in 0..=tray.seeds {
    (span.least <= left <= span.most) == could_be_left(tray, convention, left)
  }
}

spec fn is_worksheet(tray: Tray, convention: Convention, worksheet: Worksheet) -> Bool {
  opaque

  claim if result {
    worksheet.split.seeds == tray.kept() and worksheet.split.is_modest()
  }

  tray.moved <= tray.seeds
    and worksheet.columns.size == 3
    and worksheet.split.seeds == tray.kept()
    and every category in 0..3 {
      is_worked_column(
        tray,
        convention,
        category,
        worksheet.columns[category],
        worksheet.split.spans[category],
      )
    }
    and is_left_span(tray, convention, worksheet.split.spans[3])
}

proof fn column_is_within_total(
  tray: Tray,
  convention: Convention,
  category: Int,
  cells: [Span],
  total: Span,
  found: [Int],
) {
  require 0 <= category < 3 and is_worked_column(tray, convention, category, cells, total)
  require could_be_column(tray, convention, category, found)
  claim total.least <= found.sum() <= total.most

  column_fits_cells(tray, convention, category, cells, found)
}

proof fn worksheet_allows(tray: Tray, convention: Convention, worksheet: Worksheet, piece: Tally) {
  require is_worksheet(tray, convention, worksheet) and could_be_tray(tray, convention, piece)
  claim worksheet.split.allows(totals_of(piece))

  piece_adds_up(piece)
  prove every category in 0..3 {
    worksheet.split.spans[category].least
      <= piece.total(category)
      <= worksheet.split.spans[category].most
  } by {
    column_is_within_total(
      tray,
      convention,
      category,
      worksheet.columns[category],
      worksheet.split.spans[category],
      piece.column(category),
    )
  }
}

spec fn is_final_split(sheet: Sheet, final: Split) -> Bool {
  final.seeds == seeds_sown_in(sheet.trays) and every category in 0..4 {
    every total in 0..=final.seeds {
      (final.spans[category].least <= total <= final.spans[category].most)
        == could_be_final(sheet, category, total)
    }
  }
}

// The final result allows none to be left just when the other categories can take every seed.
proof fn none_left_suits_final(sheet: Sheet, final: Split) {
  require is_final_split(sheet, final) and final.is_modest() and final.can_add_up()

  spec spans = final.spans
  claim could_have_none_left(sheet)
    == (spans[3].least == 0 and spans[0].most + spans[1].most + spans[2].most >= final.seeds)

  if spans[3].least == 0 and spans[0].most + spans[1].most + spans[2].most >= final.seeds {
    healthy = min(spans[0].most, final.seeds - spans[1].least - spans[2].least)
    abnormal = min(spans[1].most, final.seeds - healthy - spans[2].least)
    prove could_be_final(sheet, 0, healthy)
      and could_be_final(sheet, 1, abnormal)
      and could_be_final(sheet, 2, final.seeds - healthy - abnormal)
  }
}

spec fn rows_of(pieces: [Tally]) -> [Totals] { pieces.map(piece => totals_of(piece)) }

// Whether these pieces hold just the seeds that were sown.
proof fn pieces_add_up(sheet: Sheet, convention: Convention, pieces: [Tally]) {
  require sheet.is_sound() and pieces.size == sheet.trays.size
  require every at, tray in sheet.trays { could_be_tray(tray, convention, pieces[at]) }

  spec all = added(rows_of(pieces))
  claim all.healthy == pieces.sum(piece => piece.total(0))
    and all.abnormal == pieces.sum(piece => piece.total(1))
    and all.dead == pieces.sum(piece => piece.total(2))
    and all.ungerminated == pieces.sum(piece => piece.total(3))
  claim all.healthy >= 0 and all.abnormal >= 0 and all.dead >= 0 and all.ungerminated >= 0
  claim all.healthy + all.abnormal + all.dead + all.ungerminated == seeds_sown_in(sheet.trays)

  prove every piece in pieces {
    piece.total(0) + piece.total(1) + piece.total(2) + piece.total(3) == piece.sown
      and piece.total(0) >= 0
      and piece.total(1) >= 0
      and piece.total(2) >= 0
      and piece.total(3) >= 0
  } by {
    piece_adds_up(piece)
  }

  prove every at, tray in sheet.trays { pieces[at].sown == tray.kept() }
  prove pieces.sum(piece => Int(piece.sown)) == sheet.trays.sum(tray => tray.kept())
}

proof fn final_allows(sheet: Sheet, convention: Convention, final: Split, pieces: [Tally]) {
  require sheet.is_sound() and is_final_split(sheet, final) and pieces.size == sheet.trays.size
  require every at, tray in sheet.trays { could_be_tray(tray, convention, pieces[at]) }
  claim final.allows(added(rows_of(pieces))) == is_history(sheet, convention, pieces)

  pieces_add_up(sheet, convention, pieces)
}

spec fn are_worksheets(
  sheet: Sheet,
  convention: Convention,
  worksheets: [Worksheet],
  splits: [Split],
) -> Bool {
  worksheets.size == sheet.trays.size
    and splits.size == sheet.trays.size
    and every at, tray in sheet.trays {
      is_worksheet(tray, convention, worksheets[at]) and splits[at] == worksheets[at].split
    }
}

proof fn history_is_solution(
  sheet: Sheet,
  convention: Convention,
  worksheets: [Worksheet],
  splits: [Split],
  final: Split,
  pieces: [Tally],
) {
  require sheet.is_sound()
    and are_worksheets(sheet, convention, worksheets, splits)
    and is_final_split(sheet, final)
  require is_history(sheet, convention, pieces)
  claim balance.is_solution(splits, final, rows_of(pieces))

  final_allows(sheet, convention, final, pieces)
  prove every at in 0..splits.size { splits[at].allows(rows_of(pieces)[at]) } by {
    worksheet_allows(sheet.trays[at], convention, worksheets[at], pieces[at])
  }
}

// Whether `found` suits the lines, and nothing else with its total does.
spec fn is_only_column(tray: Tray, convention: Convention, category: Int, found: [Int]) -> Bool {
  opaque

  require 0 <= category < 3
  claim if result { could_be_column(tray, convention, category, found) }

  could_be_column(tray, convention, category, found) and every other: Tally {
    if could_be_tray(tray, convention, other) and other.total(category) == found.sum() {
      other.column(category) == found
    }
  }
}

proof fn column_is_only(
  tray: Tray,
  convention: Convention,
  category: Int,
  cells: [Span],
  found: [Int],
  counts: [Int],
  other: Tally,
) {
  require are_cells(tray, convention, category, cells, tray.counts.size)
  require found.size == tray.counts.size and is_packed(tray, category, found, counts, found.size)
  require could_be_tray(tray, convention, other)
  require every rival: List<Int> {
    if column.is_solution(convention.style, cells, other.total(category), rival) { rival == counts }
  }

  claim other.column(category) == found

  lines = other.column(category)
  rival = packed(tray, category, lines, lines.size)
  packing_keeps_fit(tray, convention, category, cells, lines, rival, lines.size)
  prove column.is_solution(convention.style, cells, other.total(category), rival)
  prove rival == counts
}

// Whether the piece could have been written as the tray, and no other that `totals` allows could.
spec fn is_only_piece(tray: Tray, convention: Convention, totals: Split, piece: Tally) -> Bool {
  could_be_tray(tray, convention, piece) and every other: Tally {
    if could_be_tray(tray, convention, other) and totals.allows(totals_of(other)) { other == piece }
  }
}

proof fn same_columns(tray: Tray, convention: Convention, one: Tally, other: Tally) {
  require could_be_tray(tray, convention, one) and could_be_tray(tray, convention, other)
  require every category in 0..3 { one.column(category) == other.column(category) }
  claim one == other
}

// The totals that a tray has if each counted category has its least.
spec fn least_counted(totals: Split) -> Totals {
  (healthy, abnormal, dead) = (totals.spans[0].least, totals.spans[1].least, totals.spans[2].least)
  Totals { healthy, abnormal, dead, ungerminated: totals.seeds - healthy - abnormal - dead }
}

spec fn is_deduced_from(totals: Split, piece: Tally) -> Bool {
  totals_of(piece) == least_counted(totals)
    and every category in 0..3 { totals.spans[category].least == totals.spans[category].most }
}

spec fn are_deduced(
  sheet: Sheet,
  convention: Convention,
  narrowed: [Split],
  pieces: [Tally],
) -> Bool {
  pieces.size <= sheet.trays.size
    and narrowed.size == sheet.trays.size
    and every at, piece in pieces {
      is_only_piece(sheet.trays[at], convention, narrowed[at], piece)
        and is_deduced_from(narrowed[at], piece)
    }
}

proof fn deduced_is_history(
  sheet: Sheet,
  convention: Convention,
  narrowed: [Split],
  final: Split,
  pieces: [Tally],
  rows: [Totals],
) {
  require sheet.is_sound() and is_final_split(sheet, final)
  require are_deduced(sheet, convention, narrowed, pieces) and pieces.size == sheet.trays.size
  require balance.is_solution(narrowed, final, rows)
  claim is_history(sheet, convention, pieces)

  prove rows == rows_of(pieces)

  final_allows(sheet, convention, final, pieces)
}

proof fn deduced_is_only(
  sheet: Sheet,
  convention: Convention,
  narrowed: [Split],
  pieces: [Tally],
  other: [Tally],
) {
  require are_deduced(sheet, convention, narrowed, pieces) and pieces.size == sheet.trays.size
  require is_history(sheet, convention, other) and balance.allow(narrowed, rows_of(other))
  claim other == pieces
}

// A tray has no date twice, so the calendar limits its lines.
proof fn dates_limit_lines(tray: Tray, line: Int) {
  require tray.is_in_order() and 0 <= line < tray.counts.size

  spec date = tray.counts[line].date
  claim line <= (date.year * 13 + date.month) * 32 + date.day

  if line > 0 { dates_limit_lines(tray, line - 1) }
}

proof fn lines_are_few(tray: Tray) {
  require tray.is_in_order()
  claim tray.counts.size <= column.max_cells

  if tray.counts.size > 0 { dates_limit_lines(tray, tray.counts.size - 1) }
}
