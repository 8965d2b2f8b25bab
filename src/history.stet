// What it means for a sheet to be a record of what happened, in terms of NOTES.md alone. The claims
// about readings and verdicts are made in these terms, and no code uses them.
//
// A history has a piece for each of a sheet's trays, parts included: a tally of what really became
// of the seeds that stayed in that tray.
import ./figure { Figure }
import ./reading { Convention }
import ./sheet { Sheet, Tray, seeds_sown_in }
import ./tally { Tally }

// Whether an analyst who followed this convention could have written this history as this sheet.
pub spec fn is_history(sheet: Sheet, convention: Convention, pieces: [Tally]) -> Bool {
  pieces.size == sheet.trays.size
    and every at, tray in sheet.trays { could_be_tray(tray, convention, pieces[at]) }
    and every category in 0..4 {
      could_be_final(sheet, category, pieces.sum(piece => piece.total(category)))
    }
}

pub spec fn could_be_final(sheet: Sheet, category: Int, total: Int) -> Bool {
  require 0 <= category < 4

  figure = sheet.final[category] else return true
  figure.could_be_percentage(total, seeds_sown_in(sheet.trays), :up_or_down)
}

// Whether seeds are left over only where the sheet says that there were some: either in that tray,
// or by a final result that couldn't be true without them.
pub spec fn is_accounted_for(sheet: Sheet, pieces: [Tally]) -> Bool {
  not could_have_none_left(sheet) or every at, piece in pieces {
    piece.ungerminated == 0
      or (sheet.trays.get(at)?.ungerminated is some(figure) and figure.digits > 0)
  }
}

pub spec fn could_have_none_left(sheet: Sheet) -> Bool {
  opaque

  sown = seeds_sown_in(sheet.trays)
  could_be_final(sheet, 3, 0) and any healthy in 0..=sown {
    any abnormal in 0..=sown - healthy {
      could_be_final(sheet, 0, healthy)
        and could_be_final(sheet, 1, abnormal)
        and could_be_final(sheet, 2, sown - healthy - abnormal)
    }
  }
}

pub spec fn could_be_tray(tray: Tray, convention: Convention, piece: Tally) -> Bool {
  opaque
  piece.label == tray.label
    and piece.sown == tray.kept()
    and piece.parts.size == 0
    and piece.observations.size == tray.counts.size
    and every at, count in tray.counts { piece.observations[at].date == count.date }
    and every category in 0..3 {
      could_be_column(tray, convention, category, piece.column(category))
    }
    and could_be_left(tray, convention, piece.ungerminated)
}

// A tray that was divided gave all of its uncounted seeds to its parts.
pub spec fn could_be_left(tray: Tray, convention: Convention, left: Int) -> Bool {
  (tray.moved == 0 or left == 0)
    and if tray.ungerminated is some(figure) { could_mean(figure, tray, convention, left) }
}

// `found` has the seeds of one category that were new on each of the tray's dates.
pub spec fn could_be_column(
  tray: Tray,
  convention: Convention,
  category: Int,
  found: [Int],
) -> Bool {
  require 0 <= category < 3

  found.size == tray.counts.size
    and every at in 0..found.size { could_be_cell(tray, convention, category, found, at) }
}

pub spec fn could_be_cell(
  tray: Tray,
  convention: Convention,
  category: Int,
  found: [Int],
  at: Int,
) -> Bool {
  require 0 <= category < 3 and 0 <= at < found.size and found.size == tray.counts.size

  figure = tray.counts[at].figures[category] else return found[at] == 0
  written = match convention {
    :new_counts | :new_percentages => found[at]
    :running_counts | :running_percentages => found[..at + 1].sum()
  }

  found[at] >= 0 and could_mean(figure, tray, convention, written)
}

pub spec fn could_mean(figure: Figure, tray: Tray, convention: Convention, seeds: Int) -> Bool {
  opaque

  claim if result { 0 <= seeds <= tray.seeds }

  match convention {
    :new_counts | :running_counts => figure.could_be_count(seeds, tray.seeds)
    :new_percentages | :running_percentages =>
      figure.could_be_percentage(seeds, tray.seeds, :nearest)
  }
}
