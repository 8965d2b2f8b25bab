// Gathers the rows of sheets.csv, trays.csv and counts.csv into sheets.
import time { Date }
import ./division
import ./figure { Seeds, max_seeds }
import ./retests
import ./rows { BadTable, Row, each_row, percent_columns }
import ./sheet { Count, Mistake, Sheet, Tray, are_counted_during_test }

// How long after its sowing a tray may be counted.
const max_days = 365

type Archive {
  sheets: List<Sheet> = [],
  sheet_positions: Map<Text, Size> = Map(),
  tray_positions: Map<(Size, Text), Size> = Map(),  // By the sheet's position and the tray's label.
}
  claim retests.is_index(@sheet_positions, @sheets)
  claim every sheet in @sheets {
    sheet.original is none and every tray in sheet.trays { tray.moved == 0 }
  }
  claim every sheet in @sheets { are_counted_during_test(sheet.trays, sheet.sown_on) }

// Returns the sheets in the order that they're listed. No two have the same id.
pub fn read_sheets(sheets_csv: Str, trays_csv: Str, counts_csv: Str) -> List<Sheet> {
  claim if succeeds {
    every later in 0..result.size {
      every earlier in 0..later { result[earlier].id != result[later].id }
    }
  }

  claim if succeeds {
    every sheet in result { sheet.mistake is not none or sheet.is_sound() }
  }

  claim if succeeds { retests.keeps_lots_apart(result) }

  var archive = Archive {}
  sheet_columns = "sheet,lot,analyst,sown_on,{percent_columns},retest_of"
  each_row("sheets.csv", sheets_csv, sheet_columns, row => archive.add_sheet(row))
  each_row("trays.csv", trays_csv, "sheet,tray,seeds,ungerminated,divided_from", row => {
    at = archive.find_sheet(row)
    archive.add_tray(at, row) catch e { archive.sheets[at].note_mistake(row.locate(e.message)) }
  })

  each_row("counts.csv", counts_csv, "sheet,tray,date,healthy,abnormal,dead", row => {
    at = archive.find_sheet(row)
    archive.add_count(at, row) catch e { archive.sheets[at].note_mistake(row.locate(e.message)) }
  })

  var sheets = take archive.sheets
  spec listed = sheets
  for at, edit sheet in sheets {
    invariant sheets.size == listed.size
      and every later in at..sheets.size { sheets[later] == listed[later] }

    // Each sheet so far is sound or has a mistake, and is ready to be linked.
    invariant every done in 0..at {
      sheets[done].id == listed[done].id
        and sheets[done].original is none
        and (sheets[done].mistake is not none or sheets[done].is_sound())
    }

    finish(edit sheet) catch e { sheet.note_mistake(e.message) }
  }

  retests.link(edit sheets, archive.sheet_positions)
  sheets
}

fn Archive.add_sheet(edit self, row: Row) {
  id = row.text("sheet")
  if id.is_empty() { fail BadTable { message: row.locate("the sheet has no id") } }
  if @sheet_positions.has(id) {
    fail BadTable { message: row.locate("sheet {id} is listed twice") }
  }

  var sheet = Sheet {
    id,
    lot: row.text("lot"),
    analyst: row.text("analyst"),
    retest_of: row.optional_text("retest_of"),
  }

  {
    sheet.sown_on = row.date("sown_on")
    sheet.final = row.percentages()
  } catch e {
    sheet.note_mistake(row.locate(e.message))
  }

  @sheet_positions[id] = @sheets.size
  @sheets.push(sheet)
}

// A stray row can't be set aside, because the sheet that it was meant for would be misread.
fn Archive.find_sheet(self, row: Row) -> Size {
  id = row.text("sheet")
  @sheet_positions.get(id)
    else fail BadTable { message: row.locate("sheet '{id}' isn't in sheets.csv") }
}

fn Archive.add_tray(edit self, at: Size, row: Row) {
  label = row.text("tray")
  if label.is_empty() { fail Mistake { message: "the tray has no label" } }
  if @tray_positions.has((at, label)) { fail Mistake { message: "tray {label} is listed twice" } }

  tray = Tray {
    label,
    seeds: read_seeds(row),
    ungerminated: row.figure("ungerminated"),
    divided_from: row.optional_text("divided_from"),
  }

  @tray_positions[(at, label)] = @sheets[at].trays.size
  @sheets[at].trays.push(tray)
}

fn read_seeds(row: Row) -> Seeds {
  if row.figure("seeds") is some(figure) {
    seeds = figure.as_count(max_seeds)
    if seeds.is_exact() and seeds.least > 0 { return seeds.least }
  }

  fail Mistake { message: "seeds isn't a whole number above zero" }
}

fn Archive.add_count(edit self, at: Size, row: Row) {
  edit sheet = @sheets[at]
  sown_on = sheet.sown_on else return  // The sheet already has a mistake.
  label = row.text("tray")
  tray = @tray_positions.get((at, label))
    else fail Mistake { message: "tray '{label}' isn't in trays.csv" }

  date = read_count_date(row, sown_on)
  if date < sown_on {
    fail Mistake { message: "the count is dated before the sowing" }
  }

  if date.day_number() - sown_on.day_number() > max_days { fail late_count() }

  figures = [row.figure("healthy"), row.figure("abnormal"), row.figure("dead")]
  sheet.trays[tray].counts.push(Count { date, figures })
}

// A count has either a date or a number of days after the sowing, as in "day 7".
fn read_count_date(row: Row, sown_on: Date) -> Date {
  text = row.text("date").lower_ascii()
  number = (text.strip_prefix("day") else return row.date("date")).trim()
  days = number.parse_int() catch e {
    if e is :too_large and not number.starts_with("-") { fail late_count() }
    return row.date("date")
  }

  if days > max_days { fail late_count() }  // It may be too late to have a date at all.
  sown_on.plus_days(days) else fail Mistake { message: "{text} is beyond the calendar" }
}

fn late_count() -> Mistake {
  Mistake { message: "the count is more than {max_days} days after the sowing" }
}

// Puts the sheet in order, and looks for the mistakes that no single row shows.
fn finish(edit sheet: Sheet) {
  proved require every tray in sheet.trays { tray.moved == 0 }
  proved require are_counted_during_test(sheet.trays, sheet.sown_on)
  claim sheet == Sheet { ..old sheet, trays: sheet.trays }
  claim if succeeds { sheet.is_sound() }

  for edit tray in sheet.trays { tray.counts.sort_by(count => count.date) }
  division.resolve_divisions(edit sheet.trays)

  // Tracing leaves the counts in order. This step only makes the proof quicker.
  prove every tray in sheet.trays {
    every at in 1..tray.counts.size { tray.counts[at - 1].date <= tray.counts[at].date }
  }

  if sheet.trays.is_empty() { fail Mistake { message: "the sheet has no trays" } }
  if sheet.seeds_sown() > max_seeds {
    fail Mistake { message: "the sheet has more than a billion seeds" }
  }

  for done, tray in sheet.trays {
    // Sorted counts with no date twice are in order.
    invariant every earlier in 0..done { sheet.trays[earlier].is_in_order() }

    if tray.counts.is_empty() and not tray.is_divided() {
      fail Mistake { message: "tray {tray.label} has no counts" }
    }

    for at in 1..tray.counts.size {
      date = tray.counts[at].date
      if date == tray.counts[at - 1].date {
        fail Mistake { message: "tray {tray.label} has two counts on {date}" }
      }
    }
  }
}
