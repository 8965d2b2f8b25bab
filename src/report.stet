// Lays out the verdicts as the output tables.
import csv
import ./analysts { Habit }
import ./certificates { Certificate, Agreement }
import ./rulings { Ruling, Rulings }
import ./settlement { Effect, RulingCheck }
import ./sheet { Sheet }
import ./tally { Tally, grand_totals }
import ./verdict { Verdict }

table Table          | heading: Str {
  tests              | "test,lot,analyst,sown_on,retest_of,original,status,sown,healthy,abnormal,dead,ungerminated"
  trays              | "test,tray,parts,sown,healthy,abnormal,dead,ungerminated"
  observations       | "test,tray,date,healthy,abnormal,dead"
  conventions        | "sheet,analyst,conventions"
  ambiguous          | "sheet,analyst,conventions,reason"
  rejected           | "sheet,analyst,reason"
  readings           | "sheet,convention,fits,reason"
  analysts           | "analyst,wrote,running_sheets,new_sheets,undecided_sheets"
  certificate_checks | "certificate,sheet,finding,reason"
  ruling_checks      | "ruling,finding,covered,settled"
  ruled_sheets       | "sheet,ruling,effect"
}

pub data File { name: Text, contents: Text }

// The tables so far. The two on rulings are left out unless `add_ruling_checks` has been called.
pub type Tables { writers: List<csv.Writer>, has_rulings: Bool = false }

pub fn Tables.new() -> Tables {
  writers = Table.all.map(kind => {
    var writer = csv.Writer.for_programs(',', line_ending: :lf)
    writer.write_row(kind.heading.split(',').map(name => copy name))
    writer
  })

  Tables { writers }
}

fn Tables.add(edit self, kind: Table, cells: [Text]) { @writers[Int(kind)].write_row(cells) }

pub fn Tables.take_files(edit self) -> List<File> {
  var files = List<File>()
  for kind in Table.all {
    if kind is :ruling_checks | :ruled_sheets and not @has_rulings { continue }
    files.push(File { name: "{kind.name}.csv", contents: @writers[Int(kind)].take_text() })
  }

  files
}

pub fn Tables.add_habit(edit self, habit: Habit) {
  wrote = habit.describe()
  @add(:analysts, [habit.analyst, wrote, "{habit.running}", "{habit.new}", "{habit.undecided}"])
}

pub fn Tables.add_certificate_check(
  edit self,
  certificate: Certificate,
  agreement: Agreement,
  reason: Str,
) {
  @add(:certificate_checks, [certificate.id, certificate.sheet, agreement.name, reason])
}

pub fn Tables.add_ruled_sheet(edit self, sheet: Sheet, ruling: Ruling, effect: Effect) {
  @add(:ruled_sheets, [sheet.id, ruling.id, effect.cell])
}

pub fn Tables.add_ruling_checks(edit self, rulings: Rulings, checks: [RulingCheck]) {
  @has_rulings = true
  for at, check in checks {
    id = rulings.listed[at].id
    @add(:ruling_checks, [id, check.finding.name, "{check.covered}", "{check.settled}"])
  }
}

pub fn Tables.add_sheet(edit self, sheet: Sheet, verdict: Verdict) {
  for reading in verdict.readings {
    (fits, reason) = match reading.outcome {
      :misfit(why) => ("no", why)
      :inexact(why) => ("yes", why)
      :exact(_, _) => ("yes", "")
    }

    @add(:readings, [sheet.id, reading.convention.name, fits, reason])
  }

  conventions = verdict.conventions().map(convention => convention.name).join(" ")
  match verdict.decision {
    :converted(tallies) => {
      @add(:conventions, [sheet.id, sheet.analyst, conventions])
      @add_test(sheet, "converted", total_cells(tallies))
      for tally in tallies { @add_tray(sheet.id, tally) }
    }
    :ambiguous(reason) => {
      @add(:ambiguous, [sheet.id, sheet.analyst, conventions, reason])
      @add_test(sheet, "ambiguous", no_totals)
    }
    :rejected(reason) => {
      @add(:rejected, [sheet.id, sheet.analyst, reason])
      @add_test(sheet, "rejected", no_totals)
    }
    :written_off => @add_test(sheet, "written_off", no_totals)
  }
}

// Every sheet gets a test, even with no totals, so that whatever refers to it has a row to point
// at.
fn Tables.add_test(edit self, sheet: Sheet, status: Str, totals: [Text]) {
  sown_on = sheet.sown_on.map(date => "{date}") else ""
  (retest_of, original) = match (sheet.retest_of, sheet.original) {
    (some(earlier), some(first)) => (earlier, first)
    else => ("", "")  // A faulty link is left out, since the database couldn't follow it.
  }

  cells: List<Text> = [sheet.id, sheet.lot, sheet.analyst, sown_on, retest_of, original, status]
  @add(:tests, cells + totals)
}

fn Tables.add_tray(edit self, test_id: Str, tally: Tally) {
  cells: List<Text> = [test_id, tally.label, list_labels(tally.parts)]
  @add(:trays, cells + total_cells([tally]))
  for found in tally.observations {
    date = "{found.date}"
    @add(:observations, [
      test_id,
      tally.label,
      date,
      "{found.healthy}",
      "{found.abnormal}",
      "{found.dead}",
    ])
  }
}

// Separates the labels by spaces, and quotes any that need it.
fn list_labels(labels: [Text]) -> Text {
  if labels.is_empty() { return "" }
  var writer = csv.Writer.for_programs(' ', line_ending: :lf)
  writer.write_row(labels)
  writer.take_text().trim_suffix("\n")
}

const no_totals: List<Text> = ["", "", "", "", ""]

// Returns the seeds sown, and then those in each category.
fn total_cells(tallies: [Tally]) -> List<Text> {
  var cells: List<Text> = ["{tallies.sum(tally => Int(tally.sown))}"]
  for total in grand_totals(tallies) { cells.push("{total}") }
  cells
}
