// Lays out the verdicts as the output tables.
import csv
import ./analysts { Habit, Habits }
import ./certificates { Register }
import ./rulings { Rulings }
import ./settlement { Finding, check_rulings, settle }
import ./sheet { Sheet }
import ./summary { CertificateCounts, RulingCounts, Summary }
import ./tally { Tally, grand_totals }
import ./verdict { Verdict, judge }

table Table          | heading: Str {
  tests              | "test,lot,analyst,sown_on,retest_of,original,status,sown,healthy,abnormal,dead,ungerminated"
  trays              | "test,tray,parts,sown,healthy,abnormal,dead,ungerminated"
  observations       | "test,tray,date,healthy,abnormal,dead"
  conventions        | "sheet,analyst,conventions"
  ambiguous          | "sheet,analyst,conventions,reason"
  rejected           | "sheet,analyst,reason"
  readings           | "sheet,convention,fits,reason"
  analysts           | "analyst,wrote,running_sheets,new_sheets,undecided_sheets"
  certificate_checks | "certificate,sheet,finding,reason"
  ruling_checks      | "ruling,finding,covered,settled"
  ruled_sheets       | "sheet,ruling,effect"
}

pub data File { name: Text, contents: Text }

pub data Report { files: List<File>, summary: Summary }

// The tables so far.
type Tables { writers: List<csv.Writer> }

fn Tables.new() -> Tables {
  writers = Table.all.map(kind => {
    var writer = csv.Writer.for_programs(',', line_ending: :lf)
    writer.write_row(kind.heading.split(',').map(name => copy name))
    writer
  })

  Tables { writers }
}

fn Tables.add(edit self, kind: Table, cells: [Text]) { @writers[Int(kind)].write_row(cells) }

// A ruling's finding, and how many sheets it has covered and settled so far.
data RulingCheck { finding: Finding, covered: Int = 0, settled: Int = 0 }

pub fn convert(sheets: [Sheet], register: Register?, rulings: Rulings? = none) -> Report {
  proved require every sheet in sheets { sheet.mistake is not none or sheet.is_sound() }

  // The certificates go out exactly as they came in.
  claim if register is some(given) {
    result.files.has(File { name: "certificates.csv", contents: given.issued })
  }

  var tables = Tables(), habits = Habits(), totals = Map<Text, [Int; 4]?>()
  var checks = List<RulingCheck>(), summary = Summary {}
  if rulings is some(given) {
    checks = check_rulings(given, sheets).map(finding => RulingCheck { finding })
  }

  for sheet in sheets {
    var verdict = judge(sheet)

    // Rulings are based on the habits, so they mustn't feed back into them.
    habits.add(sheet.analyst, verdict)
    if rulings is some(given) and given.covering(sheet) is some(at) {
      ruled = settle(sheet, verdict, given.listed[at], checks[at].finding)
      tables.add(:ruled_sheets, [sheet.id, given.listed[at].id, ruled.effect.cell])
      checks[at].covered += 1
      if ruled.effect is :settled { checks[at].settled += 1 }
      verdict = ruled.verdict
    }

    tables.add_sheet(sheet, verdict)
    summary.sheets.add(verdict.decision)
    totals[sheet.id] = if verdict.decision is :converted(tallies) {
      grand_totals(tallies)
    } else {
      none
    }
  }

  for habit in habits.list() { tables.add_habit(habit) }

  var files = List<File>()
  if register is some(given) {
    files.push(File { name: "certificates.csv", contents: given.issued })
    to_look_at = tables.add_certificate_checks(given, totals)
    summary.certificates = CertificateCounts { kept: given.certificates.size, to_look_at }
  }

  if rulings is some(given) {
    tables.add_ruling_checks(given, checks)
    summary.rulings = RulingCounts {
      listed: checks.size,
      sheets_settled: checks.sum(check => check.settled),
      to_look_at: checks.count(check => check.finding is not :applied),
    }
  }

  for kind in Table.all {
    if rulings is none and kind is :ruling_checks | :ruled_sheets { continue }
    files.push(File { name: "{kind.name}.csv", contents: tables.writers[Int(kind)].take_text() })
  }

  Report { files, summary }
}

fn Tables.add_habit(edit self, habit: Habit) {
  wrote = habit.describe()
  @add(:analysts, [habit.analyst, wrote, "{habit.running}", "{habit.new}", "{habit.undecided}"])
}

// Returns how many certificates weren't found to agree.
fn Tables.add_certificate_checks(
  edit self,
  register: Register,
  totals: Map<Text, [Int; 4]?>,
) -> Int {
  var queried = 0
  for certificate in register.certificates {
    (finding, reason) = certificate.compare(totals)
    @add(:certificate_checks, [certificate.id, certificate.sheet, finding.name, reason])
    if finding is not :agrees { queried += 1 }
  }

  queried
}

fn Tables.add_ruling_checks(edit self, rulings: Rulings, checks: [RulingCheck]) {
  for at, check in checks {
    id = rulings.listed[at].id
    @add(:ruling_checks, [id, check.finding.name, "{check.covered}", "{check.settled}"])
  }
}

fn Tables.add_sheet(edit self, sheet: Sheet, verdict: Verdict) {
  for reading in verdict.readings {
    (fits, reason) = match reading.outcome {
      :misfit(why) => ("no", why)
      :inexact(why) => ("yes", why)
      :exact(_, _) => ("yes", "")
    }

    @add(:readings, [sheet.id, reading.convention.name, fits, reason])
  }

  conventions = verdict.conventions().map(convention => convention.name).join(" ")
  match verdict.decision {
    :converted(tallies) => {
      @add(:conventions, [sheet.id, sheet.analyst, conventions])
      @add_test(sheet, "converted", total_cells(tallies))
      for tally in tallies { @add_tray(sheet.id, tally) }
    }
    :ambiguous(reason) => {
      @add(:ambiguous, [sheet.id, sheet.analyst, conventions, reason])
      @add_test(sheet, "ambiguous", no_totals)
    }
    :rejected(reason) => {
      @add(:rejected, [sheet.id, sheet.analyst, reason])
      @add_test(sheet, "rejected", no_totals)
    }
    :written_off => @add_test(sheet, "written_off", no_totals)
  }
}

// Every sheet gets a test, even with no totals, so that whatever refers to it has a row to point
// at.
fn Tables.add_test(edit self, sheet: Sheet, status: Str, totals: [Text]) {
  sown_on = sheet.sown_on.map(date => "{date}") else ""
  (retest_of, original) = match (sheet.retest_of, sheet.original) {
    (some(earlier), some(first)) => (earlier, first)
    else => ("", "")  // A faulty link is left out, since the database couldn't follow it.
  }

  cells: List<Text> = [sheet.id, sheet.lot, sheet.analyst, sown_on, retest_of, original, status]
  @add(:tests, cells + totals)
}

fn Tables.add_tray(edit self, test_id: Str, tally: Tally) {
  cells: List<Text> = [test_id, tally.label, list_labels(tally.parts)]
  @add(:trays, cells + total_cells([tally]))
  for found in tally.observations {
    date = "{found.date}"
    @add(:observations, [
      test_id,
      tally.label,
      date,
      "{found.healthy}",
      "{found.abnormal}",
      "{found.dead}",
    ])
  }
}

// Separates the labels by spaces, and quotes any that need it.
fn list_labels(labels: [Text]) -> Text {
  if labels.is_empty() { return "" }
  var writer = csv.Writer.for_programs(' ', line_ending: :lf)
  writer.write_row(labels)
  writer.take_text().trim_suffix("\n")
}

const no_totals: List<Text> = ["", "", "", "", ""]

// Returns the seeds sown, and then those in each category.
fn total_cells(tallies: [Tally]) -> List<Text> {
  var cells: List<Text> = ["{tallies.sum(tally => Int(tally.sown))}"]
  for total in grand_totals(tallies) { cells.push("{total}") }
  cells
}
