// Takes each sheet through its verdict and any ruling, checks the certificates, and hands what it
// finds to the tables and the summary.
import ./analysts { Habits }
import ./certificates { Register }
import ./report { File, Tables }
import ./rulings { Rulings }
import ./settlement { RulingCheck, check_rulings, settle }
import ./sheet { Sheet }
import ./summary { CertificateCounts, RulingCounts, Summary }
import ./tally { grand_totals }
import ./verdict { Verdict, judge }

pub data Output { files: List<File>, summary: Summary }

// What's been found so far. A verdict is laid out at once and not kept, since a large archive's
// readings would fill the memory.
type Conversion {
  tables: Tables,
  summary: Summary = Summary {},
  habits: Habits = Habits(),
  totals: Map<Text, [Int; 4]?> = Map(),  // By the sheet's id. It's none if it wasn't converted.
}

pub fn convert(sheets: [Sheet], register: Register?, rulings: Rulings? = none) -> Output {
  proved require every sheet in sheets { sheet.mistake is not none or sheet.is_sound() }

  // The certificates go out exactly as they came in.
  claim if register is some(given) {
    result.files.has(File { name: "certificates.csv", contents: given.issued })
  }

  var conversion = Conversion { tables: Tables() }, files = List<File>()
  match rulings {
    some(given) => conversion.add_sheets_under(given, sheets)
    none => conversion.add_sheets(sheets)
  }

  for habit in conversion.habits.list() { conversion.tables.add_habit(habit) }
  if register is some(given) {
    conversion.check_certificates(given)
    files.push(File { name: "certificates.csv", contents: given.issued })
  }

  files.append(conversion.tables.take_files())
  Output { files, summary: conversion.summary }
}

fn Conversion.add_sheets(edit self, sheets: [Sheet]) {
  proved require every sheet in sheets { sheet.mistake is not none or sheet.is_sound() }

  for sheet in sheets {
    verdict = judge(sheet)
    @habits.add(sheet.analyst, verdict)
    @add_verdict(sheet, verdict)
  }
}

fn Conversion.add_sheets_under(edit self, rulings: Rulings, sheets: [Sheet]) {
  proved require every sheet in sheets { sheet.mistake is not none or sheet.is_sound() }

  var checks = check_rulings(rulings, sheets).map(finding => RulingCheck { finding })
  for sheet in sheets {
    var verdict = judge(sheet)

    // Rulings are based on the habits, so they mustn't feed back into them.
    @habits.add(sheet.analyst, verdict)
    if rulings.covering(sheet) is some(at) {
      ruled = settle(sheet, verdict, rulings.listed[at], checks[at].finding)
      checks[at].add(ruled.effect)
      @tables.add_ruled_sheet(sheet, rulings.listed[at], ruled.effect)
      verdict = ruled.verdict
    }

    @add_verdict(sheet, verdict)
  }

  @tables.add_ruling_checks(rulings, checks)
  @summary.rulings = RulingCounts.of(checks)
}

fn Conversion.add_verdict(edit self, sheet: Sheet, verdict: Verdict) {
  @tables.add_sheet(sheet, verdict)
  @summary.sheets.add(verdict.decision)
  @totals[sheet.id] = if verdict.decision is :converted(tallies) {
    grand_totals(tallies)
  } else {
    none
  }
}

// This needs the totals, so it comes after the sheets.
fn Conversion.check_certificates(edit self, register: Register) {
  var counts = CertificateCounts {}
  for certificate in register.certificates {
    (agreement, reason) = certificate.compare(@totals)
    @tables.add_certificate_check(certificate, agreement, reason)
    counts.add(agreement)
  }

  @summary.certificates = counts
}
