import ./rulings { read_rulings }
import ./samples { pair, read_entries, rulings_csv }

// A is ambiguous, B and C fit only running totals, C with seeds left over, and D fits no reading.
fn some_sheets() -> List<Sheet> {
  read_entries([
    pair("A,,Ann,2026-03-01", 30, 70),
    pair("B,,Ann,2026-03-01", 60, 100),
    pair("C,,Ann,2026-03-01", 60, 85),
    pair("D,,Ann,2026-03-01", 80, 70),
  ])
}

// Returns each ruling's finding, and then the effect on each sheet that's covered.
fn outcome(rows: Str) -> Text {
  sheets = some_sheets()
  rulings = read_rulings(rulings_csv(rows), sheets)
  findings = check_rulings(rulings, sheets)
  effects = sheets.filter_map(sheet => {
    at = try rulings.covering(sheet)
    ruled = settle(sheet, judge(sheet), rulings.listed[at], findings[at])
    "{sheet.id} {ruled.effect.name}"
  })

  "{findings.map(finding => finding.name).join(" ")}: {effects.join(", ")}"
}

test "a ruling settles only the sheets that it gets converted" {
  expect outcome("R,,Ann,,,running,ungerminated; S,,Bo")
    == "applied unused: A settled, B neither, C settled, D neither"
}

test "a contradicted ruling settles nothing, not even the sheets before" {
  expect outcome("R,,Ann,,,new,ungerminated")
    == "contradicted: A neither, B contradicts, C contradicts, D neither"
}

test "a sheet with its own ruling has nothing to do with its analyst's" {
  expect outcome("R,,Ann,,,new; S,B; T,C,,,,new")
    == "applied applied contradicted: A settled, B neither, C contradicts, D neither"
  expect outcome("R,,Ann,,,running,ungerminated; S,A; T,C,,,,new")
    == "applied applied contradicted: A neither, B neither, C contradicts, D neither"
  expect outcome("R,,Ann; S,A; T,B; U,C; V,D").starts_with("unused applied")
}

test "an unusable ruling writes off the sheets that were held back, and isn't contradicted" {
  expect outcome("R,,Ann,,,unusable; S,,Bo,,,unusable")
    == "applied unused: A written_off, B neither, C written_off, D written_off"
}

test "a sheet whose own ruling is contradicted, or rules nothing, isn't written off" {
  expect outcome("R,,Ann,,,unusable; S,A; T,C,,,,new")
    == "applied applied contradicted: A neither, B neither, C contradicts, D written_off"
}
