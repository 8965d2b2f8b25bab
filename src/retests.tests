import ./archive
import ./samples { counts_csv, sheets_csv, trays_csv }

// Each row has a sheet's id, lot, day of sowing and the sheet that it repeats. Returns each sheet's
// mistake, or else its original.
fn links(rows: [(Str, Str, Int, Str)]) -> List<Text> {
  sheets = archive.read_sheets(
    sheets_csv(rows.map(((id, lot, day, of)) => "{id},{lot},,2026-03-0{day},,,,,{of}").join("; ")),
    trays_csv(rows.map(row => "{row.0},1,5").join("; ")),
    counts_csv(rows.map(row => "{row.0},1,day 4,5").join("; ")),
  )

  sheets.map(sheet => sheet.mistake else sheet.original else "")
}

test "a retest of a retest leads back to the original, in whatever order they're listed" {
  expect links([("C", "L", 3, "B"), ("A", "L", 1, ""), ("B", "L", 1, "A"), ("D", "", 4, "A")])
    == ["A", "", "A", "A"]
}

test "testing a lot again doesn't by itself make a retest" {
  expect links([("A", "L", 1, ""), ("B", "L", 2, "")]) == ["", ""]
}

test "a faulty link spoils the retest, and not the test that it names" {
  expect links([("A", "L", 2, ""), ("B", "L", 3, "Z"), ("C", "M", 3, "A"), ("D", "L", 1, "A")]) == [
    "",
    "it's a retest of Z, which isn't in sheets.csv",
    "it's a retest of A, which is from another lot",
    "it's a retest of A, which was sown later",
  ]
}

test "a circle of retests has no original, and nor has a retest of a faulty one" {
  lost = "its chain of retests doesn't lead to an original"
  expect links([("A", "L", 1, "A")]) == [lost]
  expect links([("A", "L", 1, "B"), ("B", "L", 1, "A"), ("C", "L", 2, "A")]) == [lost, lost, lost]
  expect links([("A", "L", 1, "Z"), ("B", "L", 2, "A")])[1] == lost
}

test "a retest keeps a mistake of its own, whether or not its link is sound" {
  of = each("A", "Z")
  expect links([("A", "L", 1, ""), ("B", "L", 0, of)])[1].contains("sown_on isn't a date")
}

test "a sheet with no lot or date can't join a retest to another lot, or to a later test" {
  expect links([("A", "L", 1, ""), ("B", "", 2, "A"), ("C", "M", 3, "B"), ("D", "L", 3, "B")])
    == ["", "A", "it leads back to A, which is from another lot", "A"]
  expect links([("A", "L", 5, ""), ("B", "L", 0, "A"), ("C", "L", 4, "B"), ("D", "L", 5, "B")])[2..]
    == ["it leads back to A, which was sown later", "A"]
}
