import ./samples { counts_csv, sample_sheet, sheets_csv, trays_csv }

test "counts are put in order, whether they have dates or day numbers" {
  sheet = sample_sheet("1,50,", "1,2026-03-11,1,,; 1,Day 4,2,-,; 1,day7,3,,")
  expect sheet.mistake is none
  expect sheet.trays[0].counts.map(count => "{count.date}")
    == ["2026-03-05", "2026-03-08", "2026-03-11"]
}

test "a spreadsheet's headings, spaces, blank rows and extra columns are accepted" {
  trays = "\u{feff}Seeds, TRAY ,sheet,note,ungerminated,divided_from\r\n,,,,,\r\n 50.0 , 1 , S ,mouldy,,\r\n"
  sheets = read_sheets(sheets_csv("S,,,2026-03-01,,,,"), trays, counts_csv("S,1,day 4,50,,"))
  expect sheets[0].mistake is none and sheets[0].seeds_sown() == 50
}

fn mistake(trays: Str, counts: Str, final: Str = ",,,") -> Text {
  sample_sheet(trays, counts, final).mistake else "no mistake"
}

test "a mistake in a tray spoils its sheet" {
  count = "1,day 4,1,,"
  expect mistake("", "") == "the sheet has no trays"
  expect mistake(",50,", count) == "trays.csv line 2: the tray has no label"
  expect mistake("1,50,; 1,50,", count) == "trays.csv line 3: tray 1 is listed twice"
  expect mistake("1,{each("", "0", "2.5", "50%")},", count)
    == "trays.csv line 2: seeds isn't a whole number above zero"
  expect mistake("1,50,; 2,50,", count) == "tray 2 has no counts"
  expect mistake("1,50,; 2,1000000000,", count) == "the sheet has more than a billion seeds"
}

test "a mistake in a count or a final result spoils its sheet" {
  expect mistake("1,50,", "2,day 4,1,,") == "counts.csv line 2: tray '2' isn't in trays.csv"
  expect mistake("1,50,", "1,day 4,-1,,") == "counts.csv line 2: healthy isn't a figure: '-1'"
  expect mistake("1,50,", "1,3/4/26,1,,")
    == "counts.csv line 2: date isn't a date like 2026-03-01: '3/4/26'"
  expect mistake("1,50,", "1,{each("2026-02-28", "day -1")},1,,")
    == "counts.csv line 2: the count is dated before the sowing"
  expect mistake("1,50,", "1,day -9223372036854775807,1,,").ends_with("is beyond the calendar")
  expect mistake("1,50,", "1,day 4,1,,; 1,2026-03-05,1,,") == "tray 1 has two counts on 2026-03-05"
  expect mistake("1,50,", "1,day 4,1,,", "100.5,,,")
    == "sheets.csv line 2: healthy_percent is over 100"
}

test "a count may be on the day of the sowing, or up to 365 days after it" {
  expect mistake("1,50,", "1,{each("day 0", "2026-03-01", "day 365", "2027-03-01")},1,,")
    == "no mistake"
}

test "a later count is a mistake, however late it is" {
  date = each(
    "day 366",
    "2027-03-02",
    "9999-12-31",
    "day 9223372036854775807",
    "day 9223372036854775808",
  )

  expect mistake("1,50,", "1,day 4,1,,; 1,{date},1,,")
    == "counts.csv line 3: the count is more than 365 days after the sowing"
}

test "a day that isn't a number isn't taken for a late one" {
  date = each("day", "day 400x", "day 99999999999999999999x", "day -99999999999999999999")
  expect mistake("1,50,", "1,{date},1,,")
    == "counts.csv line 2: date isn't a date like 2026-03-01: '{date}'"
}

test "one sheet's mistake leaves the others alone" {
  sheets = read_sheets(
    sheets_csv("A,,,soon,,,,; B,,,2026-03-01,,,,"),
    trays_csv("A,1,50,; B,1,50,"),
    counts_csv("A,1,day 4,50,,; B,1,day 4,50,,"),
  )

  expect sheets[0].mistake == "sheets.csv line 2: sown_on isn't a date like 2026-03-01: 'soon'"
  expect sheets[1].mistake is none
}

fn fault(sheets: Str, trays: Str) -> Text {
  _ = read_sheets(sheets, trays, counts_csv("")) catch e { return e.message }
  "no fault"
}

test "a fault that can't be laid to one sheet stops the reading" {
  row = "A,,,2026-03-01,,,,"
  expect fault(sheets_csv("{row}; {row}"), "") == "sheets.csv line 3: sheet A is listed twice"
  expect fault(sheets_csv(row[1..]), "") == "sheets.csv line 2: the sheet has no id"
  expect fault(sheets_csv(row), trays_csv("a,1,50,"))
    == "trays.csv line 2: sheet 'a' isn't in sheets.csv"
  expect fault(sheets_csv(row), "sheet,tray\n") == "trays.csv has no column named seeds"
  expect fault(sheets_csv(row), "") == "trays.csv has no column named sheet"
  expect fault(sheets_csv(row), "Seeds," + trays_csv("")) == "trays.csv has two columns named seeds"
  expect fault(sheets_csv(row), trays_csv("") + each("A,1\n", "A,1,50,,,\n"))
    == "trays.csv: a row has a different number of cells than the header, on line 3"
}

test "a dash can't name a tray or a sheet, since a link to it would be taken for none" {
  expect mistake("-,10,5; a,5,,-", "-,day 2,5,,; a,day 4,5,,")
    == "trays.csv line 2: the tray has no label"
  expect fault(sheets_csv("-,,,2026-03-01; B,,,2026-03-02,,,,,-"), trays_csv(""))
    == "sheets.csv line 2: the sheet has no id"
}

test "a dash of any length means that nothing was found" {
  expect mistake("1,5,", "1,day 4,5,{each("-", "–", "—")},") == "no mistake"
}

test "columns that are ignored may have the same heading, and a line of spaces is blank" {
  trays = each(
    "note,sheet,tray,seeds,ungerminated,divided_from,note\nwet,S,1,50,,,mouldy\n",
    "sheet,tray,seeds,ungerminated,divided_from\n  \nS,1,50,,\n",
  )

  sheets = read_sheets(sheets_csv("S,,,2026-03-01"), trays, counts_csv("S,1,day 4,50,,"))
  expect sheets[0].mistake is none and sheets[0].seeds_sown() == 50
}
