import ./archive
import ./samples { counts_csv, rulings_csv, sheets_csv, trays_csv }

// None of these has trays, which doesn't keep a ruling from covering it.
fn some_sheets() -> List<Sheet> {
  rows = "A,,Ann,2026-03-01; B,,ANN,2026-03-02; C,,Ann,2026-03-03; D,,Ann,March; E,,,2026-03-02; "
    + "F,,Zoë,9999-12-31"
  archive.read_sheets(sheets_csv(rows), trays_csv(""), counts_csv(""))
}

// Returns the ruling of each sheet from A to F, or why the table is refused.
fn coverage(rows: Str) -> Text {
  sheets = some_sheets()
  rulings = read_rulings(rulings_csv(rows), sheets) catch e { return e.message }
  sheets.map(sheet => rulings.covering(sheet).map(at => rulings.listed[at].id) else "-").join(" ")
}

test coverage {
  ""                                      => "- - - - - -"
  "R,,ann"                                => "R R R - - -"
  "R,,Ann,2026-03-02"                     => "- R R - - -"
  "R,,Ann,-,2026-03-02"                   => "R R - - - -"
  "R,,Ann,2026-03-02,2026-03-02"          => "- R - - - -"
  "R,,Ann,2026-03-02; S,,Ann,,2026-03-01" => "S R R - - -"
  "R,,Ann; S,B; T,D; U,E"                 => "R S R T U -"
  "R,,ZOE\u{308},9999-12-31; S,,Zoe; r,,Anna" => "- - - - - R"
}

fn guidance_of(ruling: Ruling) -> Guidance {
  :guidance(guidance) = ruling.says else panic("the ruling gives guidance")
  guidance
}

fn allowed(word: Str) -> Text {
  rulings = read_rulings(rulings_csv("R,A,,,,{word}"), some_sheets())
  guidance_of(rulings.listed[0]).allowed.map(convention => convention.name).join(" ")
}

test allowed {
  ""                    => "new_counts running_counts new_percentages running_percentages"
  "New"                 => "new_counts new_percentages"
  "RUNNING"             => "running_counts running_percentages"
  " counts "            => "new_counts running_counts"
  "percentages"         => "new_percentages running_percentages"
  "new_counts"          => "new_counts"
  "Running_Counts"      => "running_counts"
  "new_percentages"     => "new_percentages"
  "running_percentages" => "running_percentages"
}

test "leftovers are ungerminated only where a ruling says so" {
  rows = "R,A; S,B,,,,,-; T,C,,,,,ungerminated; U,D,,,,,UnGerminated"
  rulings = read_rulings(rulings_csv(rows), some_sheets())
  expect rulings.listed.map(ruling => guidance_of(ruling).are_leftovers_ungerminated)
    == [false, false, true, true]
}

test "sheets are unusable only where a ruling says so" {
  rows = "R,A; S,B,,,,new; T,C,,,,unusable; U,,Ann,,, UnUsable ,-"
  rulings = read_rulings(rulings_csv(rows), some_sheets())
  expect rulings.listed.map(ruling => ruling.says is :unusable) == [false, false, true, true]
}

test "the first faulty row is refused, with its line" {
  (row, fault) = each(
    (",B", "the ruling has no id"),
    ("R,B", "ruling R is listed twice"),
    ("T,b", "sheet 'b' isn't in sheets.csv"),
    (
      "T,B,,,,new_",
      "wrote isn't a convention, new, running, counts, percentages or unusable: 'new_'",
    ),
    ("T,B,,,,,dead", "leftovers isn't blank or ungerminated: 'dead'"),
    ("T,B,,,,unusable,dead", "wrote is unusable, so leftovers has to be blank: 'dead'"),
    ("T,A,,,,unusable", "ruling R already covers this sheet"),
    ("T,B,Bo", "a ruling needs a sheet or an analyst, and not both"),
    ("T", "a ruling needs a sheet or an analyst, and not both"),
    ("T,,Bo,2026-02-30", "from isn't a date like 2026-03-01: '2026-02-30'"),
    ("T,,Bo,,day 7", "to isn't a date like 2026-03-01: 'day 7'"),
    ("T,,Bo,2026-03-02,2026-03-01", "from is after to"),
    ("T,B,,0000-01-01", "a sheet's ruling can't have a date"),
    ("T,B,,,9999-12-31", "a sheet's ruling can't have a date"),
    ("T,A", "ruling R already covers this sheet"),
    ("T,,ANN,2026-03-09", "ruling S already covers this analyst on one of these days"),
    ("T,,Ann,,2026-03-05", "ruling S already covers this analyst on one of these days"),
    ("T,,Ann", "ruling S already covers this analyst on one of these days"),
  )

  expect coverage("R,A; S,,Ann,2026-03-05,2026-03-09; {row}; U,Z") == "rulings.csv line 4: {fault}"
}

type Day = Int where 1 <= it <= 9
data Term { is_ann: Bool, from: Day?, to: Day? }

fn Term.has(self, is_ann: Bool, day: Int) -> Bool {
  @is_ann == is_ann and (@from else 0) <= day <= (@to else 10)
}

fn date_cell(day: Day?) -> Text { day.map(number => "2026-03-0{number}") else "" }

test "analysts' rulings cover what a search of every day finds" (drawn: List<Term>) {
  sheets = some_sheets()
  var terms = List<Term>(), rows = List<Text>()
  for at, term in drawn.first_items(12) {
    name = if term.is_ann { "ann" } else { "Bo" }
    row = "{at},,{name},{date_cell(term.from)},{date_cell(term.to)}"
    days = List.filled_by(9, day => day + 1).filter(day => term.has(term.is_ann, day))
    if days.is_empty() or days.any(day => terms.any(other => other.has(term.is_ann, day))) {
      expect coverage((rows + [row]).join("; ")).starts_with("rulings.csv line {rows.size + 2}: ")
    } else {
      terms.push(term)
      rows.push(row)
    }
  }

  rulings = read_rulings(rulings_csv(rows.join("; ")), sheets)
  for day in 1..=9 {
    sheet = Sheet { id: "S", analyst: "Ann", sown_on: Date.of(2026, 3, day) }
    expect rulings.covering(sheet) == terms.find_where(term => term.has(true, day))
  }
}
