import csv
import random { Rng }
import ./archive
import ./certificates { read_register }
import ./rulings { read_rulings }
import ./samples { Entry, pair, read_entries, rulings_csv }

const sample_sheets: [u8] = embed "../sample/sheets.csv"
const sample_trays: [u8] = embed "../sample/trays.csv"
const sample_counts: [u8] = embed "../sample/counts.csv"
const sample_certificates: [u8] = embed "../sample/certificates.csv"

fn sample() -> List<Text> {
  [sample_sheets, sample_trays, sample_counts, sample_certificates].map(bytes => bytes.utf8_lossy())
}

fn convert_tables(tables: [Text]) -> Report {
  convert(archive.read_sheets(tables[0], tables[1], tables[2]), read_register(tables[3]))
}

// Returns a table's rows, without the heading.
fn Report.rows(self, name: Str) -> List<List<Text>> {
  file = @files.first_where(file => file.name == "{name}.csv") else panic("the table was written")
  copy csv.rows(file.contents, ',')[1..]
}

fn sum_of(cells: [Text]) -> Int {
  cells.sum(cell => Int(cell.to_u64() else panic("it's a count")))
}

test "the sample gives what README.md says" {
  expect convert_tables(sample()).summary
    == "6 sheets: 4 converted, 1 ambiguous, 1 rejected\n2 certificates kept as issued: 1 to look at"
}

table Slip | text: Str {
  blank    | ""
  zero     | "0"
  one      | "1"
  fifty    | "50"
  percent  | "12.5%"
  billion  | "1000000000"
  part     | "1a"
  sheet    | "G-104"
  date     | "day 4"
  quote    | "\""
}

data Damage { file: u8, line: u8, cell: u8, slip: Slip }
type Damages = List<Damage> where it.size <= 4

// Replaces a cell that isn't a heading. The numbers wrap around.
fn retype(edit text: Text, row: Int, column: Int, typed: Str) {
  var lines = text.lines().map(line => line.split(',').map(cell => copy cell))
  edit cells = lines[1 + row % (lines.size - 1)]
  cells[column % cells.size] = typed
  text = lines.map(line => line.join(",")).join("\n")
}

test "whatever is mistyped, no sheet or seed goes missing" (damages: Damages) {
  var tables = sample()
  for damage in damages {
    retype(edit tables[damage.file % 4], damage.line, damage.cell, damage.slip.text)
  }

  report = convert_tables(tables) catch _ { return }
  listed = report.rows("conventions") + report.rows("ambiguous") + report.rows("rejected")
  ids = csv.rows(tables[0], ',')[1..].map(row => row[0])
  expect listed.map(row => row[0]).sorted() == ids.sorted()
  expect report.rows("tests").map(row => row[0]) == ids

  for tray in report.rows("trays") {
    observations = report.rows("observations").filter(row => row[..2] == tray[..2])
    expect observations.sum(row => sum_of(row[3..])) + sum_of(tray[7..]) == sum_of(tray[3..4])
  }
}

// Returns all that a run would say, apart from its copy of the certificates.
fn outcome(tables: [Text]) -> Text {
  report = convert_tables(tables) catch e { return e.message }
  report.files.filter(file => file.name != "certificates.csv").map(file => file.contents).join("")
}

test "in every cell of every table, a dash means what a blank does" {
  file = each(0..4)
  rows = csv.rows(sample()[file], ',')
  for row in 0..rows.size - 1 {
    for column in 0..rows[0].size {
      var tables = sample()
      retype(edit tables[file], row, column, "")
      expected = outcome(tables)
      for dash in ["-", " – ", "—"] {
        retype(edit tables[file], row, column, dash)
        expect outcome(tables) == expected
      }
    }
  }
}

data Extra { at: u8, heading: u8, cell: Text }

// The sample's tables have none of these.
const extra_headings: List<Text> = ["", "note", "note", " Note", "checked by"]

test "columns that aren't read change nothing, wherever they are, but for a line break" (
  file: u8,
  extras: List<Extra>,
) {
  var tables = sample(), rows = csv.rows(tables[file % 4], ',')
  for extra in extras.first_items(6) {
    heading = extra_headings[Int(extra.heading) % extra_headings.size]
    for line, edit cells in rows {
      cell = if line == 0 { heading } else { extra.cell }
      cells.insert(Int(extra.at) % (cells.size + 1), cell)
    }
  }

  var writer = csv.Writer.for_programs(',')
  for cells in rows { writer.write_row(cells) }
  tables[file % 4] = writer.take_text()
  if extras.first_items(6).any(extra => extra.cell.has('\n') or extra.cell.has('\r')) {
    expect outcome(tables).contains(".csv line 2: a cell has a line break in it")
  } else {
    expect outcome(tables) == outcome(sample())
  }
}

test "the labels of a tray's parts can be told apart, even if they have spaces" {
  var tables = sample()
  for edit text in tables { text = text.replace("1a", "1 left") }
  trays = convert_tables(tables).rows("trays")
  expect trays.filter(row => row[0] == "G-103").map(row => row[2]) == ["\"1 left\" 1b"]
  expect trays[0][2] == ""
}

// Two healthy figures in a tray of 100, and whether they fit each style.
table Pair    | first: Int | second: Int | fits_new: Bool | fits_running: Bool {
  either      | 30         | 70          | true           | true
  alike       | 0          | 100         | true           | true
  new         | 60         | 40          | true           | false
  new_short   | 60         | 25          | true           | false
  total       | 60         | 100         | false          | true
  total_short | 60         | 85          | false          | true
  unfit       | 80         | 70          | false          | false
}

// Returns the seedlings that were new at the second count, by each style that fits and is allowed.
fn Pair.meanings(self, wrote: Str) -> List<Int> {
  var meanings = List<Int>()
  if @fits_new and wrote != "running" { meanings.push(@second) }
  if @fits_running and wrote != "new" { _ = meanings.push_unique(@second - @first) }
  meanings
}

fn Pair.converted(self, wrote: Str, leftovers: Str) -> Int? {
  [only] = @meanings(wrote) else return none
  if leftovers == "ungerminated" or @first + only == 100 { only } else { none }
}

fn Pair.contradicts(self, wrote: Str) -> Bool {
  @meanings(wrote).is_empty() and not @meanings("").is_empty()
}

// The ways to type one piece of a name. No two rows are the same piece.
const pieces: List<List<Text>> = [
  ["i", "I", "ı", "İ", "i\u{307}", "I\u{307}"],
  ["í", "Í", "ı\u{301}", "İ\u{301}"],
  ["į", "Į", "ı\u{328}", "İ\u{328}"],
  ["z", "Z"],
  ["ż", "Ż", "z\u{307}"],
  ["ß", "ss", "SS"],
  ["'", "’"],
  ["‘"],
  [" ", "   ", "\u{a0}", " \u{a0}", "\t", "\u{202f}", "\u{3000}"],
  [""],
]

// A name has the positions of its pieces.
type Name = [Int; 2]

// Returns two analysts' names, which differ in one piece.
fn draw_names(edit rng: Rng) -> [Name; 2] {
  one = [rng.below(pieces.size), rng.below(pieces.size)]
  var other = one
  edit piece = other[rng.below(2)]
  piece = (piece + 1 + rng.below(pieces.size - 1)) % pieces.size
  [one, other]
}

fn type_name(edit rng: Rng, name: Name) -> Text {
  var typed = "N"
  for at in name {
    typed.add(pieces[at][rng.below(pieces[at].size)] + ["n", "N"][rng.below(2)])
  }

  typed
}

// Ids are positions. The first two rulings are those of analysts 0 and 1.
data Laboratory { sheets: List<DrawnSheet> = [], rulings: List<DrawnRuling> = [] }
data DrawnSheet { pair: Pair, analyst: Int, name: Text, ruling: Int }
data DrawnRuling { sheet_and_analyst: Text, wrote: Text, leftovers: Text }

fn draw_ruling(edit rng: Rng, sheet_and_analyst: Str) -> DrawnRuling {
  wrote = ["", "new", "running", "unusable"][rng.below(4)]
  leftovers = if wrote == "unusable" { "" } else { ["", "ungerminated"][rng.below(2)] }
  DrawnRuling { sheet_and_analyst, wrote, leftovers }
}

// Each name is typed afresh wherever it's used, which the model takes no notice of.
fn draw_laboratory(edit rng: Rng) -> Laboratory {
  names = draw_names(edit rng)
  var lab = Laboratory {}
  for name in names {
    typed = type_name(edit rng, name)
    lab.rulings.push(draw_ruling(edit rng, ",{typed}"))
  }

  for id in 0..=rng.below(6) {
    analyst = rng.below(2)
    has_own = rng.below(4) == 0
    ruling = if has_own { lab.rulings.size } else { analyst }
    if has_own { lab.rulings.push(draw_ruling(edit rng, "{id},")) }
    name = type_name(edit rng, names[analyst])
    lab.sheets.push(DrawnSheet { pair: Pair.all[rng.below(Pair.all.size)], analyst, name, ruling })
  }

  lab
}

// Returns the reports without the rulings, and with them.
fn Laboratory.reports(self) -> (Report, Report) {
  var entries = List<Entry>(), rows = List<Text>()
  for id, sheet in @sheets {
    entries.push(pair("{id},,{sheet.name},2026-03-01", sheet.pair.first, sheet.pair.second))
  }

  for id, ruling in @rulings {
    rows.push("{id},{ruling.sheet_and_analyst},,,{ruling.wrote},{ruling.leftovers}")
  }

  sheets = read_entries(entries)
  (convert(sheets, none), convert(sheets, none, read_rulings(rulings_csv(rows.join("; ")), sheets)))
}

fn Laboratory.finding(self, id: Int) -> Text {
  covered = @sheets.filter(sheet => sheet.ruling == id)
  if covered.any(sheet => sheet.pair.contradicts(@rulings[id].wrote)) { return "contradicted" }
  is_own = id >= 2
  if is_own and @rulings[id].wrote == "unusable" and covered[0].pair.converted("", "") is not none {
    return "ineffective"
  }

  if covered.is_empty() { "unused" } else { "applied" }
}

fn Laboratory.converted(self, sheet: DrawnSheet) -> Int? {
  if @finding(sheet.ruling) != "applied" { return sheet.pair.converted("", "") }
  sheet.pair.converted(@rulings[sheet.ruling].wrote, @rulings[sheet.ruling].leftovers)
}

fn Laboratory.effect(self, sheet: DrawnSheet) -> Text {
  if sheet.pair.contradicts(@rulings[sheet.ruling].wrote) { return "contradicts" }
  if @rulings[sheet.ruling].wrote == "unusable" and sheet.pair.converted("", "") is none {
    return "written_off"
  }

  if @converted(sheet) is not none and sheet.pair.converted("", "") is none {
    "settled"
  } else {
    ""
  }
}

fn Report.lines(self, name: Str) -> List<Text> { @rows(name).map(row => row.join(",")) }

test "rulings on several sheets at once agree with a plain model" (seed: u64) {
  var rng = random.new(seed)
  lab = draw_laboratory(edit rng)
  var observations = List<Text>(), ruled_sheets = List<Text>(), checks = List<Text>()
  for id, sheet in lab.sheets {
    ruled_sheets.push("{id},{sheet.ruling},{lab.effect(sheet)}")
    second = lab.converted(sheet) else continue
    observations.push("{id},1,2026-03-05,{sheet.pair.first},0,0")
    observations.push("{id},1,2026-03-08,{second},0,0")
  }

  for id in 0..lab.rulings.size {
    covered = lab.sheets.filter(sheet => sheet.ruling == id)
    settled = covered.count(sheet => lab.effect(sheet) == "settled")
    checks.push("{id},{lab.finding(id)},{covered.size},{settled}")
  }

  (plain, ruled) = lab.reports()
  expect ruled.lines("observations") == observations
  expect ruled.lines("ruled_sheets") == ruled_sheets and ruled.lines("ruling_checks") == checks
  is_any_held_back =
    lab.sheets.any(sheet => lab.converted(sheet) is none and lab.effect(sheet) != "written_off")
  expect ruled.needs_attention
    == (is_any_held_back or checks.any(row => not row.contains("applied")))

  // Whatever the model says, rulings take nothing away, and leave the habits alone.
  expect plain.lines("observations").all(row => observations.has(row))
  expect ruled.lines("analysts") == plain.lines("analysts")
}

// A sheet shows a style just when it would contradict a ruling that says the other.
test "however names are typed, each analyst has one row, with the styles that their sheets show" (
  seed: u64,
) {
  var rng = random.new(seed)
  lab = draw_laboratory(edit rng)
  var seen = Set<Int>(), rows = List<Text>()
  for first in lab.sheets {
    if not seen.add(first.analyst) { continue }
    own = lab.sheets.filter(sheet => sheet.analyst == first.analyst)
    running = own.count(sheet => sheet.pair.contradicts("new"))
    new = own.count(sheet => sheet.pair.contradicts("running"))
    wrote = ["unknown", "running totals", "new counts", "both"][running.sign() + 2 * new.sign()]
    rows.push("{first.name},{wrote},{running},{new},{own.size - running - new}")
  }

  expect lab.reports().0.lines("analysts") == rows
}

test "however names are typed, two rulings overlap just when they're for one analyst" {
  var rng = random.new(1)
  for _ in 0..2000 {
    names = draw_names(edit rng)
    second = rng.below(2)
    rows = "R,,{type_name(edit rng, names[0])}; S,,{type_name(edit rng, names[second])}"
    accepted = read_rulings(rulings_csv(rows), []).listed.size catch _ { 0 }
    expect accepted == if second == 0 { 0 } else { 2 }
  }
}

// The sample has a retest, a divided tray and certificates. Its damage adds mistakes and bad links.
test "whatever is mistyped, writing off changes only the held-back sheets' status and reason" (
  damages: Damages,
  chosen: u8,
) {
  var tables = sample()
  for damage in damages {
    retype(edit tables[damage.file % 3], damage.line, damage.cell, damage.slip.text)
  }

  plain = convert_tables(tables) catch _ { return }
  sheets = archive.read_sheets(tables[0], tables[1], tables[2])
  var rows = List<Text>(), written_off = List<Text>(), tests = plain.rows("tests")
  for at, edit cells in tests {
    if ((chosen >> at) & 1) == 0 { continue }
    rows.push("R{at},{cells[0]},,,,unusable")
    if cells[6] == "converted" { continue }
    written_off.push(cells[0])
    cells[6] = "written_off"
  }

  rulings = read_rulings(rulings_csv(rows.join("; ")), sheets)
  ruled = convert(sheets, read_register(tables[3]), rulings)
  expect ruled.rows("tests") == tests
  expect ruled.rows("ruled_sheets").filter(row => row[2] == "written_off").map(row => row[0])
    == written_off
  for file in plain.files {
    name = file.name.trim_suffix(".csv")
    if name is "ambiguous" | "rejected" {
      expect ruled.rows(name) == plain.rows(name).filter(row => not written_off.has(row[0]))
    } else if name != "tests" {
      expect ruled.files.has(file)
    }
  }
}
