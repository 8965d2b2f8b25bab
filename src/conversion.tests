import csv
import ./archive
import ./certificates { read_register }
import ./rulings { read_rulings }
import ./samples { rulings_csv }

const sample_sheets: [u8] = embed "../sample/sheets.csv"
const sample_trays: [u8] = embed "../sample/trays.csv"
const sample_counts: [u8] = embed "../sample/counts.csv"
const sample_certificates: [u8] = embed "../sample/certificates.csv"

fn sample() -> List<Text> {
  [sample_sheets, sample_trays, sample_counts, sample_certificates].map(bytes => bytes.utf8_lossy())
}

fn convert_tables(tables: [Text]) -> Output {
  convert(archive.read_sheets(tables[0], tables[1], tables[2]), read_register(tables[3]))
}

// Returns a table's rows, without the heading.
pub fn rows_of(output: Output, name: Str) -> List<List<Text>> {
  file =
    output.files.first_where(file => file.name == "{name}.csv") else panic("the table was written")
  copy csv.rows(file.contents, ',')[1..]
}

fn sum_of(cells: [Text]) -> Int {
  cells.sum(cell => Int(cell.to_u64() else panic("it's a count")))
}

test "the sample gives what README.md says" {
  output = convert_tables(sample())
  expect output.summary.describe()
    == "6 sheets: 4 converted, 1 ambiguous, 1 rejected\n2 certificates kept as issued: 1 to look at"
  expect rows_of(output, "observations").filter(row => row[0] == "G-104").map(row => row.join(","))
    == ["G-104,1,2026-03-27,25,1,2", "G-104,1,2026-04-02,14,2,4"]

  expect output.summary.needs_attention()
  expect rows_of(output, "ambiguous")[0][0] == "G-105"
    and rows_of(output, "rejected")[0][0] == "G-106"
  expect rows_of(output, "certificate_checks")[1][..3] == ["C-502", "G-102", "differs"]
}

table Slip | text: Str {
  blank    | ""
  zero     | "0"
  one      | "1"
  fifty    | "50"
  percent  | "12.5%"
  billion  | "1000000000"
  part     | "1a"
  sheet    | "G-104"
  date     | "day 4"
  quote    | "\""
}

data Damage { file: u8, line: u8, cell: u8, slip: Slip }
type Damages = List<Damage> where it.size <= 4

// Replaces a cell that isn't a heading. The numbers wrap around.
fn retype(edit text: Text, row: Int, column: Int, typed: Str) {
  var lines = text.lines().map(line => line.split(',').map(cell => copy cell))
  edit cells = lines[1 + row % (lines.size - 1)]
  cells[column % cells.size] = typed
  text = lines.map(line => line.join(",")).join("\n")
}

test "whatever is mistyped, no sheet or seed goes missing" (damages: Damages) {
  var tables = sample()
  for damage in damages {
    retype(edit tables[damage.file % 4], damage.line, damage.cell, damage.slip.text)
  }

  output = convert_tables(tables) catch _ { return }
  listed =
    rows_of(output, "conventions") + rows_of(output, "ambiguous") + rows_of(output, "rejected")
  ids = csv.rows(tables[0], ',')[1..].map(row => row[0])
  expect listed.map(row => row[0]).sorted() == ids.sorted()
  expect rows_of(output, "tests").map(row => row[0]) == ids

  for tray in rows_of(output, "trays") {
    observations = rows_of(output, "observations").filter(row => row[..2] == tray[..2])
    expect observations.sum(row => sum_of(row[3..])) + sum_of(tray[7..]) == sum_of(tray[3..4])
  }
}

// Returns all that a run would say, apart from its copy of the certificates.
fn outcome(tables: [Text]) -> Text {
  output = convert_tables(tables) catch e { return e.message }
  output.files.filter(file => file.name != "certificates.csv").map(file => file.contents).join("")
}

test "in every cell of every table, a dash means what a blank does" {
  file = each(0..4)
  rows = csv.rows(sample()[file], ',')
  for row in 0..rows.size - 1 {
    for column in 0..rows[0].size {
      var tables = sample()
      retype(edit tables[file], row, column, "")
      expected = outcome(tables)
      for dash in ["-", " – ", "—"] {
        retype(edit tables[file], row, column, dash)
        expect outcome(tables) == expected
      }
    }
  }
}

data Extra { at: u8, heading: u8, cell: Text }

// The sample's tables have none of these.
const extra_headings: List<Text> = ["", "note", "note", " Note", "checked by"]

test "columns that aren't read change nothing, wherever they are, but for a line break" (
  file: u8,
  extras: List<Extra>,
) {
  var tables = sample(), rows = csv.rows(tables[file % 4], ',')
  for extra in extras.first_items(6) {
    heading = extra_headings[Int(extra.heading) % extra_headings.size]
    for line, edit cells in rows {
      cell = if line == 0 { heading } else { extra.cell }
      cells.insert(Int(extra.at) % (cells.size + 1), cell)
    }
  }

  var writer = csv.Writer.for_programs(',')
  for cells in rows { writer.write_row(cells) }
  tables[file % 4] = writer.take_text()
  if extras.first_items(6).any(extra => extra.cell.has('\n') or extra.cell.has('\r')) {
    expect outcome(tables).contains(".csv line 2: a cell has a line break in it")
  } else {
    expect outcome(tables) == outcome(sample())
  }
}

test "the labels of a tray's parts can be told apart, even if they have spaces" {
  var tables = sample()
  for edit text in tables { text = text.replace("1a", "1 left") }
  trays = rows_of(convert_tables(tables), "trays")
  expect trays.filter(row => row[0] == "G-103").map(row => row[2]) == ["\"1 left\" 1b"]
  expect trays[0][2] == ""
}

// The sample has a retest, a divided tray and certificates. Its damage adds mistakes and bad links.
test "whatever is mistyped, writing off changes only the held-back sheets' status and reason" (
  damages: Damages,
  chosen: u8,
) {
  var tables = sample()
  for damage in damages {
    retype(edit tables[damage.file % 3], damage.line, damage.cell, damage.slip.text)
  }

  plain = convert_tables(tables) catch _ { return }
  sheets = archive.read_sheets(tables[0], tables[1], tables[2])
  var rows = List<Text>(), written_off = List<Text>(), tests = rows_of(plain, "tests")
  for at, edit cells in tests {
    if ((chosen >> at) & 1) == 0 { continue }
    rows.push("R{at},{cells[0]},,,,unusable")
    if cells[6] == "converted" { continue }
    written_off.push(cells[0])
    cells[6] = "written_off"
  }

  rulings = read_rulings(rulings_csv(rows.join("; ")), sheets)
  ruled = convert(sheets, read_register(tables[3]), rulings)
  expect rows_of(ruled, "tests") == tests
  expect rows_of(ruled, "ruled_sheets").filter(row => row[2] == "written_off").map(row => row[0])
    == written_off
  for file in plain.files {
    name = file.name.trim_suffix(".csv")
    if name is "ambiguous" | "rejected" {
      expect rows_of(ruled, name) == rows_of(plain, name).filter(row => not written_off.has(row[0]))
    } else if name != "tests" {
      expect ruled.files.has(file)
    }
  }
}
