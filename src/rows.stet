// Reads the rows and cells of the input tables.
import csv
import time { Date }
import unicode
import ./figure { Figure }
import ./sheet { Mistake, Percentages }

// A fault in a table that can't be laid to one sheet, and so stops the run.
pub data BadTable { message: Text }

// `positions` has the columns that are read, by name.
pub type Row { file: Str, reader: csv.Reader, positions: Map<Text, Size> = Map() }

// Calls `handle` for each row that isn't blank. Each of the comma-separated `columns` has to be
// there just once, so that a misspelled heading can't pass for an empty column.
pub fn each_row(file: Str, text: Str, columns: Str, handle: fn(Row) fails BadTable) {
  {
    // A named reader would refuse a heading that's repeated, even in a column that's ignored.
    var row = Row { file, reader: csv.reader(text, ',') }
    headings: List<Text> = if row.advance() {
      row.reader.row.map(name => unicode.trim(name).lower_ascii())
    } else {
      []
    }

    for column in columns.split(',') {
      row.positions[column] = headings.find_where(name => name == column)
        else fail BadTable { message: "{file} has no column named {column}" }
      if headings.count(name => name == column) > 1 {
        fail BadTable { message: "{file} has two columns named {column}" }
      }
    }

    while row.advance() {
      if row.reader.row.all(cell => contents(cell).is_empty()) { continue }
      if row.reader.row.size != headings.size {
        fail csv.ParseError { line: row.reader.line, kind: :wrong_cell_count }
      }

      handle(row)
    }
  } catch csv.ParseError(e) {
    fail BadTable { message: "{file}: {e}" }
  }
}

// Reads the next row, or returns false at the end. CSV lets a quoted cell run over several lines,
// but then two ditto marks would make one row part of another, so a row has to keep to its line.
fn Row.advance(edit self) -> Bool {
  has_row = @reader.next() catch e {
    // Only a cell with a line break can lead to a fault on a later line.
    if e.line > @reader.line { fail @line_break_fault() }
    fail e
  }

  if has_row and @reader.row.any(cell => cell.find_in(line_ends) is not none) {
    fail @line_break_fault()
  }

  has_row
}

const line_ends = ascii_set("\r\n")

fn Row.line_break_fault(self) -> BadTable {
  BadTable { message: @locate("a cell has a line break in it, perhaps from a ditto mark (\")") }
}

// Returns what's in a cell. A dash is the same as a blank.
fn contents(cell: Str) -> Str {
  text = unicode.trim(cell)
  if text is "-" | "–" | "—" { "" } else { text }
}

// Puts the row's place before a message.
pub fn Row.locate(self, message: Str) -> Text { "{@file} line {@reader.line}: {message}" }

pub fn Row.text(self, column: Str) -> Str {
  at = @positions.get(column) else panic("each_row was told of every column that's read")
  contents(@reader.row[at])
}

// Returns none for a blank.
pub fn Row.optional_text(self, column: Str) -> Text? {
  text = @text(column)
  if text.is_empty() { none } else { text }
}

pub fn Row.figure(self, column: Str) -> Figure? {
  text = try @optional_text(column)
  figure = Figure.parse(text) else fail Mistake { message: "{column} isn't a figure: '{text}'" }
  figure
}

pub fn Row.date(self, column: Str) -> Date {
  text = @text(column)
  Date.parse(text) else fail Mistake { message: "{column} isn't a date like 2026-03-01: '{text}'" }
}

pub const percent_columns = "healthy_percent,abnormal_percent,dead_percent,ungerminated_percent"

pub fn Row.percentages(self) -> Percentages {
  var percentages: Percentages = [none; 4]
  for category, column in percent_columns.split(',').list() {
    percentages[category] = @figure(column)
    if percentages[category] is some(figure) and figure.digits > 100 * figure.scale {
      fail Mistake { message: "{column} is over 100" }
    }
  }

  percentages
}
