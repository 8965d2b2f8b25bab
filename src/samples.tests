// Builds input for the tests. Rows are separated by semicolons, to keep each case short.
import ./archive
import ./sheet { Sheet }
import ./tally { Tally }

const percentages = "healthy_percent,abnormal_percent,dead_percent,ungerminated_percent"

// A row may leave off its last cells.
fn table_of(heading: Str, rows: Str) -> Text {
  var text = "{heading}\n"
  for row in rows.split_text("; ") {
    text.add("{row}{",".repeat(heading.count(",") - row.count(","))}\n")
  }

  text
}

pub fn sheets_csv(rows: Str) -> Text {
  table_of("sheet,lot,analyst,sown_on,{percentages},retest_of", rows)
}

pub fn trays_csv(rows: Str) -> Text { table_of("sheet,tray,seeds,ungerminated,divided_from", rows) }

pub fn counts_csv(rows: Str) -> Text { table_of("sheet,tray,date,healthy,abnormal,dead", rows) }

pub fn certificates_csv(rows: Str) -> Text { table_of("certificate,sheet,{percentages}", rows) }

pub fn rulings_csv(rows: Str) -> Text {
  table_of("ruling,sheet,analyst,from,to,wrote,leftovers", rows)
}

// What one sheet has in the three tables. The rows of its trays and counts leave out its id. Unless
// they're given, it has one tray that can be converted.
pub data Entry { row: Text, trays: Text = "1,100", counts: Text = "1,day 7,90,4,6" }

// A sheet with one tray, which has a healthy figure on day 4 and another on day 7.
pub fn pair(row: Str, first: Int, second: Int, seeds: Int = 100) -> Entry {
  Entry { row, trays: "1,{seeds}", counts: "1,day 4,{first}; 1,day 7,{second}" }
}

// Puts the sheet's id before each of these rows.
fn Entry.with_id(self, rows: Str) -> List<Text> {
  if rows.is_empty() { return [] }
  rows.split_text("; ").map(row => "{@row.cut(',').0},{row}")
}

// Returns sheets.csv, trays.csv and counts.csv.
pub fn tables_of(entries: [Entry]) -> (Text, Text, Text) {
  (
    sheets_csv(entries.map(entry => entry.row).join("; ")),
    trays_csv(entries.flat_map(entry => entry.with_id(entry.trays)).join("; ")),
    counts_csv(entries.flat_map(entry => entry.with_id(entry.counts)).join("; ")),
  )
}

pub fn read_entries(entries: [Entry]) -> List<Sheet> {
  (sheets, trays, counts) = tables_of(entries)
  archive.read_sheets(sheets, trays, counts)
}

// One sheet that was sown on 2026-03-01.
pub fn sample_sheet(trays: Str, counts: Str, final: Str = ",,,") -> Sheet {
  read_entries([Entry { row: "S,L,Ann,2026-03-01,{final}", trays, counts }])[0]
}

// Shows each tray as "label: healthy/abnormal/dead on each date, ungerminated left".
pub fn describe(tallies: [Tally]) -> Text {
  tallies
    .map(tally => {
      found = tally.observations.map(each => "{each.healthy}/{each.abnormal}/{each.dead}").join(" ")
      "{tally.label}: {found}, {tally.ungerminated} left"
    })
    .join("; ")
}
