// Builds input for the tests. Rows are separated by semicolons, to keep each case short.
import ./archive
import ./sheet { Sheet }
import ./tally { Tally }

const percentages = "healthy_percent,abnormal_percent,dead_percent,ungerminated_percent"

// A row may leave off its last cells.
fn table_of(heading: Str, rows: Str) -> Text {
  var text = "{heading}\n"
  for row in rows.split_text("; ") {
    text.add("{row}{",".repeat(heading.count(",") - row.count(","))}\n")
  }

  text
}

pub fn sheets_csv(rows: Str) -> Text {
  table_of("sheet,lot,analyst,sown_on,{percentages},retest_of", rows)
}

pub fn trays_csv(rows: Str) -> Text { table_of("sheet,tray,seeds,ungerminated,divided_from", rows) }

pub fn counts_csv(rows: Str) -> Text { table_of("sheet,tray,date,healthy,abnormal,dead", rows) }

pub fn certificates_csv(rows: Str) -> Text { table_of("certificate,sheet,{percentages}", rows) }

pub fn rulings_csv(rows: Str) -> Text {
  table_of("ruling,sheet,analyst,from,to,wrote,leftovers", rows)
}

fn on_sheet(rows: Str) -> Text {
  if rows.is_empty() { "" } else { "S," + rows.replace("; ", "; S,") }
}

// One sheet that was sown on 2026-03-01. Its rows leave out the sheet's id.
pub fn sample_sheet(trays: Str, counts: Str, final: Str = ",,,") -> Sheet {
  sheets = archive.read_sheets(
    sheets_csv("S,L,Ann,2026-03-01,{final}"),
    trays_csv(on_sheet(trays)),
    counts_csv(on_sheet(counts)),
  )

  sheets[0]
}

// Shows each tray as "label: healthy/abnormal/dead on each date, ungerminated left".
pub fn describe(tallies: [Tally]) -> Text {
  tallies
    .map(tally => {
      found = tally.observations.map(each => "{each.healthy}/{each.abnormal}/{each.dead}").join(" ")
      "{tally.label}: {found}, {tally.ungerminated} left"
    })
    .join("; ")
}
