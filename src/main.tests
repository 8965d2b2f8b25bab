// These tests run the real main on a simulated machine. So do those in runs/, which has a file for
// each subject, and shares the helpers here.
import server/scenarios { CommandResult, check_all_or_nothing, read_file, run_command, write_file }
import ./samples { Entry, counts_csv, pair, rulings_csv, sheets_csv, tables_of, trays_csv }

// The folder "in" starts with one sheet, which can be converted.
pub fn with_tool(scene: fn()) {
  scenarios.run(
    main,
    autostart: false,
    files: [
      ("in/sheets.csv", sheets_csv("A,L1,Ann,2026-03-01,88,,,")),
      ("in/trays.csv", trays_csv("A,1,50,")),
      ("in/counts.csv", counts_csv("A,1,day 4,21,,1; A,1,day 7,44,3,3")),
    ],
    scene,
  )
}

// Replaces sheets.csv, trays.csv and counts.csv.
pub fn write_sheets(entries: [Entry]) {
  (sheets, trays, counts) = tables_of(entries)
  write_file("in/sheets.csv", sheets)
  write_file("in/trays.csv", trays)
  write_file("in/counts.csv", counts)
}

pub fn run_with_rulings(rows: Str) -> CommandResult {
  write_file("in/rulings.csv", rulings_csv(rows))
  run_command("in out")
}

// Returns an output table's rows, without the heading.
pub fn output(name: Str) -> List<Text> {
  text = read_file("out/{name}.csv") else panic("the table was written")
  text.lines()[1..].map(line => copy line)
}

test "a sheet becomes a test, its trays and their observations" with scenarios {
  with_tool(() => {
    expect run_command("in out")
      == CommandResult { stdout: "1 sheet: 1 converted, 0 ambiguous, 0 rejected\n" }
    expect output("tests") == ["A,L1,Ann,2026-03-01,,,converted,50,44,3,3,0"]
    expect output("trays") == ["A,1,,50,44,3,3,0"]
    expect read_file("out/observations.csv")
      == "test,tray,date,healthy,abnormal,dead\nA,1,2026-03-05,21,0,1\nA,1,2026-03-08,23,3,2\n"
    expect output("conventions") == ["A,Ann,running_counts"]
    expect output("readings")[..2]
      == ["A,new_counts,no,tray 1: it accounts for 72 seeds of 50", "A,running_counts,yes,"]
  })
}

test "sheets that aren't converted are listed, and give no observations" with scenarios {
  with_tool(() => {
    write_sheets([
      pair("B,L1,Bo,2026-03-01", 2, 7, seeds: 9),
      Entry { row: "C,L2,Cy", trays: "", counts: "" },
    ])
    expect run_command("in out")
      == CommandResult { exit_code: 1, stdout: "2 sheets: 0 converted, 1 ambiguous, 1 rejected\n" }
    expect output("tests") == ["B,L1,Bo,2026-03-01,,,ambiguous,,,,,", "C,L2,Cy,,,,rejected,,,,,"]
    expect output("ambiguous")[0].starts_with("B,Bo,new_counts running_counts,tray 1 on 2026-03-08")
    expect output("rejected")
      == ["C,Cy,sheets.csv line 3: sown_on isn't a date like 2026-03-01: ''"]
    expect output(each("trays", "observations", "conventions")).is_empty()
  })
}

test "input that can't be read writes nothing" with scenarios {
  with_tool(() => {
    expect run_command("x out") == CommandResult {
      exit_code: 2,
      stderr: "germinate: \"x/sheets.csv\": no such file or folder\n",
    }

    write_file("in/counts.csv", counts_csv("Z,1,day 4,1,,"))
    expect run_command("in out") == CommandResult {
      exit_code: 2,
      stderr: "germinate: counts.csv line 2: sheet 'Z' isn't in sheets.csv\n",
    }

    expect read_file("out/tests.csv") is none
  })
}

test "a folder that exists is never replaced" with scenarios {
  with_tool(() => {
    before = read_file("in/trays.csv")
    expect run_command("in in").exit_code == 3
    expect read_file("in/trays.csv") == before and read_file("in/tests.csv") is none
  })
}

test "nothing is added to a folder that exists" with scenarios {
  with_tool(() => {
    write_file("out/tests.csv", "kept\n")
    result = run_command("in out")
    expect result.exit_code == 3 and result.stdout == "" and result.stderr.contains("exists")
    expect read_file("out/tests.csv") == "kept\n"
    paths = scenarios.main_host().edit_disk(disk => disk.files.keys())
    expect paths.filter(path => not path.starts_with("in/")) == ["out/tests.csv"]
  })
}

test "whatever fails, the output is whole or absent" with scenarios {
  with_tool(() => check_all_or_nothing("in out"))
}
