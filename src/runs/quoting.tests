// Whole runs that test quoted cells and ditto marks.
import server/scenarios { CommandResult, read_file, run_command, write_file }
import ../main { output, with_tool, write_sheets }
import ../samples { Entry, certificates_csv, pair, sheets_csv, trays_csv }

// Gives counts.csv running totals of 60, 80, 90 and 100, with this note beside the 80 and the 90.
fn write_noted_counts(note: Str) {
  write_file(
    "in/counts.csv",
    "sheet,tray,date,healthy,abnormal,dead,note\nA,1,day 4,60,,,mould\n"
      + "A,1,day 7,80,,,{note}\nA,1,day 10,90,,,{note}\nA,1,day 14,100,,,\n",
  )
}

const line_break_fault = "a cell has a line break in it, perhaps from a ditto mark (\")"

test "ditto marks that would hide a count stop the run" with scenarios {
  with_tool(() => {
    write_sheets([Entry { row: "A,Rye,Ann,2026-03-02" }])
    write_noted_counts("\"")
    expect run_command("in out") == CommandResult {
      exit_code: 2,
      stderr: "germinate: counts.csv line 3: {line_break_fault}\n",
    }

    expect read_file("out/tests.csv") is none
  })
}

test "ditto marks that would hide a certificate stop the run" with scenarios {
  with_tool(() => {
    write_sheets([pair("A,Rye,Ann,2026-03-02", 60, 40)])
    write_file(
      "in/certificates.csv",
      certificates_csv("").lines()[0]
        + ",issued_at\nC1,A,100,0,0,0,Main lab\nC2,A,100,0,0,0,\"\nC3,A,80,0,0,20,\"\n",
    )
    expect run_command("in out") == CommandResult {
      exit_code: 2,
      stderr: "germinate: certificates.csv line 3: {line_break_fault}\n",
    }

    expect read_file("out/tests.csv") is none
  })
}

test "quoted commas and doubled quotes are read" with scenarios {
  with_tool(() => {
    lot = `"Rye, ""winter"""`
    write_file("in/trays.csv", trays_csv("A,1,100"))
    write_file("in/sheets.csv", sheets_csv("A,LOT,Ann,2026-03-02").replace("LOT", lot))
    write_noted_counts(`""""`)
    expect run_command("in out")
      == CommandResult { stdout: "1 sheet: 1 converted, 0 ambiguous, 0 rejected\n" }
    expect output("tests") == ["A,{lot},Ann,2026-03-02,,,converted,100,100,0,0,0"]
    expect output("observations").map(row => row.split(',').list()[3]) == ["60", "20", "10", "10"]
  })
}
