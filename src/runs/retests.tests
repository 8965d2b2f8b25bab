// Whole runs that test retests, and their links in tests.csv.
import server/scenarios { CommandResult, run_command, write_file }
import ../main { output, run_with_rulings, with_tool, write_sheets }
import ../samples { Entry, counts_csv, sheets_csv, trays_csv }

test "a retest is a test of its own, and its original's rows are unchanged" with scenarios {
  with_tool(() => {
    write_file("in/sheets.csv", sheets_csv("R,L1,Bo,2026-04-01,96,,,,A; A,L1,Ann,2026-03-01,88"))
    write_file("in/trays.csv", trays_csv("A,1,50; R,1,50"))
    write_file("in/counts.csv", counts_csv("A,1,day 4,21,,1; A,1,day 7,44,3,3; R,1,day 7,48,,2"))
    expect run_command("in out").exit_code == 0
    expect output("tests") == [
      "R,L1,Bo,2026-04-01,A,A,converted,50,48,0,2,0",
      "A,L1,Ann,2026-03-01,,,converted,50,44,3,3,0",
    ]
    expect output("observations")
      == ["R,1,2026-04-08,48,0,2", "A,1,2026-03-05,21,0,1", "A,1,2026-03-08,23,3,2"]
  })
}

test "a retest is linked to an original that can't be converted, but not to a missing one"
    with scenarios {
  with_tool(() => {
    write_file(
      "in/sheets.csv",
      sheets_csv("O,L1,,2026-02-01; A,L1,,2026-03-01,88,,,,O; B,,,2026-03-01,,,,,Z"),
    )
    expect run_command("in out").exit_code == 1
    expect output("tests") == [
      "O,L1,,2026-02-01,,,rejected,,,,,",
      "A,L1,,2026-03-01,O,O,converted,50,44,3,3,0",
      "B,,,2026-03-01,,,rejected,,,,,",
    ]
  })
}

test "rye and wheat don't share an original whose lot is blank" with scenarios {
  with_tool(() => {
    write_sheets([
      Entry { row: "A,,Ann,2026-03-02" },
      Entry { row: "B,Rye,Ann,2026-03-16,,,,,A" },
      Entry { row: "C,Wheat,Ann,2026-03-16,,,,,A" },
      Entry { row: "D,,Ann,2026-03-30,,,,,B" },
      Entry { row: "E,,Ann,2026-03-16,,,,,A" },
    ])
    expect run_command("in out")
      == CommandResult { exit_code: 1, stdout: "5 sheets: 2 converted, 0 ambiguous, 3 rejected\n" }
    expect output("tests") == [
      "A,,Ann,2026-03-02,,,converted,100,90,4,6,0",
      "B,Rye,Ann,2026-03-16,,,rejected,,,,,",
      "C,Wheat,Ann,2026-03-16,,,rejected,,,,,",
      "D,,Ann,2026-03-30,,,rejected,,,,,",
      "E,,Ann,2026-03-16,A,A,converted,100,90,4,6,0",
    ]
    expect output("rejected") == [
      "B,Ann,\"it leads back to A, whose retests are from different lots\"",
      "C,Ann,\"it leads back to A, whose retests are from different lots\"",
      "D,Ann,its chain of retests doesn't lead to an original",
    ]
  })
}

test "a retest whose link is already faulty doesn't count against the others" with scenarios {
  with_tool(() => {
    write_sheets([
      Entry { row: "A,,Ann,2026-03-02" },
      Entry { row: "B,Rye,Ann,2026-03-16,,,,,A" },
      Entry { row: "C,Rye,Ann,2026-03-16,,,,,A" },
      Entry { row: "D,Wheat,Ann,2026-03-30,,,,,B" },
      Entry { row: "E,Wheat,Ann,2026-02-16,,,,,A" },
    ])
    expect run_command("in out")
      == CommandResult { exit_code: 1, stdout: "5 sheets: 3 converted, 0 ambiguous, 2 rejected\n" }
    expect output("tests")[..3] == [
      "A,,Ann,2026-03-02,,,converted,100,90,4,6,0",
      "B,Rye,Ann,2026-03-16,A,A,converted,100,90,4,6,0",
      "C,Rye,Ann,2026-03-16,A,A,converted,100,90,4,6,0",
    ]
  })
}

test "retests in a circle have no links, and leave the other sheets alone" with scenarios {
  with_tool(() => {
    write_sheets([
      Entry { row: "A,Rye,Ann,2026-03-02,,,,,B" },
      Entry { row: "B,Rye,Ann,2026-03-02,,,,,A" },
      Entry { row: "C,Rye,Ann,2062-03-02" },
    ])
    expect run_with_rulings("") == CommandResult {
      exit_code: 1,
      stdout: "3 sheets: 1 converted, 0 ambiguous, 2 rejected\n"
        + "0 rulings settled 0 sheets: 0 to look at\n",
    }

    expect output("tests")[..2]
      == ["A,Rye,Ann,2026-03-02,,,rejected,,,,,", "B,Rye,Ann,2026-03-02,,,rejected,,,,,"]
    expect output("observations") == ["C,1,2062-03-09,90,4,6"]
    expect output("ruling_checks").is_empty() and output("ruled_sheets").is_empty()
  })
}
