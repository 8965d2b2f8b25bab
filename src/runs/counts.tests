// Whole runs that test the figures and dates of counts, and divided trays.
import server/scenarios { CommandResult, run_command }
import ../main { output, with_tool, write_sheets }
import ../samples { Entry }

test "one tray gives the same observations by each of the four conventions" with scenarios {
  with_tool(() => {
    written = [
      ("A", "1,day 4,9,,1; 1,day 7,12,2,1"),
      ("B", "1,day 4,9,-,1; 1,day 7,21,2,2"),
      ("C", "1,day 4,36,,4; 1,day 7,48,8,4"),
      ("D", "1,day 4,36%,,4%; 1,day 7,84%,8%,8%"),
    ]

    write_sheets(written.map(((id, counts)) => Entry {
      row: "{id},Rye,Ann,2026-03-02,84,8,8,0",
      trays: "1,25",
      counts,
    }))

    expect run_command("in out")
      == CommandResult { stdout: "4 sheets: 4 converted, 0 ambiguous, 0 rejected\n" }
    expect output("observations")
      == written.flat_map(((id, _)) => ["{id},1,2026-03-06,9,0,1", "{id},1,2026-03-09,12,2,1"])
  })
}

test "a final result can pin down percentages that rounding leaves in doubt" with scenarios {
  with_tool(() => {
    write_sheets(["A,Rye,Ann,2026-03-02,91.0", "B,Rye,Ann,2026-03-02"].map(row => Entry {
      row,
      trays: "1,200,9%",
      counts: "1,day 4,40%; 1,day 7,50%",
    }))

    expect run_command("in out")
      == CommandResult { exit_code: 1, stdout: "2 sheets: 1 converted, 1 ambiguous, 0 rejected\n" }
    expect output("observations") == ["A,1,2026-03-06,81,0,0", "A,1,2026-03-09,101,0,0"]
    expect output("trays") == ["A,1,,200,182,0,0,18"]
  })
}

test "a count with a mistyped year gets its sheet rejected" with scenarios {
  with_tool(() => {
    write_sheets([
      Entry { row: "A,Rye,Ann,2026-03-02", counts: "1,2062-03-06,30; 1,2026-03-09,70" },
    ])
    expect run_command("in out")
      == CommandResult { exit_code: 1, stdout: "1 sheet: 0 converted, 0 ambiguous, 1 rejected\n" }
    expect output("rejected")
      == ["A,Ann,counts.csv line 2: the count is more than 365 days after the sowing"]
    expect output("observations").is_empty()
  })
}

test "a sowing's year isn't checked" with scenarios {
  with_tool(() => {
    write_sheets([Entry { row: "A,Rye,Ann,2062-03-02" }])
    expect run_command("in out").exit_code == 0
    expect output("observations") == ["A,1,2062-03-09,90,4,6"]
  })
}

test "a tray may be counted 365 days after its sowing, with a leap day among them" with scenarios {
  with_tool(() => {
    write_sheets([
      Entry { row: "A,Yew,Ann,2027-03-02", counts: "1,day 365,90,4,6" },
      Entry { row: "B,Yew,Ann,2027-03-02", counts: "1,2028-03-01,90,4,6" },
    ])
    expect run_command("in out")
      == CommandResult { stdout: "2 sheets: 2 converted, 0 ambiguous, 0 rejected\n" }
    expect output("observations") == ["A,1,2028-03-01,90,4,6", "B,1,2028-03-01,90,4,6"]
  })
}

test "day 366 is too late, even in a part, and a retest's days are its own" with scenarios {
  with_tool(() => {
    write_sheets([
      Entry { row: "A,Yew,Ann,2027-03-02", counts: "1,day 366,90,4,6" },
      Entry { row: "B,Yew,Ann,2027-03-02", counts: "1,2028-03-02,90,4,6" },
      Entry {
        row: "C,Yew,Ann,2027-03-02",
        trays: "1,100; 1a,50,,1; 1b,50,,1",
        counts: "1a,day 7,45,2,3; 1b,day 366,45,2,3",
      },
      Entry { row: "D,Yew,Ann,2027-04-01,,,,,A", counts: "1,day 365,90,4,6" },
    ])
    expect run_command("in out")
      == CommandResult { exit_code: 1, stdout: "4 sheets: 1 converted, 0 ambiguous, 3 rejected\n" }
    expect output("tests")[3] == "D,Yew,Ann,2027-04-01,A,A,converted,100,90,4,6,0"
    expect output("rejected") == [
      "A,Ann,counts.csv line 2: the count is more than 365 days after the sowing",
      "B,Ann,counts.csv line 3: the count is more than 365 days after the sowing",
      "C,Ann,counts.csv line 5: the count is more than 365 days after the sowing",
    ]
  })
}

test "a divided tray may note that it has no seeds left, but not that it has some" with scenarios {
  with_tool(() => {
    write_sheets([("A", "0"), ("B", "0%"), ("C", "3")].map(((id, left)) => Entry {
      row: "{id},Rye,Ann,2026-03-02,89,5,6,0",
      trays: "1,100,{left}; 1a,50,0,1; 1b,50,0,1",
      counts: "1a,day 7,45,2,3; 1b,day 7,44,3,3",
    }))

    expect run_command("in out")
      == CommandResult { exit_code: 1, stdout: "3 sheets: 2 converted, 0 ambiguous, 1 rejected\n" }
    expect output("trays") == ["A,1,1a 1b,100,89,5,6,0", "B,1,1a 1b,100,89,5,6,0"]
    expect output("rejected")
      == ["C,Ann,\"tray 1 was divided, so only its parts can have seeds left\""]
  })
}

test "the parts of a part are regrouped into the tray that was sown" with scenarios {
  with_tool(() => {
    write_sheets([
      Entry {
        row: "A,Bean,Cy,2026-03-02,95,1,4,0",
        trays: "1,100; 1a,40,0,1; 1b,20,,1; x,15,,1a; y,15,,1a",
        counts: "1,day 3,40; 1a,day 5,10; 1b,day 5,18,,2; x,day 7,12,1,2; y,day 7,15",
      },
    ])
    expect run_command("in out")
      == CommandResult { stdout: "1 sheet: 1 converted, 0 ambiguous, 0 rejected\n" }
    expect output("trays") == ["A,1,1a 1b x y,100,95,1,4,0"]
    expect output("observations")
      == ["A,1,2026-03-05,40,0,0", "A,1,2026-03-07,28,0,2", "A,1,2026-03-09,27,1,2"]
  })
}
