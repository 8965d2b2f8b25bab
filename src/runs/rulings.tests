// Whole runs that test rulings on conventions and leftovers.
import server/scenarios { CommandResult, read_file, run_command, write_file }
import ../main { output, run_with_rulings, with_tool, write_sheets }
import ../samples { Entry, certificates_csv, pair, rulings_csv }

test "four rulings on the same figures give four outcomes" with scenarios {
  with_tool(() => {
    write_sheets(["A", "B", "C", "D"].map(id => pair("{id},Rye,Ann,2026-03-02", 30, 70)))
    result = run_with_rulings(
      "R1,A,,,,new; R2,B,,,,running_counts,ungerminated; R3,C,,,,running; R4,D,,,,,ungerminated"
    )

    expect result == CommandResult {
      exit_code: 1,
      stdout: "4 sheets: 2 converted, 1 ambiguous, 1 rejected\n"
        + "4 rulings settled 2 sheets: 0 to look at\n",
    }

    expect output("observations") == [
      "A,1,2026-03-06,30,0,0",
      "A,1,2026-03-09,70,0,0",
      "B,1,2026-03-06,30,0,0",
      "B,1,2026-03-09,40,0,0",
    ]
    expect output("trays") == ["A,1,,100,100,0,0,0", "B,1,,100,70,0,0,30"]
    expect output("conventions") == ["A,Ann,new_counts new_percentages", "B,Ann,running_counts"]
    expect output("readings")[..2]
      == ["A,new_counts,yes,", "A,running_counts,no,ruling R1 doesn't allow it"]
    expect output("rejected") == ["C,Ann,tray 1: nothing accounts for 30 of its 100 seeds"]
    expect output("ambiguous")[0].starts_with("D,")
    expect read_file("out/ruling_checks.csv")
      == "ruling,finding,covered,settled\n"
        + "R1,applied,1,1\nR2,applied,1,1\nR3,applied,1,0\nR4,applied,1,0\n"
    expect read_file("out/ruled_sheets.csv")
      == "sheet,ruling,effect\nA,R1,settled\nB,R2,settled\nC,R3,\nD,R4,\n"
  })
}

test "an analyst's ruling covers both of its dates, and leaves the habits alone" with scenarios {
  with_tool(() => {
    write_sheets([
      pair("A,Rye,Ann,2026-03-01", 30, 70),
      pair("B,Rye,ANN,2026-03-02", 30, 70),
      pair("C,Rye,Ann,2026-03-09", 30, 70),
      pair("D,Rye,Ann,2026-03-10", 30, 70),
      pair("E,Rye,Bo,2026-03-05", 30, 70),
    ])
    expect run_with_rulings("R1,,ann,2026-03-02,2026-03-09,New") == CommandResult {
      exit_code: 1,
      stdout: "5 sheets: 2 converted, 3 ambiguous, 0 rejected\n"
        + "1 ruling settled 2 sheets: 0 to look at\n",
    }

    expect output("ruling_checks") == ["R1,applied,2,2"]
    expect output("ruled_sheets") == ["B,R1,settled", "C,R1,settled"]
    expect output("analysts") == ["Ann,unknown,0,0,4", "Bo,unknown,0,0,1"]
  })
}

test "a ruling that one sheet contradicts is applied to none" with scenarios {
  with_tool(() => {
    write_sheets([
      pair("A,Rye,Ann,2026-03-02", 30, 70),
      pair("B,Rye,Ann,2026-03-02", 60, 100),
      pair("C,Rye,Ann,2026-03-02", 60, 25),
    ])
    expect run_with_rulings("R1,,Ann,,,new,ungerminated") == CommandResult {
      exit_code: 1,
      stdout: "3 sheets: 1 converted, 1 ambiguous, 1 rejected\n"
        + "1 ruling settled 0 sheets: 1 to look at\n",
    }

    expect output("ruling_checks") == ["R1,contradicted,3,0"]
    expect output("ruled_sheets") == ["A,R1,", "B,R1,contradicts", "C,R1,"]
    expect output("observations") == ["B,1,2026-03-06,60,0,0", "B,1,2026-03-09,40,0,0"]
  })
}

test "a ruling that rules nothing takes a sheet out of its analyst's" with scenarios {
  with_tool(() => {
    write_sheets([pair("A,Rye,Ann,2026-03-02", 30, 70), pair("B,Rye,Ann,2026-03-02", 60, 100)])
    write_file("in/certificates.csv", certificates_csv("C1,A,100"))
    expect run_with_rulings("R1,,Ann,,,new; R2,B") == CommandResult {
      stdout: "2 sheets: 2 converted, 0 ambiguous, 0 rejected\n"
        + "1 certificate kept as issued: 0 to look at\n"
        + "2 rulings settled 1 sheet: 0 to look at\n",
    }

    expect output("ruling_checks") == ["R1,applied,1,1", "R2,applied,1,0"]
  })
}

test "a ruling mends no mistake, misfit or rounding" with scenarios {
  with_tool(() => {
    write_sheets([
      pair("A,Rye,Ann,2026-03-02", 60, 85),
      pair("B,Rye,Ann,2026-03-02,95", 70, 85),
      Entry { row: "C,Rye,Ann,2026-03-02", counts: "1,day 4,60; 1,2027-03-03,25" },
      Entry { row: "D,Rye,Ann,2026-03-02", trays: "1,200", counts: "1,day 4,40%; 1,day 7,90%" },
      pair("E,Rye,Ann,2026-03-02,,,,,Z", 60, 25),
    ])
    expect run_with_rulings("R1,,Ann,,,running,ungerminated") == CommandResult {
      exit_code: 1,
      stdout: "5 sheets: 1 converted, 1 ambiguous, 3 rejected\n"
        + "1 ruling settled 1 sheet: 0 to look at\n",
    }

    expect output("ruling_checks") == ["R1,applied,5,1"]
    expect output("trays") == ["A,1,,100,85,0,0,15"]
    expect output("ambiguous")[0].starts_with("D,")
  })
}

test "an unused ruling is to be looked at, even if every sheet is converted" with scenarios {
  with_tool(() => {
    write_sheets([Entry { row: "A,Rye,Ann,2026-03-02", trays: "1,50", counts: "1,2026-03-06,40" }])
    write_file("in/certificates.csv", certificates_csv("C1,A,40"))
    rows = "R1,,Ann,,2026-03-02,percentages,ungerminated; R2,,Ann,2026-03-03,,counts"
    expect run_with_rulings(rows) == CommandResult {
      exit_code: 1,
      stdout: "1 sheet: 1 converted, 0 ambiguous, 0 rejected\n"
        + "1 certificate kept as issued: 0 to look at\n"
        + "2 rulings settled 1 sheet: 1 to look at\n",
    }

    expect output("trays") == ["A,1,,50,20,0,0,30"]
    expect output("ruling_checks") == ["R1,applied,1,1", "R2,unused,0,0"]
  })
}

test "a faulty ruling stops the run, with its line" with scenarios {
  with_tool(() => {
    write_sheets([pair("A,Rye,Ann,2026-03-02", 30, 70), pair("B,Rye,Ann,2026-03-02", 30, 70)])
    result = run_with_rulings(
      each(
        "R1,,Ann,,2026-03-09,new; R2,,ANN,2026-03-09,,running",
        "R1,,O'Neil,,,new; R2,,O’NEIL,2026-03-01,,running",
        "R1,A,,,,new; R2,B,,,,cumulative",
      )
    )

    expect result.exit_code == 2 and result.stdout == ""
    expect result.stderr.starts_with("germinate: rulings.csv line 3: ")
    expect read_file("out/tests.csv") is none
  })
}

test "a faulty ruling is reported ahead of misnamed certificates" with scenarios {
  with_tool(() => {
    write_file("in/Certificates.csv", certificates_csv("C1,A,90"))
    expect run_with_rulings("R1,Z,,,,new") == CommandResult {
      exit_code: 2,
      stderr: "germinate: rulings.csv line 2: sheet 'Z' isn't in sheets.csv\n",
    }

    expect read_file("out/tests.csv") is none
  })
}

test "rulings that can't be read stop the run" with scenarios {
  with_tool(() => {
    write_file("in/rulings.csv", each([u8(0xff)], [u8('x')]))
    result = run_command("in out")
    expect result.exit_code == 2 and result.stderr.contains("rulings.csv")
    expect read_file("out/tests.csv") is none
  })
}

test "rulings are reported only if there's a rulings.csv, even one with no rows" with scenarios {
  with_tool(() => {
    summary = "1 sheet: 1 converted, 0 ambiguous, 0 rejected\n"
    write_file("in/rulings-2025.csv", rulings_csv("R1,A,,,,new"))
    write_file("in/Rulings.csv", rulings_csv("R1,A,,,,new"))
    expect run_command("in plain") == CommandResult { stdout: summary }
    expect read_file("plain/ruling_checks.csv") is none
    expect read_file("plain/ruled_sheets.csv") is none

    expect run_with_rulings("")
      == CommandResult { stdout: "{summary}0 rulings settled 0 sheets: 0 to look at\n" }
    expect output("ruling_checks").is_empty() and output("ruled_sheets").is_empty()
  })
}
