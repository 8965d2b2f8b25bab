// Whole runs that test rulings that call sheets unusable.
import server/scenarios { CommandResult, read_file, run_command, write_file }
import ../main { output, run_with_rulings, with_tool, write_sheets }
import ../samples { Entry, certificates_csv, pair }

test "a written-off retest keeps a sound link, and its lot still counts" with scenarios {
  with_tool(() => {
    write_sheets([
      pair("A,,Ann,2026-03-02", 60, 40),
      pair("B,,Cy,2026-03-16,,,,,A", 30, 70),
      pair("C,,Ann,2026-03-30,,,,,B", 60, 40),
      pair("D,Rye,Cy,2026-03-16,,,,,A", 60, 40),
      pair("E,Wheat,Ann,2026-03-16,,,,,A", 60, 40),
    ])
    expect run_with_rulings("R1,,Cy,,,unusable").exit_code == 1
    expect output("tests")[1..] == [
      "B,,Cy,2026-03-16,A,A,written_off,,,,,",
      "C,,Ann,2026-03-30,B,A,converted,100,100,0,0,0",
      "D,Rye,Cy,2026-03-16,,,written_off,,,,,",
      "E,Wheat,Ann,2026-03-16,,,rejected,,,,,",
    ]
  })
}

test "a written-off sheet has a test and its readings, and isn't to be looked at" with scenarios {
  with_tool(() => {
    write_sheets([pair("A,Rye,Ann,2026-03-02", 60, 40), pair("B,Rye,Ann,2026-03-02,95", 70, 85)])
    expect run_command("in plain").exit_code == 1
    expect run_with_rulings("R1,B,,,,unusable") == CommandResult {
      stdout: "2 sheets: 1 converted, 0 ambiguous, 0 rejected, 1 written off\n"
        + "1 ruling settled 0 sheets: 0 to look at\n",
    }

    expect output("tests")[1] == "B,Rye,Ann,2026-03-02,,,written_off,,,,,"
    expect output("ruled_sheets") == ["B,R1,written_off"]
    expect output("ruling_checks") == ["R1,applied,1,0"]
    expect output("rejected").is_empty()
    for name in ["trays", "observations", "conventions", "readings", "analysts"] {
      expect read_file("out/{name}.csv") == read_file("plain/{name}.csv")
    }
  })
}

test "an analyst's month is written off, whatever held each sheet back" with scenarios {
  with_tool(() => {
    write_sheets([
      pair("A,Rye,Ann,2026-03-02", 60, 40),
      pair("B,Rye,Cy,2026-03-01", 30, 70),
      pair("C,Rye,cy,2026-03-16", 60, 10),
      Entry { row: "D,Rye,Cy,2026-03-31", counts: "1,day 4,60; 1,day 7,torn" },
      pair("E,Rye,Cy,2026-04-01,95", 70, 85),
    ])
    expect run_with_rulings("R1,,Cy,2026-03-01,2026-03-31,Unusable,-") == CommandResult {
      exit_code: 1,
      stdout: "5 sheets: 1 converted, 0 ambiguous, 1 rejected, 3 written off\n"
        + "1 ruling settled 0 sheets: 0 to look at\n",
    }

    expect output("ruled_sheets") == ["B,R1,written_off", "C,R1,written_off", "D,R1,written_off"]
    expect output("rejected") == ["E,Cy,no reading fits"] and output("ambiguous").is_empty()
    expect output("ruling_checks") == ["R1,applied,3,0"]
    expect output("readings").count(row => row.starts_with("B,") and row.ends_with(",yes,")) == 4
    expect not output("readings").any(row => row.starts_with("D,"))
  })
}

test "a sheet's own ruling rescues it from its analyst's write-off" with scenarios {
  with_tool(() => {
    write_sheets([pair("A,Rye,Cy,2026-03-02", 30, 70), pair("B,Rye,Cy,2026-03-02", 30, 70)])
    expect run_with_rulings("R1,,Cy,,,unusable; R2,A,,,,new") == CommandResult {
      stdout: "2 sheets: 1 converted, 0 ambiguous, 0 rejected, 1 written off\n"
        + "2 rulings settled 1 sheet: 0 to look at\n",
    }

    expect output("observations") == ["A,1,2026-03-06,30,0,0", "A,1,2026-03-09,70,0,0"]
    expect output("ruled_sheets") == ["A,R2,settled", "B,R1,written_off"]
  })
}

test "an analyst's write-off misses sheets that have their own rulings, or no date" with scenarios {
  with_tool(() => {
    write_sheets([
      pair("A,Rye,Cy,2026-03-02", 60, 85),
      pair("B,Rye,Cy,2026-03-02", 30, 70),
      pair("C,Rye,Cy,2026-03-02", 30, 70),
      pair("D,Rye,Cy,March", 30, 70),
    ])
    expect run_with_rulings("R1,,Cy,,,unusable; R2,A,,,,new; R3,B") == CommandResult {
      exit_code: 1,
      stdout: "4 sheets: 0 converted, 1 ambiguous, 2 rejected, 1 written off\n"
        + "3 rulings settled 0 sheets: 1 to look at\n",
    }

    expect output("ruled_sheets") == ["A,R2,contradicts", "B,R3,", "C,R1,written_off"]
  })
}

test "a sheet that's written off doesn't contradict its analyst's ruling" with scenarios {
  with_tool(() => {
    write_sheets([pair("A,Rye,Ann,2026-03-02", 30, 70), pair("B,Rye,Ann,2026-03-02", 60, 10)])
    expect run_with_rulings("R1,,Ann,,,running,ungerminated; R2,B,,,,unusable") == CommandResult {
      stdout: "2 sheets: 1 converted, 0 ambiguous, 0 rejected, 1 written off\n"
        + "2 rulings settled 1 sheet: 0 to look at\n",
    }

    expect output("ruling_checks") == ["R1,applied,1,1", "R2,applied,1,0"]
    expect output("observations") == ["A,1,2026-03-06,30,0,0", "A,1,2026-03-09,40,0,0"]
  })
}

test "a written-off sheet keeps its retest, and its certificate is unchecked" with scenarios {
  with_tool(() => {
    write_sheets([
      pair("A,Rye,Ann,2026-03-02,95", 70, 85),
      pair("B,Rye,Ann,2026-03-23,,,,,A", 60, 40),
    ])
    write_file("in/certificates.csv", certificates_csv("C1,A,95"))
    expect run_with_rulings("R1,A,,,,unusable") == CommandResult {
      exit_code: 1,
      stdout: "2 sheets: 1 converted, 0 ambiguous, 0 rejected, 1 written off\n"
        + "1 certificate kept as issued: 1 to look at\n"
        + "1 ruling settled 0 sheets: 0 to look at\n",
    }

    expect output("tests")[1] == "B,Rye,Ann,2026-03-23,A,A,converted,100,100,0,0,0"
    expect output("certificate_checks") == ["C1,A,unchecked,the sheet wasn't converted"]
  })
}

test "an unusable ruling that covers no sheet is to be looked at" with scenarios {
  with_tool(() => {
    write_sheets([pair("A,Rye,Ann,2026-03-02", 60, 40)])
    expect run_with_rulings("R1,,Cy,,,unusable") == CommandResult {
      exit_code: 1,
      stdout: "1 sheet: 1 converted, 0 ambiguous, 0 rejected\n"
        + "1 ruling settled 0 sheets: 1 to look at\n",
    }

    expect output("ruling_checks") == ["R1,unused,0,0"]
  })
}

test "an unusable ruling with leftovers stops the run, with its line" with scenarios {
  with_tool(() => {
    write_sheets([pair("A,Rye,Ann,2026-03-02,95", 70, 85), pair("B,Rye,Ann,2026-03-02", 60, 10)])
    result = run_with_rulings("R1,A,,,,unusable; R2,B,,,,unusable,ungerminated")
    expect result.exit_code == 2 and result.stdout == ""
    expect result.stderr.starts_with("germinate: rulings.csv line 3: ")
    expect read_file("out/tests.csv") is none
  })
}

test "a sheet that's converted without rulings isn't written off" with scenarios {
  with_tool(() => {
    (row, finding, queried) =
      each(("R1,A,,,,unusable", "ineffective", 1), ("R1,,Ann,,,unusable", "applied", 0))
    expect run_with_rulings(row) == CommandResult {
      exit_code: queried,
      stdout: "1 sheet: 1 converted, 0 ambiguous, 0 rejected\n"
        + "1 ruling settled 0 sheets: {queried} to look at\n",
    }

    expect output("observations") == ["A,1,2026-03-05,21,0,1", "A,1,2026-03-08,23,3,2"]
    expect output("ruled_sheets") == ["A,R1,"] and output("ruling_checks") == ["R1,{finding},1,0"]
  })
}

test "a sheet's own unusable ruling is to be looked at if the sheet is converted" with scenarios {
  with_tool(() => {
    write_sheets([
      Entry { row: "A,Rye,Ann,2026-03-02", counts: "1,day 10,100" },
      pair("B,Rye,Cy,2026-03-02", 60, 40),
      pair("C,Rye,Cy,2026-03-02", 30, 70),
    ])
    expect run_with_rulings("R1,A,,,,unusable; R2,,Cy,,,unusable") == CommandResult {
      exit_code: 1,
      stdout: "3 sheets: 2 converted, 0 ambiguous, 0 rejected, 1 written off\n"
        + "2 rulings settled 0 sheets: 1 to look at\n",
    }

    expect output("ruling_checks") == ["R1,ineffective,1,0", "R2,applied,2,0"]
    expect output("ruled_sheets") == ["A,R1,", "B,R2,", "C,R2,written_off"]
    expect output("observations")[0] == "A,1,2026-03-12,100,0,0"
  })
}

test "a sheet is withdrawn by taking out its counts, and keeps its retest" with scenarios {
  with_tool(() => {
    write_sheets([
      Entry { row: "A,Rye,Ann,2026-03-02", counts: "" },
      Entry { row: "B,Rye,Ann,2026-03-23,,,,,A" },
    ])
    expect run_with_rulings("R1,A,,,,unusable") == CommandResult {
      stdout: "2 sheets: 1 converted, 0 ambiguous, 0 rejected, 1 written off\n"
        + "1 ruling settled 0 sheets: 0 to look at\n",
    }

    expect output("tests") == [
      "A,Rye,Ann,2026-03-02,,,written_off,,,,,",
      "B,Rye,Ann,2026-03-23,A,A,converted,100,90,4,6,0",
    ]
  })
}
