// Whole runs that test analysts.csv, and the spellings of a name.
import server/scenarios { CommandResult, run_command }
import ../main { output, run_with_rulings, with_tool, write_sheets }
import ../samples { Entry, pair }

test "each analyst's habit is reported, but doesn't settle an ambiguous sheet" with scenarios {
  with_tool(() => {
    // In a tray of 9, 5 then 9 are running totals, 5 then 4 are new counts, and 2 then 7 may be
    // either.
    write_sheets([
      pair("A,L,Ann,2026-03-01", 5, 9, seeds: 9),
      pair("B,L,ANN,2026-03-01", 2, 7, seeds: 9),
      pair("C,L,Bo,2026-03-01", 5, 4, seeds: 9),
      pair("D,L,Cy,2026-03-01", 5, 4, seeds: 9),
      pair("E,L,Cy,2026-03-01", 5, 9, seeds: 9),
      pair("F,L,Di,2026-03-01", 0, 9, seeds: 9),
      pair("G,L,,2026-03-01", 5, 9, seeds: 9),
    ])
    expect run_command("in out").stdout == "7 sheets: 6 converted, 1 ambiguous, 0 rejected\n"
    expect output("analysts")
      == ["Ann,running totals,1,0,1", "Bo,new counts,0,1,0", "Cy,both,1,1,0", "Di,unknown,0,0,1"]
  })
}

test "a sheet that's rejected only for its leftovers still shows a habit" with scenarios {
  with_tool(() => {
    write_sheets([
      pair("A,Rye,Ann,2026-03-02", 60, 40),
      pair("B,Rye,Ann,2026-03-02", 60, 90),
      Entry { row: "C,Rye,Bo,2026-03-02", counts: "1,day 4,90" },
      pair("D,Rye,Bo,2026-03-02", 90, 60),
      pair("E,Rye,Bo,2026-03-02,,,,,Z", 60, 100),
    ])
    expect run_command("in out")
      == CommandResult { exit_code: 1, stdout: "5 sheets: 1 converted, 0 ambiguous, 4 rejected\n" }
    expect output("analysts") == ["Ann,both,1,1,0", "Bo,unknown,0,0,3"]
  })
}

test "a name that's typed another way still contradicts its analyst's ruling" with scenarios {
  with_tool(() => {
    names = [
      ("Yıldız", "YILDIZ"),
      ("ipek", "İpek"),
      ("O'Neil", "O’Neil"),
      ("Ann Lee", "Ann \u{a0}Lee"),
      ("Bo", "Boe"),
    ]

    var sheets = List<Entry>(), rulings = List<Text>()
    for at, (name, retyped) in names {
      sheets.push(pair("A{at + 1},Rye,{name},2026-03-02", 30, 70))
      sheets.push(pair("B{at + 1},Rye,{retyped},2026-03-02", 60, 100))
      rulings.push("R{at + 1},,{name},,,new")
    }

    write_sheets(sheets)
    expect run_with_rulings(rulings.join("; ")) == CommandResult {
      exit_code: 1,
      stdout: "10 sheets: 6 converted, 4 ambiguous, 0 rejected\n"
        + "5 rulings settled 1 sheet: 4 to look at\n",
    }

    expect output("ruling_checks") == [
      "R1,contradicted,2,0",
      "R2,contradicted,2,0",
      "R3,contradicted,2,0",
      "R4,contradicted,2,0",
      "R5,applied,1,1",
    ]
    expect output("analysts").map(row => row.cut(',').0)
      == ["Yıldız", "ipek", "O'Neil", "Ann Lee", "Bo", "Boe"]
  })
}
