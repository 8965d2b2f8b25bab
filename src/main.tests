// These tests run the real main on a simulated machine.
import server/scenarios { CommandResult, check_all_or_nothing, read_file, run_command, write_file }
import ./samples {
  Entry, certificates_csv, counts_csv, pair, rulings_csv, sheets_csv, tables_of, trays_csv,
}

// The folder "in" starts with one sheet, which can be converted.
fn with_tool(scene: fn()) {
  scenarios.run(
    main,
    autostart: false,
    files: [
      ("in/sheets.csv", sheets_csv("A,L1,Ann,2026-03-01,88,,,")),
      ("in/trays.csv", trays_csv("A,1,50,")),
      ("in/counts.csv", counts_csv("A,1,day 4,21,,1; A,1,day 7,44,3,3")),
    ],
    scene,
  )
}

// Replaces sheets.csv, trays.csv and counts.csv.
fn write_sheets(entries: [Entry]) {
  (sheets, trays, counts) = tables_of(entries)
  write_file("in/sheets.csv", sheets)
  write_file("in/trays.csv", trays)
  write_file("in/counts.csv", counts)
}

fn run_with_rulings(rows: Str) -> CommandResult {
  write_file("in/rulings.csv", rulings_csv(rows))
  run_command("in out")
}

// Returns an output table's rows, without the heading.
fn output(name: Str) -> List<Text> {
  text = read_file("out/{name}.csv") else panic("the table was written")
  text.lines()[1..].map(line => copy line)
}

test "a sheet becomes a test, its trays and their observations" with scenarios {
  with_tool(() => {
    expect run_command("in out")
      == CommandResult { stdout: "1 sheet: 1 converted, 0 ambiguous, 0 rejected\n" }
    expect output("tests") == ["A,L1,Ann,2026-03-01,,,converted,50,44,3,3,0"]
    expect output("trays") == ["A,1,,50,44,3,3,0"]
    expect read_file("out/observations.csv")
      == "test,tray,date,healthy,abnormal,dead\nA,1,2026-03-05,21,0,1\nA,1,2026-03-08,23,3,2\n"
    expect output("conventions") == ["A,Ann,running_counts"]
    expect output("readings")[..2]
      == ["A,new_counts,no,tray 1: it accounts for 72 seeds of 50", "A,running_counts,yes,"]
  })
}

test "sheets that aren't converted are listed, and give no observations" with scenarios {
  with_tool(() => {
    write_sheets([
      pair("B,L1,Bo,2026-03-01", 2, 7, seeds: 9),
      Entry { row: "C,L2,Cy", trays: "", counts: "" },
    ])
    expect run_command("in out")
      == CommandResult { exit_code: 1, stdout: "2 sheets: 0 converted, 1 ambiguous, 1 rejected\n" }
    expect output("tests") == ["B,L1,Bo,2026-03-01,,,ambiguous,,,,,", "C,L2,Cy,,,,rejected,,,,,"]
    expect output("ambiguous")[0].starts_with("B,Bo,new_counts running_counts,tray 1 on 2026-03-08")
    expect output("rejected")
      == ["C,Cy,sheets.csv line 3: sown_on isn't a date like 2026-03-01: ''"]
    expect output(each("trays", "observations", "conventions")).is_empty()
  })
}

test "a count with a mistyped year gets its sheet rejected" with scenarios {
  with_tool(() => {
    write_sheets([
      Entry { row: "A,Rye,Ann,2026-03-02", counts: "1,2062-03-06,30; 1,2026-03-09,70" },
    ])
    expect run_command("in out")
      == CommandResult { exit_code: 1, stdout: "1 sheet: 0 converted, 0 ambiguous, 1 rejected\n" }
    expect output("rejected")
      == ["A,Ann,counts.csv line 2: the count is more than 365 days after the sowing"]
    expect output("observations").is_empty()
  })
}

test "a tray may be counted 365 days after its sowing, with a leap day among them" with scenarios {
  with_tool(() => {
    write_sheets([
      Entry { row: "A,Yew,Ann,2027-03-02", counts: "1,day 365,90,4,6" },
      Entry { row: "B,Yew,Ann,2027-03-02", counts: "1,2028-03-01,90,4,6" },
    ])
    expect run_command("in out")
      == CommandResult { stdout: "2 sheets: 2 converted, 0 ambiguous, 0 rejected\n" }
    expect output("observations") == ["A,1,2028-03-01,90,4,6", "B,1,2028-03-01,90,4,6"]
  })
}

test "day 366 is too late, even in a part, and a retest's days are its own" with scenarios {
  with_tool(() => {
    write_sheets([
      Entry { row: "A,Yew,Ann,2027-03-02", counts: "1,day 366,90,4,6" },
      Entry { row: "B,Yew,Ann,2027-03-02", counts: "1,2028-03-02,90,4,6" },
      Entry {
        row: "C,Yew,Ann,2027-03-02",
        trays: "1,100; 1a,50,,1; 1b,50,,1",
        counts: "1a,day 7,45,2,3; 1b,day 366,45,2,3",
      },
      Entry { row: "D,Yew,Ann,2027-04-01,,,,,A", counts: "1,day 365,90,4,6" },
    ])
    expect run_command("in out")
      == CommandResult { exit_code: 1, stdout: "4 sheets: 1 converted, 0 ambiguous, 3 rejected\n" }
    expect output("tests")[3] == "D,Yew,Ann,2027-04-01,A,A,converted,100,90,4,6,0"
    expect output("rejected") == [
      "A,Ann,counts.csv line 2: the count is more than 365 days after the sowing",
      "B,Ann,counts.csv line 3: the count is more than 365 days after the sowing",
      "C,Ann,counts.csv line 5: the count is more than 365 days after the sowing",
    ]
  })
}

test "a divided tray may note that it has no seeds left, but not that it has some" with scenarios {
  with_tool(() => {
    write_sheets([("A", "0"), ("B", "0%"), ("C", "3")].map(((id, left)) => Entry {
      row: "{id},Rye,Ann,2026-03-02,89,5,6,0",
      trays: "1,100,{left}; 1a,50,0,1; 1b,50,0,1",
      counts: "1a,day 7,45,2,3; 1b,day 7,44,3,3",
    }))

    expect run_command("in out")
      == CommandResult { exit_code: 1, stdout: "3 sheets: 2 converted, 0 ambiguous, 1 rejected\n" }
    expect output("trays") == ["A,1,1a 1b,100,89,5,6,0", "B,1,1a 1b,100,89,5,6,0"]
    expect output("rejected")
      == ["C,Ann,\"tray 1 was divided, so only its parts can have seeds left\""]
  })
}

test "a retest is a test of its own, and its original's rows are unchanged" with scenarios {
  with_tool(() => {
    write_file("in/sheets.csv", sheets_csv("R,L1,Bo,2026-04-01,96,,,,A; A,L1,Ann,2026-03-01,88"))
    write_file("in/trays.csv", trays_csv("A,1,50; R,1,50"))
    write_file("in/counts.csv", counts_csv("A,1,day 4,21,,1; A,1,day 7,44,3,3; R,1,day 7,48,,2"))
    expect run_command("in out").exit_code == 0
    expect output("tests") == [
      "R,L1,Bo,2026-04-01,A,A,converted,50,48,0,2,0",
      "A,L1,Ann,2026-03-01,,,converted,50,44,3,3,0",
    ]
    expect output("observations")
      == ["R,1,2026-04-08,48,0,2", "A,1,2026-03-05,21,0,1", "A,1,2026-03-08,23,3,2"]
  })
}

test "a retest is linked to an original that can't be converted, but not to a missing one"
    with scenarios {
  with_tool(() => {
    write_file(
      "in/sheets.csv",
      sheets_csv("O,L1,,2026-02-01; A,L1,,2026-03-01,88,,,,O; B,,,2026-03-01,,,,,Z"),
    )
    expect run_command("in out").exit_code == 1
    expect output("tests") == [
      "O,L1,,2026-02-01,,,rejected,,,,,",
      "A,L1,,2026-03-01,O,O,converted,50,44,3,3,0",
      "B,,,2026-03-01,,,rejected,,,,,",
    ]
  })
}

test "rye and wheat don't share an original whose lot is blank" with scenarios {
  with_tool(() => {
    write_sheets([
      Entry { row: "A,,Ann,2026-03-02" },
      Entry { row: "B,Rye,Ann,2026-03-16,,,,,A" },
      Entry { row: "C,Wheat,Ann,2026-03-16,,,,,A" },
      Entry { row: "D,,Ann,2026-03-30,,,,,B" },
      Entry { row: "E,,Ann,2026-03-16,,,,,A" },
    ])
    expect run_command("in out")
      == CommandResult { exit_code: 1, stdout: "5 sheets: 2 converted, 0 ambiguous, 3 rejected\n" }
    expect output("tests") == [
      "A,,Ann,2026-03-02,,,converted,100,90,4,6,0",
      "B,Rye,Ann,2026-03-16,,,rejected,,,,,",
      "C,Wheat,Ann,2026-03-16,,,rejected,,,,,",
      "D,,Ann,2026-03-30,,,rejected,,,,,",
      "E,,Ann,2026-03-16,A,A,converted,100,90,4,6,0",
    ]
    expect output("rejected") == [
      "B,Ann,\"it leads back to A, whose retests are from different lots\"",
      "C,Ann,\"it leads back to A, whose retests are from different lots\"",
      "D,Ann,its chain of retests doesn't lead to an original",
    ]
  })
}

test "a retest whose link is already faulty doesn't count against the others" with scenarios {
  with_tool(() => {
    write_sheets([
      Entry { row: "A,,Ann,2026-03-02" },
      Entry { row: "B,Rye,Ann,2026-03-16,,,,,A" },
      Entry { row: "C,Rye,Ann,2026-03-16,,,,,A" },
      Entry { row: "D,Wheat,Ann,2026-03-30,,,,,B" },
      Entry { row: "E,Wheat,Ann,2026-02-16,,,,,A" },
    ])
    expect run_command("in out")
      == CommandResult { exit_code: 1, stdout: "5 sheets: 3 converted, 0 ambiguous, 2 rejected\n" }
    expect output("tests")[..3] == [
      "A,,Ann,2026-03-02,,,converted,100,90,4,6,0",
      "B,Rye,Ann,2026-03-16,A,A,converted,100,90,4,6,0",
      "C,Rye,Ann,2026-03-16,A,A,converted,100,90,4,6,0",
    ]
  })
}

test "each analyst's habit is reported, but doesn't settle an ambiguous sheet" with scenarios {
  with_tool(() => {
    // In a tray of 9, 5 then 9 are running totals, 5 then 4 are new counts, and 2 then 7 may be
    // either.
    write_sheets([
      pair("A,L,Ann,2026-03-01", 5, 9, seeds: 9),
      pair("B,L,ANN,2026-03-01", 2, 7, seeds: 9),
      pair("C,L,Bo,2026-03-01", 5, 4, seeds: 9),
      pair("D,L,Cy,2026-03-01", 5, 4, seeds: 9),
      pair("E,L,Cy,2026-03-01", 5, 9, seeds: 9),
      pair("F,L,Di,2026-03-01", 0, 9, seeds: 9),
      pair("G,L,,2026-03-01", 5, 9, seeds: 9),
    ])
    expect run_command("in out").stdout == "7 sheets: 6 converted, 1 ambiguous, 0 rejected\n"
    expect output("analysts")
      == ["Ann,running totals,1,0,1", "Bo,new counts,0,1,0", "Cy,both,1,1,0", "Di,unknown,0,0,1"]
  })
}

test "certificates are kept byte for byte, even if the counts disagree" with scenarios {
  with_tool(() => {
    rows = certificates_csv("\"C1\",A, 88.0 ; C2,A,91; C3,Z,50")
    issued = "\u{feff}" + rows.replace("\n", ",signed\r\n")
    write_file("in/certificates.csv", issued)
    result = run_command("in out")
    expect result.exit_code == 1
    expect result.stdout.ends_with("\n3 certificates kept as issued: 2 to look at\n")
    expect read_file("out/certificates.csv") == issued
    expect output("certificate_checks") == [
      "C1,A,agrees,",
      "C2,A,differs,healthy_percent is 91 but the counts give 44 of 50",
      "C3,Z,unchecked,the sheet isn't in sheets.csv",
    ]
    expect output("trays") == ["A,1,,50,44,3,3,0"]
  })
}

test "certificates that can't be read stop the run, and aren't left behind" with scenarios {
  with_tool(() => {
    write_file("in/certificates.csv", each([u8(0xff)], [u8('x')]))
    expect run_command("in out").exit_code == 2
    expect read_file("out/tests.csv") is none
  })
}

test "certificates under another name stop the run" with scenarios {
  with_tool(() => {
    write_file("in/Certificates.csv", certificates_csv("C-1,A,95,2,3,0"))
    expect run_command("in out") == CommandResult {
      exit_code: 2,
      stderr: "germinate: found 'Certificates.csv', but certificates are read only from "
        + "certificates.csv\n",
    }

    expect read_file("out/tests.csv") is none
  })
}

test "of several misnamed certificate files, the first in byte order is given" with scenarios {
  with_tool(() => {
    write_file("in/certificates.csv.csv", certificates_csv("C-1,A,95,2,3,0"))
    write_file("in/certificate.csv", certificates_csv(""))
    result = run_command("in out")
    expect result.exit_code == 2 and result.stdout == ""
    expect result.stderr.contains("'certificate.csv'")
    expect read_file("out/tests.csv") is none
  })
}

test "beside certificates.csv, other names are ignored" with scenarios {
  with_tool(() => {
    write_file("in/certificates.csv", certificates_csv("C-1,A,88,6,6,0"))
    write_file("in/certificates-2025.csv", certificates_csv("C-0,A,95,2,3,0"))
    expect run_command("in out") == CommandResult {
      stdout: "1 sheet: 1 converted, 0 ambiguous, 0 rejected\n"
        + "1 certificate kept as issued: 0 to look at\n",
    }
  })
}

table Stem | text: Str      | is_noticed: Bool {
  plural   | "certificates" | true
  singular | "certificate"  | true
  short    | "certificat"   | false
  prefixed | "acertificate" | false
  other    | "notes"        | false
}

const endings: List<Text> = [".csv", "", ".CSV", ".csv.csv", " (1).csv", "_2025.xlsx", "-é.txt"]

// `capitals` has a bit for each letter of the stem.
data Name { stem: Stem, capitals: u16, ending: u8 }
type Names = List<Name> where it.size <= 4

fn Name.spell(self) -> Text {
  var name = ""
  for at in 0..@stem.text.size {
    letter = @stem.text[at..at + 1]
    name.add(if ((@capitals >> at) & 1) == 1 { letter.upper_ascii() } else { letter })
  }

  name + endings[Int(@ending) % endings.size]
}

test "whatever the folder holds, certificates are kept or the run stops" (names: Names)
    with scenarios {
  with_tool(() => {
    issued = certificates_csv("C-1,A,88")
    for name in names { write_file("in/{name.spell()}", issued) }
    noticed = names.filter(name => name.stem.is_noticed).map(name => name.spell())
    result = run_command("in out")
    if noticed.has("certificates.csv") {
      expect result.exit_code == 0 and read_file("out/certificates.csv") == issued
    } else if noticed.min() is some(first) {
      expect result.exit_code == 2 and result.stderr.contains("'{first}'")
      expect read_file("out/tests.csv") is none
    } else {
      expect result == CommandResult { stdout: "1 sheet: 1 converted, 0 ambiguous, 0 rejected\n" }
    }
  })
}

test "a sheet that's rejected only for its leftovers still shows a habit" with scenarios {
  with_tool(() => {
    write_sheets([
      pair("A,Rye,Ann,2026-03-02", 60, 40),
      pair("B,Rye,Ann,2026-03-02", 60, 90),
      Entry { row: "C,Rye,Bo,2026-03-02", counts: "1,day 4,90" },
      pair("D,Rye,Bo,2026-03-02", 90, 60),
      pair("E,Rye,Bo,2026-03-02,,,,,Z", 60, 100),
    ])
    expect run_command("in out")
      == CommandResult { exit_code: 1, stdout: "5 sheets: 1 converted, 0 ambiguous, 4 rejected\n" }
    expect output("analysts") == ["Ann,both,1,1,0", "Bo,unknown,0,0,3"]
  })
}

test "four rulings on the same figures give four outcomes" with scenarios {
  with_tool(() => {
    write_sheets(["A", "B", "C", "D"].map(id => pair("{id},Rye,Ann,2026-03-02", 30, 70)))
    result = run_with_rulings(
      "R1,A,,,,new; R2,B,,,,running_counts,ungerminated; R3,C,,,,running; R4,D,,,,,ungerminated"
    )

    expect result == CommandResult {
      exit_code: 1,
      stdout: "4 sheets: 2 converted, 1 ambiguous, 1 rejected\n"
        + "4 rulings settled 2 sheets: 0 to look at\n",
    }

    expect output("observations") == [
      "A,1,2026-03-06,30,0,0",
      "A,1,2026-03-09,70,0,0",
      "B,1,2026-03-06,30,0,0",
      "B,1,2026-03-09,40,0,0",
    ]
    expect output("trays") == ["A,1,,100,100,0,0,0", "B,1,,100,70,0,0,30"]
    expect output("conventions") == ["A,Ann,new_counts new_percentages", "B,Ann,running_counts"]
    expect output("readings")[..2]
      == ["A,new_counts,yes,", "A,running_counts,no,ruling R1 doesn't allow it"]
    expect output("rejected") == ["C,Ann,tray 1: nothing accounts for 30 of its 100 seeds"]
    expect output("ambiguous")[0].starts_with("D,")
    expect read_file("out/ruling_checks.csv")
      == "ruling,finding,covered,settled\n"
        + "R1,applied,1,1\nR2,applied,1,1\nR3,applied,1,0\nR4,applied,1,0\n"
    expect read_file("out/ruled_sheets.csv")
      == "sheet,ruling,effect\nA,R1,settled\nB,R2,settled\nC,R3,\nD,R4,\n"
  })
}

test "an analyst's ruling covers both of its dates, and leaves the habits alone" with scenarios {
  with_tool(() => {
    write_sheets([
      pair("A,Rye,Ann,2026-03-01", 30, 70),
      pair("B,Rye,ANN,2026-03-02", 30, 70),
      pair("C,Rye,Ann,2026-03-09", 30, 70),
      pair("D,Rye,Ann,2026-03-10", 30, 70),
      pair("E,Rye,Bo,2026-03-05", 30, 70),
    ])
    expect run_with_rulings("R1,,ann,2026-03-02,2026-03-09,New") == CommandResult {
      exit_code: 1,
      stdout: "5 sheets: 2 converted, 3 ambiguous, 0 rejected\n"
        + "1 ruling settled 2 sheets: 0 to look at\n",
    }

    expect output("ruling_checks") == ["R1,applied,2,2"]
    expect output("ruled_sheets") == ["B,R1,settled", "C,R1,settled"]
    expect output("analysts") == ["Ann,unknown,0,0,4", "Bo,unknown,0,0,1"]
  })
}

test "a ruling that one sheet contradicts is applied to none" with scenarios {
  with_tool(() => {
    write_sheets([
      pair("A,Rye,Ann,2026-03-02", 30, 70),
      pair("B,Rye,Ann,2026-03-02", 60, 100),
      pair("C,Rye,Ann,2026-03-02", 60, 25),
    ])
    expect run_with_rulings("R1,,Ann,,,new,ungerminated") == CommandResult {
      exit_code: 1,
      stdout: "3 sheets: 1 converted, 1 ambiguous, 1 rejected\n"
        + "1 ruling settled 0 sheets: 1 to look at\n",
    }

    expect output("ruling_checks") == ["R1,contradicted,3,0"]
    expect output("ruled_sheets") == ["A,R1,", "B,R1,contradicts", "C,R1,"]
    expect output("observations") == ["B,1,2026-03-06,60,0,0", "B,1,2026-03-09,40,0,0"]
  })
}

test "a name that's typed another way still contradicts its analyst's ruling" with scenarios {
  with_tool(() => {
    names = [
      ("Yıldız", "YILDIZ"),
      ("ipek", "İpek"),
      ("O'Neil", "O’Neil"),
      ("Ann Lee", "Ann \u{a0}Lee"),
      ("Bo", "Boe"),
    ]

    var sheets = List<Entry>(), rulings = List<Text>()
    for at, (name, retyped) in names {
      sheets.push(pair("A{at + 1},Rye,{name},2026-03-02", 30, 70))
      sheets.push(pair("B{at + 1},Rye,{retyped},2026-03-02", 60, 100))
      rulings.push("R{at + 1},,{name},,,new")
    }

    write_sheets(sheets)
    expect run_with_rulings(rulings.join("; ")) == CommandResult {
      exit_code: 1,
      stdout: "10 sheets: 6 converted, 4 ambiguous, 0 rejected\n"
        + "5 rulings settled 1 sheet: 4 to look at\n",
    }

    expect output("ruling_checks") == [
      "R1,contradicted,2,0",
      "R2,contradicted,2,0",
      "R3,contradicted,2,0",
      "R4,contradicted,2,0",
      "R5,applied,1,1",
    ]
    expect output("analysts").map(row => row.cut(',').0)
      == ["Yıldız", "ipek", "O'Neil", "Ann Lee", "Bo", "Boe"]
  })
}

test "a ruling that rules nothing takes a sheet out of its analyst's" with scenarios {
  with_tool(() => {
    write_sheets([pair("A,Rye,Ann,2026-03-02", 30, 70), pair("B,Rye,Ann,2026-03-02", 60, 100)])
    write_file("in/certificates.csv", certificates_csv("C1,A,100"))
    expect run_with_rulings("R1,,Ann,,,new; R2,B") == CommandResult {
      stdout: "2 sheets: 2 converted, 0 ambiguous, 0 rejected\n"
        + "1 certificate kept as issued: 0 to look at\n"
        + "2 rulings settled 1 sheet: 0 to look at\n",
    }

    expect output("ruling_checks") == ["R1,applied,1,1", "R2,applied,1,0"]
  })
}

test "a ruling mends no mistake, misfit or rounding" with scenarios {
  with_tool(() => {
    write_sheets([
      pair("A,Rye,Ann,2026-03-02", 60, 85),
      pair("B,Rye,Ann,2026-03-02,95", 70, 85),
      Entry { row: "C,Rye,Ann,2026-03-02", counts: "1,day 4,60; 1,2027-03-03,25" },
      Entry { row: "D,Rye,Ann,2026-03-02", trays: "1,200", counts: "1,day 4,40%; 1,day 7,90%" },
      pair("E,Rye,Ann,2026-03-02,,,,,Z", 60, 25),
    ])
    expect run_with_rulings("R1,,Ann,,,running,ungerminated") == CommandResult {
      exit_code: 1,
      stdout: "5 sheets: 1 converted, 1 ambiguous, 3 rejected\n"
        + "1 ruling settled 1 sheet: 0 to look at\n",
    }

    expect output("ruling_checks") == ["R1,applied,5,1"]
    expect output("trays") == ["A,1,,100,85,0,0,15"]
    expect output("ambiguous")[0].starts_with("D,")
  })
}

test "an unused ruling is to be looked at, even if every sheet is converted" with scenarios {
  with_tool(() => {
    write_sheets([Entry { row: "A,Rye,Ann,2026-03-02", trays: "1,50", counts: "1,2026-03-06,40" }])
    write_file("in/certificates.csv", certificates_csv("C1,A,40"))
    rows = "R1,,Ann,,2026-03-02,percentages,ungerminated; R2,,Ann,2026-03-03,,counts"
    expect run_with_rulings(rows) == CommandResult {
      exit_code: 1,
      stdout: "1 sheet: 1 converted, 0 ambiguous, 0 rejected\n"
        + "1 certificate kept as issued: 0 to look at\n"
        + "2 rulings settled 1 sheet: 1 to look at\n",
    }

    expect output("trays") == ["A,1,,50,20,0,0,30"]
    expect output("ruling_checks") == ["R1,applied,1,1", "R2,unused,0,0"]
  })
}

test "a faulty ruling stops the run, with its line" with scenarios {
  with_tool(() => {
    write_sheets([pair("A,Rye,Ann,2026-03-02", 30, 70), pair("B,Rye,Ann,2026-03-02", 30, 70)])
    result = run_with_rulings(
      each(
        "R1,,Ann,,2026-03-09,new; R2,,ANN,2026-03-09,,running",
        "R1,,O'Neil,,,new; R2,,O’NEIL,2026-03-01,,running",
        "R1,A,,,,new; R2,B,,,,cumulative",
      )
    )

    expect result.exit_code == 2 and result.stdout == ""
    expect result.stderr.starts_with("germinate: rulings.csv line 3: ")
    expect read_file("out/tests.csv") is none
  })
}

test "rulings that can't be read stop the run" with scenarios {
  with_tool(() => {
    write_file("in/rulings.csv", each([u8(0xff)], [u8('x')]))
    result = run_command("in out")
    expect result.exit_code == 2 and result.stderr.contains("rulings.csv")
    expect read_file("out/tests.csv") is none
  })
}

test "rulings are reported only if there's a rulings.csv, even one with no rows" with scenarios {
  with_tool(() => {
    summary = "1 sheet: 1 converted, 0 ambiguous, 0 rejected\n"
    write_file("in/rulings-2025.csv", rulings_csv("R1,A,,,,new"))
    write_file("in/Rulings.csv", rulings_csv("R1,A,,,,new"))
    expect run_command("in plain") == CommandResult { stdout: summary }
    expect read_file("plain/ruling_checks.csv") is none
    expect read_file("plain/ruled_sheets.csv") is none

    expect run_with_rulings("")
      == CommandResult { stdout: "{summary}0 rulings settled 0 sheets: 0 to look at\n" }
    expect output("ruling_checks").is_empty() and output("ruled_sheets").is_empty()
  })
}

test "a written-off retest keeps a sound link, and its lot still counts" with scenarios {
  with_tool(() => {
    write_sheets([
      pair("A,,Ann,2026-03-02", 60, 40),
      pair("B,,Cy,2026-03-16,,,,,A", 30, 70),
      pair("C,,Ann,2026-03-30,,,,,B", 60, 40),
      pair("D,Rye,Cy,2026-03-16,,,,,A", 60, 40),
      pair("E,Wheat,Ann,2026-03-16,,,,,A", 60, 40),
    ])
    expect run_with_rulings("R1,,Cy,,,unusable").exit_code == 1
    expect output("tests")[1..] == [
      "B,,Cy,2026-03-16,A,A,written_off,,,,,",
      "C,,Ann,2026-03-30,B,A,converted,100,100,0,0,0",
      "D,Rye,Cy,2026-03-16,,,written_off,,,,,",
      "E,Wheat,Ann,2026-03-16,,,rejected,,,,,",
    ]
  })
}

test "a written-off sheet has a test and its readings, and isn't to be looked at" with scenarios {
  with_tool(() => {
    write_sheets([pair("A,Rye,Ann,2026-03-02", 60, 40), pair("B,Rye,Ann,2026-03-02,95", 70, 85)])
    expect run_command("in plain").exit_code == 1
    expect run_with_rulings("R1,B,,,,unusable") == CommandResult {
      stdout: "2 sheets: 1 converted, 0 ambiguous, 0 rejected, 1 written off\n"
        + "1 ruling settled 0 sheets: 0 to look at\n",
    }

    expect output("tests")[1] == "B,Rye,Ann,2026-03-02,,,written_off,,,,,"
    expect output("ruled_sheets") == ["B,R1,written_off"]
    expect output("ruling_checks") == ["R1,applied,1,0"]
    expect output("rejected").is_empty()
    for name in ["trays", "observations", "conventions", "readings", "analysts"] {
      expect read_file("out/{name}.csv") == read_file("plain/{name}.csv")
    }
  })
}

test "an analyst's month is written off, whatever held each sheet back" with scenarios {
  with_tool(() => {
    write_sheets([
      pair("A,Rye,Ann,2026-03-02", 60, 40),
      pair("B,Rye,Cy,2026-03-01", 30, 70),
      pair("C,Rye,cy,2026-03-16", 60, 10),
      Entry { row: "D,Rye,Cy,2026-03-31", counts: "1,day 4,60; 1,day 7,torn" },
      pair("E,Rye,Cy,2026-04-01,95", 70, 85),
    ])
    expect run_with_rulings("R1,,Cy,2026-03-01,2026-03-31,Unusable,-") == CommandResult {
      exit_code: 1,
      stdout: "5 sheets: 1 converted, 0 ambiguous, 1 rejected, 3 written off\n"
        + "1 ruling settled 0 sheets: 0 to look at\n",
    }

    expect output("ruled_sheets") == ["B,R1,written_off", "C,R1,written_off", "D,R1,written_off"]
    expect output("rejected") == ["E,Cy,no reading fits"] and output("ambiguous").is_empty()
    expect output("ruling_checks") == ["R1,applied,3,0"]
    expect output("readings").count(row => row.starts_with("B,") and row.ends_with(",yes,")) == 4
    expect not output("readings").any(row => row.starts_with("D,"))
  })
}

test "a sheet's own ruling rescues it from its analyst's write-off" with scenarios {
  with_tool(() => {
    write_sheets([pair("A,Rye,Cy,2026-03-02", 30, 70), pair("B,Rye,Cy,2026-03-02", 30, 70)])
    expect run_with_rulings("R1,,Cy,,,unusable; R2,A,,,,new") == CommandResult {
      stdout: "2 sheets: 1 converted, 0 ambiguous, 0 rejected, 1 written off\n"
        + "2 rulings settled 1 sheet: 0 to look at\n",
    }

    expect output("observations") == ["A,1,2026-03-06,30,0,0", "A,1,2026-03-09,70,0,0"]
    expect output("ruled_sheets") == ["A,R2,settled", "B,R1,written_off"]
  })
}

test "a sheet that's written off doesn't contradict its analyst's ruling" with scenarios {
  with_tool(() => {
    write_sheets([pair("A,Rye,Ann,2026-03-02", 30, 70), pair("B,Rye,Ann,2026-03-02", 60, 10)])
    expect run_with_rulings("R1,,Ann,,,running,ungerminated; R2,B,,,,unusable") == CommandResult {
      stdout: "2 sheets: 1 converted, 0 ambiguous, 0 rejected, 1 written off\n"
        + "2 rulings settled 1 sheet: 0 to look at\n",
    }

    expect output("ruling_checks") == ["R1,applied,1,1", "R2,applied,1,0"]
    expect output("observations") == ["A,1,2026-03-06,30,0,0", "A,1,2026-03-09,40,0,0"]
  })
}

test "a written-off sheet keeps its retest, and its certificate is unchecked" with scenarios {
  with_tool(() => {
    write_sheets([
      pair("A,Rye,Ann,2026-03-02,95", 70, 85),
      pair("B,Rye,Ann,2026-03-23,,,,,A", 60, 40),
    ])
    write_file("in/certificates.csv", certificates_csv("C1,A,95"))
    expect run_with_rulings("R1,A,,,,unusable") == CommandResult {
      exit_code: 1,
      stdout: "2 sheets: 1 converted, 0 ambiguous, 0 rejected, 1 written off\n"
        + "1 certificate kept as issued: 1 to look at\n"
        + "1 ruling settled 0 sheets: 0 to look at\n",
    }

    expect output("tests")[1] == "B,Rye,Ann,2026-03-23,A,A,converted,100,100,0,0,0"
    expect output("certificate_checks") == ["C1,A,unchecked,the sheet wasn't converted"]
  })
}

test "an unusable ruling that covers no sheet is to be looked at" with scenarios {
  with_tool(() => {
    write_sheets([pair("A,Rye,Ann,2026-03-02", 60, 40)])
    expect run_with_rulings("R1,,Cy,,,unusable") == CommandResult {
      exit_code: 1,
      stdout: "1 sheet: 1 converted, 0 ambiguous, 0 rejected\n"
        + "1 ruling settled 0 sheets: 1 to look at\n",
    }

    expect output("ruling_checks") == ["R1,unused,0,0"]
  })
}

test "an unusable ruling with leftovers stops the run, with its line" with scenarios {
  with_tool(() => {
    write_sheets([pair("A,Rye,Ann,2026-03-02,95", 70, 85), pair("B,Rye,Ann,2026-03-02", 60, 10)])
    result = run_with_rulings("R1,A,,,,unusable; R2,B,,,,unusable,ungerminated")
    expect result.exit_code == 2 and result.stdout == ""
    expect result.stderr.starts_with("germinate: rulings.csv line 3: ")
    expect read_file("out/tests.csv") is none
  })
}

test "a sheet that's converted without rulings isn't written off" with scenarios {
  with_tool(() => {
    (row, finding, queried) =
      each(("R1,A,,,,unusable", "ineffective", 1), ("R1,,Ann,,,unusable", "applied", 0))
    expect run_with_rulings(row) == CommandResult {
      exit_code: queried,
      stdout: "1 sheet: 1 converted, 0 ambiguous, 0 rejected\n"
        + "1 ruling settled 0 sheets: {queried} to look at\n",
    }

    expect output("observations") == ["A,1,2026-03-05,21,0,1", "A,1,2026-03-08,23,3,2"]
    expect output("ruled_sheets") == ["A,R1,"] and output("ruling_checks") == ["R1,{finding},1,0"]
  })
}

test "a sheet's own unusable ruling is to be looked at if the sheet is converted" with scenarios {
  with_tool(() => {
    write_sheets([
      Entry { row: "A,Rye,Ann,2026-03-02", counts: "1,day 10,100" },
      pair("B,Rye,Cy,2026-03-02", 60, 40),
      pair("C,Rye,Cy,2026-03-02", 30, 70),
    ])
    expect run_with_rulings("R1,A,,,,unusable; R2,,Cy,,,unusable") == CommandResult {
      exit_code: 1,
      stdout: "3 sheets: 2 converted, 0 ambiguous, 0 rejected, 1 written off\n"
        + "2 rulings settled 0 sheets: 1 to look at\n",
    }

    expect output("ruling_checks") == ["R1,ineffective,1,0", "R2,applied,2,0"]
    expect output("ruled_sheets") == ["A,R1,", "B,R2,", "C,R2,written_off"]
    expect output("observations")[0] == "A,1,2026-03-12,100,0,0"
  })
}

test "a sheet is withdrawn by taking out its counts, and keeps its retest" with scenarios {
  with_tool(() => {
    write_sheets([
      Entry { row: "A,Rye,Ann,2026-03-02", counts: "" },
      Entry { row: "B,Rye,Ann,2026-03-23,,,,,A" },
    ])
    expect run_with_rulings("R1,A,,,,unusable") == CommandResult {
      stdout: "2 sheets: 1 converted, 0 ambiguous, 0 rejected, 1 written off\n"
        + "1 ruling settled 0 sheets: 0 to look at\n",
    }

    expect output("tests") == [
      "A,Rye,Ann,2026-03-02,,,written_off,,,,,",
      "B,Rye,Ann,2026-03-23,A,A,converted,100,90,4,6,0",
    ]
  })
}

// Gives counts.csv running totals of 60, 80, 90 and 100, with this note beside the 80 and the 90.
fn write_noted_counts(note: Str) {
  write_file(
    "in/counts.csv",
    "sheet,tray,date,healthy,abnormal,dead,note\nA,1,day 4,60,,,mould\n"
      + "A,1,day 7,80,,,{note}\nA,1,day 10,90,,,{note}\nA,1,day 14,100,,,\n",
  )
}

const line_break_fault = "a cell has a line break in it, perhaps from a ditto mark (\")"

test "ditto marks that would hide a count stop the run" with scenarios {
  with_tool(() => {
    write_sheets([Entry { row: "A,Rye,Ann,2026-03-02" }])
    write_noted_counts("\"")
    expect run_command("in out") == CommandResult {
      exit_code: 2,
      stderr: "germinate: counts.csv line 3: {line_break_fault}\n",
    }

    expect read_file("out/tests.csv") is none
  })
}

test "ditto marks that would hide a certificate stop the run" with scenarios {
  with_tool(() => {
    write_sheets([pair("A,Rye,Ann,2026-03-02", 60, 40)])
    write_file(
      "in/certificates.csv",
      certificates_csv("").lines()[0]
        + ",issued_at\nC1,A,100,0,0,0,Main lab\nC2,A,100,0,0,0,\"\nC3,A,80,0,0,20,\"\n",
    )
    expect run_command("in out") == CommandResult {
      exit_code: 2,
      stderr: "germinate: certificates.csv line 3: {line_break_fault}\n",
    }

    expect read_file("out/tests.csv") is none
  })
}

test "quoted commas and doubled quotes are read" with scenarios {
  with_tool(() => {
    lot = `"Rye, ""winter"""`
    write_file("in/trays.csv", trays_csv("A,1,100"))
    write_file("in/sheets.csv", sheets_csv("A,LOT,Ann,2026-03-02").replace("LOT", lot))
    write_noted_counts(`""""`)
    expect run_command("in out")
      == CommandResult { stdout: "1 sheet: 1 converted, 0 ambiguous, 0 rejected\n" }
    expect output("tests") == ["A,{lot},Ann,2026-03-02,,,converted,100,100,0,0,0"]
    expect output("observations").map(row => row.split(',').list()[3]) == ["60", "20", "10", "10"]
  })
}

test "input that can't be read writes nothing" with scenarios {
  with_tool(() => {
    expect run_command("x out") == CommandResult {
      exit_code: 2,
      stderr: "germinate: \"x/sheets.csv\": no such file or folder\n",
    }

    write_file("in/counts.csv", counts_csv("Z,1,day 4,1,,"))
    expect run_command("in out") == CommandResult {
      exit_code: 2,
      stderr: "germinate: counts.csv line 2: sheet 'Z' isn't in sheets.csv\n",
    }

    expect read_file("out/tests.csv") is none
  })
}

test "a folder that exists is never replaced" with scenarios {
  with_tool(() => {
    before = read_file("in/trays.csv")
    expect run_command("in in").exit_code == 3
    expect read_file("in/trays.csv") == before and read_file("in/tests.csv") is none
  })
}

test "whatever fails, the output is whole or absent" with scenarios {
  with_tool(() => check_all_or_nothing("in out"))
}
