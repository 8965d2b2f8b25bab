// Whole runs that test keeping and checking certificates, and finding their file.
import server/scenarios { CommandResult, read_file, run_command, write_file }
import ../main { output, with_tool, write_sheets }
import ../samples { Entry, certificates_csv }

table Stem | text: Str      | is_noticed: Bool {
  plural   | "certificates" | true
  singular | "certificate"  | true
  short    | "certificat"   | false
  prefixed | "acertificate" | false
  other    | "notes"        | false
}

const endings: List<Text> = [".csv", "", ".CSV", ".csv.csv", " (1).csv", "_2025.xlsx", "-é.txt"]

// `capitals` has a bit for each letter of the stem.
data Name { stem: Stem, capitals: u16, ending: u8 }
type Names = List<Name> where it.size <= 4

fn Name.spell(self) -> Text {
  var name = ""
  for at in 0..@stem.text.size {
    letter = @stem.text[at..at + 1]
    name.add(if ((@capitals >> at) & 1) == 1 { letter.upper_ascii() } else { letter })
  }

  name + endings[Int(@ending) % endings.size]
}

test "certificates are kept byte for byte, even if the counts disagree" with scenarios {
  with_tool(() => {
    rows = certificates_csv("\"C1\",A, 88.0 ; C2,A,91; C3,Z,50")
    issued = "\u{feff}" + rows.replace("\n", ",signed\r\n")
    write_file("in/certificates.csv", issued)
    result = run_command("in out")
    expect result.exit_code == 1
    expect result.stdout.ends_with("\n3 certificates kept as issued: 2 to look at\n")
    expect read_file("out/certificates.csv") == issued
    expect output("certificate_checks") == [
      "C1,A,agrees,",
      "C2,A,differs,healthy_percent is 91 but the counts give 44 of 50",
      "C3,Z,unchecked,the sheet isn't in sheets.csv",
    ]
    expect output("trays") == ["A,1,,50,44,3,3,0"]
  })
}

test "any certificate that isn't found to agree is to be looked at" with scenarios {
  with_tool(() => {
    write_sheets([Entry { row: "A,Rye,Ann,2026-03-02" }])
    rows = certificates_csv("C1,A,90,4,6,0; C2,A,91,3,6,0; C3,Z,90; C4,A,>90")
    issued = "\u{feff}" + rows.replace("\n", "\r\n")
    write_file("in/certificates.csv", issued)
    expect run_command("in out") == CommandResult {
      exit_code: 1,
      stdout: "1 sheet: 1 converted, 0 ambiguous, 0 rejected\n"
        + "4 certificates kept as issued: 3 to look at\n",
    }

    expect read_file("out/certificates.csv") == issued
    expect output("certificate_checks").map(row => row.split(',').list()[2])
      == ["agrees", "differs", "unchecked", "unchecked"]
  })
}

test "certificates that can't be read stop the run, and aren't left behind" with scenarios {
  with_tool(() => {
    write_file("in/certificates.csv", each([u8(0xff)], [u8('x')]))
    expect run_command("in out").exit_code == 2
    expect read_file("out/tests.csv") is none
  })
}

test "certificates under another name stop the run" with scenarios {
  with_tool(() => {
    write_file("in/Certificates.csv", certificates_csv("C-1,A,95,2,3,0"))
    expect run_command("in out") == CommandResult {
      exit_code: 2,
      stderr: "germinate: found 'Certificates.csv', but certificates are read only from "
        + "certificates.csv\n",
    }

    expect read_file("out/tests.csv") is none
  })
}

test "of several misnamed certificate files, the first in byte order is given" with scenarios {
  with_tool(() => {
    write_file("in/certificates.csv.csv", certificates_csv("C-1,A,95,2,3,0"))
    write_file("in/certificate.csv", certificates_csv(""))
    result = run_command("in out")
    expect result.exit_code == 2 and result.stdout == ""
    expect result.stderr.contains("'certificate.csv'")
    expect read_file("out/tests.csv") is none
  })
}

test "beside certificates.csv, other names are ignored" with scenarios {
  with_tool(() => {
    write_file("in/certificates.csv", certificates_csv("C-1,A,88,6,6,0"))
    write_file("in/certificates-2025.csv", certificates_csv("C-0,A,95,2,3,0"))
    expect run_command("in out") == CommandResult {
      stdout: "1 sheet: 1 converted, 0 ambiguous, 0 rejected\n"
        + "1 certificate kept as issued: 0 to look at\n",
    }
  })
}

test "whatever the folder holds, certificates are kept or the run stops" (names: Names)
    with scenarios {
  with_tool(() => {
    issued = certificates_csv("C-1,A,88")
    for name in names { write_file("in/{name.spell()}", issued) }
    noticed = names.filter(name => name.stem.is_noticed).map(name => name.spell())
    result = run_command("in out")
    if noticed.has("certificates.csv") {
      expect result.exit_code == 0 and read_file("out/certificates.csv") == issued
    } else if noticed.min() is some(first) {
      expect result.exit_code == 2 and result.stderr.contains("'{first}'")
      expect read_file("out/tests.csv") is none
    } else {
      expect result == CommandResult { stdout: "1 sheet: 1 converted, 0 ambiguous, 0 rejected\n" }
    }
  })
}
