// germinate INPUT OUTPUT
//
// Reads the tables in one folder, and writes the converted tables to a new one.
import cli
import file_trees
import io
import system
import ./archive
import ./certificates { Register, read_register }
import ./conversion { Output, convert }
import ./report { File }
import ./rows { BadTable }
import ./rulings { Rulings, read_rulings }
import ./sheet { Sheet }

// A run only writes by making a folder, and never asks for that to replace what's there.
claim never uses files except [
  io.read_text,
  io.exists,
  io.list_names,
  file_trees.save_tree_with,
  file_trees.TreeWriter.add_file,
]

claim before file_trees.save_tree_with(_, options, _) {
  not options.replace_target and not options.allow_empty_target
}

// Converts germination counting sheets into tests, trays and dated observations. Exits with 1 if
// the output lists something for a person to look at.
data Options {
  // the folder with sheets.csv, trays.csv, counts.csv and any certificates.csv or rulings.csv
  input: cli.File,
  output: cli.File,  // the folder to create
}

Options is cli.Cli { input as "INPUT", output as "OUTPUT" }

fn convert_folder(folder: Path) -> Output {
  sheets = archive.read_sheets(
    io.read_text("{folder}/sheets.csv"),
    io.read_text("{folder}/trays.csv"),
    io.read_text("{folder}/counts.csv"),
  )

  rulings = find_rulings(folder, sheets)
  register = find_certificates(folder)
  convert(sheets, register, rulings)
}

fn find_rulings(folder: Path, sheets: [Sheet]) -> Rulings? {
  read_rulings(try read_optional("{folder}/rulings.csv"), sheets)
}

fn find_certificates(folder: Path) -> Register? {
  if read_optional("{folder}/certificates.csv") is some(issued) { return read_register(issued) }
  refuse_misnamed_certificates(folder)
  none
}

// A broken link exists, so it stops the run and isn't taken for a table that was left out.
fn read_optional(path: Path) -> Text? {
  if io.exists(path) { io.read_text(path) } else { none }
}

// Certificates under another name would be neither kept nor checked.
fn refuse_misnamed_certificates(folder: Path) {
  misnamed = io.list_names(folder).filter(name => name.lower_ascii().starts_with("certificate"))
  if misnamed.min_by(name => system.raw_name_bytes(name)) is some(name) {
    fail BadTable {
      message: "found '{name}', but certificates are read only from certificates.csv",
    }
  }
}

// The folder appears whole or not at all, and never replaces anything.
fn save(folder: Path, files: [File]) {
  options = system.TreeOptions { max_total_bytes: Size.largest(), mode: 0o666 }
  file_trees.save_tree_with(folder, options, tree => {
    for file in files { tree.add_file(file.name, fill: add => add(file.contents)) }
  })
}

fn report_error(exit_code: u8, message: Str) -> u8 {
  io.report(exit_code, "germinate: {system.unquoted_line(message)}")
}

fn main() -> u8 {
  options = cli.read<Options>("germinate") catch e { return cli.report(e) }
  converted = convert_folder(options.input.path()) catch e {
    return match e {
      BadTable(fault) => report_error(2, fault.message)
      io.Error(fault) => report_error(2, "{fault}")
    }
  }

  save(options.output.path(), converted.files) catch e {
    return report_error(3, "can't create {options.output.text()}: {e}")
  }

  Console.print(converted.summary.describe())
  if converted.summary.needs_attention() { 1 } else { 0 }
}
