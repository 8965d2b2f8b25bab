import random

// What may be typed between two commas. `cell` is none if it isn't a whole cell on one line.
table Typed  | text: Str       | cell: Str? {
  word       | "mould"         | "mould"
  blank      | ""              | ""
  comma      | `"wet, torn"`   | "wet, torn"
  doubled    | `""""`          | `"`
  ditto      | `"`             | none
  opening    | `"see`          | none
  closing    | `above"`        | none
  wrapped    | "\"wet\ntorn\"" | none
  wrapped_cr | "\"wet\rtorn\"" | none
  only_break | "\"\r\n\""      | none
}

fn draw_cell(edit rng: random.Rng) -> Typed {
  Typed.all[rng.below(if rng.below(4) == 0 { Typed.all.size } else { 4 })]
}

// Every table is read by each_row. Here only the first of two columns is asked for.
test "each line that isn't blank is a row of its own, or the reading stops at the first that isn't" {
  var rng = random.new(1), stopped = 0
  for _ in 0..5000 {
    ending = ["\n", "\r\n"][rng.below(2)]
    heading = draw_cell(edit rng)
    var text = "read,{heading.text}", expected = List<Text>()
    var faulty_line: Int? = if heading.cell is none { 1 } else { none }
    for line in 2..2 + rng.below(6) {
      text.add(ending)
      if rng.below(6) == 0 { continue }
      (first, second) = (draw_cell(edit rng), draw_cell(edit rng))
      text.add("{first.text},{second.text}")
      if faulty_line is not none { continue }
      match (first.cell, second.cell) {
        (some(""), some("")) => {}
        (some(cell), some(_)) => expected.push("t.csv line {line}: {cell}")
        else => faulty_line = line
      }
    }

    var rows = List<Text>(), fault = ""
    each_row("t.csv", text, "read", row => rows.push(row.locate(row.text("read")))) catch e {
      fault = e.message
    }

    expect rows == expected
    if faulty_line is some(line) {
      expect fault.starts_with("t.csv") and fault.contains(" line {line}")
      stopped += 1
    } else {
      expect fault == ""
    }
  }

  expect 1000 < stopped < 4000
}
