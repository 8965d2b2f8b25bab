// Draws small laboratories that have several rulings, retypes their analysts' names at random, and
// compares the conversion with a plain model of rulings and names. The model calls none of the
// program. model.tests has the one for a single sheet's figures.
import random { Rng }
import ./conversion { Output, convert, rows_of }
import ./rulings { read_rulings }
import ./samples { Entry, pair, read_entries, rulings_csv }

// Two healthy figures in a tray of 100, and whether they fit each style.
table Pair    | first: Int | second: Int | fits_new: Bool | fits_running: Bool {
  either      | 30         | 70          | true           | true
  alike       | 0          | 100         | true           | true
  new         | 60         | 40          | true           | false
  new_short   | 60         | 25          | true           | false
  total       | 60         | 100         | false          | true
  total_short | 60         | 85          | false          | true
  unfit       | 80         | 70          | false          | false
}

// Returns the seedlings that were new at the second count, by each style that fits and is allowed.
fn Pair.meanings(self, wrote: Str) -> List<Int> {
  var meanings = List<Int>()
  if @fits_new and wrote != "running" { meanings.push(@second) }
  if @fits_running and wrote != "new" { _ = meanings.push_unique(@second - @first) }
  meanings
}

fn Pair.converted(self, wrote: Str, leftovers: Str) -> Int? {
  [only] = @meanings(wrote) else return none
  if leftovers == "ungerminated" or @first + only == 100 { only } else { none }
}

fn Pair.contradicts(self, wrote: Str) -> Bool {
  @meanings(wrote).is_empty() and not @meanings("").is_empty()
}

// The ways to type one piece of a name. No two rows are the same piece.
const pieces: List<List<Text>> = [
  ["i", "I", "ı", "İ", "i\u{307}", "I\u{307}"],
  ["í", "Í", "ı\u{301}", "İ\u{301}"],
  ["į", "Į", "ı\u{328}", "İ\u{328}"],
  ["z", "Z"],
  ["ż", "Ż", "z\u{307}"],
  ["ß", "ss", "SS"],
  ["'", "’"],
  ["‘"],
  [" ", "   ", "\u{a0}", " \u{a0}", "\t", "\u{202f}", "\u{3000}"],
  [""],
]

// A name has the positions of its pieces.
type Name = [Int; 2]

// Returns two analysts' names, which differ in one piece.
fn draw_names(edit rng: Rng) -> [Name; 2] {
  one = [rng.below(pieces.size), rng.below(pieces.size)]
  var other = one
  edit piece = other[rng.below(2)]
  piece = (piece + 1 + rng.below(pieces.size - 1)) % pieces.size
  [one, other]
}

fn type_name(edit rng: Rng, name: Name) -> Text {
  var typed = "N"
  for at in name {
    typed.add(pieces[at][rng.below(pieces[at].size)] + ["n", "N"][rng.below(2)])
  }

  typed
}

// Ids are positions. The first two rulings are those of analysts 0 and 1.
data Laboratory { sheets: List<DrawnSheet> = [], rulings: List<DrawnRuling> = [] }
data DrawnSheet { pair: Pair, analyst: Int, name: Text, ruling: Int }
data DrawnRuling { sheet_and_analyst: Text, wrote: Text, leftovers: Text }

fn draw_ruling(edit rng: Rng, sheet_and_analyst: Str) -> DrawnRuling {
  wrote = ["", "new", "running", "unusable"][rng.below(4)]
  leftovers = if wrote == "unusable" { "" } else { ["", "ungerminated"][rng.below(2)] }
  DrawnRuling { sheet_and_analyst, wrote, leftovers }
}

// Each name is typed afresh wherever it's used, which the model takes no notice of.
fn draw_laboratory(edit rng: Rng) -> Laboratory {
  names = draw_names(edit rng)
  var lab = Laboratory {}
  for name in names {
    typed = type_name(edit rng, name)
    lab.rulings.push(draw_ruling(edit rng, ",{typed}"))
  }

  for id in 0..=rng.below(6) {
    analyst = rng.below(2)
    has_own = rng.below(4) == 0
    ruling = if has_own { lab.rulings.size } else { analyst }
    if has_own { lab.rulings.push(draw_ruling(edit rng, "{id},")) }
    name = type_name(edit rng, names[analyst])
    lab.sheets.push(DrawnSheet { pair: Pair.all[rng.below(Pair.all.size)], analyst, name, ruling })
  }

  lab
}

// Returns the outputs without the rulings, and with them.
fn Laboratory.outputs(self) -> (Output, Output) {
  var entries = List<Entry>(), rows = List<Text>()
  for id, sheet in @sheets {
    entries.push(pair("{id},,{sheet.name},2026-03-01", sheet.pair.first, sheet.pair.second))
  }

  for id, ruling in @rulings {
    rows.push("{id},{ruling.sheet_and_analyst},,,{ruling.wrote},{ruling.leftovers}")
  }

  sheets = read_entries(entries)
  (convert(sheets, none), convert(sheets, none, read_rulings(rulings_csv(rows.join("; ")), sheets)))
}

fn Laboratory.finding(self, id: Int) -> Text {
  covered = @sheets.filter(sheet => sheet.ruling == id)
  if covered.any(sheet => sheet.pair.contradicts(@rulings[id].wrote)) { return "contradicted" }
  is_own = id >= 2
  if is_own and @rulings[id].wrote == "unusable" and covered[0].pair.converted("", "") is not none {
    return "ineffective"
  }

  if covered.is_empty() { "unused" } else { "applied" }
}

fn Laboratory.converted(self, sheet: DrawnSheet) -> Int? {
  if @finding(sheet.ruling) != "applied" { return sheet.pair.converted("", "") }
  sheet.pair.converted(@rulings[sheet.ruling].wrote, @rulings[sheet.ruling].leftovers)
}

fn Laboratory.effect(self, sheet: DrawnSheet) -> Text {
  if sheet.pair.contradicts(@rulings[sheet.ruling].wrote) { return "contradicts" }
  if @rulings[sheet.ruling].wrote == "unusable" and sheet.pair.converted("", "") is none {
    return "written_off"
  }

  if @converted(sheet) is not none and sheet.pair.converted("", "") is none {
    "settled"
  } else {
    ""
  }
}

fn Output.lines(self, name: Str) -> List<Text> { rows_of(self, name).map(row => row.join(",")) }

test "rulings on several sheets at once agree with a plain model" (seed: u64) {
  var rng = random.new(seed)
  lab = draw_laboratory(edit rng)
  var observations = List<Text>(), ruled_sheets = List<Text>(), checks = List<Text>()
  for id, sheet in lab.sheets {
    ruled_sheets.push("{id},{sheet.ruling},{lab.effect(sheet)}")
    second = lab.converted(sheet) else continue
    observations.push("{id},1,2026-03-05,{sheet.pair.first},0,0")
    observations.push("{id},1,2026-03-08,{second},0,0")
  }

  for id in 0..lab.rulings.size {
    covered = lab.sheets.filter(sheet => sheet.ruling == id)
    settled = covered.count(sheet => lab.effect(sheet) == "settled")
    checks.push("{id},{lab.finding(id)},{covered.size},{settled}")
  }

  (plain, ruled) = lab.outputs()
  expect ruled.lines("observations") == observations
  expect ruled.lines("ruled_sheets") == ruled_sheets and ruled.lines("ruling_checks") == checks
  is_any_held_back =
    lab.sheets.any(sheet => lab.converted(sheet) is none and lab.effect(sheet) != "written_off")
  expect ruled.summary.needs_attention()
    == (is_any_held_back or checks.any(row => not row.contains("applied")))

  // Whatever the model says, rulings take nothing away, and leave the habits alone.
  expect plain.lines("observations").all(row => observations.has(row))
  expect ruled.lines("analysts") == plain.lines("analysts")
}

// A sheet shows a style just when it would contradict a ruling that says the other.
test "however names are typed, each analyst has one row, with the styles that their sheets show" (
  seed: u64,
) {
  var rng = random.new(seed)
  lab = draw_laboratory(edit rng)
  var seen = Set<Int>(), rows = List<Text>()
  for first in lab.sheets {
    if not seen.add(first.analyst) { continue }
    own = lab.sheets.filter(sheet => sheet.analyst == first.analyst)
    running = own.count(sheet => sheet.pair.contradicts("new"))
    new = own.count(sheet => sheet.pair.contradicts("running"))
    wrote = ["unknown", "running totals", "new counts", "both"][running.sign() + 2 * new.sign()]
    rows.push("{first.name},{wrote},{running},{new},{own.size - running - new}")
  }

  expect lab.outputs().0.lines("analysts") == rows
}

test "however names are typed, two rulings overlap just when they're for one analyst" {
  var rng = random.new(1)
  for _ in 0..2000 {
    names = draw_names(edit rng)
    second = rng.below(2)
    rows = "R,,{type_name(edit rng, names[0])}; S,,{type_name(edit rng, names[second])}"
    accepted = read_rulings(rulings_csv(rows), []).listed.size catch _ { 0 }
    expect accepted == if second == 0 { 0 } else { 2 }
  }
}
