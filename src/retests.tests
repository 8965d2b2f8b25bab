import random { Rng }
import ./samples { Entry, read_entries }

// Each row has a sheet's id, lot, day of sowing and the sheet that it repeats. Returns each sheet's
// mistake, or else its original.
fn links(rows: [(Str, Str, Int, Str)]) -> List<Text> {
  entries = rows.map(((id, lot, day, of)) => Entry { row: "{id},{lot},,2026-03-0{day},,,,,{of}" })
  read_entries(entries).map(sheet => sheet.mistake else sheet.original else "")
}

test "a retest of a retest leads back to the original, in whatever order they're listed" {
  expect links([("C", "L", 3, "B"), ("A", "L", 1, ""), ("B", "L", 1, "A"), ("D", "", 4, "A")])
    == ["A", "", "A", "A"]
}

test "testing a lot again doesn't by itself make a retest" {
  expect links([("A", "L", 1, ""), ("B", "L", 2, "")]) == ["", ""]
}

test "a faulty link spoils the retest, and not the test that it names" {
  expect links([("A", "L", 2, ""), ("B", "L", 3, "Z"), ("C", "M", 3, "A"), ("D", "L", 1, "A")]) == [
    "",
    "it's a retest of Z, which isn't in sheets.csv",
    "it's a retest of A, which is from another lot",
    "it's a retest of A, which was sown later",
  ]
}

test "a circle of retests has no original, and nor has a retest of a faulty one" {
  lost = "its chain of retests doesn't lead to an original"
  expect links([("A", "L", 1, "A")]) == [lost]
  expect links([("A", "L", 1, "B"), ("B", "L", 1, "A"), ("C", "L", 2, "A")]) == [lost, lost, lost]
  expect links([("A", "L", 1, "Z"), ("B", "L", 2, "A")])[1] == lost
}

test "a retest keeps a mistake of its own, whether or not its link is sound" {
  of = each("A", "Z")
  expect links([("A", "L", 1, ""), ("B", "L", 0, of)])[1].contains("sown_on isn't a date")
}

test "a sheet with no lot or date can't join a retest to another lot, or to a later test" {
  expect links([("A", "L", 1, ""), ("B", "", 2, "A"), ("C", "M", 3, "B"), ("D", "L", 3, "B")])
    == ["", "A", "it leads back to A, which is from another lot", "A"]
  expect links([("A", "L", 5, ""), ("B", "L", 0, "A"), ("C", "L", 4, "B"), ("D", "L", 5, "B")])[2..]
    == ["it leads back to A, which was sown later", "A"]
}

// A sheet whose id is its position. Day 0 isn't a date, and `of` may be past the last sheet.
data Drawn { lot: Text, day: Int, of: Int?, is_counted: Bool }

fn draw_sheets(edit rng: Rng) -> List<Drawn> {
  size = 2 + rng.below(7)
  var drawn = List<Drawn>()
  for at in 0..size {
    is_original = rng.below(at + 2) == 0

    // Links that go just anywhere are mostly circles, so most go to a sheet that's listed earlier.
    choices = if at > 0 and rng.below(3) > 0 { at } else { size + 1 }
    drawn.push(Drawn {
      lot: ["", "", "", "Rye", "Wheat", "Oat"][rng.below(if is_original { 4 } else { 6 })],
      day: if rng.below(5) == 0 { rng.below(4) } else { 2 },
      of: if is_original { none } else { rng.below(choices) },
      is_counted: rng.below(5) > 0,
    })
  }

  drawn
}

// Returns a sheet and all that it leads back to, if each of them suits all that are further back.
fn sound_chain(drawn: [Drawn], start: Int) -> List<Int>? {
  var chain: List<Int> = [start], at = start
  while drawn[at].of is some(next) {
    if next >= drawn.size or chain.has(next) { return none }
    earlier = drawn[next]
    for retest in chain.map(link => drawn[link]) {
      if retest.lot != "" and earlier.lot != "" and retest.lot != earlier.lot { return none }
      if retest.day != 0 and retest.day < earlier.day { return none }
    }

    chain.push(next)
    at = next
  }

  chain
}

type Link = no_link | faulty | to(original: Int) | disputed(original: Int) | through_disputed

// The rules for retests, as NOTES.md gives them. It calls none of the program.
fn model_link(drawn: [Drawn], at: Int) -> Link {
  if drawn[at].of is none { return :no_link }
  chain = sound_chain(drawn, at) else return :faulty
  original = chain[chain.size - 1]
  var lots = Set<Text>()
  for other, sheet in drawn {
    if other != original and sheet.lot != "" and sound_chain(drawn, other)?.last() == original {
      lots.add(sheet.lot)
    }
  }

  if lots.size < 2 or chain.all(link => drawn[link].lot == "") { return :to(original) }
  if drawn[at].lot == "" { :through_disputed } else { :disputed(original) }
}

fn read_drawn(drawn: [Drawn]) -> List<Sheet> {
  var entries = List<Entry>()
  for id, sheet in drawn {
    row = "{id},{sheet.lot},,2026-03-0{sheet.day},,,,,{sheet.of.map(of => "{of}") else ""}"
    entries.push(if sheet.is_counted { Entry { row } } else { Entry { row, counts: "" } })
  }

  read_entries(entries)
}

test "links agree with a plain model, whatever the lots, dates, counts and order" {
  var rng = random.new(3), disputed = 0, through_disputed = 0
  for _ in 0..5000 {
    drawn = draw_sheets(edit rng)
    for at, sheet in read_drawn(drawn) {
      expected = model_link(drawn, at)
      expect sheet.original == if expected is :to(original) { "{original}" } else { none }
      if drawn[at].day == 0 or not drawn[at].is_counted {
        expect sheet.mistake is some(own) and (own.contains("sown_on") or own.contains("no counts"))
        continue
      }

      match expected {
        :no_link | :to(_) => expect sheet.mistake is none
        :faulty => expect sheet.mistake is some(why) and not why.contains("different lots")
        :disputed(original) => {
          expect sheet.mistake
            == "it leads back to {original}, whose retests are from different lots"
          disputed += 1
        }
        :through_disputed => {
          expect sheet.mistake == "its chain of retests doesn't lead to an original"
          through_disputed += 1
        }
      }
    }
  }

  expect disputed > 200 and through_disputed > 20
}
