import random

fn split(seeds: Int, bounds: [(Int, Int); 4]) -> Split {
  var spans = [Span.exactly(0); 4]
  for at, (least, most) in bounds { spans[at] = Span { least, most } }
  Split { seeds, spans }
}

test "a final result settles what rounding left open" {
  tray = split(200, [(179, 181), (9, 11), (9, 11), (0, 0)])
  expect narrow([tray], split(200, [(0, 200); 4])) == [tray]
  expect narrow([tray], split(200, [(181, 181), (9, 9), (0, 200), (0, 200)]))
    == [split(200, [(181, 181), (9, 9), (10, 10), (0, 0)])]
}

test "categories that each fit alone may not fit together" {
  // Only the first tray can have healthy or abnormal seeds, and the final result needs one of each.
  trays = [split(1, [(0, 1), (0, 1), (0, 0), (0, 0)]), split(2, [(0, 0), (0, 0), (0, 2), (0, 2)])]
  expect narrow(trays, split(3, [(1, 1), (1, 1), (0, 1), (0, 1)])) is none
}

fn allows(candidate: Split, totals: [Int]) -> Bool {
  totals.sum() == candidate.seeds
    and [0, 1, 2, 3].all(at => candidate.spans[at].least <= totals[at] <= candidate.spans[at].most)
}

// Lists every choice of totals for the trays that suits both them and the final result.
fn every_solution(trays: [Split], final: Split) -> List<List<[Int; 4]>> {
  var found: List<List<[Int; 4]>> = [[]]
  for tray in trays {
    var longer = List<List<[Int; 4]>>()
    for code in 0..256 {
      totals = [code % 4, code / 4 % 4, code / 16 % 4, code / 64]
      if allows(tray, totals) {
        for earlier in found { longer.push(earlier + [totals]) }
      }
    }

    found = longer
  }

  found.filter(rows => allows(final, [0, 1, 2, 3].map(at => rows.sum(row => row[at]))))
}

fn random_split(edit rng: random.Rng, seeds: Int) -> Split {
  var spans = [Span.exactly(0); 4]
  for _ in 0..seeds { spans[rng.below(4)].least += 1 }
  for edit span in spans {
    span.most = span.least + rng.below(3)
    span.least = max(span.least - rng.below(2), 0)
  }

  if rng.below(20) == 0 { spans[0] = Span.exactly(rng.below(3)) }
  Split { seeds, spans }
}

test "agrees with trying every choice of totals" {
  var rng = random.new(1), solvable = 0
  for _ in 0..1500 {
    var trays = List<Split>()
    for _ in 0..=rng.below(3) { trays.push(random_split(edit rng, rng.below(4))) }
    final = random_split(edit rng, trays.sum(tray => tray.seeds))
    solutions = every_solution(trays, final)
    narrowed = narrow(trays, final)
    expect (narrowed is none) == solutions.is_empty()
    if narrowed is some(splits) {
      solvable += 1
      for at, tray in splits {
        for category, span in tray.spans {
          totals = solutions.map(rows => rows[at][category])
          expect totals.min() == span.least and totals.max() == span.most
        }
      }
    }
  }

  expect 300 < solvable < 1400  // Both outcomes were tried.
}
