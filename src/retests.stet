// Links each retest to the test that it repeats. Both stay tests in their own right.
import ./lineage
import ./sheet { Sheet }

// Fills in each retest's `original`, or notes why it has none. `positions` finds a sheet by its id.
pub fn link(edit sheets: List<Sheet>, positions: Map<Text, Size>) {
  // No sheet is removed or has its figures changed, and one that isn't a retest is left untouched.
  claim sheets.size == old sheets.size
  claim every at in 0..sheets.size { is_kept((old sheets)[at], sheets[at]) }

  faults = sheets.map(sheet => find_fault(sheet, sheets, positions))
  roots = lineage.find_roots(List.filled_by(sheets.size, at => {
    earlier = try sheets[at].retest_of

    // A faulty link is made a circle, so that no later retest finds an original through it.
    if faults[at] is none { positions.get(earlier) } else { at }
  }))

  for at in 0..sheets.size {
    if sheets[at].retest_of is none { continue }
    if roots[at] is some(root) {
      sheets[at].original = sheets[root].id
    } else {
      sheets[at].note_mistake(faults[at] else "its chain of retests doesn't lead to an original")
    }
  }
}

spec fn is_kept(before: Sheet, after: Sheet) -> Bool {
  after == Sheet { ..before, original: after.original, mistake: after.mistake }
    and (before.retest_of is not none or after == before)
}

fn find_fault(retest: Sheet, sheets: [Sheet], positions: Map<Text, Size>) -> Text? {
  id = try retest.retest_of
  at = positions.get(id) else return "it's a retest of {id}, which isn't in sheets.csv"
  earlier = sheets[at]
  if retest.lot != earlier.lot and not retest.lot.is_empty() and not earlier.lot.is_empty() {
    return "it's a retest of {id}, which is from another lot"
  }

  if (retest.sown_on, earlier.sown_on) is (some(again), some(first)) and again < first {
    return "it's a retest of {id}, which was sown later"
  }

  none
}
