// Links each retest to the test that it repeats. Both stay tests in their own right.
import ./lineage { descends, leads_to }
import ./sheet { Sheet }

// Fills in each retest's `original`, or notes why it has none. `positions` finds a sheet by its id.
pub fn link(edit sheets: List<Sheet>, positions: Map<Text, Size>) {
  proved require is_index(positions, sheets)
  proved require every sheet in sheets { sheet.original is none }

  // No sheet is removed or has its figures changed, and one that isn't a retest is left untouched.
  claim sheets.size == old sheets.size
  claim every at in 0..sheets.size { is_kept((old sheets)[at], sheets[at]) }

  // A retest's original is where its chain ends, provided that the chain stays within one lot and
  // never leads to a later sowing. Otherwise it has a mistake.
  claim every at in 0..sheets.size {
    if sheets[at].retest_of is not none { is_linked(old sheets, at, sheets[at]) }
  }

  faults = sheets.map(sheet => find_fault(sheet, sheets, positions))
  parents: List<Size?> = List.filled_by(sheets.size, at => {
    earlier = try sheets[at].retest_of

    // A faulty link is made a circle, so that no later retest finds an original through it.
    if faults[at] is none { positions.get(earlier) } else { at }
  })

  roots = lineage.find_roots(parents)
  for at in 0..sheets.size {
    invariant every later in at..sheets.size { sheets[later] == (old sheets)[later] }

    // Each retest so far is linked or has a mistake, and nothing else has changed.
    invariant every done in 0..at {
      is_kept((old sheets)[done], sheets[done])
        and (sheets[done].retest_of is none or is_linked(old sheets, done, sheets[done]))
    }

    if sheets[at].retest_of is none { continue }
    if roots[at] is some(root) {
      sheets[at].original = sheets[root].id
    } else {
      sheets[at].note_mistake(faults[at] else "its chain of retests doesn't lead to an original")
    }
  }
}

spec fn is_kept(before: Sheet, after: Sheet) -> Bool {
  after == Sheet { ..before, original: after.original, mistake: after.mistake }
    and (before.retest_of is not none or after == before)
    and (before.mistake is none or after.mistake == before.mistake)
}

// Whether `positions` has just these sheets, which also means that no two have the same id.
pub spec fn is_index(positions: Map<Text, Size>, sheets: [Sheet]) -> Bool {
  every at, sheet in sheets { positions.get(sheet.id) is some(found) and found == at }
    and every id, at in positions { at < sheets.size and sheets[at].id == id }
}

// Has the sheet that each retest names. One that names no sheet gets no further than itself.
spec fn links(sheets: [Sheet]) -> [Size?] {
  range_list(0, sheets.size).map(at => link_of(sheets, at))
}

spec fn link_of(sheets: [Sheet], at: Int) -> Size? {
  id = try (try sheets.get(at)).retest_of
  Size.of(sheets.find_where(earlier => earlier.id == id) else at)
}

spec fn may_repeat(retest: Sheet, earlier: Sheet) -> Bool {
  (retest.lot == earlier.lot or retest.lot == "" or earlier.lot == "")
    and if (retest.sown_on, earlier.sown_on) is (some(again), some(first)) { first <= again }
}

// Whether a sheet could be a retest of the one that it names, and of all that that leads back to.
spec fn suits_chain(sheets: [Sheet], parents: [Size?], at: Int) -> Bool {
  require 0 <= at < sheets.size

  some(some(named)) = parents.get(at) else return true
  every earlier in 0..sheets.size {
    if descends(parents, named, earlier) { may_repeat(sheets[at], sheets[earlier]) }
  }
}

spec fn is_sound_chain(sheets: [Sheet], parents: [Size?], at: Int) -> Bool {
  every link in 0..sheets.size {
    if descends(parents, at, link) { suits_chain(sheets, parents, link) }
  }
}

spec fn is_linked(sheets: [Sheet], at: Int, after: Sheet) -> Bool {
  require 0 <= at < sheets.size

  match after.original {
    some(id) => after.mistake == sheets[at].mistake
      and is_sound_chain(sheets, links(sheets), at)
      and any root, first in sheets {
        leads_to(links(sheets), at, root) and first.id == id and first.retest_of is none
      }
    none => after.mistake is not none and every root in 0..sheets.size {
      not (leads_to(links(sheets), at, root) and is_sound_chain(sheets, links(sheets), at))
    }
  }
}

fn find_fault(retest: Sheet, sheets: [Sheet], positions: Map<Text, Size>) -> Text? {
  proved require is_index(positions, sheets)
  claim (result is none)
    == (retest.retest_of is none or any earlier in sheets {
      retest.retest_of == earlier.id and may_repeat(retest, earlier)
    })

  id = try retest.retest_of
  at = positions.get(id) else return "it's a retest of {id}, which isn't in sheets.csv"
  earlier = sheets[at]
  if retest.lot != earlier.lot and not retest.lot.is_empty() and not earlier.lot.is_empty() {
    return "it's a retest of {id}, which is from another lot"
  }

  if (retest.sown_on, earlier.sown_on) is (some(again), some(first)) and again < first {
    return "it's a retest of {id}, which was sown later"
  }

  none
}
