// Links each retest to the test that it repeats. Both stay tests in their own right.
part proofs/retests

import ./lineage { ancestor, descends, leads_to, step_up }
import ./sheet { Sheet }

// Fills in each retest's `original`, or notes why it has none. `positions` finds a sheet by its id.
pub fn link(edit sheets: List<Sheet>, positions: Map<Text, Size>) {
  proved require is_index(positions, sheets)
  proved require every sheet in sheets { sheet.original is none }

  // No sheet is removed or has its figures changed, and one that isn't a retest is left untouched.
  claim sheets.size == old sheets.size
  claim every at in 0..sheets.size { is_kept((old sheets)[at], sheets[at]) }

  // A retest's original is where its chain ends, provided that the chain stays within one lot and
  // never leads to a later sowing. If such chains give one original several lots, only those with
  // no lot at all are linked. Any other retest has a mistake.
  claim every at in 0..sheets.size {
    if sheets[at].retest_of is not none { is_linked(old sheets, at, sheets[at]) }
  }

  claim keeps_lots_apart(sheets)

  named: List<Size?> =
    List.filled_by(sheets.size, at => positions.get(try sheets[at].retest_of) else at)

  prove named == links(sheets)
  nearest = find_nearest(sheets, named)
  faults = List.filled_by(sheets.size, at => find_fault(sheets, named, nearest, at))

  // A faulty link is made a circle, so that no later retest finds an original through it.
  parents: List<Size?> =
    List.filled_by(sheets.size, at => if faults[at] is none { named[at] } else { at })

  roots = lineage.find_roots(parents)
  prove every at in 0..sheets.size { is_original(sheets, named, at, roots[at]) } by {
    sound_links_suffice(sheets, named, nearest, parents, roots, at)
  }

  is_mixed = find_mixed(sheets, roots)
  prove every root in 0..sheets.size { is_mixed[root] == is_disputed(sheets, named, root) }

  prove every at in 0..sheets.size {
    if roots[at] is not none {
      (nearest.with_lot[at] is none) == is_blank_chain(sheets, named, at)
    }
  } by {
    nearest_shows_blank_chain(sheets, named, nearest, at)
  }

  for at in 0..sheets.size {
    // Each retest so far is linked or has a mistake, and nothing else has changed.
    invariant every done in 0..at {
      is_kept((old sheets)[done], sheets[done])
        and (sheets[done].retest_of is none or is_linked(old sheets, done, sheets[done]))
    }

    if sheets[at].retest_of is none { continue }
    if roots[at] is some(root) and (not is_mixed[root] or nearest.with_lot[at] is none) {
      sheets[at].original = sheets[root].id
    } else if roots[at] is some(root) and sheets[at].lot != "" {
      reason = "it leads back to {sheets[root].id}, whose retests are from different lots"
      sheets[at].note_mistake(reason)
    } else {
      sheets[at].note_mistake(faults[at] else "its chain of retests doesn't lead to an original")
    }
  }
}

spec fn is_kept(before: Sheet, after: Sheet) -> Bool {
  after == Sheet { ..before, original: after.original, mistake: after.mistake }
    and (before.retest_of is not none or after == before)
    and (before.mistake is none or after.mistake == before.mistake)
}

// Whether each original and all the retests that are linked to it give at most one lot between
// them.
pub spec fn keeps_lots_apart(sheets: [Sheet]) -> Bool {
  every retest in sheets {
    every other in sheets {
      if retest.original is some(id) and (other.id == id or other.original == id) {
        retest.lot == other.lot or retest.lot == "" or other.lot == ""
      }
    }
  }
}

// Whether `positions` has just these sheets, which also means that no two have the same id.
pub spec fn is_index(positions: Map<Text, Size>, sheets: [Sheet]) -> Bool {
  every at, sheet in sheets { positions.get(sheet.id) is some(found) and found == at }
    and every id, at in positions { at < sheets.size and sheets[at].id == id }
}

// Has the sheet that each retest names. One that names no sheet gets no further than itself.
spec fn links(sheets: [Sheet]) -> [Size?] {
  range_list(0, sheets.size).map(at => link_of(sheets, at))
}

spec fn link_of(sheets: [Sheet], at: Int) -> Size? {
  id = try (try sheets.get(at)).retest_of
  Size.of(sheets.find_where(earlier => earlier.id == id) else at)
}

spec fn may_repeat(retest: Sheet, earlier: Sheet) -> Bool {
  (retest.lot == earlier.lot or retest.lot == "" or earlier.lot == "")
    and if (retest.sown_on, earlier.sown_on) is (some(again), some(first)) { first <= again }
}

// Whether a sheet could be a retest of the one that it names, and of all that that leads back to.
spec fn suits_chain(sheets: [Sheet], parents: [Size?], at: Int) -> Bool {
  require 0 <= at < sheets.size

  some(some(named)) = parents.get(at) else return true
  every earlier in 0..sheets.size {
    if descends(parents, named, earlier) { may_repeat(sheets[at], sheets[earlier]) }
  }
}

spec fn is_sound_chain(sheets: [Sheet], parents: [Size?], at: Int) -> Bool {
  every link in 0..sheets.size {
    if descends(parents, at, link) { suits_chain(sheets, parents, link) }
  }
}

spec fn leads_soundly_to(sheets: [Sheet], parents: [Size?], at: Int, root: Int) -> Bool {
  leads_to(parents, at, root) and is_sound_chain(sheets, parents, at)
}

spec fn are_different_lots(one: Sheet, other: Sheet) -> Bool {
  one.lot != "" and other.lot != "" and one.lot != other.lot
}

// Whether the sheets whose sound chains end at `root` give two or more lots between them.
spec fn is_disputed(sheets: [Sheet], parents: [Size?], root: Int) -> Bool {
  any one in 0..sheets.size {
    any other in 0..sheets.size {
      leads_soundly_to(sheets, parents, one, root)
        and leads_soundly_to(sheets, parents, other, root)
        and are_different_lots(sheets[one], sheets[other])
    }
  }
}

spec fn is_blank_chain(sheets: [Sheet], parents: [Size?], at: Int) -> Bool {
  every link in 0..sheets.size {
    if descends(parents, at, link) { sheets[link].lot == "" }
  }
}

spec fn may_link(sheets: [Sheet], parents: [Size?], at: Int, root: Int) -> Bool {
  leads_soundly_to(sheets, parents, at, root)
    and (not is_disputed(sheets, parents, root) or is_blank_chain(sheets, parents, at))
}

spec fn is_linked(sheets: [Sheet], at: Int, after: Sheet) -> Bool {
  require 0 <= at < sheets.size

  match after.original {
    some(id) => after.mistake == sheets[at].mistake and any root, first in sheets {
      may_link(sheets, links(sheets), at, root) and first.id == id and first.retest_of is none
    }
    none => after.mistake is not none
      and every root in 0..sheets.size { not may_link(sheets, links(sheets), at, root) }
  }
}

// A sheet with no lot or date suits any other, so a retest is compared with the nearest sheets on
// its chain that have them. These are their positions, for the chain that starts at each sheet.
data Nearest { with_lot: List<Size?>, with_date: List<Size?> }

fn find_nearest(sheets: [Sheet], named: [Size?]) -> Nearest {
  proved require named.size == sheets.size and lineage.are_in_range(named)
  claim is_nearest(sheets, named, result)

  Nearest {
    with_lot: lineage.find_nearest(named, sheets.map(sheet => sheet.lot != "")),
    with_date: lineage.find_nearest(named, sheets.map(sheet => sheet.sown_on is not none)),
  }
}

fn find_fault(sheets: [Sheet], named: [Size?], nearest: Nearest, at: Int) -> Text? {
  proved require 0 <= at < sheets.size and is_nearest(sheets, named, nearest)
  proved require (named[at] is none) == (sheets[at].retest_of is none)
  claim (result is none)
    == (suits_nearest(sheets, named, nearest, at)
      and if named[at] is some(earlier) { sheets[at].retest_of == sheets[earlier].id })

  retest = sheets[at]
  (some(id), some(earlier)) = (retest.retest_of, named[at]) else return none
  if sheets[earlier].id != id { return "it's a retest of {id}, which isn't in sheets.csv" }

  if nearest.with_lot[earlier] is some(other)
      and retest.lot != ""
      and retest.lot != sheets[other].lot {
    return "{relation(retest, sheets[other])}, which is from another lot"
  }

  other = try nearest.with_date[earlier]
  if (retest.sown_on, sheets[other].sown_on) is (some(again), some(first)) and again < first {
    return "{relation(retest, sheets[other])}, which was sown later"
  }

  none
}

// Returns, at each root's position, whether the sheets that have that root give several lots.
fn find_mixed(sheets: [Sheet], roots: [Size?]) -> List<Bool> {
  proved require roots.size == sheets.size and lineage.are_in_range(roots)
  claim result.size == sheets.size
    and every root in 0..sheets.size { result[root] == are_mixed(sheets, roots, root, sheets.size) }

  var first_with_lot: List<Size?> = List.filled(sheets.size, none)
  var is_mixed = List.filled(sheets.size, false)
  for at, sheet in sheets {
    invariant every top in 0..sheets.size {
      is_mixed[top] == are_mixed(sheets, roots, top, at) and match first_with_lot[top] {
        some(found) => found < at and has_root(roots, found, top) and sheets[found].lot != ""
        none => every done in 0..at { not has_root(roots, done, top) or sheets[done].lot == "" }
      }
    }

    root = roots[at] else continue
    if sheet.lot == "" { continue }
    if first_with_lot[root] is some(first) {
      if sheets[first].lot != sheet.lot { is_mixed[root] = true }
    } else {
      first_with_lot[root] = at
    }
  }

  is_mixed
}

fn relation(retest: Sheet, earlier: Sheet) -> Text {
  if retest.retest_of == earlier.id {
    "it's a retest of {earlier.id}"
  } else {
    "it leads back to {earlier.id}"
  }
}
