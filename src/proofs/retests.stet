// Why it's enough to compare each retest with the nearest sheets that have a lot and a date.
part of retests

spec fn is_nearest(sheets: [Sheet], named: [Size?], nearest: Nearest) -> Bool {
  lineage.are_nearest(named, sheets.map(sheet => sheet.lot != ""), nearest.with_lot)
    and lineage.are_nearest(
      named,
      sheets.map(sheet => sheet.sown_on is not none),
      nearest.with_date,
    )
}

spec fn suits_nearest(sheets: [Sheet], named: [Size?], nearest: Nearest, at: Int) -> Bool {
  require 0 <= at < sheets.size and is_nearest(sheets, named, nearest)

  earlier = named[at] else return true
  (if nearest.with_lot[earlier] is some(other) {
    sheets[at].lot == "" or sheets[at].lot == sheets[other].lot
  })
    and if nearest.with_date[earlier] is some(other) {
      if (sheets[at].sown_on, sheets[other].sown_on) is (some(again), some(first)) {
        first <= again
      }
    }
}

// Whether `parents` has the links that suit the nearest sheets, and a circle for each other one.
spec fn are_sifted(sheets: [Sheet], named: [Size?], nearest: Nearest, parents: [Size?]) -> Bool {
  is_nearest(sheets, named, nearest)
    and parents.size == sheets.size
    and every at in 0..sheets.size {
      if suits_nearest(sheets, named, nearest, at) {
        parents[at] == named[at]
      } else {
        parents[at] is some(own) and own == at
      }
    }
}

spec fn is_original(sheets: [Sheet], named: [Size?], at: Int, found: Size?) -> Bool {
  match found {
    some(root) => leads_to(named, at, root) and is_sound_chain(sheets, named, at)
    none => every root in 0..sheets.size {
      not (leads_to(named, at, root) and is_sound_chain(sheets, named, at))
    }
  }
}

// Whether each sheet with a root suits the nearest sheets, and names one that has a root too.
spec fn are_rooted(sheets: [Sheet], named: [Size?], nearest: Nearest, roots: [Size?]) -> Bool {
  is_nearest(sheets, named, nearest) and roots.size == sheets.size and every at in 0..sheets.size {
    if roots[at] is not none {
      suits_nearest(sheets, named, nearest, at) and roots[step_up(named, at)] is not none
    }
  }
}

// The nearest lot is the only one on a sound chain, and the nearest date is its latest.
proof fn nearest_stands_for_chain(
  sheets: [Sheet],
  named: [Size?],
  nearest: Nearest,
  roots: [Size?],
  at: Int,
  steps: Int,
) {
  require are_rooted(sheets, named, nearest, roots)
  require 0 <= at < sheets.size and roots[at] is not none and steps >= 0

  spec far = ancestor(named, at, steps)
  claim 0 <= far < sheets.size and roots[far] is not none
  claim if sheets[far].lot != "" {
    nearest.with_lot[at] is some(near) and sheets[near].lot == sheets[far].lot
  }

  claim if sheets[far].sown_on is some(first) {
    nearest.with_date[at] is some(near) and sheets[near].sown_on is some(again) and first <= again
  }

  if steps > 0 {
    lineage.climbs_add(named, at, 1, steps - 1)
    nearest_stands_for_chain(sheets, named, nearest, roots, step_up(named, at), steps - 1)
  }
}

proof fn rooted_suits_chain(
  sheets: [Sheet],
  named: [Size?],
  nearest: Nearest,
  roots: [Size?],
  at: Int,
) {
  require are_rooted(sheets, named, nearest, roots)
  require 0 <= at < sheets.size and roots[at] is not none
  claim suits_chain(sheets, named, at)

  if named[at] is some(earlier) {
    prove every steps in 0..=named.size {
      far = ancestor(named, earlier, steps)
      0 <= far < sheets.size and may_repeat(sheets[at], sheets[far])
    } by {
      nearest_stands_for_chain(sheets, named, nearest, roots, earlier, steps)
    }
  }
}

proof fn rooted_chain_is_sound(
  sheets: [Sheet],
  named: [Size?],
  nearest: Nearest,
  roots: [Size?],
  at: Int,
) {
  require are_rooted(sheets, named, nearest, roots)
  require 0 <= at < sheets.size and roots[at] is not none
  claim is_sound_chain(sheets, named, at)

  prove every steps in 0..=named.size {
    far = ancestor(named, at, steps)
    0 <= far < sheets.size and suits_chain(sheets, named, far)
  } by {
    nearest_stands_for_chain(sheets, named, nearest, roots, at, steps)
    rooted_suits_chain(sheets, named, nearest, roots, ancestor(named, at, steps))
  }
}

proof fn sound_chain_is_kept(
  sheets: [Sheet],
  named: [Size?],
  nearest: Nearest,
  parents: [Size?],
  at: Int,
  steps: Int,
) {
  require are_sifted(sheets, named, nearest, parents) and is_sound_chain(sheets, named, at)
  require 0 <= at < sheets.size and 0 <= steps <= sheets.size

  spec far = ancestor(named, at, steps)
  claim 0 <= far < sheets.size
    and ancestor(parents, at, steps) == far
    and parents[far] == named[far]

  if steps > 0 {
    sound_chain_is_kept(sheets, named, nearest, parents, at, steps - 1)
  }
}

proof fn sound_links_suffice(
  sheets: [Sheet],
  named: [Size?],
  nearest: Nearest,
  parents: [Size?],
  roots: [Size?],
  at: Int,
) {
  require are_sifted(sheets, named, nearest, parents) and lineage.are_in_range(parents)
  require lineage.follow_parents(parents, roots) and 0 <= at < sheets.size
  require every item in 0..sheets.size {
    if roots[item] is some(root) {
      leads_to(parents, item, root)
    } else {
      every root in 0..sheets.size { not leads_to(parents, item, root) }
    }
  }

  claim is_original(sheets, named, at, roots[at])

  prove every item in 0..sheets.size {
    if parents[item] is some(own) and own == item { roots[item] is none }
  } by {
    lineage.stays_at_root(parents, item, 0, parents.size)
  }

  // A faulty link is a circle, which has no root, so every link that leads to a root is sound.
  prove are_rooted(sheets, named, nearest, roots)

  if roots[at] is not none { rooted_chain_is_sound(sheets, named, nearest, roots, at) }
  if is_sound_chain(sheets, named, at) {
    sound_chain_is_kept(sheets, named, nearest, parents, at, sheets.size)
  }
}

proof fn no_nearest_lot(sheets: [Sheet], named: [Size?], nearest: Nearest, at: Int, steps: Int) {
  require is_nearest(sheets, named, nearest) and 0 <= at < sheets.size
  require nearest.with_lot[at] is none

  spec far = ancestor(named, at, steps)
  claim 0 <= far < sheets.size and nearest.with_lot[far] is none and sheets[far].lot == ""

  if steps > 0 { no_nearest_lot(sheets, named, nearest, at, steps - 1) }
}

proof fn nearest_shows_blank_chain(sheets: [Sheet], named: [Size?], nearest: Nearest, at: Int) {
  require is_nearest(sheets, named, nearest) and 0 <= at < sheets.size
  claim (nearest.with_lot[at] is none) == is_blank_chain(sheets, named, at)

  if nearest.with_lot[at] is none {
    prove every steps in 0..=named.size {
      far = ancestor(named, at, steps)
      0 <= far < sheets.size and sheets[far].lot == ""
    } by {
      no_nearest_lot(sheets, named, nearest, at, steps)
    }
  }
}

spec fn has_root(roots: [Size?], at: Int, root: Int) -> Bool {
  roots.get(at) is some(some(found)) and found == root
}

// Whether two of the first `count` sheets have this root, and are from different lots.
spec fn are_mixed(sheets: [Sheet], roots: [Size?], root: Int, count: Int) -> Bool {
  require count <= sheets.size

  any one in 0..count {
    any other in 0..count {
      has_root(roots, one, root)
        and has_root(roots, other, root)
        and are_different_lots(sheets[one], sheets[other])
    }
  }
}
