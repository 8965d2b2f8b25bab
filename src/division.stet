// A tray may be divided, at the sowing or later. All of its uncounted seeds go to its parts, which
// are written down as trays of their own, and may be divided in turn.
part proofs/division

import time { Date }
import ./figure { max_seeds }
import ./lineage
import ./sheet { Mistake, Tray, are_traced, family, seeds_sown_in }
import ./tally { Observation, Tally, are_alike, have_same_dates }

// Makes divided trays ready to be read, or fails at the first mistake in how they were divided. The
// trays' counts have to be in order of date.
pub fn resolve_divisions(edit trays: List<Tray>) {
  proved require every tray in trays { tray.moved == 0 }
  claim trays.size == old trays.size and every at, tray in trays { is_kept((old trays)[at], tray) }

  // A part belongs to the tray where its chain of divisions ends, and no seed is lost on the way.
  claim if succeeds {
    every at, tray in trays {
      lineage.leads_to(parents_of(old trays), at, tray.root)
        and tray.moved == moved_from(old trays, parents_of(old trays), at, trays.size)
    }
  }

  claim if succeeds { are_traced(trays) }

  parents = find_parents(trays)
  trace_seeds(edit trays, parents)

  // Both checks are made on one tray before the next, so the mistake that's listed first is found.
  counted = lineage.find_nearest(parents, trays.map(tray => not tray.counts.is_empty()))
  spec traced = trays
  for at in 0..trays.size {
    invariant trays.size == traced.size and every other, tray in trays {
      is_kept((old trays)[other], tray)
        and tray.root == traced[other].root
        and tray.moved == traced[other].moved
    }

    clear_ungerminated(edit trays[at])
    if parents[at] is some(parent) and counted[parent] is some(above) {
      check_counted_after(trays[at], trays[above])
    }
  }

  proof linked_trays_are_traced(trays, old trays, parents)
}

// Fills in each tray's `root` and `moved`.
fn trace_seeds(edit trays: List<Tray>, parents: [Size?]) {
  proved require every tray in trays { tray.moved == 0 }
  proved require parents.size == trays.size and lineage.are_in_range(parents)
  claim trays.size == old trays.size and every at, tray in trays {
    tray == Tray { ..(old trays)[at], root: tray.root, moved: tray.moved }
  }

  claim if succeeds {
    every at, tray in trays {
      lineage.leads_to(parents, at, tray.root)
        and tray.root == (if parents[at] is some(parent) { trays[parent].root } else { at })
        and tray.moved == moved_from(old trays, parents, at, trays.size)
        and tray.moved <= tray.seeds
    }
  }

  roots = lineage.find_roots(parents)
  for at in 0..trays.size {
    invariant every done in 0..at { roots[done] == trays[done].root }
    invariant every other, tray in trays {
      tray.moved == moved_from(old trays, parents, other, at) and tray.moved <= tray.seeds
    }

    trays[at].root = roots[at]
      else fail Mistake { message: "tray {trays[at].label} comes from a circle of divisions" }
    parent = parents[at] else continue
    moved = Int(trays[parent].moved) + trays[at].seeds
    if moved > trays[parent].seeds {
      fail Mistake {
        message: "the parts of tray {trays[parent].label} have more seeds than it had",
      }
    }

    trays[parent].moved = moved
  }
}

// A divided tray has no seeds left, so any figure under `ungerminated` but zero is a mistake. The
// zero is blanked, since a 0% that was kept would pass for evidence of percentages.
fn clear_ungerminated(edit tray: Tray) {
  if not tray.is_divided() { return }
  if tray.ungerminated is some(figure) and figure.digits > 0 {
    fail Mistake { message: "tray {tray.label} was divided, so only its parts can have seeds left" }
  }

  tray.ungerminated = none
}

// `above` is the nearest tray that this part came from and that has counts.
fn check_counted_after(part: Tray, above: Tray) {
  if (part.counts.first(), above.counts.last()) is (some(first), some(last))
      and first.date < last.date {
    fail Mistake { message: "tray {part.label} was counted before it was divided off" }
  }
}

spec fn is_kept(before: Tray, after: Tray) -> Bool {
  kept = Tray { ..before, root: after.root, moved: after.moved }
  after == kept
    or (after.moved > 0
      and before.ungerminated is some(figure)
      and figure.digits == 0
      and after == Tray { ..kept, ungerminated: none })
}

// Has the position of the tray that each one names in `divided_from`.
spec fn parents_of(trays: [Tray]) -> [Size?] {
  trays.map(part => position_of(trays, part.divided_from))
}

spec fn position_of(trays: [Tray], label: Text?) -> Size? {
  Size.of(try trays.find_last_where(tray => tray.label == label))
}

fn find_parents(trays: [Tray]) -> List<Size?> {
  claim if succeeds { result == parents_of(trays) and lineage.are_in_range(result) }
  claim if succeeds {
    every at, tray in trays { (result[at] is none) == (tray.divided_from is none) }
  }

  var positions = Map<Text, Size>()
  for at, tray in trays {
    invariant every label, position in positions {
      position < at
        and trays[position].label == label
        and every later in position + 1..at { trays[later].label != label }
    }

    positions[tray.label] = at
  }

  var parents = List<Size?>()
  for at, tray in trays {
    invariant parents.size == at and every done in 0..at {
      parents[done] == position_of(trays, trays[done].divided_from)
        and (parents[done] is none) == (trays[done].divided_from is none)
    }

    if tray.divided_from is some(label) and not positions.has(label) {
      fail Mistake {
        message: "tray {tray.label} is divided from {label}, which isn't in trays.csv",
      }
    }

    parents.push(if tray.divided_from is some(label) { positions.get(label) } else { none })
  }

  parents
}

spec fn found_on(observations: [Observation], date: Date, category: Int) -> Int {
  observations.sum(observation => if observation.date == date {
    observation.found(category)
  } else {
    0
  })
}

// Whether `merged` has each of these dates once and in order, with all that was found on it.
spec fn is_merged(observations: [Observation], merged: [Observation]) -> Bool {
  every at in 1..merged.size { merged[at - 1].date < merged[at].date }
    and every date: Date {
      merged.any(one => one.date == date) == observations.any(one => one.date == date)
    }
    and every date: Date {
      every category in 0..3 {
        found_on(merged, date, category) == found_on(observations, date, category)
      }
    }
}

spec fn is_regrouped(trays: [Tray], pieces: [Tally], root: Int, tally: Tally) -> Bool {
  opaque

  require pieces.size == trays.size and 0 <= root < trays.size

  members = family(trays, root)
  tally.label == trays[root].label
    and tally.sown == trays[root].seeds
    and is_merged(members.flat_map(at => pieces[at].observations), tally.observations)
    and tally.ungerminated == members.sum(at => Int(pieces[at].ungerminated))
    and tally.parts == members.filter(at => at != root).map(at => trays[at].label)
}

// The positions of the trays that were sown, among the first `count`.
spec fn sown_among(trays: [Tray], count: Int) -> [Int] {
  require count <= trays.size
  claim every root in result { 0 <= root < count }

  range_list(0, count).filter(at => trays[at].divided_from is none)
}

// Whether there's a tally for each tray that was sown, which has the pieces of it and its parts.
pub spec fn is_regrouping(trays: [Tray], pieces: [Tally], tallies: [Tally]) -> Bool {
  sown = sown_among(trays, trays.size)
  pieces.size == trays.size
    and tallies.size == sown.size
    and every at, root in sown { is_regrouped(trays, pieces, root, tallies[at]) }
}

pub spec fn are_pieces(trays: [Tray], pieces: [Tally]) -> Bool {
  pieces.size == trays.size and every at, tray in trays { pieces[at].sown == tray.kept() }
}

// Adds each part back into the tray that was sown. `pieces` has a tally for each of `trays`, of the
// seeds that stayed in it.
pub fn regroup(trays: [Tray], pieces: [Tally]) -> List<Tally> {
  proved require are_traced(trays) and are_pieces(trays, pieces)
  claim never panics
  claim is_regrouping(trays, pieces, result)

  var members = List.filled(trays.size, List<Int>())
  for at, tray in trays {
    invariant members.size == trays.size and every root in 0..trays.size {
      members[root] == range_list(0, at).filter(member => trays[member].root == root)
    }

    members[tray.root].push(at)
  }

  var tallies = List<Tally>()
  for root, tray in trays {
    invariant tallies.size == sown_among(trays, root).size
    invariant every at, done in sown_among(trays, root) {
      is_regrouped(trays, pieces, done, tallies[at])
    }

    if tray.divided_from is none { tallies.push(gather(trays, pieces, root, members[root])) }
  }

  tallies
}

fn gather(trays: [Tray], pieces: [Tally], root: Size, members: [Int]) -> Tally {
  proved require root < trays.size and members == family(trays, root)
  proved require are_pieces(trays, pieces)
    and members.sum(at => trays[at].kept()) == trays[root].seeds
  claim never panics
  claim is_regrouped(trays, pieces, root, result)

  proof pieces_hold_their_seeds(trays, pieces, members)
  prove members.sum(at => Int(pieces[at].ungerminated)) <= max_seeds
  prove every count in 0..=members.size {
    0 <= members[..count].sum(at => Int(pieces[at].ungerminated)) <= max_seeds
  }

  Tally {
    label: trays[root].label,
    sown: trays[root].seeds,
    observations: merge_by_date(members.flat_map(at => pieces[at].observations)),
    ungerminated: members.sum(at => Int(pieces[at].ungerminated)),
    parts: members.filter(at => at != root).map(at => trays[at].label),
  }
}

fn merge_by_date(observations: [Observation]) -> List<Observation> {
  proved require seeds_in(observations) <= max_seeds
  claim never panics
  claim is_merged(observations, result) and seeds_in(result) == seeds_in(observations)

  sorted = observations.sorted_by(observation => observation.date)
  var merged = List<Observation>()
  for at, found in sorted {
    invariant if at > 0 {
      merged.size > 0 and merged[merged.size - 1].date == sorted[at - 1].date
    } else {
      merged.size == 0
    }

    invariant is_merged(sorted[..at], merged)
    invariant seeds_in(merged) == seeds_in(sorted[..at])

    prove seeds_in(merged) + found.seeds() <= max_seeds
    prove if merged.last() is some(last) { last.seeds() <= seeds_in(merged) }

    if edit merged.last() is some(last) and last.date == found.date {
      last.healthy += found.healthy
      last.abnormal += found.abnormal
      last.dead += found.dead
    } else {
      merged.push(found)
    }
  }

  merged
}
