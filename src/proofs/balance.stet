// Why balancing rules out no solution.
part of balance

spec fn Totals.in_group(self, group: Group) -> Int {
  (if includes(group, 0) { @healthy } else { 0 })
    + (if includes(group, 1) { @abnormal } else { 0 })
    + (if includes(group, 2) { @dead } else { 0 })
    + (if includes(group, 3) { @ungerminated } else { 0 })
}

spec fn Split.lows(self) -> Totals {
  Totals {
    healthy: @spans[0].least,
    abnormal: @spans[1].least,
    dead: @spans[2].least,
    ungerminated: @spans[3].least,
  }
}

spec fn Split.highs(self) -> Totals {
  Totals {
    healthy: @spans[0].most,
    abnormal: @spans[1].most,
    dead: @spans[2].most,
    ungerminated: @spans[3].most,
  }
}

// The most seeds that a split can put in a group.
spec fn Split.capacity(self, group: Group) -> Int {
  min(@highs().in_group(group), @seeds - @lows().in_group(complement(group)))
}

// How many more seeds the trays could put in a group than the final result needs there.
spec fn surplus(trays: [Split], final: Split, group: Group) -> Int {
  trays.sum(tray => tray.capacity(group)) - (final.seeds - final.capacity(complement(group)))
}

// Whether these totals leave no more of a tray's capacity unused than there is to spare.
spec fn does_its_share(tray: Split, totals: Totals, spare: [Int]) -> Bool {
  spare.size == group_count and every group in 0..group_count {
    tray.capacity(group) - totals.in_group(group) <= spare[group]
  }
}

proof fn within_capacity(split: Split, totals: Totals, group: Group) {
  require split.allows(totals)
  claim totals.in_group(group) <= split.capacity(group)
  claim totals.in_group(group) + totals.in_group(complement(group)) == split.seeds
}

proof fn unused_capacity(trays: [Split], rows: [Totals], group: Group) {
  require allow(trays, rows)

  spec unused = trays.sum(tray => tray.capacity(group)) - added(rows).in_group(group)
  claim unused >= 0
  claim every at in 0..trays.size {
    trays[at].capacity(group) - rows[at].in_group(group) <= unused
  }

  if trays.size > 0 {
    last = trays.size - 1
    unused_capacity(trays[..last], rows[..last], group)
    within_capacity(trays[last], rows[last], group)
  }
}

proof fn solution_needs_surplus(trays: [Split], final: Split, rows: [Totals], group: Group) {
  require is_solution(trays, final, rows)
  claim surplus(trays, final, group) >= 0
  claim every at in 0..trays.size {
    trays[at].capacity(group) - rows[at].in_group(group) <= surplus(trays, final, group)
  }

  unused_capacity(trays, rows, group)
}
