// Why there is a solution whenever no group of categories is short of seeds. The proof builds one,
// a tray at a time, and within a tray a category at a time.
part of balance

pub spec fn Split.can_add_up(self) -> Bool {
  @has_no_empty_span() and @lows().in_group(15) <= @seeds <= @highs().in_group(15)
}

// A demand says how many of some seeds each group needs. Two groups together never need more than
// their union and their overlap do.
spec fn is_demand(demand: [Int], seeds: Int) -> Bool {
  demand.size == group_count
    and demand[0] == 0
    and demand[15] == seeds
    and every a in 0..group_count {
      every b in 0..group_count { demand[a] + demand[b] <= demand[a | b] + demand[a & b] }
    }
}

spec fn Split.can_meet(self, demand: [Int]) -> Bool {
  @has_no_empty_span()
    and demand.size == group_count
    and every group in 0..group_count { demand[group] <= @capacity(group) }
}

proof fn joined_totals(totals: Totals, a: Group, b: Group) {
  claim totals.in_group(a | b) + totals.in_group(a & b) == totals.in_group(a) + totals.in_group(b)
}

proof fn joined_capacity(split: Split, a: Group, b: Group) {
  require split.has_no_empty_span()
  claim split.capacity(a | b) + split.capacity(a & b) <= split.capacity(a) + split.capacity(b)
}

proof fn joined_capacities(trays: [Split], a: Group, b: Group) {
  require every tray in trays { tray.has_no_empty_span() }
  claim capacities(trays, a | b) + capacities(trays, a & b)
    <= capacities(trays, a) + capacities(trays, b)

  if trays.last() is some(last) {
    joined_capacities(trays[..trays.size - 1], a, b)
    joined_capacity(last, a, b)
  }
}

// The fewest seeds that a category can have, if a group is to get what it needs.
spec fn Split.floor(self, demand: [Int], category: Int, group: Group) -> Int {
  require demand.size == group_count and 0 <= category < 4

  span = @spans[category]
  if not includes(group, category) { return span.least }
  max(span.least, demand[group] - (@highs().in_group(group) - span.most))
}

spec fn Split.neediest(self, demand: [Int], category: Int, last: Group) -> Group {
  require demand.size == group_count and 0 <= category < 4
  claim every group in 0..=last {
    @floor(demand, category, group) <= @floor(demand, category, result)
  }

  if last == 0 { return 0 }
  best = @neediest(demand, category, last - 1)
  if @floor(demand, category, best) < @floor(demand, category, last) { last } else { best }
}

// Gives a category the fewest seeds that it can have.
spec fn Split.pinned(self, demand: [Int], category: Int) -> Split {
  require is_demand(demand, @seeds) and @can_meet(demand) and 0 <= category < 4
  claim result.can_meet(demand) and result.seeds == @seeds
  claim result.spans[category].least == result.spans[category].most
  claim @spans[category].least <= result.spans[category].least <= @spans[category].most
  claim every other in 0..4 { other == category or result.spans[other] == @spans[other] }

  worst = @neediest(demand, category, 15)
  count = @floor(demand, category, worst)
  prove @spans[category].least <= count <= @spans[category].most
  var pinned = self
  pinned.spans[category] = Span { least: count, most: count }
  prove every group in 0..group_count { demand[group] <= pinned.capacity(group) } by {
    prove @floor(demand, category, group) <= count
    prove demand[group] + demand[worst] <= demand[group | worst] + demand[group & worst]
    prove demand[group | worst] <= @capacity(group | worst)
    prove demand[group & worst] <= @capacity(group & worst)
    prove demand[group] <= @capacity(group)
    cases category
  }

  pinned
}

spec fn Split.meet(self, demand: [Int]) -> Totals {
  require is_demand(demand, @seeds) and @can_meet(demand)
  claim @allows(result)
  claim every group in 0..group_count { demand[group] <= result.in_group(group) }

  exact = @pinned(demand, 0).pinned(demand, 1).pinned(demand, 2).pinned(demand, 3)
  prove exact.lows() == exact.highs()
  prove demand[0] <= exact.capacity(0) and demand[15] <= exact.capacity(15)
  exact.lows()
}

spec fn capacities(trays: [Split], group: Group) -> Int { trays.sum(tray => tray.capacity(group)) }

// What is still needed if these trays give all that they can.
spec fn beyond_trays(demand: [Int], trays: [Split], seeds: Int) -> [Int] {
  opaque

  require is_demand(demand, trays.sum(tray => tray.seeds) + seeds)
  require every tray in trays { tray.can_add_up() }
  claim is_demand(result, seeds)
  claim every group in 0..group_count { result[group] == demand[group] - capacities(trays, group) }

  rest = range_list(0, group_count).map(group => demand[group] - capacities(trays, group))
  prove capacities(trays, 0) == 0 and capacities(trays, 15) == trays.sum(tray => tray.seeds)
  prove every a in 0..group_count {
    every b in 0..group_count { rest[a] + rest[b] <= rest[a | b] + rest[a & b] }
  } by {
    joined_capacities(trays, a, b)
  }

  rest
}

// What is still needed once a tray has given these totals.
spec fn beyond_totals(demand: [Int], totals: Totals) -> [Int] {
  opaque

  require demand.size == group_count and is_demand(demand, demand[15])
  claim is_demand(result, demand[15] - totals.in_group(15))
  claim every group in 0..group_count { result[group] == demand[group] - totals.in_group(group) }

  rest = range_list(0, group_count).map(group => demand[group] - totals.in_group(group))
  prove every a in 0..group_count {
    every b in 0..group_count { rest[a] + rest[b] <= rest[a | b] + rest[a & b] }
  } by {
    joined_totals(totals, a, b)
  }

  rest
}

proof fn one_more_row(rows: [Totals], row: Totals, group: Group) {
  claim added(rows + [row]).in_group(group) == added(rows).in_group(group) + row.in_group(group)
}

spec fn meet_together(trays: [Split], demand: [Int]) -> [Totals] {
  require every tray in trays { tray.can_add_up() }
  require is_demand(demand, trays.sum(tray => tray.seeds))
  require every group in 0..group_count { demand[group] <= capacities(trays, group) }
  claim allow(trays, result)
  claim every group in 0..group_count { demand[group] <= added(result).in_group(group) }

  last = trays.last() else return []
  others = trays[..trays.size - 1]
  prove every group in 0..group_count {
    capacities(trays, group) == capacities(others, group) + last.capacity(group)
  }

  row = last.meet(beyond_trays(demand, others, last.seeds))
  rows = meet_together(others, beyond_totals(demand, row))
  prove every group in 0..group_count { demand[group] <= added(rows + [row]).in_group(group) } by {
    one_more_row(rows, row, group)
  }

  rows + [row]
}

spec fn some_solution(trays: [Split], final: Split) -> [Totals] {
  require every tray in trays { tray.can_add_up() } and final.can_add_up()
  require trays.sum(tray => tray.seeds) == final.seeds
  require every group in 0..group_count { surplus(trays, final, group) >= 0 }
  claim is_solution(trays, final, result)

  demand = range_list(0, group_count).map(group => final.seeds - final.capacity(complement(group)))
  prove every a in 0..group_count {
    every b in 0..group_count { demand[a] + demand[b] <= demand[a | b] + demand[a & b] }
  } by {
    joined_capacity(final, complement(a), complement(b))
  }

  rows = meet_together(trays, demand)
  total = added(rows)
  prove total.in_group(15) == final.seeds
  prove demand[1] <= total.in_group(1)
    and demand[2] <= total.in_group(2)
    and demand[4] <= total.in_group(4)
    and demand[8] <= total.in_group(8)
  prove demand[14] <= total.in_group(14)
    and demand[13] <= total.in_group(13)
    and demand[11] <= total.in_group(11)
    and demand[7] <= total.in_group(7)
  rows
}
