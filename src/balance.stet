// Balances the trays' totals against their sizes and the sheet's final result.
//
// Rounded percentages leave each total a span, so this is a transportation problem: each tray has
// to add up to its seeds, and each category to the final result. By Hoffman's circulation theorem,
// it has a solution in whole numbers just when, for every group of categories, the trays can supply
// as many seeds as the final result needs. With four categories there are only 16 groups to try.
part proofs/balance, proofs/hoffman

import ./figure { Span, max_seeds }

pub const category_count = 4
const group_count = 1 << category_count

// A set of categories, with one bit for each.
type Group = Int where 0 <= it < group_count

fn includes(group: Group, category: Int) -> Bool { ((group >> category) & 1) == 1 }

fn complement(group: Group) -> Group { group_count - 1 - group }

// A number of seeds, and how many of them may be in each category. No span is empty.
pub data Split { seeds: Int, spans: [Span; category_count] }

// How many seeds really are in each category.
pub spec data Totals { healthy: Int, abnormal: Int, dead: Int, ungerminated: Int }

pub spec fn added(rows: [Totals]) -> Totals {
  Totals {
    healthy: rows.sum(row => row.healthy),
    abnormal: rows.sum(row => row.abnormal),
    dead: rows.sum(row => row.dead),
    ungerminated: rows.sum(row => row.ungerminated),
  }
}

pub spec fn Split.allows(self, totals: Totals) -> Bool {
  totals.healthy + totals.abnormal + totals.dead + totals.ungerminated == @seeds
    and @spans[0].least <= totals.healthy <= @spans[0].most
    and @spans[1].least <= totals.abnormal <= @spans[1].most
    and @spans[2].least <= totals.dead <= @spans[2].most
    and @spans[3].least <= totals.ungerminated <= @spans[3].most
}

pub spec fn allow(trays: [Split], rows: [Totals]) -> Bool {
  rows.size == trays.size and every at in 0..trays.size { trays[at].allows(rows[at]) }
}

// Whether these totals, with a row for each tray, suit both the trays and the final result.
pub spec fn is_solution(trays: [Split], final: Split, rows: [Totals]) -> Bool {
  allow(trays, rows) and final.allows(added(rows))
}

pub spec fn Split.has_no_empty_span(self) -> Bool {
  @spans[0].least <= @spans[0].most
    and @spans[1].least <= @spans[1].most
    and @spans[2].least <= @spans[2].most
    and @spans[3].least <= @spans[3].most
}

// Whether the spans make sense, and adding them up can't overflow.
pub spec fn Split.is_modest(self) -> Bool {
  0 <= @seeds <= max_seeds
    and @has_no_empty_span()
    and every span in @spans { 0 <= span.least and span.most <= 1 << 56 }
}

pub spec fn is_well_posed(trays: [Split], final: Split) -> Bool {
  trays.sum(tray => tray.seeds) == final.seeds
    and final.is_modest()
    and every tray in trays { tray.is_modest() }
}

// Adds up the spans in a group, without regard to how many seeds there are.
fn Split.sum(self, group: Group) -> Span {
  proved require @is_modest()
  claim never panics
  claim result.least == @lows().in_group(group) and result.most == @highs().in_group(group)

  var sum = Span.exactly(0)
  for category, span in @spans {
    if includes(group, category) {
      sum.least += span.least
      sum.most += span.most
    }
  }

  sum
}

// Returns how many seeds the four spans come to.
pub fn Split.accounted(self) -> Span {
  proved require @is_modest()

  @sum(group_count - 1)
}

fn Split.most_in(self, group: Group) -> Int {
  proved require @is_modest()
  claim never panics
  claim result == @capacity(group)

  min(@sum(group).most, @seeds - @sum(complement(group)).least)
}

fn Split.least_in(self, group: Group) -> Int {
  proved require @is_modest()

  claim never panics
  claim result == @seeds - @capacity(complement(group))

  @seeds - @most_in(complement(group))
}

// Returns how many of the trays' seeds can be in one category, given the spans of the others.
pub fn possible(trays: [Split], category: Int) -> Span {
  proved require every tray in trays { tray.is_modest() and tray.can_add_up() }
  proved require trays.sum(tray => tray.seeds) <= max_seeds and 0 <= category < category_count
  claim never panics

  group: Group = 1 << category
  seeds = trays.sum(tray => tray.seeds)

  Span { least: seeds - most_in_all(trays, complement(group)), most: most_in_all(trays, group) }
}

// Narrows each tray's spans to the totals that it has in some solution, or returns none if there's
// no solution. The trays' seeds have to add up to those of `final`.
pub fn narrow(trays: [Split], final: Split) -> List<Split>? {
  proved require is_well_posed(trays, final)
  claim never panics

  // No solution is ruled out.
  claim every rows: List<Totals> {
    if is_solution(trays, final, rows) { result is some(narrowed) and allow(narrowed, rows) }
  } by {
    prove every group in 0..group_count {
      surplus(trays, final, group) >= 0 and every at in 0..trays.size {
        trays[at].capacity(group) - rows[at].in_group(group) <= surplus(trays, final, group)
      }
    } by {
      solution_needs_surplus(trays, final, rows, group)
    }
  }

  // There is a solution, unless the result is none.
  claim if result is not none {
    any rows: List<Totals> { is_solution(trays, final, rows) }
  }

  if not final.accounted().has(final.seeds) { return none }
  if not trays.all(tray => tray.accounted().has(tray.seeds)) { return none }

  prove final.can_add_up() and every tray in trays { tray.can_add_up() }
  var spare = [0; group_count]
  for group in 0..group_count {
    invariant every done in 0..group {
      spare[done] == surplus(trays, final, done) and 0 <= spare[done] <= max_seeds
    }

    spare[group] = most_in_all(trays, group) - final.least_in(group)
    if spare[group] < 0 { return none }
  }

  prove is_solution(trays, final, some_solution(trays, final))
  trays.map(tray => narrow_tray(tray, spare))
}

fn most_in_all(trays: [Split], group: Group) -> Int {
  proved require every tray in trays { tray.is_modest() and tray.can_add_up() }
  proved require trays.sum(tray => tray.seeds) <= max_seeds
  claim never panics
  claim result == capacities(trays, group) and 0 <= result <= trays.sum(tray => tray.seeds)

  var most = 0
  for at, tray in trays {
    invariant most == capacities(trays[..at], group)
      and 0 <= most <= trays[..at].sum(done => done.seeds)

    most += tray.most_in(group)
  }

  most
}

// `spare` has how many more seeds the trays could put in each group than the final result needs.
fn narrow_tray(tray: Split, spare: [Int; group_count]) -> Split {
  proved require tray.is_modest() and every seeds in spare { 0 <= seeds <= max_seeds }
  claim never panics
  claim every totals: Totals {
    if tray.allows(totals) and does_its_share(tray, totals, spare) { result.allows(totals) }
  }

  var narrowed = tray
  for group in 0..group_count {
    // No group rules out totals that could be part of a solution.
    invariant every totals: Totals {
      if tray.allows(totals) and does_its_share(tray, totals, spare) { narrowed.allows(totals) }
    }

    needed = tray.most_in(group) - spare[group]  // Even if every other tray gives all that it can.
    inside = tray.sum(group)
    outside = tray.sum(complement(group))
    for category, span in tray.spans {
      edit bounds = narrowed.spans[category]
      if includes(group, category) {
        bounds.least = max(bounds.least, needed - (inside.most - span.most))
      } else {
        bounds.most = min(bounds.most, tray.seeds - needed - (outside.least - span.least))
      }
    }
  }

  narrowed
}
