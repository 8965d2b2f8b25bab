// Balances the trays' totals against their sizes and the sheet's final result.
//
// Rounded percentages leave each total a span, so this is a transportation problem: each tray has
// to add up to its seeds, and each category to the final result. By Hoffman's circulation theorem,
// it has a solution in whole numbers just when, for every group of categories, the trays can supply
// as many seeds as the final result needs. With four categories there are only 16 groups to try.
import ./figure { Span }

pub const category_count = 4
const group_count = 1 << category_count

// A set of categories, with one bit for each.
type Group = Int where 0 <= it < group_count

fn includes(group: Group, category: Int) -> Bool { ((group >> category) & 1) == 1 }

fn complement(group: Group) -> Group { group_count - 1 - group }

// A number of seeds, and how many of them may be in each category. No span is empty.
pub data Split { seeds: Int, spans: [Span; category_count] }

// Adds up the spans in a group, without regard to how many seeds there are.
fn Split.sum(self, group: Group) -> Span {
  var sum = Span.exactly(0)
  for category, span in @spans {
    if includes(group, category) {
      sum.least += span.least
      sum.most += span.most
    }
  }

  sum
}

// Returns how many seeds the four spans come to.
pub fn Split.accounted(self) -> Span { @sum(group_count - 1) }

fn Split.most_in(self, group: Group) -> Int {
  min(@sum(group).most, @seeds - @sum(complement(group)).least)
}

fn Split.least_in(self, group: Group) -> Int { @seeds - @most_in(complement(group)) }

// Returns how many of the seeds can be in one category, given the spans of the others.
pub fn Split.possible(self, category: Int) -> Span {
  Span { least: @least_in(1 << category), most: @most_in(1 << category) }
}

// Narrows each tray's spans to the totals that it has in some solution, or returns none if there's
// no solution. The trays' seeds have to add up to those of `final`.
pub fn narrow(trays: [Split], final: Split) -> List<Split>? {
  if not final.accounted().has(final.seeds) { return none }
  if not trays.all(tray => tray.accounted().has(tray.seeds)) { return none }

  var spare = [0; group_count]
  for group in 0..group_count {
    spare[group] = trays.sum(tray => tray.most_in(group)) - final.least_in(group)
    if spare[group] < 0 { return none }
  }

  trays.map(tray => narrow_tray(tray, spare))
}

// `spare` has how many more seeds the trays could put in each group than the final result needs.
fn narrow_tray(tray: Split, spare: [Int; group_count]) -> Split {
  var narrowed = tray
  for group in 0..group_count {
    needed = tray.most_in(group) - spare[group]  // Even if every other tray gives all that it can.
    inside = tray.sum(group)
    outside = tray.sum(complement(group))
    for category, span in tray.spans {
      edit bounds = narrowed.spans[category]
      if includes(group, category) {
        bounds.least = max(bounds.least, needed - (inside.most - span.most))
      } else {
        bounds.most = min(bounds.most, tray.seeds - needed - (outside.least - span.least))
      }
    }
  }

  narrowed
}
