// Facts about climbing from an item through its parents.
part of lineage

pub proof fn climbs_add(parents: [Size?], at: Int, first: Int, second: Int) {
  require first >= 0 and second >= 0
  claim ancestor(parents, ancestor(parents, at, first), second)
    == ancestor(parents, at, first + second)

  if second > 0 { climbs_add(parents, at, first, second - 1) }
}

pub proof fn stays_at_root(parents: [Size?], at: Int, steps: Int, more_steps: Int) {
  require 0 <= steps <= more_steps
  require step_up(parents, ancestor(parents, at, steps)) == ancestor(parents, at, steps)
  claim ancestor(parents, at, more_steps) == ancestor(parents, at, steps)

  if more_steps > steps { stays_at_root(parents, at, steps, more_steps - 1) }
}

proof fn ancestors_share_root(parents: [Size?], roots: [Size?], at: Int, steps: Int) {
  require are_in_range(parents) and follow_parents(parents, roots) and 0 <= at < parents.size
  claim 0 <= ancestor(parents, at, steps) < parents.size
  claim roots[ancestor(parents, at, steps)] == roots[at]

  if steps > 0 { ancestors_share_root(parents, roots, at, steps - 1) }
}

// Cutting some links can only make a chain end sooner.
proof fn shorter_chain_descends(parents: [Size?], cut: [Size?], at: Int, steps: Int) {
  require cut.size == parents.size and 0 <= steps <= parents.size
  require every item in 0..cut.size { cut[item] is none or cut[item] == parents[item] }
  claim any count in 0..=steps { ancestor(parents, at, count) == ancestor(cut, at, steps) }

  if steps > 0 {
    shorter_chain_descends(parents, cut, at, steps - 1)
    prove every count in 0..steps {
      ancestor(parents, at, count + 1) == step_up(parents, ancestor(parents, at, count))
    }
  }
}

// Whether an item's root is its parent's, and if it has one, is within so many steps.
spec fn is_settled(parents: [Size?], roots: [Size?], at: Int, steps: Int) -> Bool {
  require are_in_range(parents) and roots.size == parents.size and 0 <= at < parents.size

  (if parents[at] is some(parent) {
    roots[at] == roots[parent]
  } else {
    roots[at] is some(own) and own == at
  })
    and if roots[at] is some(root) {
      root < parents.size and parents[root] is none and ancestor(parents, at, steps) == root
    }
}
