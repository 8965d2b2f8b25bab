// Follows links from things to what they came from.

part proofs/lineage

pub spec fn are_in_range(parents: [Size?]) -> Bool {
  every link in parents {
    if link is some(parent) { parent < parents.size }
  }
}

pub spec fn step_up(parents: [Size?], at: Int) -> Int {
  if parents.get(at) is some(some(parent)) { parent } else { at }
}

pub spec fn ancestor(parents: [Size?], at: Int, steps: Int) -> Int {
  if steps <= 0 { at } else { step_up(parents, ancestor(parents, at, steps - 1)) }
}

// Whether `other` is on an item's chain of parents, which starts with the item itself.
pub spec fn descends(parents: [Size?], at: Int, other: Int) -> Bool {
  any steps in 0..=parents.size { ancestor(parents, at, steps) == other }
}

// Whether an item's chain of parents ends at `root`. No chain that ends has more steps than items.
pub spec fn leads_to(parents: [Size?], at: Int, root: Int) -> Bool {
  0 <= root < parents.size and parents[root] is none and ancestor(parents, at, parents.size) == root
}

// Whether each item has its parent's root, or else is its own.
pub spec fn follow_parents(parents: [Size?], roots: [Size?]) -> Bool {
  require are_in_range(parents)

  roots.size == parents.size and every at in 0..parents.size {
    if parents[at] is some(parent) {
      roots[at] == roots[parent]
    } else {
      roots[at] is some(root) and root == at
    }
  }
}

// Returns the position where each item's chain of parents ends, which is its own if it has no
// parent. That's none for a chain that goes round in a circle.
pub fn find_roots(parents: [Size?]) -> List<Size?> {
  proved require are_in_range(parents)
  claim follow_parents(parents, result)
  claim every at in 0..parents.size {
    if result[at] is some(root) {
      leads_to(parents, at, root)
    } else {
      every root in 0..parents.size { not leads_to(parents, at, root) }
    }
  }

  var roots: List<Size?> = List.filled(parents.size, none)
  var is_seen = List.filled(parents.size, false)
  spec var climbed = 0
  for start in 0..parents.size {
    invariant climbed == is_seen.count(seen => seen)
    invariant every item in 0..start { is_seen[item] }
    invariant every item in 0..parents.size {
      if is_seen[item] {
        is_seen[step_up(parents, item)] and is_settled(parents, roots, item, climbed)
      } else {
        roots[item] is none
      }
    }

    // Each item is climbed past only once, so a long chain takes no longer than many short ones.
    var path = List<Size>(), at: Size = start
    spec was_seen = is_seen
    spec earlier = roots
    while not is_seen[at] {
      invariant climbed + path.size == is_seen.count(seen => seen)
      invariant at == start or is_seen[start]
      invariant every item in 0..parents.size {
        is_seen[item] == (was_seen[item] or path.has(item))
      }

      invariant every step, item in path {
        item < parents.size
          and not was_seen[item]
          and ancestor(parents, item, path.size - step) == at
          and if parents[item] is some(parent) {
            parent == at or path.has(parent)
          } else {
            item == at
          }
      }

      invariant every item in 0..parents.size {
        if path.has(item) and parents[item] is none {
          roots[item] is some(own) and own == item
        } else {
          roots[item] == earlier[item]
        }
      }

      is_seen[at] = true
      path.push(at)
      if parents[at] is some(parent) { at = parent } else { roots[at] = at }
    }

    root = roots[at]
    prove if root is some(top) {
      top < parents.size and parents[top] is none and ancestor(parents, at, climbed) == top
    } by {
      if not was_seen[at] and root is not none { stays_at_root(parents, at, 0, climbed) }
    }

    prove every step, item in path {
      if root is some(top) { ancestor(parents, item, climbed + path.size) == top }
    } by {
      climbs_add(parents, item, path.size - step, climbed)
      stays_at_root(parents, item, path.size - step + climbed, climbed + path.size)
    }

    prove every item in 0..parents.size {
      if was_seen[item] and earlier[item] is some(top) {
        ancestor(parents, item, climbed + path.size) == top
      }
    }

    for done, item in path {
      invariant every other in 0..parents.size { path.has(other) or roots[other] == earlier[other] }
      invariant every step in 0..done { roots[path[step]] == root }

      roots[item] = root
    }

    spec climbed += path.size
  }

  prove every at in 0..parents.size {
    if roots[at] is none {
      every root in 0..parents.size { not leads_to(parents, at, root) }
    }
  } by {
    ancestors_share_root(parents, roots, at, parents.size)
  }

  roots
}

// Whether each item has the first marked one on its chain, if there is one.
pub spec fn are_nearest(parents: [Size?], is_marked: [Bool], nearest: [Size?]) -> Bool {
  are_in_range(parents)
    and is_marked.size == parents.size
    and nearest.size == parents.size
    and every at in 0..parents.size {
      if is_marked[at] {
        nearest[at] is some(own) and own == at
      } else if parents[at] is some(parent) {
        nearest[at] == nearest[parent]
      } else {
        nearest[at] is none
      }
    }
    and every at in 0..parents.size {
      if nearest[at] is some(found) {
        found < parents.size and is_marked[found] and descends(parents, at, found)
      }
    }
}

// Returns the position of the first marked item on each item's chain, which may be its own.
pub fn find_nearest(parents: [Size?], is_marked: [Bool]) -> List<Size?> {
  proved require are_in_range(parents) and is_marked.size == parents.size
  claim are_nearest(parents, is_marked, result)

  cut: List<Size?> =
    List.filled_by(parents.size, at => if is_marked[at] { none } else { parents[at] })
  ends = find_roots(cut)
  prove every at in 0..parents.size {
    if ends[at] is some(end) { descends(parents, at, end) }
  } by {
    shorter_chain_descends(parents, cut, at, parents.size)
  }

  ends.map(end => if end is some(at) and is_marked[at] { end } else { none })
}

test "agrees with climbing from each item" (links: List<u8?>) {
  parents = links.map(link => link.map(number => Size(Int(number) % links.size)))
  roots = find_roots(parents)
  for start in 0..parents.size {
    var at: Size = start
    for _ in 0..parents.size { at = parents[at] else at }
    expect roots[start] == if parents[at] is none { at } else { none }
  }
}
