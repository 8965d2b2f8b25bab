// Follows links from things to what they came from.

// Returns the position where each item's chain of parents ends, which is its own if it has no
// parent. That's none for a chain that goes round in a circle.
pub fn find_roots(parents: [Size?]) -> List<Size?> {
  var roots: List<Size?> = List.filled(parents.size, none)
  var is_seen = List.filled(parents.size, false)
  for start in 0..parents.size {
    // Each item is climbed past only once, so a long chain takes no longer than many short ones.
    var path = List<Size>(), at: Size = start
    while not is_seen[at] {
      is_seen[at] = true
      path.push(at)
      if parents[at] is some(parent) { at = parent } else { roots[at] = at }
    }

    root = roots[at]
    for item in path { roots[item] = root }
  }

  roots
}

test "agrees with climbing from each item" (links: List<u8?>) {
  parents = links.map(link => link.map(number => Size(Int(number) % links.size)))
  roots = find_roots(parents)
  for start in 0..parents.size {
    var at: Size = start
    for _ in 0..parents.size { at = parents[at] else at }
    expect roots[start] == if parents[at] is none { at } else { none }
  }
}
