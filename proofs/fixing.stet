part of fixing

internal proof fn fixed_by_key<V: Owned + Equal>(
  after: Tree<V>?,
  before: Tree<V>?,
  depth: Int,
  key: Int,
) {
  require depth > 0
  require every other: Int {
    if inner_at(before, other) is none { inner_at(after, other) is none }
  }

  require every other: Int {
    if inner_at(before, other) is some(inner) {
      is_fixed(inner_at(after, other), inner, depth - 1, key)
    }
  }

  claim is_fixed(after, before, depth, key)

  prove every point: List<Int> {
    if depth < point.size and point[depth] == key {
      value_at(after, point.without(depth)) == value_at(before, point)
    }
  } by {
    prove point.without(depth)[1..] == point[1..].without(depth - 1)
  }
}

// Merging parts never adds a box.
proof fn no_larger_than_parts<V: Owned + Equal>(
  root: Tree<V>?,
  keys: Keys,
  parts: [Part<Tree<V>?>],
) {
  require starts_with_level(root, keys) and are_within(parts, keys)
  require every key: Int { inner_at(root, key) is none or covers(parts, key) }
  require every part in parts {
    every key: Int {
      if part.keys.has(key) { inner_at(root, key) == part.inner }
    }
  }

  claim size_of(root) <= parts.sum(part => size_of(part.inner))

  if root is some(merged) and merged.top is :level(top) {
    tree.sum_of_picks(
      top.inner_list().map(inner => inner.size),
      parts.map(part => size_of(part.inner)),
      top.first_parts(parts),
    )
  }
}
