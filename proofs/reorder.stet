part of reorder

// It's what a tree of just these slices would be, with the dimension at this depth fixed at a key.
spec fn is_layer<V: Owned + Equal>(
  layer: Tree<V>?,
  slices: [Part<Tree<V>>],
  extents: [Keys],
  depth: Int,
  key: Int,
) -> Bool {
  require 0 < depth < extents.size

  starts_with_level(layer, extents[0])
    and (every other: Int { covers(slices, other) or inner_at(layer, other) is none })
    and every slice in slices {
      every other: Int {
        if slice.keys.has(other) {
          is_fixed(inner_at(layer, other), slice.inner, depth - 1, key)
            and fits(inner_at(layer, other), extents[1..].without(depth - 1))
        }
      }
    }
}

proof fn layer_of_tree<V: Owned + Equal>(
  layer: Tree<V>?,
  root: Tree<V>?,
  slices: [Part<Tree<V>>],
  extents: [Keys],
  depth: Int,
  key: Int,
) {
  require 0 < depth < extents.size
    and is_layer(layer, slices, extents, depth, key)
    and are_within(slices, extents[0])
  require every other: Int { covers(slices, other) == (inner_at(root, other) is not none) }
  require every slice in slices {
    every other: Int {
      if slice.keys.has(other) { inner_at(root, other) == slice.inner }
    }
  }

  claim is_fixed(layer, root, depth, key) and fits(layer, extents.without(depth))

  prove extents.without(depth)[1..] == extents[1..].without(depth - 1)

  fixing.fixed_by_key(layer, root, depth, key)
}

spec fn is_topped<V: Owned + Equal>(
  root: Tree<V>?,
  inner: Tree<V>?,
  keys: Keys,
  extent: Keys,
) -> Bool {
  starts_with_level(root, extent) and every key: Int {
    inner_at(root, key) == if keys.has(key) { inner } else { none }
  }
}

spec fn is_join<V: Owned + Equal>(both: Tree<V>?, a: Tree<V>?, b: Tree<V>?, extent: Keys) -> Bool {
  every key: Int {
    inner_at(both, key) == (inner_at(a, key) else inner_at(b, key))
      or (inner_at(both, key) is none and not extent.has(key))
  }
}

proof fn layer_of_both<V: Owned + Equal>(
  both: Tree<V>?,
  low: Tree<V>?,
  high: Tree<V>?,
  slices: [Part<Tree<V>>],
  half: Int,
  extents: [Keys],
  depth: Int,
  key: Int,
) {
  require 0 < depth < extents.size and 0 <= half <= slices.size
  require are_apart(slices) and are_within(slices, extents[0])
  require is_layer(low, slices[..half], extents, depth, key)
  require is_layer(high, slices[half..], extents, depth, key)
  require starts_with_level(both, extents[0]) and is_join(both, low, high, extents[0])
  claim is_layer(both, slices, extents, depth, key)

  prove every at, slice in slices {
    every other: Int {
      if slice.keys.has(other) {
        inner_at(both, other) == inner_at(if at < half { low } else { high }, other)
      }
    }
  }
}
