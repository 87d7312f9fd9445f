// Holds one dimension of a tree at a key, which gives a tree over the others.

part proofs/fixing

import ./keys { Keys, Part, are_within, covers }
import ./sharing { Memos }
import ./slicing { of_parts }
import ./tree { Tree, fits, inner_at, is_box, size_of, starts_with_level, value_at }

// Returns the tree with the dimension at this depth held at a key and left out. `extents` has all
// the keys of each dimension.
internal fn fixed<V: Owned + Copy + Equal>(
  before: Tree<V>,
  extents: [Keys],
  depth: Size,
  key: Int,
  edit memos: Memos,
) -> Tree<V>? {
  decreases depth
  proved require is_box(extents) and fits(before, extents) and depth < extents.size
  claim fits(result, extents.without(depth)) and is_fixed(result, before, depth, key)
  claim size_of(result) <= before.size

  proof tree.inner_is_no_larger(before, key)
  if depth == 0 { return before.level().get(key) }
  slices = before.level().slices()
  prove every slice in slices { slice.keys.is_within(extents[0]) } by {
    tree.within_if_each_key_is(slice.keys, extents[0])
  }

  var parts = List<Part<Tree<V>?>>()
  for done, slice in slices {
    invariant parts.size == done and every i in 0..done { parts[i].keys == slices[i].keys }
    invariant every i in 0..done { fits(parts[i].inner, extents[1..].without(depth - 1)) }
    invariant every i in 0..done { is_fixed(parts[i].inner, slices[i].inner, depth - 1, key) }
    invariant parts.sum(part => size_of(part.inner))
      <= slices[..done].sum(slice => slice.inner.size)

    // allow(deep-input): there is one call for each dimension.
    parts.push(Part {
      keys: slice.keys,
      inner: fixed(slice.inner, extents[1..], depth - 1, key, edit memos),
    })
  }

  after = of_parts(extents[0], parts, edit memos)
  prove every other: Int {
    if inner_at(before, other) is some(inner) {
      is_fixed(inner_at(after, other), inner, depth - 1, key)
        and fits(inner_at(after, other), extents[1..].without(depth - 1))
    }
  }

  proof fixed_by_key(after, before, depth, key)
  proof no_larger_than_parts(after, extents[0], parts)
  after
}

// Claims are written in terms of these definitions.

internal spec fn is_fixed<V: Owned + Equal>(
  after: Tree<V>?,
  before: Tree<V>?,
  depth: Int,
  key: Int,
) -> Bool {
  every point: List<Int> {
    if 0 <= depth < point.size and point[depth] == key {
      value_at(after, point.without(depth)) == value_at(before, point)
    }
  }
}
