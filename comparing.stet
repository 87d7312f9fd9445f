// Finds the points where two trees disagree.

import ./keys { Keys, Part }
import ./sharing { Memos }
import ./slicing { of_parts, pairs_of }
import ./tree { Tree, fits, get, inner_at, is_box, of_value, value_at }

// Returns a tree that has both trees' values at each point where they disagree, and nothing
// elsewhere. `extents` has all the keys of each dimension.
internal fn differing<V: Owned + Copy + Equal>(
  a: Tree<V>?,
  b: Tree<V>?,
  extents: [Keys],
  edit memos: Memos,
) -> Tree<(V?, V?)>? {
  decreases extents.size
  proved require is_box(extents) and fits(a, extents) and fits(b, extents)
  claim fits(result, extents) and is_difference(result, a, b)

  if a == b { return none }
  [keys, ..] = extents else return of_value((get(a, []), get(b, [])))
  found = pairs_of(a, b, keys, edit memos)
  var parts = List<Part<Tree<(V?, V?)>?>>()
  for done, part in found {
    invariant parts.size == done and every i in 0..done { parts[i].keys == found[i].keys }
    invariant every i in 0..done { fits(parts[i].inner, extents[1..]) }
    invariant every i in 0..done {
      is_difference(parts[i].inner, found[i].inner.0, found[i].inner.1)
    }

    // allow(deep-input): there is one call for each dimension.
    parts.push(Part {
      keys: part.keys,
      inner: differing(part.inner.0, part.inner.1, extents[1..], edit memos),
    })
  }

  after = of_parts(keys, parts, edit memos)
  prove every key: Int {
    is_difference(inner_at(after, key), inner_at(a, key), inner_at(b, key))
  }

  after
}

// Claims are written in terms of these definitions.

internal spec fn is_difference<V: Owned + Equal>(
  pairs: Tree<(V?, V?)>?,
  a: Tree<V>?,
  b: Tree<V>?,
) -> Bool {
  every point: List<Int> {
    if value_at(a, point) == value_at(b, point) {
      value_at(pairs, point) is none
    } else {
      value_at(pairs, point) == (value_at(a, point), value_at(b, point))
    }
  }
}
