// Picks out what a box holds, for a listing of its values or its gaps.

import ./keys { Keys, Part }
import ./sharing { Memos }
import ./slicing { of_parts, parts_of }
import ./tree { Tree, get, has_point, inner_at, is_box, of_value, still_fits, suits, value_at }

// Returns a tree that has nothing outside the box, and inside it has what `choose` makes of each
// point. Slices that differed only outside the box, or in what `choose` ignores, are merged.
internal fn selected<V: Owned + Copy + Equal, W: Owned + Copy + Equal>(
  before: Tree<V>?,
  box: [Keys],
  choose: pure fn(V?) -> W?,
  edit memos: Memos,
) -> Tree<W>? {
  decreases box.size
  proved require is_box(box) and suits(before, box)
  claim is_selected(result, before, box, choose) and still_fits(result, none, box)

  [keys, ..] = box else return of_value(choose(get(before, [])))
  found = parts_of(before, keys, edit memos)
  var parts = List<Part<Tree<W>?>>()
  for done, part in found {
    invariant parts.size == done and every i in 0..done { parts[i].keys == found[i].keys }
    invariant every i in 0..done {
      is_selected(parts[i].inner, found[i].inner, box[1..], choose)
    }

    invariant every i in 0..done { still_fits(parts[i].inner, none, box[1..]) }

    // allow(deep-input): there is one call for each dimension.
    parts.push(Part { keys: part.keys, inner: selected(part.inner, box[1..], choose, edit memos) })
  }

  after = of_parts(keys, parts, edit memos)
  prove every key: Int {
    if keys.has(key) {
      is_selected(inner_at(after, key), inner_at(before, key), box[1..], choose)
    }
  }

  prove every key: Int {
    if not keys.has(key) { inner_at(after, key) is none }
  }

  proof tree.fits_by_key(after, none, box)
  after
}

// Claims are written in terms of these definitions.

internal spec fn is_selected<V: Owned + Equal, W: Owned + Equal>(
  after: Tree<W>?,
  before: Tree<V>?,
  box: [Keys],
  choose: pure fn(V?) -> W?,
) -> Bool {
  every point: List<Int> {
    value_at(after, point)
      == if has_point(box, point) { choose(value_at(before, point)) } else { none }
  }
}
