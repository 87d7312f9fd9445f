// Builds the tree that an assignment, an update or an erasure leaves.

part proofs/painting

import ./keys { Keys, Part }
import ./lead { Leads }
import ./sharing { Memos }
import ./slicing { parts_of, replaced }
import ./tree {
  Tree, get, has_point, inner_at, is_box, of_value, starts_with_level, still_fits, suits, value_at,
}

// Returns the tree with the change made to each point of the box.
internal fn painted<V: Owned + Copy + Equal, E>(
  before: Tree<V>?,
  box: [Keys],
  change: pure fn(V?) -> V? fails E,
  edit leads: Leads,
  edit memos: Memos,
) -> Tree<V>? fails E {
  decreases box.size
  proved require is_box(box) and suits(before, box)
  claim if succeeds {
    is_painted(result, before, box, change) and still_fits(result, before, box)
  }

  claim if fails failure {
    any value: V? {
      occurs_in(before, box, value) and change(value) fails failure
    }
  }

  prove if box.is_empty() {
    has_point(box, []) and occurs_in(before, box, value_at(before, []))
  }

  [keys, ..] = box else return of_value(change(get(before, [])))
  found = parts_of(before, keys, edit memos)
  var parts = List<Part<Tree<V>?>>()
  for done, part in found {
    invariant parts.size == done and every i in 0..done { parts[i].keys == found[i].keys }
    invariant every i in 0..done { is_painted(parts[i].inner, found[i].inner, box[1..], change) }
    invariant every i in 0..done { still_fits(parts[i].inner, found[i].inner, box[1..]) }

    proof occurs_above(before, box, part.keys.first())

    // allow(deep-input): there is one call for each dimension.
    parts.push(Part {
      keys: part.keys,
      inner: painted(part.inner, box[1..], change, edit leads, edit memos),
    })
  }

  after = replaced(before, keys, parts, edit leads.at(box.size), edit memos)
  proof painted_by_key(after, before, box, change)
  proof tree.fits_by_key(after, before, box)
  after
}

// Claims are written in terms of these definitions.

// Some point of the box has this value.
internal spec fn occurs_in<V: Owned + Equal>(before: Tree<V>?, box: [Keys], value: V?) -> Bool {
  any point: List<Int> { has_point(box, point) and value_at(before, point) == value }
}

internal spec fn is_painted<V: Owned + Equal, E>(
  after: Tree<V>?,
  before: Tree<V>?,
  box: [Keys],
  change: pure fn(V?) -> V? fails E,
) -> Bool {
  every point: List<Int> {
    if has_point(box, point) {
      change(value_at(before, point)) returns value and value_at(after, point) == value
    } else {
      value_at(after, point) == value_at(before, point)
    }
  }
}
