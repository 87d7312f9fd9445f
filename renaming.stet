// Moves a label to another place among the sorted labels, as a new name does.

part proofs/renaming

import ./keys { Keys, Move }
import ./sharing { Memos }
import ./tree { Tree, fits, inner_at, value_at }

// Returns the tree in which a label of the dimension at this depth has moved. Slices that differed
// still do, so it doesn't go through `replaced`, which would compare every pair of a level's
// labels.
internal fn moved<V: Owned + Copy + Equal>(
  before: Tree<V>,
  depth: Size,
  move: Move,
  edit memos: Memos,
) -> Tree<V> {
  decreases depth
  proved require has_labels_at(before, depth)
  claim result.size == before.size and is_moved(result, before, depth, move)

  prove before.top is :level(_)
  if move.from == move.to {
    proof is_unmoved(before, depth, move)
    return before
  }

  if depth == 0 {
    return before.with_level(before.level().moved(move, edit memos))
  }

  slices = before.level().slices()
  var inners = List<Tree<V>>()
  for done, slice in slices {
    invariant inners.size == done
    invariant every i in 0..done {
      inners[i].size == slices[i].inner.size
        and is_moved(inners[i], slices[i].inner, depth - 1, move)
    }

    // allow(deep-input): there is one call for each dimension.
    inners.push(moved(slice.inner, depth - 1, move, edit memos))
  }

  prove every j in 0..inners.size {
    every i in 0..j {
      if inners[i] == inners[j] { slices[i].inner == slices[j].inner }
    }
  } by {
    has_one_source(inners[i], slices[i].inner, slices[j].inner, depth - 1, move)
  }

  prove inners.map(inner => inner.size) == before.level().inner_list().map(inner => inner.size)
  before.with_level(before.level().with_inners(inners))
}

// Claims are written in terms of these definitions.

// The trees are alike down to this depth, where each label has what its source had.
internal spec fn is_moved<V: Owned + Equal>(
  after: Tree<V>?,
  before: Tree<V>?,
  depth: Int,
  move: Move,
) -> Bool {
  decreases depth

  a = after else return before is none
  b = before else return false
  a.top is :level(x)
    and b.top is :level(y)
    and (x is :ordered(_)) == (y is :ordered(_))
    and if depth <= 0 {
      every key: Int { inner_at(after, key) == inner_at(before, move.source(key)) }
    } else {
      every key: Int {
        is_moved(inner_at(after, key), inner_at(before, key), depth - 1, move)
      }
    }
}

// The levels at this depth are of labels.
internal spec fn has_labels_at<V: Owned + Equal>(root: Tree<V>?, depth: Int) -> Bool {
  decreases depth

  whole = root else return true
  whole.top is :level(level)
    and if depth <= 0 {
      level is :categorical(_)
    } else {
      every key: Int { has_labels_at(inner_at(root, key), depth - 1) }
    }
}
