part of renaming

internal proof fn has_labels_if_it_fits<V: Owned + Equal>(
  before: Tree<V>?,
  extents: [Keys],
  depth: Int,
) {
  require fits(before, extents) and 0 <= depth < extents.size and extents[depth] is :set(_)
  decreases depth
  claim has_labels_at(before, depth)

  if depth > 0 {
    prove every key: Int { has_labels_at(inner_at(before, key), depth - 1) } by {
      has_labels_if_it_fits(inner_at(before, key), extents[1..], depth - 1)
    }
  }
}

proof fn is_unmoved<V: Owned + Equal>(before: Tree<V>?, depth: Int, move: Move) {
  require has_labels_at(before, depth) and move.from == move.to
  decreases depth
  claim is_moved(before, before, depth, move)

  if depth > 0 {
    prove every key: Int {
      is_moved(inner_at(before, key), inner_at(before, key), depth - 1, move)
    } by {
      is_unmoved(inner_at(before, key), depth - 1, move)
    }
  }
}

// Different trees are still different once a label has moved.
proof fn has_one_source<V: Owned + Equal>(
  after: Tree<V>?,
  a: Tree<V>?,
  b: Tree<V>?,
  depth: Int,
  move: Move,
) {
  require is_moved(after, a, depth, move) and is_moved(after, b, depth, move)
  decreases depth
  claim a == b

  if after is some(root) and root.top is :level(top) {
    prove every key: Int { inner_at(a, key) == inner_at(b, key) } by {
      if depth > 0 {
        has_one_source(inner_at(after, key), inner_at(a, key), inner_at(b, key), depth - 1, move)
      } else {
        prove inner_at(after, move.target(key)) == inner_at(a, key)
      }
    }

    tree.same_top(
      a,
      b,
      if top is :ordered(_) {
        :range(keys.Range { first: 0, last: 0 })
      } else {
        keys.set_of_runs([])
      },
    )
  }
}

internal proof fn fits_once_moved<V: Owned + Equal>(
  after: Tree<V>?,
  before: Tree<V>?,
  extents: [Keys],
  depth: Int,
  move: Move,
) {
  require is_moved(after, before, depth, move) and fits(before, extents)
  require 0 <= depth < extents.size and every key: Int {
    extents[depth].has(key) == extents[depth].has(move.source(key))
  }

  decreases depth
  claim fits(after, extents)

  if depth > 0 {
    prove every key: Int { fits(inner_at(after, key), extents[1..]) } by {
      fits_once_moved(inner_at(after, key), inner_at(before, key), extents[1..], depth - 1, move)
    }
  }
}

internal proof fn value_once_moved<V: Owned + Equal>(
  after: Tree<V>?,
  before: Tree<V>?,
  depth: Int,
  move: Move,
  point: [Int],
  source: [Int],
) {
  require is_moved(after, before, depth, move) and 0 <= depth < point.size
  require source == point.with_item_at(depth, move.source(point[depth]))
  decreases depth
  claim value_at(after, point) == value_at(before, source)

  if depth > 0 {
    (a, b) = (inner_at(after, point[0]), inner_at(before, point[0]))
    value_once_moved(a, b, depth - 1, move, point[1..], source[1..])
  }
}
