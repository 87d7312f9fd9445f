part of tree

// Trees over the same dimensions that agree at every point are the same tree.
internal proof fn is_canonical<V: Owned + Equal>(a: Tree<V>?, b: Tree<V>?, extents: List<Keys>) {
  require extents.size <= 1 << 48 and fits(a, extents) and fits(b, extents)
  require every point: List<Int> {
    if has_point(extents, point) { value_at(a, point) == value_at(b, point) }
  }

  decreases extents.size
  claim a == b

  if extents.size > 0 {
    prove every key: Int { inner_at(a, key) == inner_at(b, key) } by {
      if extents[0].has(key) {
        prove every rest: List<Int> {
          if has_point(extents[1..], rest) {
            value_at(inner_at(a, key), rest) == value_at(inner_at(b, key), rest)
          }
        } by {
          prove has_point(extents, [key] + rest)
        }

        is_canonical(inner_at(a, key), inner_at(b, key), extents[1..])
      }
    }

    same_top(a, b, extents[0])
  }
}

proof fn same_top<V: Owned + Equal>(a: Tree<V>?, b: Tree<V>?, keys: Keys) {
  require starts_with_level(a, keys) and starts_with_level(b, keys)
  require every key: Int { inner_at(a, key) == inner_at(b, key) }
  claim a == b

  if a is some(root) and root.top is :level(x) { level.lists_what_it_holds(x) }
  if a is some(left) and left.top is :level(x) and b is some(right) and right.top is :level(y) {
    level.is_canonical(x, y, keys)
  }
}

internal proof fn fits_by_key<V: Owned + Equal>(after: Tree<V>?, before: Tree<V>?, box: [Keys]) {
  require box.size > 0 and starts_with_level(after, box[0])
  require every key: Int {
    if box[0].has(key) {
      still_fits(inner_at(after, key), inner_at(before, key), box[1..])
    }
  }

  require every key: Int {
    if not box[0].has(key) { inner_at(after, key) == inner_at(before, key) }
  }

  claim still_fits(after, before, box)
}

internal proof fn fixed_by_key<V: Owned + Equal>(
  after: Tree<V>?,
  before: Tree<V>?,
  depth: Int,
  key: Int,
) {
  require depth > 0
  require every other: Int {
    if inner_at(before, other) is none { inner_at(after, other) is none }
  }

  require every other: Int {
    if inner_at(before, other) is some(inner) {
      is_fixed(inner_at(after, other), inner, depth - 1, key)
    }
  }

  claim is_fixed(after, before, depth, key)

  prove every point: List<Int> {
    if depth < point.size and point[depth] == key {
      value_at(after, point.without(depth)) == value_at(before, point)
    }
  } by {
    prove point.without(depth)[1..] == point[1..].without(depth - 1)
  }
}

internal proof fn slice_fits<V: Owned + Equal>(
  tree: Tree<V>,
  extents: [Keys],
  slice: Part<Tree<V>>,
) {
  require fits(tree, extents) and tree.top is :level(top) and top.suits(slice.keys)
  require slice.keys.is_valid() and slice.keys.has(slice.keys.first())
  require every key: Int {
    if slice.keys.has(key) { inner_at(tree, key) == slice.inner }
  }

  claim extents.size > 0 and slice.keys.is_part_of(extents[0]) and fits(slice.inner, extents[1..])

  within_if_each_key_is(slice.keys, extents[0])
}

internal proof fn within_if_each_key_is(keys: Keys, outer: Keys) {
  require (keys is :range(_)) == (outer is :range(_))
  require every key: Int {
    if keys.has(key) { outer.has(key) }
  }

  claim keys.is_within(outer)

  if keys is :range(range) { prove outer.has(range.first) and outer.has(range.last) }
}

internal proof fn inner_is_no_larger<V: Owned + Equal>(tree: Tree<V>, key: Int) {
  claim size_of(inner_at(tree, key)) <= tree.size

  if tree.top is :level(top) and top.at(key) is some(inner) { prove top.inner_list().has(inner) }
}

// Merging parts never adds a box.
proof fn no_larger_than_parts<V: Owned + Equal>(
  tree: Tree<V>?,
  keys: Keys,
  parts: [Part<Tree<V>?>],
) {
  require starts_with_level(tree, keys) and are_within(parts, keys)
  require every key: Int { inner_at(tree, key) is none or covers(parts, key) }
  require every part in parts {
    every key: Int {
      if part.keys.has(key) { inner_at(tree, key) == part.inner }
    }
  }

  claim size_of(tree) <= parts.sum(part => size_of(part.inner))

  if tree is some(root) and root.top is :level(top) {
    sum_of_picks(
      top.inner_list().map(inner => inner.size),
      parts.map(part => size_of(part.inner)),
      top.first_parts(parts),
    )
  }
}

// Each amount is a different one of the pool's.
proof fn sum_of_picks(amounts: [Int], pool: [Int], picks: [Int]) {
  require picks.size == amounts.size and every amount in pool { amount >= 0 }
  require every at, pick in picks {
    0 <= pick < pool.size and amounts[at] == pool[pick] and every i in 0..at { picks[i] != pick }
  }

  decreases picks.size
  claim amounts.sum() <= pool.sum()

  if picks.size > 0 {
    last = picks.size - 1
    sum_of_picks(amounts[..last], pool.with_item_at(picks[last], 0), picks[..last])
  }
}

internal proof fn has_level_for_each<V: Owned + Equal>(tree: Tree<V>?, extents: [Keys]) {
  require fits(tree, extents)
  decreases extents.size
  claim has_depth(tree, extents.size)

  if extents.size > 0 {
    prove every key: Int { has_depth(inner_at(tree, key), extents.size - 1) } by {
      has_level_for_each(inner_at(tree, key), extents[1..])
    }
  }
}

internal proof fn has_level_for_each_side<V: Owned + Equal>(tree: Tree<V>?, box: [Keys]) {
  require suits(tree, box)
  decreases box.size
  claim has_depth(tree, box.size)

  if box.size > 0 {
    prove every key: Int { has_depth(inner_at(tree, key), box.size - 1) } by {
      has_level_for_each_side(inner_at(tree, key), box[1..])
    }
  }
}

internal proof fn suits_any_box<V: Owned + Equal>(tree: Tree<V>?, extents: [Keys], box: [Keys]) {
  require fits(tree, extents) and is_inside(box, extents)
  decreases extents.size
  claim suits(tree, box)

  if extents.size > 0 {
    prove every key: Int { suits(inner_at(tree, key), box[1..]) } by {
      suits_any_box(inner_at(tree, key), extents[1..], box[1..])
    }
  }
}

internal proof fn has_labels_if_it_fits<V: Owned + Equal>(
  tree: Tree<V>?,
  extents: [Keys],
  depth: Int,
) {
  require fits(tree, extents) and 0 <= depth < extents.size and extents[depth] is :set(_)
  decreases depth
  claim has_labels_at(tree, depth)

  if depth > 0 {
    prove every key: Int { has_labels_at(inner_at(tree, key), depth - 1) } by {
      has_labels_if_it_fits(inner_at(tree, key), extents[1..], depth - 1)
    }
  }
}

proof fn is_unmoved<V: Owned + Equal>(tree: Tree<V>?, depth: Int, move: Move) {
  require has_labels_at(tree, depth) and move.from == move.to
  decreases depth
  claim is_moved(tree, tree, depth, move)

  if depth > 0 {
    prove every key: Int {
      is_moved(inner_at(tree, key), inner_at(tree, key), depth - 1, move)
    } by {
      is_unmoved(inner_at(tree, key), depth - 1, move)
    }
  }
}

// Different trees are still different once a label has moved.
proof fn has_one_source<V: Owned + Equal>(
  after: Tree<V>?,
  a: Tree<V>?,
  b: Tree<V>?,
  depth: Int,
  move: Move,
) {
  require is_moved(after, a, depth, move) and is_moved(after, b, depth, move)
  decreases depth
  claim a == b

  if after is some(root) and root.top is :level(top) {
    prove every key: Int { inner_at(a, key) == inner_at(b, key) } by {
      if depth > 0 {
        has_one_source(inner_at(after, key), inner_at(a, key), inner_at(b, key), depth - 1, move)
      } else {
        prove inner_at(after, move.target(key)) == inner_at(a, key)
      }
    }

    same_top(
      a,
      b,
      if top is :ordered(_) {
        :range(keys.Range { first: 0, last: 0 })
      } else {
        keys.set_of_runs([])
      },
    )
  }
}

internal proof fn fits_once_moved<V: Owned + Equal>(
  after: Tree<V>?,
  before: Tree<V>?,
  extents: [Keys],
  depth: Int,
  move: Move,
) {
  require is_moved(after, before, depth, move) and fits(before, extents)
  require 0 <= depth < extents.size and every key: Int {
    extents[depth].has(key) == extents[depth].has(move.source(key))
  }

  decreases depth
  claim fits(after, extents)

  if depth > 0 {
    prove every key: Int { fits(inner_at(after, key), extents[1..]) } by {
      fits_once_moved(inner_at(after, key), inner_at(before, key), extents[1..], depth - 1, move)
    }
  }
}

internal proof fn value_once_moved<V: Owned + Equal>(
  after: Tree<V>?,
  before: Tree<V>?,
  depth: Int,
  move: Move,
  point: [Int],
  source: [Int],
) {
  require is_moved(after, before, depth, move) and 0 <= depth < point.size
  require source == point.with_item_at(depth, move.source(point[depth]))
  decreases depth
  claim value_at(after, point) == value_at(before, source)

  if depth > 0 {
    (a, b) = (inner_at(after, point[0]), inner_at(before, point[0]))
    value_once_moved(a, b, depth - 1, move, point[1..], source[1..])
  }
}

// A tree that has some of another's keys, with no hole between them, has no more boxes.
internal proof fn no_larger_than_whole<V: Owned + Equal>(
  start: Tree<V>?,
  whole: Tree<V>?,
  keys: Keys,
) {
  require starts_with_level(start, keys) and starts_with_level(whole, keys)
  require every key: Int {
    if inner_at(start, key) is not none {
      keys.has(key) and inner_at(start, key) == inner_at(whole, key)
    }
  }

  require every key: Int {
    every later: Int {
      if keys is :range(_)
          and keys.has(key)
          and key < later
          and inner_at(start, later) is not none {
        inner_at(start, key) == inner_at(whole, key)
      }
    }
  }

  claim size_of(start) <= size_of(whole)

  if start is some(a) and a.top is :level(x) {
    level.lists_what_it_holds(x)
    if x is :ordered(row) and row.bands.size > 0 {
      prove inner_at(start, row.bands[0].first) is not none
      prove inner_at(start, row.bands[row.bands.size - 1].last) is not none
    }

    if whole is some(b) and b.top is :level(y) {
      sum_of_picks(
        x.inner_list().map(inner => inner.size),
        y.inner_list().map(inner => inner.size),
        x.places_in(y),
      )
    }
  }
}
