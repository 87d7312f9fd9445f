part of tree

// Trees over the same dimensions that agree at every point are the same tree.
internal proof fn is_canonical<V: Owned + Equal>(a: Tree<V>?, b: Tree<V>?, extents: List<Keys>) {
  require extents.size <= 1 << 48 and fits(a, extents) and fits(b, extents)
  require every point: List<Int> {
    if has_point(extents, point) { value_at(a, point) == value_at(b, point) }
  }

  decreases extents.size
  claim a == b

  if extents.size > 0 {
    prove every key: Int { inner_at(a, key) == inner_at(b, key) } by {
      if extents[0].has(key) {
        prove every rest: List<Int> {
          if has_point(extents[1..], rest) {
            value_at(inner_at(a, key), rest) == value_at(inner_at(b, key), rest)
          }
        } by {
          prove has_point(extents, [key] + rest)
        }

        is_canonical(inner_at(a, key), inner_at(b, key), extents[1..])
      }
    }

    same_top(a, b, extents[0])
  }
}

internal proof fn same_top<V: Owned + Equal>(a: Tree<V>?, b: Tree<V>?, keys: Keys) {
  require starts_with_level(a, keys) and starts_with_level(b, keys)
  require every key: Int { inner_at(a, key) == inner_at(b, key) }
  claim a == b

  if a is some(root) and root.top is :level(x) { level.lists_what_it_holds(x) }
  if a is some(left) and left.top is :level(x) and b is some(right) and right.top is :level(y) {
    level.is_canonical(x, y, keys)
  }
}

internal proof fn fits_by_key<V: Owned + Equal>(after: Tree<V>?, before: Tree<V>?, box: [Keys]) {
  require box.size > 0 and starts_with_level(after, box[0])
  require every key: Int {
    if box[0].has(key) {
      still_fits(inner_at(after, key), inner_at(before, key), box[1..])
    }
  }

  require every key: Int {
    if not box[0].has(key) { inner_at(after, key) == inner_at(before, key) }
  }

  claim still_fits(after, before, box)
}

internal proof fn slice_fits<V: Owned + Equal>(
  tree: Tree<V>,
  extents: [Keys],
  slice: Part<Tree<V>>,
) {
  require fits(tree, extents) and tree.top is :level(top) and top.suits(slice.keys)
  require slice.keys.is_valid() and slice.keys.has(slice.keys.first())
  require every key: Int {
    if slice.keys.has(key) { inner_at(tree, key) == slice.inner }
  }

  claim extents.size > 0 and slice.keys.is_part_of(extents[0]) and fits(slice.inner, extents[1..])

  within_if_each_key_is(slice.keys, extents[0])
}

internal proof fn within_if_each_key_is(keys: Keys, outer: Keys) {
  require (keys is :range(_)) == (outer is :range(_))
  require every key: Int {
    if keys.has(key) { outer.has(key) }
  }

  claim keys.is_within(outer)

  if keys is :range(range) { prove outer.has(range.first) and outer.has(range.last) }
}

internal proof fn inner_is_no_larger<V: Owned + Equal>(tree: Tree<V>, key: Int) {
  claim size_of(inner_at(tree, key)) <= tree.size

  if tree.top is :level(top) and top.at(key) is some(inner) { prove top.inner_list().has(inner) }
}

// Each amount is a different one of the pool's.
internal proof fn sum_of_picks(amounts: [Int], pool: [Int], picks: [Int]) {
  require picks.size == amounts.size and every amount in pool { amount >= 0 }
  require every at, pick in picks {
    0 <= pick < pool.size and amounts[at] == pool[pick] and every i in 0..at { picks[i] != pick }
  }

  decreases picks.size
  claim amounts.sum() <= pool.sum()

  if picks.size > 0 {
    last = picks.size - 1
    sum_of_picks(amounts[..last], pool.with_item_at(picks[last], 0), picks[..last])
  }
}

internal proof fn has_level_for_each<V: Owned + Equal>(tree: Tree<V>?, extents: [Keys]) {
  require fits(tree, extents)
  decreases extents.size
  claim has_depth(tree, extents.size)

  if extents.size > 0 {
    prove every key: Int { has_depth(inner_at(tree, key), extents.size - 1) } by {
      has_level_for_each(inner_at(tree, key), extents[1..])
    }
  }
}

internal proof fn has_level_for_each_side<V: Owned + Equal>(tree: Tree<V>?, box: [Keys]) {
  require suits(tree, box)
  decreases box.size
  claim has_depth(tree, box.size)

  if box.size > 0 {
    prove every key: Int { has_depth(inner_at(tree, key), box.size - 1) } by {
      has_level_for_each_side(inner_at(tree, key), box[1..])
    }
  }
}

internal proof fn suits_any_box<V: Owned + Equal>(tree: Tree<V>?, extents: [Keys], box: [Keys]) {
  require fits(tree, extents) and is_inside(box, extents)
  decreases extents.size
  claim suits(tree, box)

  if extents.size > 0 {
    prove every key: Int { suits(inner_at(tree, key), box[1..]) } by {
      suits_any_box(inner_at(tree, key), extents[1..], box[1..])
    }
  }
}

// A tree that has some of another's keys, with no hole between them, has no more boxes.
internal proof fn no_larger_than_whole<V: Owned + Equal>(
  start: Tree<V>?,
  whole: Tree<V>?,
  keys: Keys,
) {
  require starts_with_level(start, keys) and starts_with_level(whole, keys)
  require every key: Int {
    if inner_at(start, key) is not none {
      keys.has(key) and inner_at(start, key) == inner_at(whole, key)
    }
  }

  require every key: Int {
    every later: Int {
      if keys is :range(_)
          and keys.has(key)
          and key < later
          and inner_at(start, later) is not none {
        inner_at(start, key) == inner_at(whole, key)
      }
    }
  }

  claim size_of(start) <= size_of(whole)

  if start is some(a) and a.top is :level(x) {
    level.lists_what_it_holds(x)
    if x is :ordered(row) and row.bands.size > 0 {
      prove inner_at(start, row.bands[0].first) is not none
      prove inner_at(start, row.bands[row.bands.size - 1].last) is not none
    }

    if whole is some(b) and b.top is :level(y) {
      sum_of_picks(
        x.inner_list().map(inner => inner.size),
        y.inner_list().map(inner => inner.size),
        x.places_in(y),
      )
    }
  }
}
