part of combining

proof fn combined_by_key<V: Owned + Equal, W: Owned + Equal, E>(
  after: Tree<V>?,
  before: Tree<V>?,
  other: Tree<W>?,
  box: [Keys],
  rule: pure fn(V?, W?) -> V? fails E,
) {
  require box.size > 0 and starts_with_level(before, box[0]) and starts_with_level(after, box[0])
  require every key: Int {
    if box[0].has(key) {
      is_combined(inner_at(after, key), inner_at(before, key), inner_at(other, key), box[1..], rule)
    }
  }

  require every key: Int {
    if not box[0].has(key) { inner_at(after, key) == inner_at(before, key) }
  }

  claim is_combined(after, before, other, box, rule)
}

internal proof fn meet_above<V: Owned + Equal, W: Owned + Equal>(
  before: Tree<V>?,
  other: Tree<W>?,
  box: [Keys],
  key: Int,
) {
  require 0 < box.size <= 1 << 48 and box[0].has(key)
  claim every a: V? {
    every b: W? {
      if meet_in(inner_at(before, key), inner_at(other, key), box[1..], a, b) {
        meet_in(before, other, box, a, b)
      }
    }
  }

  prove every rest: List<Int> {
    if has_point(box[1..], rest) {
      meet_in(
        before,
        other,
        box,
        value_at(inner_at(before, key), rest),
        value_at(inner_at(other, key), rest),
      )
    }
  } by {
    prove has_point(box, [key] + rest)
      and value_at(before, [key] + rest) == value_at(inner_at(before, key), rest)
      and value_at(other, [key] + rest) == value_at(inner_at(other, key), rest)
  }
}

proof fn outcome_below<V: Owned + Equal, W: Owned + Equal, E>(
  after: Tree<V>?,
  before: Tree<V>?,
  other: Tree<W>?,
  box: [Keys],
  rule: pure fn(V?, W?) -> V? fails E,
  extents: [Keys],
  key: Int,
) {
  require 0 < box.size <= 1 << 48 and box[0].has(key) and is_inside(box, extents)
  require has_outcome(after, before, other, box, rule, extents)
  claim has_outcome(
    inner_at(after, key),
    inner_at(before, key),
    inner_at(other, key),
    box[1..],
    rule,
    extents[1..],
  )

  prove every rest: List<Int> {
    if has_point(extents[1..], rest) {
      if has_point(box[1..], rest) {
        rule(
          value_at(inner_at(before, key), rest),
          value_at(inner_at(other, key), rest),
        ) returns value and value_at(inner_at(after, key), rest) == value
      } else {
        value_at(inner_at(after, key), rest) == value_at(inner_at(before, key), rest)
      }
    }
  } by {
    prove has_point(extents, [key] + rest)
      and has_point(box, [key] + rest) == has_point(box[1..], rest)
    prove value_at(after, [key] + rest) == value_at(inner_at(after, key), rest)
      and value_at(before, [key] + rest) == value_at(inner_at(before, key), rest)
      and value_at(other, [key] + rest) == value_at(inner_at(other, key), rest)
  }
}

// If there's no room for what one key holds, there's none for the whole.
proof fn no_room_above<V: Owned + Equal, W: Owned + Equal, E>(
  before: Tree<V>?,
  other: Tree<W>?,
  box: [Keys],
  rule: pure fn(V?, W?) -> V? fails E,
  limit: Int,
  key: Int,
) {
  require 0 < box.size <= 1 << 48 and box[0].has(key)
  require has_no_room(inner_at(before, key), inner_at(other, key), box[1..], rule, limit)
  claim has_no_room(before, other, box, rule, limit)

  prove every extents: List<Keys> {
    every after: Tree<V>? {
      if fits(before, extents)
          and is_inside(box, extents)
          and has_outcome(after, before, other, box, rule, extents) {
        size_of(after) > limit
      }
    }
  } by {
    outcome_below(after, before, other, box, rule, extents, key)
    prove fits(inner_at(before, key), extents[1..]) and is_inside(box[1..], extents[1..])
    if after is some(root) { tree.inner_is_no_larger(root, key) }
  }
}

// If there's no room for the outcome of the first keys, there's none for the whole, since merging
// the later ones with them can't take any of their boxes away.
proof fn no_room_for_more<V: Owned + Equal, W: Owned + Equal, E>(
  start: Tree<V>?,
  before: Tree<V>?,
  other: Tree<W>?,
  box: [Keys],
  rule: pure fn(V?, W?) -> V? fails E,
  limit: Int,
) {
  require 0 < box.size <= 1 << 48 and starts_with_level(start, box[0]) and size_of(start) > limit
  require every key: Int {
    if inner_at(start, key) is not none {
      box[0].has(key) and is_combined_at(inner_at(start, key), before, other, box, rule, key)
    }
  }

  require every key: Int {
    every later: Int {
      if box[0] is :range(_)
          and box[0].has(key)
          and key < later
          and inner_at(start, later) is not none {
        is_combined_at(inner_at(start, key), before, other, box, rule, key)
      }
    }
  }

  claim has_no_room(before, other, box, rule, limit)

  prove every extents: List<Keys> {
    every after: Tree<V>? {
      if fits(before, extents)
          and is_inside(box, extents)
          and has_outcome(after, before, other, box, rule, extents) {
        size_of(after) > limit
      }
    }
  } by {
    prove every key: Int {
      if box[0].has(key) and is_combined_at(inner_at(start, key), before, other, box, rule, key) {
        inner_at(start, key) == inner_at(after, key)
      }
    } by {
      outcome_below(after, before, other, box, rule, extents, key)
      prove fits(inner_at(before, key), extents[1..]) and is_inside(box[1..], extents[1..])
      tree.is_canonical(inner_at(start, key), inner_at(after, key), extents[1..])
    }

    tree.no_larger_than_whole(start, after, box[0])
  }
}
