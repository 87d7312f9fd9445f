// Builds the tree that a combine leaves.

part proofs/combining

import ./groups { Memos }
import ./keys { Keys, Part, Range, are_apart, are_within, covers }
import ./ranges { Ranges }
import ./tree {
  Lead, Tree, fits, get, has_point, inner_at, is_box, is_inside, of_level, of_parts, of_value,
  pairs_of, replaced, size_of, starts_with_level, still_fits, suits, value_at,
}

internal type Attempt<V: Owned + Equal> = built(Tree<V>?) | too_large

// Returns the tree in which each point of the box has what the rule makes of its value and the
// other tree's. Both trees are over the same dimensions. It may give up if that tree would have
// more boxes than the limit.
internal fn combined<V: Owned + Copy + Equal, W: Owned + Copy + Equal, E>(
  before: Tree<V>?,
  other: Tree<W>?,
  box: [Keys],
  rule: pure fn(V?, W?) -> V? fails E,
  limit: Int,
  edit leads: List<Lead>,
  edit memos: Memos,
) -> Attempt<V> fails E {
  decreases box.size
  proved require is_box(box) and suits(before, box) and suits(other, box)
  claim if succeeds and result is :built(after) {
    is_combined(after, before, other, box, rule)
      and still_fits(after, before, box)
      and suits(after, box)
  }

  claim if succeeds and result is :too_large {
    limit < Int.max_value() and has_no_room(before, other, box, rule, limit)
  }

  claim if fails failure {
    any a: V? {
      any b: W? {
        meet_in(before, other, box, a, b) and rule(a, b) fails failure
      }
    }
  }

  prove if box.is_empty() {
    has_point(box, []) and meet_in(before, other, box, value_at(before, []), value_at(other, []))
  }

  [keys, ..] = box else return :built(of_value(rule(get(before, []), get(other, []))))
  if box is [:range(range)] { return :built(combined_row(before, other, range, rule)) }
  found = pairs_of(before, other, keys, edit memos)

  // If the trees' slices cross, their parts can hold vastly more boxes than the outcome, or than
  // the limit. So the parts are merged whenever they outgrow this, which most combines never do.
  var room = 2 * max(i128(size_of(before)) + size_of(other), min(limit, 1_000_000))
  var parts = List<Part<Tree<V>?>>(), held: i128 = 0
  for done, part in found {
    invariant 0 <= held <= room <= 1 << 66
    invariant are_apart(parts) and are_within(parts, keys)
    invariant every key: Int {
      if covers(parts, key) { covers(found[..done], key) }
    }

    invariant every earlier in parts {
      every i in done..found.size { earlier.keys.may_precede(found[i].keys) }
    }

    invariant every key: Int {
      if covers(found[..done], key) {
        is_combined_at(held_at(parts, key), before, other, box, rule, key)
      }
    }

    proof meet_above(before, other, box, part.keys.first())

    // allow(deep-input): there is one call for each dimension.
    attempt = combined(part.inner.0, part.inner.1, box[1..], rule, limit, edit leads, edit memos)
    :built(inner) = attempt else {
      proof no_room_above(before, other, box, rule, limit, part.keys.first())
      return :too_large
    }

    held += size_of(inner)
    parts.push(Part { keys: part.keys, inner })
    if held > room {
      merged = of_parts(keys, parts, edit memos)
      if size_of(merged) > limit {
        proof no_room_for_more(merged, before, other, box, rule, limit)
        return :too_large
      }

      parts = slices_of(merged, keys)
      prove every slice in parts {
        every i in done + 1..found.size { slice.keys.may_precede(found[i].keys) }
      } by {
        if slice.keys is :range(range) {
          prove covers(parts, range.last) and covers(found[..done + 1], range.last)
        }
      }

      held = size_of(merged)
      room = max(room, 2 * held)
    }
  }

  leads.grow_to(box.size, [])
  after = replaced(before, keys, parts, edit leads[box.size - 1], edit memos)
  proof combined_by_key(after, before, other, box, rule)
  proof tree.fits_by_key(after, before, box)
  :built(after)
}

// Combines trees of one ordered dimension. Two maps whose slices cross have far more pieces here
// than they have boxes, so it goes straight from their slices to the outcome's.
fn combined_row<V: Owned + Copy + Equal, W: Owned + Copy + Equal, E>(
  before: Tree<V>?,
  other: Tree<W>?,
  range: Range,
  rule: pure fn(V?, W?) -> V? fails E,
) -> Tree<V>? fails E {
  spec box = [Keys.range(range)]

  proved require suits(before, box) and suits(other, box)
  claim if succeeds {
    is_combined(result, before, other, box, rule)
      and still_fits(result, before, box)
      and suits(result, box)
  }

  claim if fails failure {
    any a: V? {
      any b: W? {
        meet_in(before, other, box, a, b) and rule(a, b) fails failure
      }
    }
  }

  prove every key in range.first..=range.last {
    meet_in(
      before,
      other,
      box,
      value_at(inner_at(before, key), []),
      value_at(inner_at(other, key), []),
    )
  } by {
    prove has_point(box, [key])
      and value_at(before, [key]) == value_at(inner_at(before, key), [])
      and value_at(other, [key]) == value_at(inner_at(other, key), [])
  }

  (no_values, no_others) = (Ranges<Tree<V>>.new(), Ranges<Tree<W>>.new())
  values = if before is some(root) { ranges_of(root) } else { no_values }
  others = if other is some(root) { ranges_of(root) } else { no_others }
  of_level(
    :ordered(values.combined(others, range, (a, b) => of_value(rule(a?.value(), b?.value()))))
  )
}

// Returns the slices of a tree that has no other keys than these.
fn slices_of<V: Owned + Copy + Equal>(before: Tree<V>?, keys: Keys) -> List<Part<Tree<V>?>> {
  proved require starts_with_level(before, keys) and keys.is_valid()
  proved require every key: Int { keys.has(key) or inner_at(before, key) is none }
  claim are_apart(result) and are_within(result, keys)
  claim every key: Int {
    covers(result, key) == (inner_at(before, key) is not none)
      and held_at(result, key) == inner_at(before, key)
  }

  root = before else return []
  slices = root.level().slices()
  prove every slice in slices { slice.keys.is_within(keys) } by {
    tree.within_if_each_key_is(slice.keys, keys)
  }

  slices.map(slice => Part { keys: slice.keys, inner: some(slice.inner) })
}

fn ranges_of<V: Owned + Equal>(root: Tree<V>) -> read Ranges<Tree<V>> {
  :ordered(ranges) = root.level() else panic("an ordered dimension has only ranges")
  ranges
}

// Claims are written in terms of these definitions.

// Some point of the box has these values in the two trees.
internal spec fn meet_in<V: Owned + Equal, W: Owned + Equal>(
  before: Tree<V>?,
  other: Tree<W>?,
  box: [Keys],
  a: V?,
  b: W?,
) -> Bool {
  any point: List<Int> {
    has_point(box, point) and value_at(before, point) == a and value_at(other, point) == b
  }
}

internal spec fn is_combined<V: Owned + Equal, W: Owned + Equal, E>(
  after: Tree<V>?,
  before: Tree<V>?,
  other: Tree<W>?,
  box: [Keys],
  rule: pure fn(V?, W?) -> V? fails E,
) -> Bool {
  every point: List<Int> {
    if has_point(box, point) {
      rule(value_at(before, point), value_at(other, point)) returns value
        and value_at(after, point) == value
    } else {
      value_at(after, point) == value_at(before, point)
    }
  }
}

// It's what the combination has at a key of the first dimension.
spec fn is_combined_at<V: Owned + Equal, W: Owned + Equal, E>(
  inner: Tree<V>?,
  before: Tree<V>?,
  other: Tree<W>?,
  box: [Keys],
  rule: pure fn(V?, W?) -> V? fails E,
  key: Int,
) -> Bool {
  box.size > 0
    and is_combined(inner, inner_at(before, key), inner_at(other, key), box[1..], rule)
    and still_fits(inner, inner_at(before, key), box[1..])
    and suits(inner, box[1..])
}

// What the part that has this key holds, or none if there's no such part.
spec fn held_at<V: Owned + Equal>(parts: [Part<Tree<V>?>], key: Int) -> Tree<V>? {
  claim if covers(parts, key) {
    any part in parts { part.keys.has(key) and part.inner == result }
  } else {
    result is none
  }

  part = try parts.last()
  if part.keys.has(key) { part.inner } else { held_at(parts[..parts.size - 1], key) }
}

// Any tree that has the combination's outcome is over the limit.
internal spec fn has_no_room<V: Owned + Equal, W: Owned + Equal, E>(
  before: Tree<V>?,
  other: Tree<W>?,
  box: [Keys],
  rule: pure fn(V?, W?) -> V? fails E,
  limit: Int,
) -> Bool {
  every extents: List<Keys> {
    every after: Tree<V>? {
      if fits(before, extents)
          and is_inside(box, extents)
          and has_outcome(after, before, other, box, rule, extents) {
        size_of(after) > limit
      }
    }
  }
}

// It's a tree over these dimensions, with the combination's value at each of their points.
internal spec fn has_outcome<V: Owned + Equal, W: Owned + Equal, E>(
  after: Tree<V>?,
  before: Tree<V>?,
  other: Tree<W>?,
  box: [Keys],
  rule: pure fn(V?, W?) -> V? fails E,
  extents: [Keys],
) -> Bool {
  fits(after, extents) and every point: List<Int> {
    if has_point(extents, point) {
      if has_point(box, point) {
        rule(value_at(before, point), value_at(other, point)) returns value
          and value_at(after, point) == value
      } else {
        value_at(after, point) == value_at(before, point)
      }
    }
  }
}
