// Builds the tree that a combine leaves. draft.stet decides when to give up on one that's too
// large, and counting.stet then works out its size for the refusal.

part proofs/combining

import ./draft { Draft }
import ./keys { Keys, Part, Range, covers }
import ./lead { Leads }
import ./ranges { Ranges }
import ./sharing { Memos }
import ./slicing { pairs_of, replaced }
import ./tree {
  Tree, fits, get, has_point, inner_at, is_box, is_inside, of_level, of_value, size_of,
  starts_with_level, still_fits, suits, value_at,
}

internal type Attempt<V: Owned + Equal> = built(Tree<V>?) | gave_up

// Builds the tree in which each point of the box has what the rule makes of its value and the other
// tree's. Both trees are over the same dimensions. Given a limit, it may give up if that tree would
// have more boxes. It may also build one that has.
internal fn combined<V: Owned + Copy + Equal, W: Owned + Copy + Equal, E>(
  before: Tree<V>?,
  other: Tree<W>?,
  box: [Keys],
  rule: pure fn(V?, W?) -> V? fails E,
  limit: Size?,
  edit leads: Leads,
  edit memos: Memos,
) -> Attempt<V> fails E {
  decreases (box.size, 1)
  proved require is_box(box) and suits(before, box) and suits(other, box)
  claim if succeeds { result.is_right(before, other, box, rule, limit) }
  claim if fails failure {
    any a: V? {
      any b: W? {
        meet_in(before, other, box, a, b) and rule(a, b) fails failure
      }
    }
  }

  prove if box.is_empty() {
    has_point(box, []) and meet_in(before, other, box, value_at(before, []), value_at(other, []))
  }

  match box {
    [] => :built(of_value(rule(get(before, []), get(other, []))))
    [:range(range)] => :built(combined_row(before, other, range, rule))

    // allow(deep-input): there is one call for each dimension.
    else => combined_by_part(before, other, box, rule, limit, edit leads, edit memos)
  }
}

// Divides the first side of the box by what the two trees hold there, and combines each part.
fn combined_by_part<V: Owned + Copy + Equal, W: Owned + Copy + Equal, E>(
  before: Tree<V>?,
  other: Tree<W>?,
  box: [Keys],
  rule: pure fn(V?, W?) -> V? fails E,
  limit: Size?,
  edit leads: Leads,
  edit memos: Memos,
) -> Attempt<V> fails E {
  require box.size > 0
  decreases (box.size, 0)
  proved require is_box(box) and suits(before, box) and suits(other, box)
  claim if succeeds { result.is_right(before, other, box, rule, limit) }
  claim if fails failure {
    any a: V? {
      any b: W? {
        meet_in(before, other, box, a, b) and rule(a, b) fails failure
      }
    }
  }

  found = pairs_of(before, other, box[0], edit memos)
  var draft = Draft<V>.new(box[0], (size_of(before), size_of(other)), limit)
  for done, part in found {
    invariant draft.keys == box[0] and draft.limit == limit
    invariant every i in done..found.size { draft.may_precede(found[i].keys) }
    invariant every key: Int {
      if covers(found[..done], key) {
        is_combined_at(draft.at(key), before, other, box, rule, key)
      } else {
        draft.at(key) is none
      }
    }

    proof meet_above(before, other, box, part.keys.first())

    // allow(deep-input): there is one call for each dimension.
    attempt = combined(part.inner.0, part.inner.1, box[1..], rule, limit, edit leads, edit memos)
    :built(inner) = attempt else {
      proof no_room_above(before, other, box, rule, limit else 0, part.keys.first())
      return :gave_up
    }

    if not draft.add(Part { keys: part.keys, inner }, edit memos) {
      prove every merged: Tree<V>? {
        if draft.is_too_large_as(merged) { has_no_room(before, other, box, rule, limit else 0) }
      } by {
        no_room_for_more(merged, before, other, box, rule, limit else 0)
      }

      return :gave_up
    }
  }

  after = replaced(before, box[0], draft.parts, edit leads.at(box.size), edit memos)
  proof combined_by_key(after, before, other, box, rule)
  proof tree.fits_by_key(after, before, box)
  :built(after)
}

// Combines trees of one ordered dimension. Two maps whose slices cross have far more pieces here
// than they have boxes, so it goes straight from their slices to the outcome's.
fn combined_row<V: Owned + Copy + Equal, W: Owned + Copy + Equal, E>(
  before: Tree<V>?,
  other: Tree<W>?,
  range: Range,
  rule: pure fn(V?, W?) -> V? fails E,
) -> Tree<V>? fails E {
  spec box = [Keys.range(range)]

  proved require suits(before, box) and suits(other, box)
  claim if succeeds {
    is_combined(result, before, other, box, rule)
      and still_fits(result, before, box)
      and suits(result, box)
  }

  claim if fails failure {
    any a: V? {
      any b: W? {
        meet_in(before, other, box, a, b) and rule(a, b) fails failure
      }
    }
  }

  prove every key in range.first..=range.last {
    meet_in(
      before,
      other,
      box,
      value_at(inner_at(before, key), []),
      value_at(inner_at(other, key), []),
    )
  } by {
    prove has_point(box, [key])
      and value_at(before, [key]) == value_at(inner_at(before, key), [])
      and value_at(other, [key]) == value_at(inner_at(other, key), [])
  }

  (no_values, no_others) = (Ranges<Tree<V>>.new(), Ranges<Tree<W>>.new())
  values = if before is some(root) { ranges_of(root) } else { no_values }
  others = if other is some(root) { ranges_of(root) } else { no_others }
  of_level(
    :ordered(values.combined(others, range, (a, b) => of_value(rule(a?.value(), b?.value()))))
  )
}

fn ranges_of<V: Owned + Equal>(root: Tree<V>) -> read Ranges<Tree<V>> {
  :ordered(ranges) = root.level() else panic("an ordered dimension has only ranges")
  ranges
}

// Claims are written in terms of these definitions.

// A tree that's built is the combination's, and an attempt gives up only if that's over a limit.
internal spec fn Attempt.is_right<V: Owned + Equal, W: Owned + Equal, E>(
  self,
  before: Tree<V>?,
  other: Tree<W>?,
  box: [Keys],
  rule: pure fn(V?, W?) -> V? fails E,
  limit: Size?,
) -> Bool {
  match self {
    :built(after) => is_combined(after, before, other, box, rule)
      and still_fits(after, before, box)
      and suits(after, box)
    :gave_up => limit is some(most) and has_no_room(before, other, box, rule, most)
  }
}

// Some point of the box has these values in the two trees.
internal spec fn meet_in<V: Owned + Equal, W: Owned + Equal>(
  before: Tree<V>?,
  other: Tree<W>?,
  box: [Keys],
  a: V?,
  b: W?,
) -> Bool {
  any point: List<Int> {
    has_point(box, point) and value_at(before, point) == a and value_at(other, point) == b
  }
}

internal spec fn is_combined<V: Owned + Equal, W: Owned + Equal, E>(
  after: Tree<V>?,
  before: Tree<V>?,
  other: Tree<W>?,
  box: [Keys],
  rule: pure fn(V?, W?) -> V? fails E,
) -> Bool {
  every point: List<Int> {
    if has_point(box, point) {
      rule(value_at(before, point), value_at(other, point)) returns value
        and value_at(after, point) == value
    } else {
      value_at(after, point) == value_at(before, point)
    }
  }
}

// It's what the combination has at a key of the first dimension.
spec fn is_combined_at<V: Owned + Equal, W: Owned + Equal, E>(
  inner: Tree<V>?,
  before: Tree<V>?,
  other: Tree<W>?,
  box: [Keys],
  rule: pure fn(V?, W?) -> V? fails E,
  key: Int,
) -> Bool {
  box.size > 0
    and is_combined(inner, inner_at(before, key), inner_at(other, key), box[1..], rule)
    and still_fits(inner, inner_at(before, key), box[1..])
    and suits(inner, box[1..])
}

// Any tree that has the combination's outcome is over the limit.
internal spec fn has_no_room<V: Owned + Equal, W: Owned + Equal, E>(
  before: Tree<V>?,
  other: Tree<W>?,
  box: [Keys],
  rule: pure fn(V?, W?) -> V? fails E,
  limit: Int,
) -> Bool {
  every extents: List<Keys> {
    every after: Tree<V>? {
      if fits(before, extents)
          and is_inside(box, extents)
          and has_outcome(after, before, other, box, rule, extents) {
        size_of(after) > limit
      }
    }
  }
}

// It's a tree over these dimensions, with the combination's value at each of their points.
internal spec fn has_outcome<V: Owned + Equal, W: Owned + Equal, E>(
  after: Tree<V>?,
  before: Tree<V>?,
  other: Tree<W>?,
  box: [Keys],
  rule: pure fn(V?, W?) -> V? fails E,
  extents: [Keys],
) -> Bool {
  fits(after, extents) and every point: List<Int> {
    if has_point(extents, point) {
      if has_point(box, point) {
        rule(value_at(before, point), value_at(other, point)) returns value
          and value_at(after, point) == value
      } else {
        value_at(after, point) == value_at(before, point)
      }
    }
  }
}
