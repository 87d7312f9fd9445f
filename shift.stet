// Shifts a tree to dimensions that have other bounds or labels.

part proofs/shift

import ./keys { Keys, Part, Range, are_apart, are_in_order, are_within, covers, is_among }
import ./ranges { Band, Ranges }
import ./sharing { Memos }
import ./shifted_set { keeps_order, source_of }
import ./slicing { of_parts, parts_of }
import ./tree { Tree, fits, inner_at, value_at }

// Which keys of one dimension are kept, and where they are in another of the same kind. A number or
// a date stays where it is. A label's place depends on the labels around it, so each run of those
// that are kept has an amount to shift by. If the dimensions have the same keys and all are kept,
// it's `unchanged`.
internal type Shift = unchanged | ordered(Range) | categorical(Frozen<Ranges<Int>>)

// Returns the shift between two sorted lists of labels, which keeps those that are in both and
// whose places in the second are among `kept`.
internal fn Shift.of_labels(from: [Text], to: [Text], kept: [Range]) -> Shift {
  proved require keys.is_ascending(from) and keys.is_ascending(to) and are_in_order(kept)
  proved require every run in kept { 0 <= run.first and run.last < to.size }
  claim result is :categorical(amounts) and keeps_order(amounts)
  claim every place: Int {
    result.source(place)
      == if 0 <= place < to.size and is_among(place, kept) { from.find(to[place]) } else { none }
  }

  var amounts = Ranges<Int>.new()
  for done, run in kept {
    invariant pairs_up(amounts, from, to, kept, if done == 0 { 0 } else { kept[done - 1].last + 1 })

    for place in run.first..run.last + 1 {
      invariant pairs_up(amounts, from, to, kept, place)

      prove every band in amounts.bands { amounts.at(band.last) is not none }
      if keys.find_sorted(from, to[place]) is some(source) {
        amounts.push(Band { first: source, last: source, inner: place - source })
      }
    }
  }

  :categorical(Frozen.of(amounts))
}

// Returns where the keys that are kept end up, or none if there are none.
fn Shift.applied_to(self, from: Keys, edit memos: Memos) -> Keys? {
  proved require @is_valid() and @takes(from) and from.is_valid()
  claim if result is some(to) {
    to.is_valid() and if from is :range(_) { to.is_within(from) } else { to is :set(_) }
  }

  claim every key: Int {
    (result is some(to) and to.has(key)) == (@source(key) is some(source) and from.has(source))
  }

  match self {
    :unchanged => from
    :ordered(kept) => {
      range = from.as_range()
      (first, last) = (max(range.first, kept.first), min(range.last, kept.last))
      if first <= last { keys.range(first, last) } else { none }
    }
    :categorical(amounts) => {
      set = memos.shifted(amounts, from)
      if set.to.as_set().is_empty() { none } else { set.to }
    }
  }
}

// Returns the tree with a shift made in each dimension. `extents` has all the keys of the
// dimensions that it's shifted to.
internal fn shifted<V: Owned + Copy + Equal>(
  root: Tree<V>,
  shifts: [Shift],
  extents: [Keys],
  edit memos: Memos,
) -> Tree<V>? {
  decreases shifts.size
  proved require tree.is_box(extents) and may_shift(root, shifts, extents)
  claim fits(result, extents) and is_shifted(result, root, shifts)

  if shifts.all(shift => shift is :unchanged) {
    proof stays(root, shifts, extents)
    return root
  }

  slices = parts_of(root, extents[0].with_every_key(), edit memos)
  var parts = List<Part<Tree<V>?>>()
  for done, slice in slices {
    invariant are_apart(parts) and are_within(parts, extents[0])
    invariant every part in parts {
      part.keys is :set(_) or any i in 0..done { part.keys.is_within(slices[i].keys) }
    }

    invariant every key: Int {
      covers(parts, key)
        == (shifts[0].source(key) is some(source)
          and covers(slices[..done], source)
          and inner_at(root, source) is not none)
    }

    invariant every part in parts { fits(part.inner, extents[1..]) }
    invariant every part in parts {
      every key: Int {
        if part.keys.has(key) {
          shifts[0].source(key) is some(source)
            and is_shifted(part.inner, inner_at(root, source), shifts[1..])
        }
      }
    }

    if slice.inner is some(inner) and shifts[0].applied_to(slice.keys, edit memos) is some(to) {
      proof tree.within_if_each_key_is(to, extents[0])

      // allow(deep-input): there is one call for each dimension.
      parts.push(Part { keys: to, inner: shifted(inner, shifts[1..], extents[1..], edit memos) })
    }
  }

  of_parts(extents[0], parts, edit memos)
}

// Claims are written in terms of these definitions.

// The key that shifts to this one.
internal spec fn Shift.source(self, key: Int) -> Int? {
  require @is_valid()

  match self {
    :unchanged => key
    :ordered(kept) => if kept.first <= key <= kept.last { key } else { none }
    :categorical(amounts) => source_of(amounts, key)
  }
}

internal spec fn Shift.is_valid(self) -> Bool {
  if self is :categorical(amounts) { keeps_order(amounts) } else { true }
}

// It shifts keys of this kind.
internal spec fn Shift.takes(self, from: Keys) -> Bool {
  self is :unchanged or (self is :ordered(_)) == (from is :range(_))
}

// It shifts keys from a dimension that has these to one that has those.
internal spec fn Shift.leads(self, from: Keys, to: Keys) -> Bool {
  @is_valid()
    and @takes(from)
    and (from is :range(_)) == (to is :range(_))
    and if self is :unchanged {
      from == to
    } else {
      every key: Int { @source(key) is none or to.has(key) }
    }
}

// Each shift takes the keys of the tree's level, and leaves them within the extent.
internal spec fn may_shift<V: Owned + Equal>(
  root: Tree<V>?,
  shifts: [Shift],
  extents: [Keys],
) -> Bool {
  decreases shifts.size

  if shifts.size != extents.size or not every shift in shifts { shift.is_valid() } { return false }
  if root is none { return true }
  if shifts.size == 0 { return fits(root, []) }
  shifts[0].takes(extents[0])
    and tree.starts_with_level(root, extents[0])
    and (every key: Int {
      if shifts[0].source(key) is some(source) and inner_at(root, source) is not none {
        extents[0].has(key)
      }
    })
    and every key: Int { may_shift(inner_at(root, key), shifts[1..], extents[1..]) }
}

// The value that shifts to a point.
internal spec fn value_from<V: Owned + Equal>(root: Tree<V>?, shifts: [Shift], point: [Int]) -> V? {
  require point.size == shifts.size and every shift in shifts { shift.is_valid() }
  decreases point.size

  if root is none or point.size == 0 { return value_at(root, []) }
  value_from(inner_at(root, try shifts[0].source(point[0])), shifts[1..], point[1..])
}

internal spec fn is_shifted<V: Owned + Equal>(
  after: Tree<V>?,
  before: Tree<V>?,
  shifts: [Shift],
) -> Bool {
  (every shift in shifts { shift.is_valid() }) and every point: List<Int> {
    if point.size == shifts.size { value_at(after, point) == value_from(before, shifts, point) }
  }
}
