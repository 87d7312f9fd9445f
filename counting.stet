// Counts the boxes that a combine would leave, for a refusal that has to give their number. There
// may be far too many to hold, so it builds just a row or two of the last dimension at a time.

import ./combining { meet_in }
import ./groups { Memos }
import ./keys { Keys, Part }
import ./tree {
  Lead, Tree, fits, inner_at, is_box, pairs_of, parts_of, size_of, starts_with_level, suits,
}

// What a combine would make of a slice. `inside` is the rest of the box, as a tree, or none if the
// slice is outside it and so stays as it is.
type Pending<V: Owned + Equal, W: Owned + Equal> {
  root: Tree<V>?,
  other: Tree<W>?,
  inside: Tree<()>?,
}

// Returns the size of the tree that `combined` would give with no limit, and fails as that would.
internal fn combined_size<V: Owned + Copy + Equal, W: Owned + Copy + Equal, E>(
  root: Tree<V>?,
  other: Tree<W>?,
  box: [Keys],
  rule: pure fn(V?, W?) -> V? fails E,
  edit memos: Memos,
) -> Int fails E {
  proved require is_box(box) and suits(root, box) and suits(other, box)
  claim if fails failure {
    any a: V? {
      any b: W? { meet_in(root, other, box, a, b) and rule(a, b) fails failure }
    }
  }

  var leads = List<Lead>()
  inside = tree.painted<()>(none, box, _ => some(()), edit leads, edit memos)

  // A box with no points gives no new values, but its sides can still cut slices that hold a NaN.
  if inside is none { return size_of(built(root, other, box, rule, edit memos)) }
  proof tree.suits_any_box(inside, box, box)
  Pending { root, other, inside }.size(box, rule, edit memos)
}

fn Pending.size<V: Owned + Copy + Equal, W: Owned + Copy + Equal, E>(
  self,
  box: [Keys],
  rule: pure fn(V?, W?) -> V? fails E,
  edit memos: Memos,
) -> Int fails E {
  decreases box.size
  proved require is_box(box) and @is_over(box)
  claim if fails failure {
    @inside is not none and any a: V? {
      any b: W? {
        meet_in(@root, @other, box, a, b) and rule(a, b) fails failure
      }
    }
  }

  if @inside is none or box.size <= 1 { return size_of(@settled(box, rule, edit memos).root) }
  var slices = List<Slice<V, W>>()
  for part in @parts(box[0].with_every_key(), edit memos) {
    invariant every slice in slices { slice.pending.is_over(box[1..]) }

    proof if part.inner.inside is not none {
      combining.meet_above(@root, @other, box, part.keys.first())
    }

    // allow(deep-input): there is one call for each dimension.
    slices.push(Slice { pending: part.inner, size: part.inner.size(box[1..], rule, edit memos) })
  }

  // The rule has now succeeded for every piece, so it won't fail as they're compared.
  if box[0] is :range(_) {
    merged_ranges(slices, box[1..], (a, b) => rule(a, b) catch _ { none }, edit memos)
  } else {
    merged_labels(slices, box[1..], (a, b) => rule(a, b) catch _ { none }, edit memos)
  }
}

type Slice<V: Owned + Equal, W: Owned + Equal> { pending: Pending<V, W>, size: Int }

// Adds up the sizes of the slices that differ from the one before. Like a Lead, the point where two
// of them last differed is tried first.
fn merged_ranges<V: Owned + Copy + Equal, W: Owned + Copy + Equal>(
  slices: [Slice<V, W>],
  box: [Keys],
  rule: pure fn(V?, W?) -> V?,
  edit memos: Memos,
) -> Int {
  proved require is_box(box) and every slice in slices { slice.pending.is_over(box) }

  var total = 0, point = List.filled(box.size, 0)
  for at, slice in slices {
    invariant point.size == box.size

    if at > 0 and slices[at - 1].size == slice.size {
      (a, b) = (slices[at - 1].pending, slice.pending)
      if a.get(point, box, rule) == b.get(point, box, rule) {
        point = a.difference(b, box, rule, edit memos) else continue
      }
    }

    total = total.saturating_add(slice.size)
  }

  total
}

// Adds up the sizes of the slices that differ from all the others. Comparing every pair would build
// each of them thousands of times, so wherever two differ, it splits them all by their values
// there.
fn merged_labels<V: Owned + Copy + Equal, W: Owned + Copy + Equal>(
  slices: [Slice<V, W>],
  box: [Keys],
  rule: pure fn(V?, W?) -> V?,
  edit memos: Memos,
) -> Int {
  proved require is_box(box) and every slice in slices { slice.pending.is_over(box) }

  // Each heap has the places of some slices that may still be equal.
  var total = 0, heaps: List<List<Size>> = [List.filled_by(slices.size, at => Size(at))]
  loop {
    invariant every heap in heaps {
      every at in heap { at < slices.size }
    }

    var heap = heaps.pop() else return total
    first = heap.pop() else continue
    second = heap.pop() else {
      total = total.saturating_add(slices[first].size)
      continue
    }

    (a, b) = (slices[first].pending, slices[second].pending)
    point = a.difference(b, box, rule, edit memos) else {
      heap.push(first)
      heaps.push(heap)
      continue
    }

    var values: List<V?> = [a.get(point, box, rule), b.get(point, box, rule)]
    var smaller: List<List<Size>> = [[first], [second]]
    for at in heap {
      invariant values.size == smaller.size and every each in smaller {
        every other in each { other < slices.size }
      }

      value = slices[at].pending.get(point, box, rule)
      if values.find(value) is some(found) {
        smaller[found].push(at)
      } else {
        values.push(value)
        smaller.push([at])
      }
    }

    heaps.append(smaller)
  }
}

// Returns a point where two outcomes differ, or none if they're equal.
fn Pending.difference<V: Owned + Copy + Equal, W: Owned + Copy + Equal>(
  self,
  second: Pending<V, W>,
  box: [Keys],
  rule: pure fn(V?, W?) -> V?,
  edit memos: Memos,
) -> List<Int>? {
  decreases box.size
  proved require is_box(box) and @is_over(box) and second.is_over(box)
  claim if result is some(point) { point.size == box.size }

  (a, b) = (@settled(box, rule, edit memos), second.settled(box, rule, edit memos))
  if a.inside is none and b.inside is none and a.root == b.root { return none }
  [keys, ..] = box else return some([])
  for x in a.parts(keys.with_every_key(), edit memos) {
    for y in b.parts(x.keys, edit memos) {
      // allow(deep-input): there is one call for each dimension.
      if x.inner.difference(y.inner, box[1..], rule, edit memos) is some(rest) {
        return [y.keys.first()] + rest
      }
    }
  }

  none
}

// Builds the outcome if it's just a row, which has no more boxes than the two trees have edges.
fn Pending.settled<V: Owned + Copy + Equal, W: Owned + Copy + Equal, E>(
  self,
  box: [Keys],
  rule: pure fn(V?, W?) -> V? fails E,
  edit memos: Memos,
) -> Pending<V, W> fails E {
  proved require is_box(box) and @is_over(box)
  claim if succeeds { result.is_over(box) }
  claim if fails failure {
    @inside is not none and any a: V? {
      any b: W? {
        meet_in(@root, @other, box, a, b) and rule(a, b) fails failure
      }
    }
  }

  if @inside is none or box.size > 1 { return self }
  Pending { root: built(@root, @other, box, rule, edit memos), other: none, inside: none }
}

fn built<V: Owned + Copy + Equal, W: Owned + Copy + Equal, E>(
  root: Tree<V>?,
  other: Tree<W>?,
  box: [Keys],
  rule: pure fn(V?, W?) -> V? fails E,
  edit memos: Memos,
) -> Tree<V>? fails E {
  proved require is_box(box) and suits(root, box) and suits(other, box)
  claim if succeeds { suits(result, box) }
  claim if fails failure {
    any a: V? {
      any b: W? { meet_in(root, other, box, a, b) and rule(a, b) fails failure }
    }
  }

  var leads = List<Lead>()
  :built(after) = combining.combined(root, other, box, rule, limit: none, edit leads, edit memos)
    else panic("a combine with no limit never gives up")
  after
}

// Divides some keys of the first dimension, in order if they're a range.
fn Pending.parts<V: Owned + Copy + Equal, W: Owned + Copy + Equal>(
  self,
  keys: Keys,
  edit memos: Memos,
) -> List<Part<Pending<V, W>>> {
  proved require keys.is_valid() and starts_with_level(@root, keys)
  proved require starts_with_level(@other, keys) and starts_with_level(@inside, keys)
  claim every part in result { @has_part(part, keys) }

  var parts = List<Part<Pending<V, W>>>()
  for side in parts_of(@inside, keys, edit memos) {
    pairs = pairs_of(@root, if side.inner is none { none } else { @other }, side.keys, edit memos)
    parts.append(pairs.map(pair => {
      Part {
        keys: pair.keys,
        inner: Pending { root: pair.inner.0, other: pair.inner.1, inside: side.inner },
      }
    }))
  }

  parts
}

fn Pending.get<V: Owned + Copy + Equal, W: Owned + Copy + Equal>(
  self,
  point: [Int],
  box: [Keys],
  rule: pure fn(V?, W?) -> V?,
) -> V? {
  proved require @is_over(box) and point.size == box.size

  proof tree.has_level_for_each_side(@root, box)
  proof tree.has_level_for_each_side(@other, box)
  proof tree.has_level_for_each_side(@inside, box)
  value = tree.get(@root, point)
  if tree.get(@inside, point) is none { value } else { rule(value, tree.get(@other, point)) }
}

// Claims are written in terms of these definitions.

spec fn Pending.is_over(self, box: [Keys]) -> Bool {
  suits(@root, box) and suits(@other, box) and suits(@inside, box) and fits(@inside, box)
}

// The part has some keys of this kind, and holds what the first of them does.
spec fn Pending.has_part(self, part: Part<Pending<V, W>>, keys: Keys) -> Bool {
  key = part.keys.first()
  part.keys.is_valid()
    and (part.keys is :range(_)) == (keys is :range(_))
    and part.inner.root == inner_at(@root, key)
    and part.inner.inside == inner_at(@inside, key)
    and part.inner.other == if part.inner.inside is none { none } else { inner_at(@other, key) }
}
