// Counts the boxes that a combine would leave, for a refusal that has to give their number. There
// may be far too many to hold, so it builds just a row or two of the last dimension at a time.

import ./groups { Memos }
import ./keys { Keys, Part }
import ./tree { Lead, Tree, is_box, pairs_of, parts_of, size_of, suits }

// What a combine would make of a slice. `inside` is the rest of the box, as a tree, or none if the
// slice is outside it and so stays as it is.
type Pending<V: Owned + Equal, W: Owned + Equal> {
  root: Tree<V>?,
  other: Tree<W>?,
  inside: Tree<()>?,
}

// Returns the size of the tree that `combined` would give with no limit, and fails as that would.
internal fn combined_size<V: Owned + Copy + Equal, W: Owned + Copy + Equal, E>(
  root: Tree<V>?,
  other: Tree<W>?,
  box: [Keys],
  rule: pure fn(V?, W?) -> V? fails E,
  edit memos: Memos,
) -> Int fails E {
  var leads = List<Lead>()
  inside = tree.painted<()>(none, box, _ => some(()), edit leads, edit memos)

  // A box with no points gives no new values, but its sides can still cut slices that hold a NaN.
  if inside is none { return size_of(built(root, other, box, rule, edit memos)) }
  Pending { root, other, inside }.size(box, rule, edit memos)
}

fn Pending.size<V: Owned + Copy + Equal, W: Owned + Copy + Equal, E>(
  self,
  box: [Keys],
  rule: pure fn(V?, W?) -> V? fails E,
  edit memos: Memos,
) -> Int fails E {
  decreases box.size

  if @inside is none or box.size <= 1 { return size_of(@settled(box, rule, edit memos).root) }
  var slices = List<Slice<V, W>>()
  for part in @parts(box[0].with_every_key(), edit memos) {
    // allow(deep-input): there is one call for each dimension.
    slices.push(Slice { pending: part.inner, size: part.inner.size(box[1..], rule, edit memos) })
  }

  // The rule has now succeeded for every piece, so it won't fail as they're compared.
  total = if box[0] is :range(_) {
    merged_ranges(slices, box[1..], (a, b) => rule(a, b) catch _ { none }, edit memos)
  } else {
    merged_labels(slices, box[1..], (a, b) => rule(a, b) catch _ { none }, edit memos)
  }

  Int(min(total, Int.max_value()))
}

type Slice<V: Owned + Equal, W: Owned + Equal> { pending: Pending<V, W>, size: Int }

// Adds up the sizes of the slices that differ from the one before. Like a Lead, the point where two
// of them last differed is tried first.
fn merged_ranges<V: Owned + Copy + Equal, W: Owned + Copy + Equal>(
  slices: [Slice<V, W>],
  box: [Keys],
  rule: pure fn(V?, W?) -> V?,
  edit memos: Memos,
) -> i128 {
  var total: i128 = 0, point = List.filled(box.size, 0)
  for at, slice in slices {
    if at > 0 and slices[at - 1].size == slice.size {
      (a, b) = (slices[at - 1].pending, slice.pending)
      if a.get(point, rule) == b.get(point, rule) {
        point = a.difference(b, box, rule, edit memos) else continue
      }
    }

    total += slice.size
  }

  total
}

// Adds up the sizes of the slices that differ from all the others. Comparing every pair would build
// each of them thousands of times, so wherever two differ, it splits them all by their values
// there.
fn merged_labels<V: Owned + Copy + Equal, W: Owned + Copy + Equal>(
  slices: [Slice<V, W>],
  box: [Keys],
  rule: pure fn(V?, W?) -> V?,
  edit memos: Memos,
) -> i128 {
  var total: i128 = 0, heaps: List<List<Slice<V, W>>> = [slices.filter(slice => slice.size > 0)]
  while heaps.pop() is some(found) {
    var heap = found
    a = heap.pop() else continue
    b = heap.pop() else {
      total += a.size
      continue
    }

    point = a.pending.difference(b.pending, box, rule, edit memos) else {
      heap.push(a)
      heaps.push(heap)
      continue
    }

    var values: List<V?> = [a.pending.get(point, rule), b.pending.get(point, rule)]
    var smaller: List<List<Slice<V, W>>> = [[a], [b]]
    for slice in take heap {
      value = slice.pending.get(point, rule)
      if values.find(value) is some(at) {
        smaller[at].push(slice)
      } else {
        values.push(value)
        smaller.push([slice])
      }
    }

    heaps.append(smaller)
  }

  total
}

// Returns a point where two outcomes differ, or none if they're equal.
fn Pending.difference<V: Owned + Copy + Equal, W: Owned + Copy + Equal>(
  self,
  second: Pending<V, W>,
  box: [Keys],
  rule: pure fn(V?, W?) -> V?,
  edit memos: Memos,
) -> List<Int>? {
  decreases box.size

  (a, b) = (@settled(box, rule, edit memos), second.settled(box, rule, edit memos))
  if a.inside is none and b.inside is none and a.root == b.root { return none }
  [keys, ..] = box else return some([])
  for x in a.parts(keys.with_every_key(), edit memos) {
    for y in b.parts(x.keys, edit memos) {
      // allow(deep-input): there is one call for each dimension.
      if x.inner.difference(y.inner, box[1..], rule, edit memos) is some(rest) {
        return [y.keys.first()] + rest
      }
    }
  }

  none
}

// Builds the outcome if it's just a row, which has no more boxes than the two trees have edges.
fn Pending.settled<V: Owned + Copy + Equal, W: Owned + Copy + Equal, E>(
  self,
  box: [Keys],
  rule: pure fn(V?, W?) -> V? fails E,
  edit memos: Memos,
) -> Pending<V, W> fails E {
  if @inside is none or box.size > 1 { return self }
  Pending { root: built(@root, @other, box, rule, edit memos), other: none, inside: none }
}

fn built<V: Owned + Copy + Equal, W: Owned + Copy + Equal, E>(
  root: Tree<V>?,
  other: Tree<W>?,
  box: [Keys],
  rule: pure fn(V?, W?) -> V? fails E,
  edit memos: Memos,
) -> Tree<V>? fails E {
  var leads = List<Lead>()
  :built(after) = tree.combined(root, other, box, rule, Int.max_value(), edit leads, edit memos)
    else panic("no size is over the largest Int")
  after
}

// Divides some keys of the first dimension, in order if they're a range.
fn Pending.parts<V: Owned + Copy + Equal, W: Owned + Copy + Equal>(
  self,
  keys: Keys,
  edit memos: Memos,
) -> List<Part<Pending<V, W>>> {
  var parts = List<Part<Pending<V, W>>>()
  for side in parts_of(@inside, keys, edit memos) {
    pairs = pairs_of(@root, if side.inner is none { none } else { @other }, side.keys, edit memos)
    parts.append(pairs.map(pair => {
      Part {
        keys: pair.keys,
        inner: Pending { root: pair.inner.0, other: pair.inner.1, inside: side.inner },
      }
    }))
  }

  parts
}

fn Pending.get<V: Owned + Copy + Equal, W: Owned + Copy + Equal>(
  self,
  point: [Int],
  rule: pure fn(V?, W?) -> V?,
) -> V? {
  value = tree.get(@root, point)
  if tree.get(@inside, point) is none { value } else { rule(value, tree.get(@other, point)) }
}
