// Counts the boxes that a combine would leave, once it has given up and its refusal needs their
// number. There may be far too many to hold, so it builds just a row or two of the last dimension
// at a time. It tries the rule on every piece, so the rule's own failure comes before a refusal.

import ./combining { meet_in }
import ./keys { Keys, Part }
import ./lead { Leads }
import ./level { Level }
import ./sharing { Memos }
import ./slicing { pairs_of }
import ./tree { Tree, inner_at, is_box, size_of, starts_with_level, suits }

// The box's keys in one dimension. Their level can divide other keys into those that are inside the
// box and those that aren't.
type BoxSide { keys: Keys, level: Level<()> }
  claim @keys.is_valid() and @level.suits(@keys)
  claim every key: Int { (@level.at(key) is not none) == @keys.has(key) }

// What a combine would make of a slice, which isn't built yet. If the slice isn't inside the box,
// it stays as `root` is.
type Pending<V: Owned + Equal, W: Owned + Equal> {
  root: Tree<V>?,
  other: Tree<W>?,
  is_inside: Bool,
}

// One part of a level, and the number of boxes that it would have.
type Counted<V: Owned + Equal, W: Owned + Equal> { pending: Pending<V, W>, size: Int }

// Returns the size of the tree that `combined` would give with no limit, and fails as that would.
internal fn combined_size<V: Owned + Copy + Equal, W: Owned + Copy + Equal, E>(
  root: Tree<V>?,
  other: Tree<W>?,
  box: [Keys],
  rule: pure fn(V?, W?) -> V? fails E,
  edit memos: Memos,
) -> Int fails E {
  proved require is_box(box) and suits(root, box) and suits(other, box)
  claim if fails failure {
    any a: V? {
      any b: W? { meet_in(root, other, box, a, b) and rule(a, b) fails failure }
    }
  }

  sides = box.map(keys => BoxSide.new(keys, edit memos))
  Pending { root, other, is_inside: true }.size(sides, rule, edit memos)
}

fn BoxSide.new(keys: Keys, edit memos: Memos) -> BoxSide {
  proved require keys.is_valid()
  claim result.keys == keys

  parts = [Part<()?> { keys, inner: some(()) }]
  level = Level<()>.empty_for(keys).replaced(keys, parts, (a, b) => a == b, edit memos)
  BoxSide { keys, level }
}

// Counts each part of the first dimension, and then leaves out those that would merge with another.
fn Pending.size<V: Owned + Copy + Equal, W: Owned + Copy + Equal, E>(
  self,
  box: [BoxSide],
  rule: pure fn(V?, W?) -> V? fails E,
  edit memos: Memos,
) -> Int fails E {
  decreases box.size
  proved require @is_over(box)
  claim if fails failure {
    @is_inside and any a: V? {
      any b: W? {
        meet_in(@root, @other, keys_of(box), a, b) and rule(a, b) fails failure
      }
    }
  }

  if not @is_inside or box.size <= 1 { return size_of(@settled(box, rule, edit memos).root) }
  var counted = List<Counted<V, W>>()
  for part in @parts(box[0].keys.with_every_key(), box[0], edit memos) {
    invariant every each in counted { each.pending.is_over(box[1..]) }

    proof if part.inner.is_inside {
      combining.meet_above(@root, @other, keys_of(box), part.keys.first())
    }

    // allow(deep-input): there is one call for each dimension.
    counted.push(Counted { pending: part.inner, size: part.inner.size(box[1..], rule, edit memos) })
  }

  // The rule has now succeeded for every piece, so it won't fail as they're compared.
  if box[0].keys is :range(_) {
    size_of_ranges(counted, box[1..], (a, b) => rule(a, b) catch _ { none }, edit memos)
  } else {
    size_of_labels(counted, box[1..], (a, b) => rule(a, b) catch _ { none }, edit memos)
  }
}

// Adds up the sizes of the parts that differ from the one before. Like a Lead, the point where two
// of them last differed is tried first.
fn size_of_ranges<V: Owned + Copy + Equal, W: Owned + Copy + Equal>(
  counted: [Counted<V, W>],
  box: [BoxSide],
  rule: pure fn(V?, W?) -> V?,
  edit memos: Memos,
) -> Int {
  proved require every each in counted { each.pending.is_over(box) }

  var total = 0, point = List.filled(box.size, 0)
  for at, each in counted {
    invariant point.size == box.size

    if at > 0 and counted[at - 1].size == each.size {
      (a, b) = (counted[at - 1].pending, each.pending)
      if a.get(point, box, rule) == b.get(point, box, rule) {
        point = a.difference(b, box, rule, edit memos) else continue
      }
    }

    total = total.saturating_add(each.size)
  }

  total
}

// Adds up the sizes of the parts that differ from all the others. Comparing every pair would build
// each of them thousands of times, so wherever two differ, it splits them all by their values
// there.
fn size_of_labels<V: Owned + Copy + Equal, W: Owned + Copy + Equal>(
  counted: [Counted<V, W>],
  box: [BoxSide],
  rule: pure fn(V?, W?) -> V?,
  edit memos: Memos,
) -> Int {
  proved require every each in counted { each.pending.is_over(box) }

  // Each batch has the places of some parts that may still be equal.
  var total = 0, batches: List<List<Size>> = [List.filled_by(counted.size, at => Size(at))]
  loop {
    invariant every batch in batches {
      every at in batch { at < counted.size }
    }

    var batch = batches.pop() else return total
    first = batch.pop() else continue
    second = batch.pop() else {
      total = total.saturating_add(counted[first].size)
      continue
    }

    (a, b) = (counted[first].pending, counted[second].pending)
    point = a.difference(b, box, rule, edit memos) else {
      batch.push(first)
      batches.push(batch)
      continue
    }

    var values: List<V?> = [a.get(point, box, rule), b.get(point, box, rule)]
    var smaller: List<List<Size>> = [[first], [second]]
    for at in batch {
      invariant values.size == smaller.size and every split in smaller {
        every other in split { other < counted.size }
      }

      value = counted[at].pending.get(point, box, rule)
      if values.find(value) is some(found) {
        smaller[found].push(at)
      } else {
        values.push(value)
        smaller.push([at])
      }
    }

    batches.append(smaller)
  }
}

// Returns a point where two outcomes differ, or none if they're equal.
fn Pending.difference<V: Owned + Copy + Equal, W: Owned + Copy + Equal>(
  self,
  second: Pending<V, W>,
  box: [BoxSide],
  rule: pure fn(V?, W?) -> V?,
  edit memos: Memos,
) -> List<Int>? {
  decreases box.size
  proved require @is_over(box) and second.is_over(box)
  claim if result is some(point) { point.size == box.size }

  (a, b) = (@settled(box, rule, edit memos), second.settled(box, rule, edit memos))
  if not a.is_inside and not b.is_inside and a.root == b.root { return none }
  [side, ..] = box else return some([])
  for x in a.parts(side.keys.with_every_key(), side, edit memos) {
    for y in b.parts(x.keys, side, edit memos) {
      // allow(deep-input): there is one call for each dimension.
      if x.inner.difference(y.inner, box[1..], rule, edit memos) is some(rest) {
        return [y.keys.first()] + rest
      }
    }
  }

  none
}

// Builds the outcome if it's just a row, which has no more boxes than the two trees have edges.
fn Pending.settled<V: Owned + Copy + Equal, W: Owned + Copy + Equal, E>(
  self,
  box: [BoxSide],
  rule: pure fn(V?, W?) -> V? fails E,
  edit memos: Memos,
) -> Pending<V, W> fails E {
  proved require @is_over(box)
  claim if succeeds { result.is_over(box) }
  claim if fails failure {
    @is_inside and any a: V? {
      any b: W? {
        meet_in(@root, @other, keys_of(box), a, b) and rule(a, b) fails failure
      }
    }
  }

  if not @is_inside or box.size > 1 { return self }
  var leads = Leads.new()
  keys = box.map(side => side.keys)
  attempt = combining.combined(@root, @other, keys, rule, limit: none, edit leads, edit memos)
  :built(row) = attempt else panic("a combine with no limit never gives up")
  Pending { root: row, other: none, is_inside: false }
}

// Divides some keys of the first dimension, in order if they're a range.
fn Pending.parts<V: Owned + Copy + Equal, W: Owned + Copy + Equal>(
  self,
  keys: Keys,
  side: BoxSide,
  edit memos: Memos,
) -> List<Part<Pending<V, W>>> {
  proved require keys.is_valid() and side.level.suits(keys)
  proved require starts_with_level(@root, keys) and starts_with_level(@other, keys)
  claim every part in result { @has_part(part, side.keys) }

  pieces = if @is_inside {
    side.level.parts(keys, edit memos)
  } else {
    [Part { keys, inner: none }]
  }

  var parts = List<Part<Pending<V, W>>>()
  for piece in pieces {
    is_inside = piece.inner is not none
    pairs = pairs_of(@root, if is_inside { @other } else { none }, piece.keys, edit memos)
    parts.append(pairs.map(pair => {
      Part {
        keys: pair.keys,
        inner: Pending { root: pair.inner.0, other: pair.inner.1, is_inside },
      }
    }))
  }

  parts
}

// Returns the value that the outcome would have at a point.
fn Pending.get<V: Owned + Copy + Equal, W: Owned + Copy + Equal>(
  self,
  point: [Int],
  box: [BoxSide],
  rule: pure fn(V?, W?) -> V?,
) -> V? {
  proved require @is_over(box) and point.size == box.size

  proof tree.has_level_for_each_side(@root, keys_of(box))
  proof tree.has_level_for_each_side(@other, keys_of(box))
  value = tree.get(@root, point)
  is_in_box = @is_inside and every at, side in box { side.level.get(point[at]) is not none }
  if is_in_box { rule(value, tree.get(@other, point)) } else { value }
}

// Claims are written in terms of these definitions.

spec fn keys_of(box: [BoxSide]) -> [Keys] { box.map(side => side.keys) }

spec fn Pending.is_over(self, box: [BoxSide]) -> Bool {
  suits(@root, keys_of(box)) and suits(@other, keys_of(box))
}

// The part has some keys of the side's kind, and holds what the first of them does.
spec fn Pending.has_part(self, part: Part<Pending<V, W>>, side: Keys) -> Bool {
  key = part.keys.first()
  part.keys.is_valid()
    and (part.keys is :range(_)) == (side is :range(_))
    and part.inner.root == inner_at(@root, key)
    and part.inner.is_inside == (@is_inside and side.has(key))
    and part.inner.other == if part.inner.is_inside { inner_at(@other, key) } else { none }
}
