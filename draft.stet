// Decides when a combine gives up.
//
// If two trees' slices cross, the parts of one level can hold vastly more boxes than the outcome
// will, or than the size limit allows. So a draft merges its parts whenever they outgrow its room,
// which in most combines they never do. If they're over the limit even then, so is the outcome.

import ./keys { Keys, Part, are_apart, are_within, covers }
import ./sharing { Memos }
import ./slicing { of_parts }
import ./tree { Tree, inner_at, size_of, starts_with_level }

// The room is this many times what the parts may fairly need. At least half of the boxes in each
// merge are then new ones, so all the merges take about as long as two of everything would.
const slack = 2

// A size limit earns room for no more boxes than this. Unmerged boxes take about 100 bytes each, so
// a limit that's only there to be out of reach would otherwise let them fill the memory.
const most_boxes_for_limit = 1_000_000

// The parts that a combine has made so far, for some keys of one dimension.
internal type Draft<V: Owned + Copy + Equal> {
  pub readonly keys: Keys,
  pub readonly limit: Size?,
  pub readonly parts: List<Part<Tree<V>?>>,

  // How many boxes the parts have, and how many they may have before they're merged.
  held: i128,
  room: i128,
}
  claim @keys.is_valid() and are_apart(@parts) and are_within(@parts, @keys)
  claim 0 <= @held <= @room <= 1 << 66

// `sizes` are those of the two trees. There's room for as many boxes as they have, since those are
// in memory anyway, or as the limit allows.
internal fn Draft.new(keys: Keys, sizes: (Int, Int), limit: Size?) -> Draft<V> {
  proved require keys.is_valid()
  claim result.keys == keys and result.limit == limit and result.parts.is_empty()

  allowed = min(limit else most_boxes_for_limit, most_boxes_for_limit)
  Draft { keys, limit, parts: [], held: 0, room: slack * max(i128(sizes.0) + sizes.1, allowed) }
}

// Adds a part after the others. Returns false if they've turned out to be over the limit.
internal fn Draft.add(edit self, take part: Part<Tree<V>?>, edit memos: Memos) -> Bool {
  spec added = old part

  proved require part.keys.is_valid() and part.keys.is_within(@keys) and @may_precede(part.keys)
  claim @keys == old @keys and @limit == old @limit
  claim every key: Int {
    @at(key) == if added.keys.has(key) { added.inner } else { (old self).at(key) }
  }

  claim every later: Keys {
    if (old self).may_precede(later) and added.keys.may_precede(later) { @may_precede(later) }
  }

  claim result or any merged: Tree<V>? { @is_too_large_as(merged) }

  @held += size_of(part.inner)
  @parts.push(part)
  if @held <= @room { return true }

  merged = of_parts(@keys, @parts, edit memos)
  @held = size_of(merged)
  @room = max(@room, slack * @held)
  if @limit is some(most) and @held > most { return false }
  spec unmerged = @parts
  @parts = slices_of(merged, @keys)

  // Merging leaves no range that ends later than a part did.
  prove every slice in @parts {
    if slice.keys is :range(range) { covers(unmerged, range.last) }
  }

  true
}

// Returns the slices of a tree that has no other keys than these.
fn slices_of<V: Owned + Copy + Equal>(before: Tree<V>?, keys: Keys) -> List<Part<Tree<V>?>> {
  proved require starts_with_level(before, keys) and keys.is_valid()
  proved require every key: Int { keys.has(key) or inner_at(before, key) is none }
  claim are_apart(result) and are_within(result, keys)
  claim every key: Int {
    covers(result, key) == (inner_at(before, key) is not none)
      and held_at(result, key) == inner_at(before, key)
  }

  root = before else return []
  slices = root.level().slices()
  prove every slice in slices { slice.keys.is_within(keys) } by {
    tree.within_if_each_key_is(slice.keys, keys)
  }

  slices.map(slice => Part { keys: slice.keys, inner: some(slice.inner) })
}

// Claims are written in terms of these definitions.

// What a key holds so far.
internal spec fn Draft.at(self, key: Int) -> Tree<V>? { held_at(@parts, key) }

// A part with these keys may come next.
internal spec fn Draft.may_precede(self, later: Keys) -> Bool {
  every part in @parts { part.keys.may_precede(later) }
}

// The parts merge into this tree, which is over the limit.
internal spec fn Draft.is_too_large_as(self, merged: Tree<V>?) -> Bool {
  @limit is some(most)
    and size_of(merged) > most
    and starts_with_level(merged, @keys)
    and every key: Int { inner_at(merged, key) == @at(key) }
}

// What the part that has this key holds, or none if there's no such part.
spec fn held_at<V: Owned + Equal>(parts: [Part<Tree<V>?>], key: Int) -> Tree<V>? {
  claim if covers(parts, key) {
    any part in parts { part.keys.has(key) and part.inner == result }
  } else {
    result is none
  }

  part = try parts.last()
  if part.keys.has(key) { part.inner } else { held_at(parts[..parts.size - 1], key) }
}
