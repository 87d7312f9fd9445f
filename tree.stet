// The nested slices of a map: one level for each dimension, with the values at the bottom.
//
// A tree that has no values is none, and never a level with no slices. As each level also keeps its
// slices merged, there's just one tree for each way to fill the points, and == compares maps.
//
// A tree is never changed. An edit builds a new one, which shares all that the edit didn't reach.

part proofs/tree

import ./keys { Keys, Move, Part, are_within, covers }
import ./lead
import ./level { Level }
import ./ranges
import ./sharing { Memos }
import ./slicing { of_parts }

internal type Tree<V: Owned + Equal> {
  // The number of boxes. It's first so that == tells most trees apart without looking inside.
  // Slices share their subtrees, so a few edits can make more boxes than an Int can count. It stops
  // at the largest Int, which is over any size limit.
  pub readonly size: Int,
  pub readonly top: Frozen<Top<V>>,
}
  claim @size > 0
  claim @size == if @top is :level(level) { min(total_size(level), Int.max_value()) } else { 1 }

internal type Top<V: Owned + Equal> = value(V) | level(Level<Tree<V>>)

// A box, and the value of each of its points.
internal data Block<V: Owned + Equal> { box: List<Keys>, value: V }

internal fn get<V: Owned + Copy + Equal>(tree: Tree<V>?, point: [Int]) -> V? {
  decreases point.size
  proved require has_depth(tree, point.size)
  claim result == value_at(tree, point)

  root = try tree
  [key, ..] = point else return root.value()

  // allow(deep-input): there is one call for each dimension.
  get(root.level().get(key), point[1..])
}

internal fn size_of<V: Owned + Equal>(tree: Tree<V>?) -> Int { tree?.size else 0 }

// Returns the tree with the dimension at this depth held at a key and left out. `extents` has all
// the keys of each dimension.
internal fn Tree.fixed<V: Owned + Copy + Equal>(
  self,
  extents: [Keys],
  depth: Size,
  key: Int,
  edit memos: Memos,
) -> Tree<V>? {
  decreases depth
  proved require is_box(extents) and fits(self, extents) and depth < extents.size
  claim fits(result, extents.without(depth)) and is_fixed(result, self, depth, key)
  claim size_of(result) <= @size

  proof inner_is_no_larger(self, key)
  if depth == 0 { return @level().get(key) }
  slices = @level().slices()
  prove every slice in slices { slice.keys.is_within(extents[0]) } by {
    within_if_each_key_is(slice.keys, extents[0])
  }

  var parts = List<Part<Tree<V>?>>()
  for done, slice in slices {
    invariant parts.size == done and every i in 0..done { parts[i].keys == slices[i].keys }
    invariant every i in 0..done { fits(parts[i].inner, extents[1..].without(depth - 1)) }
    invariant every i in 0..done { is_fixed(parts[i].inner, slices[i].inner, depth - 1, key) }
    invariant parts.sum(part => size_of(part.inner))
      <= slices[..done].sum(slice => slice.inner.size)

    // allow(deep-input): there is one call for each dimension.
    parts.push(Part {
      keys: slice.keys,
      inner: slice.inner.fixed(extents[1..], depth - 1, key, edit memos),
    })
  }

  after = of_parts(extents[0], parts, edit memos)
  prove every other: Int {
    if inner_at(self, other) is some(inner) {
      is_fixed(inner_at(after, other), inner, depth - 1, key)
        and fits(inner_at(after, other), extents[1..].without(depth - 1))
    }
  }

  proof fixed_by_key(after, self, depth, key)
  proof no_larger_than_parts(after, extents[0], parts)
  after
}

// Returns the tree in which a label of the dimension at this depth has moved. Slices that differed
// still do, so it doesn't go through `replaced`, which would compare every pair of a level's
// labels.
internal fn Tree.moved<V: Owned + Copy + Equal>(
  self,
  depth: Size,
  move: Move,
  edit memos: Memos,
) -> Tree<V> {
  decreases depth
  proved require has_labels_at(self, depth)
  claim result.size == @size and is_moved(result, self, depth, move)

  prove @top is :level(_)
  if move.from == move.to {
    proof is_unmoved(self, depth, move)
    return self
  }

  if depth == 0 {
    return Tree { size: @size, top: Frozen.of(:level(@level().moved(move, edit memos))) }
  }

  slices = @level().slices()
  var inners = List<Tree<V>>()
  for done, slice in slices {
    invariant inners.size == done
    invariant every i in 0..done {
      inners[i].size == slices[i].inner.size
        and is_moved(inners[i], slices[i].inner, depth - 1, move)
    }

    // allow(deep-input): there is one call for each dimension.
    inners.push(slice.inner.moved(depth - 1, move, edit memos))
  }

  prove every j in 0..inners.size {
    every i in 0..j {
      if inners[i] == inners[j] { slices[i].inner == slices[j].inner }
    }
  } by {
    has_one_source(inners[i], slices[i].inner, slices[j].inner, depth - 1, move)
  }

  prove inners.map(inner => inner.size) == @level().inner_list().map(inner => inner.size)
  Tree { size: @size, top: Frozen.of(:level(@level().with_inners(inners))) }
}

// Returns a block for each path from the top of the tree to a value.
internal fn Tree.blocks<V: Owned + Copy + Equal>(self) -> List<Block<V>> {
  claim result.size == @size and are_true_of(result, self) and are_disjoint(result)
  claim every point: List<Int> {
    if value_at(self, point) is not none { is_listed(result, point) }
  }

  claim every extents: List<Keys> {
    if fits(self, extents) {
      every block in result { is_part_of(block.box, extents) }
    }
  }

  :level(level) = @top else return [Block { box: [], value: @value() }]
  slices = level.slices()
  var blocks = List<Block<V>>()
  for done, slice in slices {
    invariant blocks.size == level.inner_list()[..done].sum(inner => inner.size)

    // The slices share no keys, so each one's blocks miss all of those before them.
    invariant are_true_of(blocks, self) and are_disjoint(blocks)
    invariant every block in blocks {
      block.box.size > 0 and any i in 0..done { block.box[0] == slices[i].keys }
    }

    invariant every i in 0..done {
      every point: List<Int> {
        if point.size > 0 and slices[i].keys.has(point[0]) and value_at(self, point) is not none {
          is_listed(blocks, point)
        }
      }
    }

    // Each block stays within whatever dimensions the tree does.
    invariant every extents: List<Keys> {
      if fits(self, extents) {
        every block in blocks { is_part_of(block.box, extents) }
      }
    }

    // allow(may-not-terminate): each call goes one level down the tree.
    inner_blocks = slice.inner.blocks()
    added = inner_blocks.map(block => Block { box: [slice.keys] + block.box, value: block.value })
    prove every at, block in added {
      every point: List<Int> {
        has_point(block.box, point)
          == (point.size > 0
            and slice.keys.has(point[0])
            and has_point(inner_blocks[at].box, point[1..]))
      }
    }

    prove every point: List<Int> {
      if point.size > 0 and slice.keys.has(point[0]) and value_at(self, point) is not none {
        is_listed(added, point)
      }
    }

    prove every extents: List<Keys> {
      if fits(self, extents) {
        every block in added { is_part_of(block.box, extents) }
      }
    } by {
      slice_fits(self, extents, slice)
    }

    blocks.append(added)
  }

  blocks
}

internal fn Tree.value(self) -> read V {
  :value(value) = @top else panic("a tree has no more levels than dimensions")
  value
}

internal fn Tree.level(self) -> read Level<Tree<V>> {
  :level(level) = @top else panic("a tree has a level for each dimension")
  level
}

internal fn of_value<V: Owned + Equal>(take value: V?) -> Tree<V>? {
  Tree { size: 1, top: Frozen.of(:value(try value)) }
}

internal fn of_level<V: Owned + Equal>(take level: Level<Tree<V>>) -> Tree<V>? {
  claim every key: Int { inner_at(result, key) == level.at(key) }
  claim if result is some(root) { root.top is :level(top) and top == level }

  size = Int(min(level.sum(inner => inner.size), Int.max_value()))
  if size == 0 { none } else { Tree { size, top: Frozen.of(:level(level)) } }
}

// Claims are written in terms of these definitions.

spec fn total_size<V: Owned + Equal>(level: Level<Tree<V>>) -> Int {
  level.inner_list().sum(inner => inner.size)
}

// What a key of the first dimension holds.
internal spec fn inner_at<V: Owned + Equal>(tree: Tree<V>?, key: Int) -> Tree<V>? {
  if tree is some(root) and root.top is :level(level) { level.at(key) } else { none }
}

internal spec fn value_at<V: Owned + Equal>(tree: Tree<V>?, point: [Int]) -> V? {
  decreases point.size

  root = try tree
  if point.size > 0 { return value_at(inner_at(tree, point[0]), point[1..]) }
  if root.top is :value(value) { value } else { none }
}

internal spec fn has_point(box: [Keys], point: [Int]) -> Bool {
  claim result == (box.size == point.size and every at, keys in box { keys.has(point[at]) })

  if box.size == 0 or point.size == 0 { return box.size == point.size }
  box[0].has(point[0]) and has_point(box[1..], point[1..])
}

internal spec fn is_fixed<V: Owned + Equal>(
  after: Tree<V>?,
  before: Tree<V>?,
  depth: Int,
  key: Int,
) -> Bool {
  every point: List<Int> {
    if 0 <= depth < point.size and point[depth] == key {
      value_at(after, point.without(depth)) == value_at(before, point)
    }
  }
}

// The trees are alike down to this depth, where each label has what its source had.
internal spec fn is_moved<V: Owned + Equal>(
  after: Tree<V>?,
  before: Tree<V>?,
  depth: Int,
  move: Move,
) -> Bool {
  decreases depth

  a = after else return before is none
  b = before else return false
  a.top is :level(x)
    and b.top is :level(y)
    and (x is :ordered(_)) == (y is :ordered(_))
    and if depth <= 0 {
      every key: Int { inner_at(after, key) == inner_at(before, move.source(key)) }
    } else {
      every key: Int {
        is_moved(inner_at(after, key), inner_at(before, key), depth - 1, move)
      }
    }
}

// The levels at this depth are of labels.
internal spec fn has_labels_at<V: Owned + Equal>(tree: Tree<V>?, depth: Int) -> Bool {
  decreases depth

  root = tree else return true
  root.top is :level(level)
    and if depth <= 0 {
      level is :categorical(_)
    } else {
      every key: Int { has_labels_at(inner_at(tree, key), depth - 1) }
    }
}

// Each point of a block has the block's value.
internal spec fn are_true_of<V: Owned + Equal>(blocks: [Block<V>], tree: Tree<V>?) -> Bool {
  every block in blocks {
    every point: List<Int> {
      if has_point(block.box, point) { value_at(tree, point) == block.value }
    }
  }
}

internal spec fn are_disjoint<V: Owned + Equal>(blocks: [Block<V>]) -> Bool {
  every j in 0..blocks.size {
    every i in 0..j {
      every point: List<Int> {
        not (has_point(blocks[i].box, point) and has_point(blocks[j].box, point))
      }
    }
  }
}

internal spec fn is_listed<V: Owned + Equal>(blocks: [Block<V>], point: [Int]) -> Bool {
  any block in blocks { has_point(block.box, point) }
}

// The new tree fits any dimensions that the old one and the box did.
internal spec fn still_fits<V: Owned + Equal>(
  after: Tree<V>?,
  before: Tree<V>?,
  box: [Keys],
) -> Bool {
  every extents: List<Keys> {
    if fits(before, extents) and is_inside(box, extents) { fits(after, extents) }
  }
}

internal spec fn is_box(box: [Keys]) -> Bool {
  every keys in box { keys.is_valid() }
}

internal spec fn is_inside(box: [Keys], outer: [Keys]) -> Bool {
  box.size == outer.size and every at, keys in box { keys.is_within(outer[at]) }
}

// The box has at least one point, and lies inside the other.
internal spec fn is_part_of(box: [Keys], outer: [Keys]) -> Bool {
  box.size == outer.size and every at, keys in box { keys.is_part_of(outer[at]) }
}

// The tree has a level of the right kind for each dimension, and no keys but theirs.
internal spec fn fits<V: Owned + Equal>(tree: Tree<V>?, extents: [Keys]) -> Bool {
  decreases extents.size

  root = tree else return true
  if extents.size == 0 { return root.top is :value(_) }
  starts_with_level(tree, extents[0]) and every key: Int {
    inner_at(tree, key) is none or (extents[0].has(key) and fits(inner_at(tree, key), extents[1..]))
  }
}

// Every value is below this many levels.
internal spec fn has_depth<V: Owned + Equal>(tree: Tree<V>?, depth: Int) -> Bool {
  decreases depth

  root = tree else return true
  if depth <= 0 { return root.top is :value(_) }
  root.top is :level(_) and every key: Int { has_depth(inner_at(tree, key), depth - 1) }
}

// The tree has a level of the right kind for each side of the box.
internal spec fn suits<V: Owned + Equal>(tree: Tree<V>?, box: [Keys]) -> Bool {
  decreases box.size

  root = tree else return true
  if box.size == 0 { return root.top is :value(_) }
  starts_with_level(tree, box[0]) and every key: Int { suits(inner_at(tree, key), box[1..]) }
}

internal spec fn starts_with_level<V: Owned + Equal>(tree: Tree<V>?, keys: Keys) -> Bool {
  root = tree else return true
  root.top is :level(level) and level.suits(keys)
}
