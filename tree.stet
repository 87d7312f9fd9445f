// The nested slices of a map: one level for each dimension, with the values at the bottom.
//
// A tree that has no values is none, and never a level with no slices. As each level also keeps its
// slices merged, there's just one tree for each way to fill the points, and == compares maps.
//
// A tree is never changed. An edit builds a new one, which shares all that the edit didn't reach.

part proofs/tree

import ./keys { Keys, Part }
import ./level { Level }

internal type Tree<V: Owned + Equal> {
  // The number of boxes. It's first so that == tells most trees apart without looking inside.
  // Slices share their subtrees, so a few edits can make more boxes than an Int can count. It stops
  // at the largest Int, which is over any size limit.
  pub readonly size: Int,
  pub readonly top: Frozen<Top<V>>,
}
  claim @size > 0
  claim @size == if @top is :level(level) { min(total_size(level), Int.max_value()) } else { 1 }

internal type Top<V: Owned + Equal> = value(V) | level(Level<Tree<V>>)

internal fn get<V: Owned + Copy + Equal>(tree: Tree<V>?, point: [Int]) -> V? {
  decreases point.size
  proved require has_depth(tree, point.size)
  claim result == value_at(tree, point)

  root = try tree
  [key, ..] = point else return root.value()

  // allow(deep-input): there is one call for each dimension.
  get(root.level().get(key), point[1..])
}

internal fn size_of<V: Owned + Equal>(tree: Tree<V>?) -> Int { tree?.size else 0 }

internal fn Tree.value(self) -> read V {
  :value(value) = @top else panic("a tree has no more levels than dimensions")
  value
}

internal fn Tree.level(self) -> read Level<Tree<V>> {
  :level(level) = @top else panic("a tree has a level for each dimension")
  level
}

// Returns the tree with another top level, whose slices have as many boxes in all.
internal fn Tree.with_level(self, take level: Level<Tree<V>>) -> Tree<V> {
  proved require @top is :level(own) and total_size(own) == total_size(level)

  Tree { size: @size, top: Frozen.of(:level(level)) }
}

internal fn of_value<V: Owned + Equal>(take value: V?) -> Tree<V>? {
  Tree { size: 1, top: Frozen.of(:value(try value)) }
}

internal fn of_level<V: Owned + Equal>(take level: Level<Tree<V>>) -> Tree<V>? {
  claim every key: Int { inner_at(result, key) == level.at(key) }
  claim if result is some(root) { root.top is :level(top) and top == level }

  size = Int(min(level.sum(inner => inner.size), Int.max_value()))
  if size == 0 { none } else { Tree { size, top: Frozen.of(:level(level)) } }
}

// Claims are written in terms of these definitions.

internal spec fn total_size<V: Owned + Equal>(level: Level<Tree<V>>) -> Int {
  level.inner_list().sum(inner => inner.size)
}

// What a key of the first dimension holds.
internal spec fn inner_at<V: Owned + Equal>(tree: Tree<V>?, key: Int) -> Tree<V>? {
  if tree is some(root) and root.top is :level(level) { level.at(key) } else { none }
}

internal spec fn value_at<V: Owned + Equal>(tree: Tree<V>?, point: [Int]) -> V? {
  decreases point.size

  root = try tree
  if point.size > 0 { return value_at(inner_at(tree, point[0]), point[1..]) }
  if root.top is :value(value) { value } else { none }
}

internal spec fn has_point(box: [Keys], point: [Int]) -> Bool {
  claim result == (box.size == point.size and every at, keys in box { keys.has(point[at]) })

  if box.size == 0 or point.size == 0 { return box.size == point.size }
  box[0].has(point[0]) and has_point(box[1..], point[1..])
}

// The new tree fits any dimensions that the old one and the box did.
internal spec fn still_fits<V: Owned + Equal>(
  after: Tree<V>?,
  before: Tree<V>?,
  box: [Keys],
) -> Bool {
  every extents: List<Keys> {
    if fits(before, extents) and is_inside(box, extents) { fits(after, extents) }
  }
}

internal spec fn is_box(box: [Keys]) -> Bool {
  every keys in box { keys.is_valid() }
}

internal spec fn is_inside(box: [Keys], outer: [Keys]) -> Bool {
  box.size == outer.size and every at, keys in box { keys.is_within(outer[at]) }
}

// The box has at least one point, and lies inside the other.
internal spec fn is_part_of(box: [Keys], outer: [Keys]) -> Bool {
  box.size == outer.size and every at, keys in box { keys.is_part_of(outer[at]) }
}

// The tree has a level of the right kind for each dimension, and no keys but theirs.
internal spec fn fits<V: Owned + Equal>(tree: Tree<V>?, extents: [Keys]) -> Bool {
  decreases extents.size

  root = tree else return true
  if extents.size == 0 { return root.top is :value(_) }
  starts_with_level(tree, extents[0]) and every key: Int {
    inner_at(tree, key) is none or (extents[0].has(key) and fits(inner_at(tree, key), extents[1..]))
  }
}

// Every value is below this many levels.
internal spec fn has_depth<V: Owned + Equal>(tree: Tree<V>?, depth: Int) -> Bool {
  decreases depth

  root = tree else return true
  if depth <= 0 { return root.top is :value(_) }
  root.top is :level(_) and every key: Int { has_depth(inner_at(tree, key), depth - 1) }
}

// The tree has a level of the right kind for each side of the box.
internal spec fn suits<V: Owned + Equal>(tree: Tree<V>?, box: [Keys]) -> Bool {
  decreases box.size

  root = tree else return true
  if box.size == 0 { return root.top is :value(_) }
  starts_with_level(tree, box[0]) and every key: Int { suits(inner_at(tree, key), box[1..]) }
}

internal spec fn starts_with_level<V: Owned + Equal>(tree: Tree<V>?, keys: Keys) -> Bool {
  root = tree else return true
  root.top is :level(level) and level.suits(keys)
}
