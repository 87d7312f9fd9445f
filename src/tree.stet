// The nested slices of a map: one level for each dimension, with the values at the bottom.
//
// A tree that has no values is none, and never a level with no slices. As each level also keeps its
// slices merged, there's just one tree for each way to fill the points, and == compares maps.
//
// A tree is never changed. An edit builds a new one, which shares all that the edit didn't reach.

import ./keys { Keys, Part }
import ./level { Level }

pub type Tree<V: Owned + Equal> {
  // The number of boxes. It's first so that == tells most trees apart without looking inside.
  pub readonly size: Size,
  pub readonly top: Frozen<Top<V>>,
}

pub type Top<V: Owned + Equal> = value(V) | level(Level<Tree<V>>)

// A box, and the value of each of its points.
pub data Block<V: Owned + Equal> { box: List<Keys>, value: V }

pub fn get<V: Owned + Copy + Equal>(tree: Tree<V>?, point: [Int]) -> V? {
  match (try tree).top {
    :value(value) => value
    :level(level) => get(level.get(point[0]), point[1..])
  }
}

pub fn size_of<V: Owned + Equal>(tree: Tree<V>?) -> Size { tree?.size else 0 }

// Returns the tree with the change made to each point of the box.
pub fn painted<V: Owned + Copy + Equal, E>(
  tree: Tree<V>?,
  box: [Keys],
  change: pure fn(V?) -> V? fails E,
) -> Tree<V>? fails E {
  [keys, ..] = box else return of_value(change(get(tree, [])))
  var parts = parts_of(tree, keys)
  for edit part in parts { part.inner = painted(part.inner, box[1..], change) }
  replaced(tree, keys, parts)
}

// Returns a tree that has nothing outside the box, and inside it has what `choose` makes of each
// point. Slices that differed only outside the box, or in what `choose` ignores, are merged.
pub fn selected<V: Owned + Copy + Equal, W: Owned + Copy + Equal>(
  tree: Tree<V>?,
  box: [Keys],
  choose: pure fn(V?) -> W?,
) -> Tree<W>? {
  [keys, ..] = box else return of_value(choose(get(tree, [])))
  var parts = List<Part<Tree<W>?>>()
  for part in parts_of(tree, keys) {
    parts.push(Part { keys: part.keys, inner: selected(part.inner, box[1..], choose) })
  }

  replaced(none, keys, parts)
}

// Returns the tree with one dimension held at a key and left out. `outer` has all the keys of each
// dimension that comes before that one.
pub fn Tree.fixed<V: Owned + Copy + Equal>(self, outer: [Keys], key: Int) -> Tree<V>? {
  [keys, ..] = outer else return @level().get(key)
  var parts = List<Part<Tree<V>?>>()
  for slice in @level().slices() {
    parts.push(Part { keys: slice.keys, inner: slice.inner.fixed(outer[1..], key) })
  }

  replaced(none, keys, parts)
}

// Returns a block for each path from the top of the tree to a value.
pub fn Tree.blocks<V: Owned + Copy + Equal>(self) -> List<Block<V>> {
  match @top {
    :value(value) => [Block { box: [], value }]
    :level(level) => {
      var blocks = List<Block<V>>()
      for slice in level.slices() {
        for block in slice.inner.blocks() {
          blocks.push(Block { box: [slice.keys] + block.box, value: block.value })
        }
      }

      blocks
    }
  }
}

// Divides some keys of the first dimension by the trees that they hold.
fn parts_of<V: Owned + Copy + Equal>(tree: Tree<V>?, keys: Keys) -> List<Part<Tree<V>?>> {
  match tree {
    some(root) => root.level().parts(keys)
    none => Level<Tree<V>>.empty_for(keys).parts(keys)
  }
}

// Returns the tree in which some keys of the first dimension hold just these parts.
fn replaced<V: Owned + Copy + Equal>(
  tree: Tree<V>?,
  keys: Keys,
  parts: [Part<Tree<V>?>],
) -> Tree<V>? {
  match tree {
    some(root) => of_level(root.level().replaced(keys, parts))
    none => of_level(Level<Tree<V>>.empty_for(keys).replaced(keys, parts))
  }
}

fn Tree.level(self) -> read Level<Tree<V>> {
  :level(level) = @top else panic("a tree has a level for each dimension")
  level
}

fn of_value<V: Owned + Equal>(take value: V?) -> Tree<V>? {
  Tree { size: 1, top: Frozen.of(:value(try value)) }
}

fn of_level<V: Owned + Equal>(take level: Level<Tree<V>>) -> Tree<V>? {
  size = level.sum(inner => inner.size)
  if size == 0 { none } else { Tree { size, top: Frozen.of(:level(level)) } }
}
