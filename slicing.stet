// Takes the top level of a tree apart, and puts one together. Each call that rebuilds a tree does
// that once for each slice on its way down.

import ./keys { Keys, Part, are_apart, are_within, covers, divides }
import ./lead { Lead, are_equal }
import ./level { Level }
import ./sharing { Memos }
import ./tree { Tree, inner_at, of_level, starts_with_level }

// Divides some keys of the first dimension by the trees that they hold.
internal fn parts_of<V: Owned + Copy + Equal>(
  tree: Tree<V>?,
  keys: Keys,
  edit memos: Memos,
) -> List<Part<Tree<V>?>> {
  proved require starts_with_level(tree, keys) and keys.is_valid()
  claim divides(result, keys)
  claim every part in result {
    every key: Int {
      if part.keys.has(key) { inner_at(tree, key) == part.inner }
    }
  }

  on_level(tree, keys, level => level.parts(keys, edit memos))
}

// Divides some keys of the first dimension by the trees that they hold in each of two trees.
internal fn pairs_of<V: Owned + Copy + Equal, W: Owned + Copy + Equal>(
  tree: Tree<V>?,
  other: Tree<W>?,
  keys: Keys,
  edit memos: Memos,
) -> List<Part<(Tree<V>?, Tree<W>?)>> {
  proved require starts_with_level(tree, keys)
    and starts_with_level(other, keys)
    and keys.is_valid()
  claim divides(result, keys)
  claim every part in result {
    every key: Int {
      if part.keys.has(key) {
        inner_at(tree, key) == part.inner.0 and inner_at(other, key) == part.inner.1
      }
    }
  }

  parts = parts_of(tree, keys, edit memos)
  on_level(other, keys, level => level.paired(parts, edit memos))
}

// Returns the tree in which some keys of the first dimension hold just these parts.
internal fn replaced<V: Owned + Copy + Equal>(
  tree: Tree<V>?,
  keys: Keys,
  parts: [Part<Tree<V>?>],
  edit lead: Lead,
  edit memos: Memos,
) -> Tree<V>? {
  proved require starts_with_level(tree, keys)
  proved require keys.is_valid() and are_apart(parts) and are_within(parts, keys)
  claim starts_with_level(result, keys)
  claim every part in parts {
    every key: Int {
      if part.keys.has(key) { inner_at(result, key) == part.inner }
    }
  }

  claim every key: Int {
    if not covers(parts, key) {
      inner_at(result, key) == if keys.has(key) { none } else { inner_at(tree, key) }
    }
  }

  of_level(on_level(tree, keys, level => {
    level.replaced(keys, parts, (a, b) => are_equal(a, b, edit lead), edit memos)
  }))
}

// Returns the tree that has just these parts.
internal fn of_parts<V: Owned + Copy + Equal>(
  keys: Keys,
  parts: [Part<Tree<V>?>],
  edit memos: Memos,
) -> Tree<V>? {
  proved require keys.is_valid() and are_apart(parts) and are_within(parts, keys)
  claim starts_with_level(result, keys)
  claim every part in parts {
    every key: Int {
      if part.keys.has(key) { inner_at(result, key) == part.inner }
    }
  }

  claim every key: Int { covers(parts, key) or inner_at(result, key) is none }

  var lead = Lead()
  replaced(none, keys, parts, edit lead, edit memos)
}

// Does some work on the tree's top level, or on an empty one for keys like these if there's no
// tree. It lends the level, since returning it would copy all of its slices.
inline fn on_level<V: Owned + Equal, R: Owned>(
  tree: Tree<V>?,
  keys: Keys,
  work: fn(Level<Tree<V>>) -> R,
) -> R {
  proved require starts_with_level(tree, keys)

  if tree is some(root) { work(root.level()) } else { work(Level.empty_for(keys)) }
}
