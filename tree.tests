import ./helpers { changed, filled, square }

test "a box in the middle of another leaves four around it" {
  tree = filled(filled(none, square(0, 9), 1), square(3, 5), 2)
  expect size_of(tree) == 5
  expect get(tree, [3, 5]) == 2 and get(tree, [3, 6]) == 1 and get(tree, [3, 10]) is none
}

test "a merge in one dimension lets the one above it merge" {
  whole = filled(none, square(0, 9), 1)
  expect filled(filled(whole, square(3, 5), 2), square(3, 5), 1) == whole
}

test "a tree that's erased in pieces is none" {
  var tree = filled(none, [keys.set_of([0, 2]), keys.range(0, 9)], 1)
  tree = filled(tree, [keys.set_of([0, 1, 2]), keys.range(0, 4)], none)
  tree = filled(tree, [keys.set_of([0]), keys.range(5, 9)], none)
  expect size_of(tree) == 1
  expect filled(tree, [keys.set_of([2]), keys.range(5, 9)], none) is none
}

test "a change sees each point's value, and none in the gaps" {
  tree = changed(filled(none, square(0, 1), 5), square(1, 2), value => (value else 0) + 1)
  expect get(tree, [0, 0]) == 5 and get(tree, [1, 1]) == 6 and get(tree, [2, 2]) == 1
}

// One of three labels differs from the others, and their dimension is at this depth.
fn with_odd_label(label: Int, depth: Size) -> Tree<Int> {
  require 0 <= label < 3 and depth < 3

  others = keys.set_of([0, 1, 2].filter(other => other != label))
  boxes: List<(List<Keys>, Keys)> = [
    ([keys.set_of([0, 1]), keys.range(0, 9)], keys.set_of([label])),
    ([keys.set_of([1]), keys.range(0, 3)], others),
    ([keys.set_of([1]), keys.range(6, 9)], others),
  ]

  var tree: Tree<Int>? = none
  for value, (rest, labels) in boxes {
    tree = filled(tree, rest[..depth] + [labels] + rest[depth..], value)
  }

  tree else panic("it has values")
}

test "a label moves at any depth, and leaves the tree that painting it there would" {
  (depth, move) = (each(0..3), Move { from: each(0..3), to: each(0..3) })
  var memos = Memos.new()
  expect with_odd_label(move.from, depth).moved(depth, move, edit memos)
    == with_odd_label(move.to, depth)
}
