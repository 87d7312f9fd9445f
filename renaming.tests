import ./helpers { filled }

// One of three labels differs from the others, and their dimension is at this depth.
fn with_odd_label(label: Int, depth: Size) -> Tree<Int> {
  require 0 <= label < 3 and depth < 3

  others = keys.set_of([0, 1, 2].filter(other => other != label))
  boxes: List<(List<Keys>, Keys)> = [
    ([keys.set_of([0, 1]), keys.range(0, 9)], keys.set_of([label])),
    ([keys.set_of([1]), keys.range(0, 3)], others),
    ([keys.set_of([1]), keys.range(6, 9)], others),
  ]

  var root: Tree<Int>? = none
  for value, (rest, labels) in boxes {
    root = filled(root, rest[..depth] + [labels] + rest[depth..], value)
  }

  root else panic("it has values")
}

test "a label moves at any depth, and leaves the tree that painting it there would" {
  (depth, move) = (each(0..3), Move { from: each(0..3), to: each(0..3) })
  var memos = Memos.new()
  expect moved(with_odd_label(move.from, depth), depth, move, edit memos)
    == with_odd_label(move.to, depth)
}
