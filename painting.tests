import ./helpers { changed, filled, square }

test "a box in the middle of another leaves four around it" {
  root = filled(filled(none, square(0, 9), 1), square(3, 5), 2)
  expect tree.size_of(root) == 5
  expect get(root, [3, 5]) == 2 and get(root, [3, 6]) == 1 and get(root, [3, 10]) is none
}

test "a merge in one dimension lets the one above it merge" {
  whole = filled(none, square(0, 9), 1)
  expect filled(filled(whole, square(3, 5), 2), square(3, 5), 1) == whole
}

test "a tree that's erased in pieces is none" {
  var root = filled(none, [keys.set_of([0, 2]), keys.range(0, 9)], 1)
  root = filled(root, [keys.set_of([0, 1, 2]), keys.range(0, 4)], none)
  root = filled(root, [keys.set_of([0]), keys.range(5, 9)], none)
  expect tree.size_of(root) == 1
  expect filled(root, [keys.set_of([2]), keys.range(5, 9)], none) is none
}

test "a change sees each point's value, and none in the gaps" {
  root = changed(filled(none, square(0, 1), 5), square(1, 2), value => (value else 0) + 1)
  expect get(root, [0, 0]) == 5 and get(root, [1, 1]) == 6 and get(root, [2, 2]) == 1
}
