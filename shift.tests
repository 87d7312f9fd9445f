import ./helpers { filled }

fn keys_shifted(shift: Shift, from: Keys) -> Keys? {
  var memos = Memos.new()
  shift.applied_to(from, edit memos)
}

fn tree_shifted(root: Tree<Int>, shifts: [Shift], extents: [Keys]) -> Tree<Int>? {
  var memos = Memos.new()
  shifted(root, shifts, extents, edit memos)
}

fn labels_shifted(shift: Shift, labels: [Int]) -> Keys? { keys_shifted(shift, keys.set_of(labels)) }

test "a range is cut down to the keys that are kept" {
  shift = Shift.ordered(Range { first: 3, last: Int.max_value() })
  expect keys_shifted(shift, keys.range(Int.min_value(), 3)) == keys.range(3, 3)
  expect keys_shifted(shift, keys.range(5, Int.max_value())) == keys.range(5, Int.max_value())
  expect keys_shifted(shift, keys.range(0, 2)) is none
}

test "labels go to their places in the other list, unless it lacks them or they aren't kept" {
  (from, to): (List<Text>, List<Text>) = (["b", "c", "d", "f", "g"], ["a", "b", "d", "e", "f", "g"])
  shift = Shift.of_labels(from, to, [Range { first: 0, last: 4 }])
  expect labels_shifted(shift, [0]) == keys.set_of([1])
  expect labels_shifted(shift, [2, 3, 4]) == keys.set_of([2, 4])
  expect labels_shifted(shift, [1, 4]) is none
}

test "slices that differed only at keys that aren't kept are merged" {
  var root = filled(none, [keys.set_of([0, 1]), keys.range(0, 9)], 1)
  root = filled(root, [keys.set_of([1]), keys.range(8, 9)], 2)
  shifts = [
    Shift.of_labels(["a", "c"], ["a", "b", "c"], [Range { first: 0, last: 2 }]),
    Shift.ordered(Range { first: 5, last: 7 }),
  ]

  extents = [keys.set_of([0, 1, 2]), keys.range(5, 20)]
  expect tree_shifted(root else panic("it has values"), shifts, extents)
    == filled(none, [keys.set_of([0, 2]), keys.range(5, 7)], 1)
}

test "a tree that needs no shift isn't rebuilt, however many boxes it shares" {
  extents = List.filled(60, keys.range(-1, 1))
  var root: Tree<Int>? = none
  for n in 0..=35 {
    spike = List.filled_by(60, at => if at < 60 - n { extents[at] } else { keys.range(0, 0) })
    root = filled(root, spike, n)
  }

  top = root else panic("it has values")
  expect tree.size_of(tree_shifted(top, List.filled(60, Shift.unchanged), extents)) == 3.pow(35)
}
