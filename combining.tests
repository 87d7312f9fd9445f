import ./helpers { filled, square }

fn combination(
  before: Tree<Int>?,
  other: Tree<Int>?,
  box: [Keys],
  rule: pure fn(Int?, Int?) -> Int?,
) -> Tree<Int>? {
  proved require is_box(box) and suits(before, box) and suits(other, box)

  var leads = Leads.new(), memos = Memos.new()
  :built(after) =
    combined(before, other, box, rule, 100, edit leads, edit memos) else panic("it fits")
  after
}

test "a rule sees both trees' values, and changes nothing outside the box" {
  (ones, tens) = (filled(none, square(0, 5), 1), filled(none, square(4, 9), 10))
  after = combination(ones, tens, square(2, 7), (a, b) => (a else 100) + (b else 200))
  expect get(after, [3, 3]) == 201 and get(after, [4, 5]) == 11 and get(after, [6, 7]) == 110
  expect get(after, [2, 7]) == 300 and get(after, [1, 5]) == 1 and get(after, [8, 8]) is none
}

test "slices that either tree cut are merged again where the rule makes them agree" {
  (evens, lows) = ([keys.set_of([0, 2]), keys.range(0, 5)], [keys.set_of([0, 1]), keys.range(3, 9)])
  box = [keys.set_of([0, 1, 2, 3]), keys.range(0, 9)]
  after = combination(filled(none, evens, 1), filled(none, lows, 2), box, (_, _) => 7)
  expect after == filled(none, box, 7)
}
