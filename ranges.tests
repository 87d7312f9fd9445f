fn part<T: Owned>(first: Int, last: Int, take inner: T) -> Part<T> {
  Part { keys: keys.range(first, last), inner }
}

fn Ranges.put<T: Owned + Copy + Equal>(self, first: Int, last: Int, inner: T?) -> Ranges<T> {
  @replaced(Range { first, last }, [part(first, last, inner)], (a, b) => a == b)
}

test "a range carves up a slice, and putting the old value back rejoins it" {
  whole = Ranges<Int>.new().put(0, 9, 1)
  carved = whole.put(3, 4, 2)
  expect carved.slices() == [part(0, 2, 1), part(3, 4, 2), part(5, 9, 1)]
  expect carved.put(3, 4, 1) == whole
}

test "equal slices with a gap between them stay apart" {
  ranges = Ranges<Int>.new().put(0, 3, 1).put(5, 9, 1)
  expect ranges.slices() == [part(0, 3, 1), part(5, 9, 1)]
  expect ranges.get(4) is none
}

test "a range's parts include its gaps, and stop at its ends" {
  ranges = Ranges<Int>.new().put(0, 3, 1).put(6, 7, 2)
  expected: List<Part<Int?>> = [part(2, 3, 1), part(4, 5, none), part(6, 7, 2), part(8, 9, none)]
  expect ranges.parts(Range { first: 2, last: 9 }) == expected
}

test "a range can reach the smallest and the largest Int" {
  (low, high) = (Int.min_value(), Int.max_value())
  ranges = Ranges<Int>.new().put(low, high, 1).put(low, low, 2).put(high, high, 3)
  expect ranges.slices() == [part(low, low, 2), part(low + 1, high - 1, 1), part(high, high, 3)]
  expect ranges.parts(Range { first: low, last: high }).size == 3
}

// There are few keys and values, so that ranges often touch, overlap and agree.
type Cell = Int where 0 <= it < 8
type Shade = Int where 0 <= it < 3

test "it agrees with a list that has a cell for each key" (edits: List<(Cell, Cell, Shade?)>) {
  var ranges = Ranges<Int>.new(), cells = List<Int?>.filled(8, none)
  for (a, b, shade) in edits {
    ranges = ranges.put(min(a, b), max(a, b), shade)
    for key in min(a, b)..=max(a, b) { cells[key] = shade }

    for key, cell in cells { expect ranges.get(key) == cell }
    runs = cells.chunks_by(cell => cell)
    expect ranges.parts(Range { first: 0, last: 7 }).size == runs.size
    expect ranges.slices().size == runs.count(run => run[0] is not none)
  }
}

fn ranges_of(cells: [Shade?]) -> Ranges<Int> {
  var ranges = Ranges<Int>.new()
  for key, cell in cells { ranges = ranges.put(key, key, cell) }
  ranges
}

test "combining two is like combining their cells" (
  cells: [Shade?; 8],
  others: [Shade?; 8],
  ends: (Cell, Cell),
  outcomes: [Shade?; 16],
) {
  range = Range { first: min(ends.0, ends.1), last: max(ends.0, ends.1) }
  var expected = copy cells
  for key in range.first..=range.last {
    expected[key] = outcomes[(cells[key] else 3) * 4 + (others[key] else 3)]
  }

  after = ranges_of(cells)
    .combined(ranges_of(others), range, (a, b) => outcomes[(a else 3) * 4 + (b else 3)])
  expect after == ranges_of(expected)
}
