fn part<T: Owned>(labels: [Int], take inner: T) -> Part<T> {
  require every i in 1..labels.size { labels[i - 1] < labels[i] }

  Part { keys: keys.set_of(labels), inner }
}

fn Groups.put<T: Owned + Copy + Equal>(self, labels: [Int], inner: T?) -> Groups<T> {
  require every i in 1..labels.size { labels[i - 1] < labels[i] }

  var memos = Memos.new()
  @replaced(keys.set_of(labels), [part(labels, inner)], (a, b) => a == b, edit memos)
}

test "labels that agree share a slice, even with others between them" {
  groups = Groups<Int>.new().put([4], 7).put([2], 8).put([0], 7)
  expect groups.slices() == [part([0, 4], 7), part([2], 8)]
}

test "a slice that loses its last label is gone" {
  groups = Groups<Int>.new().put([0, 1], 7).put([2], 8)
  expect groups.put([0, 1], none) == Groups<Int>.new().put([2], 8)
}

test "consecutive labels of a slice are one run, however they got there" {
  groups = Groups<Int>.new().put([0, 1, 2, 3], 7).put([1, 2], 8)
  expect groups.layout.runs.bands.size == 3
  expect groups.put([2], 7).put([1], 7).layout.runs.bands == [Run { first: 0, last: 3, inner: 0 }]
}

test "a set's parts include the labels that hold nothing" {
  groups = Groups<Int>.new().put([0, 4, 5], 7).put([2], 8)
  expected: List<Part<Int?>> = [part([0, 4], 7), part([1, 3], none), part([2], 8)]
  var memos = Memos.new()
  expect groups.parts(keys.set_of([0, 1, 2, 3, 4]), edit memos) == expected
}

test "a label that moves takes its value along, which may put the slices in another order" {
  groups = Groups<Int>.new().put([0], 7).put([1, 2, 3], 8)
  var memos = Memos.new()
  moved = groups.moved(Move { from: 0, to: 2 }, edit memos)
  expect moved.slices() == [part([0, 1, 3], 8), part([2], 7)]
  expect moved.moved(Move { from: 2, to: 0 }, edit memos) == groups
}

// There are few labels and values, so that sets often overlap and agree.
type Shade = Int where 0 <= it < 3

test "it agrees with a list that has a cell for each label" (edits: List<([Bool; 5], Shade?)>) {
  var groups = Groups<Int>.new(), cells = List<Int?>.filled(5, none)
  for (is_chosen, shade) in edits {
    labels = [0, 1, 2, 3, 4].filter(label => is_chosen[label])
    groups = groups.put(labels, shade)
    for label in labels { cells[label] = shade }

    for label, cell in cells { expect groups.get(label) == cell }
    expect groups.slices().size == Set.of(cells.filter_map(cell => cell)).size
  }

  var rebuilt = Groups<Int>.new()
  for label, cell in reverse cells { rebuilt = rebuilt.put([label], cell) }
  expect rebuilt == groups
}

fn groups_of(cells: [Shade?]) -> Groups<Int> {
  var groups = Groups<Int>.new()
  for label, cell in cells { groups = groups.put([label], cell) }
  groups
}

test "moving a label is like moving a cell of each level's list" (levels: List<[Shade?; 5]>) {
  move = Move { from: each(0..5), to: each(0..5) }
  var memos = Memos.new()
  for cells in levels {
    var moved = cells[..move.from] + cells[move.from + 1..]
    moved.insert(move.to, cells[move.from])
    expect groups_of(cells).moved(move, edit memos) == groups_of(moved)
  }
}

test "levels that group their labels alike share a move, and keep their own values" {
  move = Move { from: 0, to: 2 }
  var memos = Memos.new()
  expect groups_of([0, 1, 1]).moved(move, edit memos) == groups_of([1, 1, 0])
  expect groups_of([2, 0, 0]).moved(move, edit memos) == groups_of([0, 0, 2])
  expect memos.moves.answers.size == 1
}

// Enough labels for the memos to be used. Each repeats one of a few cells, so levels are often
// alike.
fn repeated(cells: [Shade?; 3]) -> List<Shade?> { List.filled_by(60, label => cells[label % 3]) }

test "levels that share their memos get the answers that they would alone" (
  levels: List<[Shade?; 3]>,
  edits: [([Bool; 3], Shade?); 2],
) {
  var memos = Memos.new()
  for cells in levels.first_items(6) {
    groups = groups_of(repeated(cells))
    for (is_chosen, shade) in List.filled_by(6, at => edits[at % 2]) {
      labels = List.filled_by(60, label => label).filter(label => is_chosen[label % 3])
      var fresh = Memos.new(), edited = repeated(cells)
      set = keys.set_of(labels)
      expect groups.parts(set, edit memos) == groups.parts(set, edit fresh)

      for label in labels { edited[label] = shade }
      inner: Int? = shade
      expect groups.replaced(set, [part(labels, inner)], (a, b) => a == b, edit memos)
        == groups_of(edited)
    }
  }
}
