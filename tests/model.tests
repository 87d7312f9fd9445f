// Compares a map with a grid that has a cell for each point, through the public interface alone.

import boxmap { BoxMap, Dimension, Entry, Key, Nested, Side }
import time { Date }

// Each dimension has four keys and there are three values, so boxes often overlap and agree.
const width = 4
const names: List<Text> = ["a", "b", "c", "d"]

type Place = Int where 0 <= it < width
type Shade = Int where 0 <= it < 3
type Kind = lowest_numbers | highest_numbers | dates | labels

// The dates cross a leap day.
fn date_at(place: Int) -> Date {
  Date { year: 2028, month: 2, day: 28 }.plus_days(place) else panic("that's a date")
}

fn Kind.key(self, place: Int) -> Key {
  match self {
    :lowest_numbers => :number(Int.min_value() + place)
    :highest_numbers => :number(Int.max_value() - (width - 1 - place))
    :dates => :date(date_at(place))
    :labels => :label(names[place])
  }
}

// The places are ascending, and in an ordered dimension they're consecutive.
fn Kind.side(self, places: [Int]) -> Side {
  if self == :labels { return :labels(places.map(place => names[place])) }
  match (@key(places[0]), @key(places[places.size - 1])) {
    (:number(first), :number(last)) => :numbers(first, last)
    (:date(first), :date(last)) => :dates(first, last)
    else => panic("both ends are of one kind")
  }
}

fn empty_map(kinds: [Kind], size_limit: Size) -> BoxMap<Int> {
  dimensions = List.filled_by(kinds.size, at => match kinds[at].side([0, 1, 2, 3]) {
    :numbers(first, last) => Dimension.numbers("{at}", first, last)
    :dates(first, last) => Dimension.dates("{at}", first, last)
    else => Dimension.labels("{at}", names.reversed())
  })

  BoxMap.new(dimensions, size_limit)
}

// A generated side, which suits any kind of dimension.
data Choice { ends: (Place, Place), is_in_set: [Bool; width] }

fn Choice.has(self, kind: Kind, place: Int) -> Bool {
  (a, b) = @ends
  if kind == :labels { @is_in_set[place] } else { min(a, b) <= place <= max(a, b) }
}

// The cells are in row-major order, so the last dimension varies fastest.
data Grid { kinds: List<Kind>, cells: List<Int?> }

fn Grid.empty(kinds: [Kind]) -> Grid {
  Grid { kinds, cells: List.filled(width.pow(kinds.size), none) }
}

fn Grid.place(self, cell: Int, at: Int) -> Int { cell / width.pow(@kinds.size - 1 - at) % width }

fn Grid.point(self, cell: Int) -> List<Key> {
  List.filled_by(@kinds.size, at => @kinds[at].key(@place(cell, at)))
}

fn Grid.box(self, choices: [Choice]) -> List<Side> {
  List.filled_by(@kinds.size, at => {
    places = [0, 1, 2, 3].filter(place => choices[at].has(@kinds[at], place))
    if places.size == width { :all } else { @kinds[at].side(places) }
  })
}

// Returns the grid that `f` makes from each cell's value, and whether the cell is in the box.
fn Grid.mapped(self, choices: [Choice], f: fn(Int?, Bool) -> Int?) -> Grid {
  cells = List.filled_by(@cells.size, cell => {
    f(@cells[cell], every at, kind in @kinds { choices[at].has(kind, @place(cell, at)) })
  })

  Grid { kinds: @kinds, cells }
}

fn Grid.fixed(self, at: Int, place: Int) -> Grid {
  var rest = Grid { kinds: @kinds[..at] + @kinds[at + 1..], cells: [] }
  for cell, value in @cells {
    if @place(cell, at) == place { rest.cells.push(value) }
  }

  rest
}

// Slices the first dimension a key at a time, and merges neighbors that agree. Any two labels are
// neighbors.
fn Grid.entries(self) -> List<Entry<Int>> {
  [kind, ..] = @kinds else return @cells.filter_map(cell => Entry { box: [], value: try cell })
  var slices = List<(List<Int>, Grid)>()
  for place in 0..width {
    inner = @fixed(0, place)
    neighbor = slices.find_where(((places, other)) => {
      other == inner and (kind == :labels or places.has(place - 1))
    })

    if neighbor is some(at) { slices[at].0.push(place) } else { slices.push(([place], inner)) }
  }

  slices.flat_map(((places, inner)) => {
    inner.entries().map(entry => Entry { ..entry, box: [kind.side(places)] + entry.box })
  })
}

type Action = assign(Shade) | erase | update([Shade?; 4])
data Edit { choices: [Choice; 3], action: Action }

// An update's list has what becomes of each shade, and then what becomes of none.
fn Action.outcome(self, value: Int?) -> Int? {
  match self {
    :assign(shade) => shade
    :erase => none
    :update(outcomes) => outcomes[value else 3]
  }
}

fn apply(edit map: BoxMap<Int>, box: [Side], action: Action) {
  match action {
    :assign(shade) => map.assign(box, shade)
    :erase => map.erase(box)
    :update(_) => map.update(box, value => action.outcome(value))
  }
}

fn Grid.edited(self, change: Edit) -> Grid {
  @mapped(change.choices, (value, is_in) => if is_in {
    change.action.outcome(value)
  } else {
    value
  })
}

// No grid has more boxes than cells, so this limit refuses nothing.
const roomy = width * width * width

fn built(kinds: [Kind], edits: [Edit]) -> (BoxMap<Int>, Grid) {
  var map = empty_map(kinds, roomy), grid = Grid.empty(kinds)
  for change in edits {
    apply(edit map, grid.box(change.choices), change.action)
    grid = grid.edited(change)
  }

  (map, grid)
}

fn flattened(nested: Nested<Int>) -> List<Entry<Int>> {
  match nested {
    :value(value) => [Entry { box: [], value }]
    :slices(slices) => slices.flat_map(slice => {
      flattened(slice.inner).map(entry => Entry { ..entry, box: [slice.side] + entry.box })
    })
  }
}

fn expect_same(map: BoxMap<Int>, grid: Grid) {
  for cell, value in grid.cells { expect map.get(grid.point(cell)) == value }
  entries = grid.entries()
  expect map.entries() == entries and map.size() == entries.size
  expect (map.slices().map(flattened) else []) == entries
}

type Limit = Int where 0 <= it <= 24

test "an edit is made if it fits, and else refused" (
  kinds: [Kind; 3],
  limit: Limit,
  edits: [Edit],
) {
  var map = empty_map(kinds, limit), grid = Grid.empty(kinds)
  for change in edits {
    box = grid.box(change.choices)
    next = grid.edited(change)
    size = next.entries().size
    if size <= limit {
      apply(edit map, box, change.action)
      grid = next
    } else {
      expect apply(edit map, box, change.action) fails :too_large(needed, _) and needed == size
    }

    expect_same(map, grid)
  }
}

test "a map equals one that's built a point at a time" (kinds: [Kind; 3], edits: [Edit]) {
  (map, grid) = built(kinds, edits)
  var rebuilt = empty_map(kinds, roomy)
  for cell, value in reverse grid.cells {
    box = List.filled_by(3, at => kinds[at].side([grid.place(cell, at)]))
    if value is some(shade) { rebuilt.assign(box, shade) }
  }

  expect rebuilt == map and rebuilt.slices() == map.slices()
}

test "a box's values and gaps match the grid's" (
  kinds: [Kind; 3],
  edits: [Edit],
  area: [Choice; 3],
) {
  (map, grid) = built(kinds, edits)
  values = grid.mapped(area, (value, is_in) => if is_in { value } else { none })
  gaps = grid.mapped(area, (value, is_in) => if is_in and value is none { 0 } else { none })
  expect map.entries_in(grid.box(area)) == values.entries()
  expect map.gaps_in(grid.box(area)) == gaps.entries().map(entry => entry.box)
}

test "fixing a dimension takes a layer of the grid" (
  kinds: [Kind; 3],
  edits: [Edit],
  place: Place,
) {
  (map, grid) = built(kinds, edits)
  for at, kind in kinds {
    layer = map.fix("{at}", kind.key(place))
    expect_same(layer, grid.fixed(at, place))
    expect layer.size() <= map.size()
  }
}
