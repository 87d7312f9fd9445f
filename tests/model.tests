// Compares a map with a grid that has a cell for each point, through the public interface alone.

import boxmap { BoxMap, Dimension, Entry, Key, Nested, Problem, Side }
import time { Date }

// How many keys each dimension has. They're few, and there are three values, so that boxes often
// overlap and agree.
const shapes: List<List<Int>> = [
  [],
  [1],
  [most_keys],
  [5, 6],
  [4, 4, 4],
  [3, 1, 5],
  [3, 2, 2, 3],
  [2, 2, 2, 2, 2],
]

const most_dimensions = 5
const most_keys = 12

// These are in byte order, which isn't the order by case, by number, by alphabet or in UTF-16. Two
// of them are spellings of é.
const names: List<Text> = [
  "",
  " ",
  "10",
  "9",
  "A",
  "B",
  "a",
  "a ",
  "e\u{301}",
  "\u{e9}",
  "\u{ff5e}",
  "\u{1f4e6}",
]

type Place = Int where 0 <= it < most_keys
type Shade = Int where 0 <= it < 3

type Kind =
  | first_labels
  | last_labels
  | lowest_numbers
  | numbers_around_zero
  | highest_numbers
  | first_dates
  | dates_around_leap_day
  | last_dates

type Kinds = [Kind; most_dimensions]

// A dimension of the grid, whose keys are at the places from 0 up to its width.
data Axis { name: Text, keys: List<Key> }

fn axes_of(shape: [Int], kinds: Kinds) -> List<Axis> {
  List.filled_by(shape.size, at => {
    Axis { name: "{at}", keys: List.filled_by(shape[at], place => kinds[at].key(shape[at], place)) }
  })
}

fn date_key(start: Date, days: Int) -> Key {
  :date(start.plus_days(days) else panic("that's a date"))
}

fn Kind.key(self, width: Int, place: Int) -> Key {
  to_end = width - 1 - place
  match self {
    :first_labels => :label(names[place])
    :last_labels => :label(names[names.size - 1 - to_end])
    :lowest_numbers => :number(Int.min_value() + place)
    :numbers_around_zero => :number(place - width / 2)
    :highest_numbers => :number(Int.max_value() - to_end)
    :first_dates => date_key(Date { year: 0, month: 1, day: 1 }, place)
    :dates_around_leap_day => date_key(Date { year: 2028, month: 2, day: 28 }, place)
    :last_dates => date_key(Date { year: 9999, month: 12, day: 31 }, -to_end)
  }
}

fn Axis.key(self, place: Int) -> Key { @keys[place] }

fn Axis.width(self) -> Int { @keys.size }

fn Axis.has_labels(self) -> Bool { @key(0) is :label(_) }

fn Axis.places(self) -> List<Int> { List.filled_by(@width(), place => place) }

// The places are ascending, and in an ordered dimension they're consecutive.
fn Axis.side(self, places: [Int]) -> Side {
  keys = places.map(place => @key(place))
  match (keys.first(), keys.last()) {
    (some(:number(first)), some(:number(last))) => :numbers(first, last)
    (some(:date(first)), some(:date(last))) => :dates(first, last)
    else => :labels(keys.filter_map(key => if key is :label(label) { label } else { none }))
  }
}

// A caller may give labels in any order, and more than once.
fn jumbled(labels: [Text]) -> List<Text> { labels.reversed() + labels.first_items(1) }

fn Axis.dimension(self) -> Dimension {
  match @side(@places()) {
    :numbers(first, last) => Dimension.numbers(@name, first, last)
    :dates(first, last) => Dimension.dates(@name, first, last)
    :labels(labels) => Dimension.labels(@name, jumbled(labels))
    :all => panic("a side is spelled out")
  }
}

fn empty_map(axes: [Axis], size_limit: Size) -> BoxMap<Int> {
  BoxMap.new(axes.map(axis => axis.dimension()), size_limit)
}

// A generated side, which suits any axis.
data Choice { ends: (Place, Place), is_left_out: [Bool; most_keys], may_say_all: Bool }

type Area = [Choice; most_dimensions]

fn Choice.has(self, axis: Axis, place: Int) -> Bool {
  (a, b) = (@ends.0 % axis.width(), @ends.1 % axis.width())
  if axis.has_labels() { not @is_left_out[place] } else { min(a, b) <= place <= max(a, b) }
}

fn Choice.side(self, axis: Axis) -> Side {
  places = axis.places().filter(place => @has(axis, place))
  if @may_say_all and places.size == axis.width() { return :all }
  side = axis.side(places)
  if side is :labels(labels) { :labels(jumbled(labels)) } else { side }
}

fn cell_count(axes: [Axis]) -> Int {
  var count = 1
  for axis in axes { count *= axis.width() }
  count
}

// The cells are in row-major order, so the last dimension varies fastest.
data Grid { axes: List<Axis>, cells: List<Int?> }

fn Grid.empty(axes: [Axis]) -> Grid { Grid { axes, cells: List.filled(cell_count(axes), none) } }

fn Grid.place(self, cell: Int, at: Int) -> Int {
  cell / cell_count(@axes[at + 1..]) % @axes[at].width()
}

fn Grid.point(self, cell: Int) -> List<Key> {
  List.filled_by(@axes.size, at => @axes[at].key(@place(cell, at)))
}

fn Grid.box(self, area: Area) -> List<Side> {
  List.filled_by(@axes.size, at => area[at].side(@axes[at]))
}

fn Grid.is_in(self, area: Area, cell: Int) -> Bool {
  every at, axis in @axes { area[at].has(axis, @place(cell, at)) }
}

fn Grid.values_in(self, area: Area) -> Set<Int?> {
  var values = Set<Int?>()
  for cell, value in @cells {
    if @is_in(area, cell) { values.add(value) }
  }

  values
}

// Returns the grid that `f` makes from each cell's value, and whether the cell is in the box.
fn Grid.mapped(self, area: Area, f: fn(Int?, Bool) -> Int?) -> Grid {
  cells = List.filled_by(@cells.size, cell => f(@cells[cell], @is_in(area, cell)))
  Grid { axes: @axes, cells }
}

fn Grid.fixed(self, at: Int, place: Int) -> Grid {
  var rest = Grid { axes: @axes[..at] + @axes[at + 1..], cells: [] }
  for cell, value in @cells {
    if @place(cell, at) == place { rest.cells.push(value) }
  }

  rest
}

// Slices the first dimension a key at a time, and merges neighbors that agree. Any two labels are
// neighbors.
fn Grid.entries(self) -> List<Entry<Int>> {
  [axis, ..] = @axes else return @cells.filter_map(cell => Entry { box: [], value: try cell })
  var slices = List<(List<Int>, Grid)>()
  for place in 0..axis.width() {
    inner = @fixed(0, place)
    neighbor = slices.find_where(((places, other)) => {
      other == inner and (axis.has_labels() or places.has(place - 1))
    })

    if neighbor is some(at) { slices[at].0.push(place) } else { slices.push(([place], inner)) }
  }

  slices.flat_map(((places, inner)) => {
    inner.entries().map(entry => Entry { ..entry, box: [axis.side(places)] + entry.box })
  })
}

type Action = assign(Shade) | erase | update([Shade?; 4])
data Edit { area: Area, action: Action }

// An update's list has what becomes of each shade, and then what becomes of none.
fn Action.outcome(self, value: Int?) -> Int? {
  match self {
    :assign(shade) => shade
    :erase => none
    :update(outcomes) => outcomes[value else 3]
  }
}

fn apply(edit map: BoxMap<Int>, box: [Side], action: Action) {
  match action {
    :assign(shade) => map.assign(box, shade)
    :erase => map.erase(box)
    :update(_) => map.update(box, value => action.outcome(value))
  }
}

fn Grid.edited(self, change: Edit) -> Grid {
  @mapped(change.area, (value, is_in) => if is_in { change.action.outcome(value) } else { value })
}

// No grid has more boxes than cells, so this map's limit refuses nothing.
fn roomy_map(axes: [Axis]) -> BoxMap<Int> { empty_map(axes, cell_count(axes)) }

fn built(axes: [Axis], edits: [Edit]) -> (BoxMap<Int>, Grid) {
  var map = roomy_map(axes), grid = Grid.empty(axes)
  for change in edits {
    apply(edit map, grid.box(change.area), change.action)
    grid = grid.edited(change)
  }

  (map, grid)
}

fn flattened(nested: Nested<Int>) -> List<Entry<Int>> {
  match nested {
    :value(value) => [Entry { box: [], value }]
    :slices(slices) => slices.flat_map(slice => {
      flattened(slice.inner).map(entry => Entry { ..entry, box: [slice.side] + entry.box })
    })
  }
}

fn expect_same(map: BoxMap<Int>, grid: Grid) {
  for cell, value in grid.cells { expect map.get(grid.point(cell)) == value }
  entries = grid.entries()
  expect map.entries() == entries and map.size() == entries.size
  expect (map.slices().map(flattened) else []) == entries
}

type Limit = Int where 0 <= it <= 24

test "an edit is made if it fits, and else refused" (kinds: Kinds, limit: Limit, edits: [Edit]) {
  axes = axes_of(each(shapes), kinds)
  var map = empty_map(axes, limit), grid = Grid.empty(axes)
  for change in edits {
    box = grid.box(change.area)
    next = grid.edited(change)
    size = next.entries().size
    if size <= limit {
      apply(edit map, box, change.action)
      grid = next
    } else {
      expect apply(edit map, box, change.action) fails :too_large(needed, _) and needed == size
    }

    expect_same(map, grid)
  }
}

data Refused { value: Int? }

test "an update fails by its change exactly if that refuses a value in the box" (
  kinds: Kinds,
  edits: [Edit],
  area: Area,
  outcomes: [Shade?; 4],
  is_refused: [Bool; 4],
) {
  (original, grid) = built(axes_of(each(shapes), kinds), edits)
  in_box = grid.values_in(area)
  var map = copy original
  map.update(grid.box(area), value => {
    // A change may count on what its box holds, so it mustn't even be tried on anything else.
    if not in_box.has(value) { panic("that value isn't in the box") }
    if is_refused[value else 3] { fail Refused { value } }
    outcomes[value else 3]
  }) catch Refused { value } {
    expect is_refused[value else 3] and map == original
    return
  }

  expect not in_box.any(value => is_refused[value else 3])
  expect_same(map, grid.edited(Edit { area, action: :update(outcomes) }))
}

test "a map equals one that's built a point at a time" (kinds: Kinds, edits: [Edit]) {
  (map, grid) = built(axes_of(each(shapes), kinds), edits)
  var rebuilt = roomy_map(grid.axes)
  for cell, value in reverse grid.cells {
    box = List.filled_by(grid.axes.size, at => grid.axes[at].side([grid.place(cell, at)]))
    if value is some(shade) { rebuilt.assign(box, shade) }
  }

  expect rebuilt == map and rebuilt.slices() == map.slices()
}

test "a box's values and gaps match the grid's" (kinds: Kinds, edits: [Edit], area: Area) {
  (map, grid) = built(axes_of(each(shapes), kinds), edits)
  values = grid.mapped(area, (value, is_in) => if is_in { value } else { none })
  gaps = grid.mapped(area, (value, is_in) => if is_in and value is none { 0 } else { none })
  expect map.entries_in(grid.box(area)) == values.entries()
  expect map.gaps_in(grid.box(area)) == gaps.entries().map(entry => entry.box)
}

test "fixing a dimension takes a layer of the grid" (kinds: Kinds, edits: [Edit], place: Place) {
  (map, grid) = built(axes_of(each(shapes), kinds), edits)
  for at, axis in grid.axes {
    layer = map.fix(axis.name, axis.key(place % axis.width()))
    expect_same(layer, grid.fixed(at, place % axis.width()))
    expect layer.size() <= map.size()
  }
}

// A map whose dimensions are cut from another grid's, so that two such maps have keys in common and
// keys of their own. Boxes seldom meet in many dimensions, so a repeating pattern fills its gaps.
data Plan { is_cut: [Bool; most_dimensions], kept: Area, pattern: List<Shade?>, edits: List<Edit> }

fn Plan.built(self, axes: [Axis]) -> (BoxMap<Int>, Grid) {
  var (map, grid) = built(axes, @edits)
  for cell in 0..grid.cells.size {
    if grid.cells[cell] is none
        and @pattern.size > 0
        and @pattern[cell % @pattern.size] is some(shade) {
      map.assign(List.filled_by(axes.size, at => axes[at].side([grid.place(cell, at)])), shade)
      grid.cells[cell] = shade
    }
  }

  (map, grid)
}

fn Plan.axes(self, whole: [Axis]) -> List<Axis> {
  List.filled_by(whole.size, at => {
    axis = whole[at]
    places = axis.places().filter(place => @kept[at].has(axis, place))
    if not @is_cut[at] or places.is_empty() { return axis }
    Axis { ..axis, keys: places.map(place => axis.key(place)) }
  })
}

type Ranks = [Int; most_dimensions]

fn shuffled(axes: [Axis], ranks: Ranks) -> List<Axis> {
  List.filled_by(axes.size, at => at).sorted_by(at => ranks[at]).map(at => axes[at])
}

// Returns the value at a cell of another grid, going by the names of the axes.
fn Grid.value_for(self, other: Grid, other_cell: Int) -> Int? {
  point = other.point(other_cell)
  var cell = 0
  for axis in @axes {
    at = other.axes.find_where(each => each.name == axis.name) else panic("it has that axis")
    cell = cell * axis.width() + try axis.keys.find(point[at])
  }

  @cells[cell]
}

data Layers {
  kinds: Kinds,
  first: Plan,
  second: Plan,
  ranks: Ranks,
  lacked: List<Place>,
  sides: [Choice?; most_dimensions],
}

// A side that's none has every key.
fn Layers.area(self, axes: [Axis]) -> Area {
  whole = Choice { ends: (0, 0), is_left_out: [false; most_keys], may_say_all: true }
  var area: Area = [whole; most_dimensions]
  for at, axis in axes {
    area[at] = @sides[at] else Choice { ..whole, ends: (0, axis.width() - 1) }
  }

  area
}

fn Layers.first_axes(self, shape: [Int]) -> List<Axis> { @first.axes(axes_of(shape, @kinds)) }

fn Layers.second_axes(self, shape: [Int]) -> List<Axis> {
  all = shuffled(@second.axes(axes_of(shape, @kinds)), @ranks)
  all.filter(axis => not @lacked.any(at => axis.name == "{at}"))
}

fn Grid.combined(self, area: Area, second: Grid, rule: fn(Int?, Int?) -> Int?) -> Grid {
  cells = List.filled_by(@cells.size, cell => {
    if @is_in(area, cell) { rule(@cells[cell], second.value_for(self, cell)) } else { @cells[cell] }
  })

  Grid { axes: @axes, cells }
}

test "an overlay is made if it fits, and else refused" (layers: Layers, room: Shade) {
  shape = each(shapes)
  (original, grid) = layers.first.built(layers.first_axes(shape))
  (second, second_grid) = layers.second.built(layers.second_axes(shape))
  area = layers.area(grid.axes)
  next = grid.combined(area, second_grid, (a, b) => if b is none { a } else { b })
  size = next.entries().size

  // The limit is one short of the outcome, just enough or one over, if the original allows.
  limit = max(size + room - 1, original.size())
  var map = empty_map(grid.axes, limit)
  map.overlay(grid.axes.map(_ => Side.all), original)
  if size <= limit {
    map.overlay(grid.box(area), second)
    expect_same(map, next)
  } else {
    expect map.overlay(grid.box(area), second) fails Problem.too_large(needed, allowed)
      and (needed, allowed) == (size, limit)
    expect_same(map, grid)
  }
}

// A number for each pair of shades, either of which may be none.
fn code_of(a: Int?, b: Int?) -> Int { (a else 3) * 4 + (b else 3) }

test "a combine fails by its rule exactly if that refuses a pair in the box" (
  layers: Layers,
  outcomes: [Shade?; 16],
  refused: (Shade?, Shade?)?,
) {
  shape = each(shapes)
  (original, grid) = layers.first.built(layers.first_axes(shape))
  (second, second_grid) = layers.second.built(layers.second_axes(shape))
  area = layers.area(grid.axes)
  in_box = grid.combined(area, second_grid, (a, b) => code_of(a, b)).values_in(area)
  refused_code = refused.map(((a, b)) => code_of(a, b))
  var map = copy original
  map.combine(grid.box(area), second, (a, b) => {
    code = code_of(a, b)
    if not in_box.has(code) { panic("that pair isn't in the box") }
    if code == refused_code { fail Refused { value: code } }
    outcomes[code]
  }) catch Refused { value } {
    expect value == refused_code and map == original
    return
  }

  expect not in_box.has(refused_code)
  expect_same(map, grid.combined(area, second_grid, (a, b) => outcomes[code_of(a, b)]))
}

// Each key of one axis has a value of its own.
fn numbered_along(axes: [Axis], across: Size, size_limit: Size) -> (BoxMap<Int>, Grid) {
  var map = empty_map(axes, size_limit), grid = Grid.empty(axes)
  for cell in 0..grid.cells.size { grid.cells[cell] = grid.place(cell, across) }
  for place in axes[across].places() {
    map.assign(
      List.filled_by(axes.size, at => if at == across { axes[at].side([place]) } else { Side.all }),
      place,
    )
  }

  (map, grid)
}

// There are many more pieces than the maps or the limit have boxes, so a combine merges them as it
// goes, and may give up.
test "a combine of maps whose slices cross is made if it fits, and else refused" (
  layers: Layers,
  rows: [Shade; most_keys],
  columns: [Shade; most_keys],
  outcomes: [Shade?; 16],
  room: Limit,
) {
  (shape, depth): (List<Int>, Size) = each(([12, 12], 0), ([12, 12, 2], 0), ([2, 12, 12], 1))
  axes = axes_of(shape, layers.kinds)
  limit = most_keys + room
  (original, grid) = numbered_along(axes, depth, limit)
  (second, second_grid) = numbered_along(axes, depth + 1, limit)
  area = layers.area(axes)
  next = grid.combined(area, second_grid, (a, b) => outcomes[code_of(rows[try a], columns[try b])])
  size = next.entries().size
  var map = copy original
  map.combine(
    grid.box(area),
    second,
    (a, b) => outcomes[code_of(rows[try a], columns[try b])],
  ) catch problem {
    expect size > limit and problem == Problem.too_large(size, limit) and map == original
    return
  }

  expect size <= limit
  expect_same(map, next)
}

test "differences are the entries of a grid of the pairs that disagree" (layers: Layers) {
  whole = axes_of(each(shapes), layers.kinds)
  (first, first_grid) = layers.first.built(layers.first.axes(whole))
  (second, second_grid) = layers.second.built(shuffled(layers.second.axes(whole), layers.ranks))
  blank = Grid.empty(whole)
  cells = List.filled_by(blank.cells.size, cell => {
    (a, b) = (first_grid.value_for(blank, cell), second_grid.value_for(blank, cell))
    if a == b { none } else { some(code_of(a, b)) }
  })

  listed = first.differences(second).map(each => {
    Entry { box: each.box, value: code_of(each.first, each.second) }
  })

  expect listed == Grid { axes: whole, cells }.entries()
}

// Each cell keeps its value under its new name, and the axis is put back in byte order.
fn Grid.renamed(self, at: Int, place: Int, new_label: Text) -> Grid {
  var named = copy self
  named.axes[at].keys[place] = :label(new_label)
  var axes = copy named.axes
  axes[at].keys = names.map(name => Key.label(name)).filter(key => axes[at].keys.has(key))
  blank = Grid.empty(axes)
  Grid { axes, cells: List.filled_by(blank.cells.size, cell => named.value_for(blank, cell)) }
}

type Renames = List<(Place, Place)> where it.size <= 4

test "a rename is made even in a full map, unless the name is another label's" (
  kinds: Kinds,
  plan: Plan,
  renames: Renames,
) {
  var (original, grid) = plan.built(plan.axes(axes_of(each(shapes), kinds)))
  everything = grid.axes.map(_ => Side.all)
  var map = empty_map(grid.axes, original.size())
  map.overlay(everything, original)
  for (from, to) in renames {
    for at in 0..grid.axes.size {
      (axis, new_label) = (grid.axes[at], names[to])
      place = from % axis.width()
      :label(label) = axis.key(place) else continue
      if new_label != label and axis.keys.has(:label(new_label)) {
        expect map.rename_label(axis.name, label, new_label) fails :repeated_label(name, taken)
          and (name, taken) == (axis.name, new_label)
      } else {
        map.rename_label(axis.name, label, new_label)
        grid = grid.renamed(at, place, new_label)
      }

      expect_same(map, grid)
      expect map.size() == original.size() and map.size_limit == original.size()
    }
  }

  var rebuilt = roomy_map(grid.axes)
  for entry in grid.entries() { rebuilt.assign(entry.box, entry.value) }
  expect map == rebuilt
}
