// A map over several dimensions, whose values are assigned to whole boxes of keys.
//
// A box has one Side for each dimension and a point has one Key for each, in the order of the map's
// dimensions. An edit carves up whatever it overlaps, and neighbors that agree are rejoined. A call
// that fails changes nothing.

pub module

part proofs/boxmap

import ./combining
import ./comparing
import ./counting
import ./dimension
import ./fixing
import ./lead { Leads }
import ./listing
import ./painting
import ./problem
import ./keys { Keys, Part }
import ./renaming
import ./reorder
import ./selecting
import ./sharing { Memos }
import ./shift
import ./tree { Tree }

pub type Dimension = dimension.Dimension
pub type Key = dimension.Key
pub type Side = dimension.Side
pub type Problem = problem.Problem

// A box, and the value of each of its points.
pub data Entry<V: Owned> { box: List<Side>, value: V }

// A box where two maps disagree, and what each of them has at its points. An uncovered one is none.
pub data Difference<V: Owned> { box: List<Side>, first: V?, second: V? }

// A map as it's stored: the slices of its next dimension, or a value when no dimension is left.
pub type Nested<V: Owned> = value(V) | slices(List<Slice<V>>)

// Some keys of one dimension, and what each of them holds in the dimensions that follow.
pub data Slice<V: Owned> { side: Side, inner: Nested<V> }

// A copy is cheap, since it shares its slices with the original until an edit replaces them.
pub type BoxMap<V: Owned + Copy + Equal> {
  pub readonly dimensions: List<Dimension>,
  pub readonly size_limit: Size,
  root: Tree<V>?,

  // These only make the next edit quicker, and never change an answer.
  leads: Leads = Leads.new(),
}
  claim have_different_names(@dimensions)
  claim tree.fits(@root, extents_of(@dimensions))
  claim tree.size_of(@root) <= @size_limit
  claim every pub method {
    if succeeds { @size_limit == old @size_limit } else { identical(self, old self) }
  }

// Two maps are equal if they have the same dimensions and agree at every point. Their size limits
// may differ.
BoxMap<V: Owned + Copy + Equal> is Equal {
  fn equals(self, other: BoxMap<V>) -> Bool {
    claim never panics except ["deep values"]

    @dimensions == other.dimensions and @root == other.root
  }
}

// Returns an empty map, which may grow to `size_limit` boxes.
pub fn BoxMap.new(dimensions: [Dimension], size_limit: Size) -> BoxMap<V> fails Problem {
  claim never panics
  claim succeeds == every j in 0..dimensions.size {
    every i in 0..j { dimensions[i].name != dimensions[j].name }
  }

  claim if succeeds {
    result.dimensions == dimensions and result.size_limit == size_limit and result.size() == 0
  }

  claim if succeeds {
    every point: List<Key> { result.at(point) is none }
  }

  var names = Set<Text>()
  for dimension in dimensions {
    if not names.add(dimension.name) { fail :repeated_dimension(dimension.name) }
  }

  BoxMap { dimensions, size_limit, root: none }
}

// Returns the number of boxes that the map's values are stored in.
pub fn BoxMap.size(self) -> Size {
  claim never panics
  claim result <= @size_limit

  tree.size_of(@root)
}

// Returns the value at a point, or none if it's uncovered.
pub fn BoxMap.get(self, point: [Key]) -> V? fails Problem {
  claim never panics except ["deep recursion"]
  claim succeeds == @has(point) and if succeeds { identical(result, @at(point)) }

  proof tree.has_level_for_each(@root, extents_of(@dimensions))
  tree.get(@root, @positions(point))
}

// Returns the nested slices, or none if the map is empty. Each list is in order of first keys.
pub fn BoxMap.slices(self) -> Nested<V>? {
  claim never panics except ["deep recursion"]
  claim (result is none) == (@size() == 0)
  claim if result is some(top) { top.is_over(@dimensions) and top.is_merged(@dimensions) }

  // So the size limit counts merged boxes, and nothing else.
  claim if result is some(top) { top.box_count() == @size() }
  claim every point: List<Key> {
    if @has(point) {
      (if result is some(top) { top.at(point) } else { none }) == @at(point)
    }
  }

  nested(try @root, @dimensions)
}

// Lists all the values, in `size()` boxes that don't overlap, in the order of the slices.
pub fn BoxMap.entries(self) -> List<Entry<V>> {
  claim never panics except ["deep recursion"]
  claim result.size == @size() and every entry in result { @may_list(entry.box) }
  claim every point: List<Key> {
    if @has(point) { lists(result, point, @at(point)) }
  }

  entries_of(@root, @dimensions)
}

// Lists the values within a box, as `entries` would if all the rest of the map were erased.
pub fn BoxMap.entries_in(self, box: [Side]) -> List<Entry<V>> fails Problem {
  claim never panics except ["deep recursion", "deep values"]
  claim succeeds == @allows(box)
  claim if succeeds {
    every entry in result { @may_list(entry.box) }
  }

  claim if succeeds {
    every point: List<Key> {
      if @has(point) {
        lists(result, point, if contains(box, point) { @at(point) } else { none })
      }
    }
  }

  var memos = Memos.new()
  entries_of(selecting.selected(@root, @keys(box), value => value, edit memos), @dimensions)
}

// Lists the uncovered parts of a box, as boxes that don't overlap. They're merged as slices are,
// whatever the values around them.
pub fn BoxMap.gaps_in(self, box: [Side]) -> List<List<Side>> fails Problem {
  claim never panics except ["deep recursion", "deep values"]
  claim succeeds == @allows(box)
  claim if succeeds {
    every gap in result { @may_list(gap) }
  }

  claim if succeeds {
    every point: List<Key> {
      if @has(point) {
        result.count(gap => contains(gap, point))
          == Int(contains(box, point) and @at(point) is none)
      }
    }
  }

  var memos = Memos.new()
  gaps = selecting.selected(
    @root,
    @keys(box),
    value => if value is none { some(()) } else { none },
    edit memos,
  )
  entries_of(gaps, @dimensions).map(gap => gap.box)
}

// Lists where this map and a second one disagree, over the keys of both. They need dimensions of
// the same names and kinds, in any order. The boxes are those that a map of the pairs of values
// would list, in this map's order of dimensions.
pub fn BoxMap.differences(self, second: BoxMap<V>) -> List<Difference<V>> fails Problem {
  claim never panics except ["deep recursion", "deep values"]
  claim succeeds == (second.is_matched_in(@dimensions) and @is_matched_in(second.dimensions))
  claim if succeeds {
    every point: List<Key> {
      if point.size == @dimensions.size {
        lists_difference(result, point, @at(point), second.under(@dimensions, point))
      }
    }
  }

  dimensions = widened(@dimensions, second.dimensions)
  proof same_matches(self, @dimensions, dimensions)
  proof same_matches(second, @dimensions, dimensions)
  proof is_under_itself(self)
  extents = dimensions.map(each => each.extent())
  var memos = Memos.new()
  second_root = second.root_over(dimensions, extents, edit memos)
  first_root = @root_over(dimensions, extents, edit memos)
  pairs = comparing.differing(first_root, second_root, extents, edit memos)
  entries = entries_of(pairs, dimensions)
  differences = entries.map(entry => {
    Difference { box: entry.box, first: entry.value.0, second: entry.value.1 }
  })

  prove every point: List<Key> {
    if point.size == @dimensions.size {
      lists_difference(differences, point, @at(point), second.under(@dimensions, point))
    }
  } by {
    if is_point(dimensions, point) {
      positions = positions_of(dimensions, point)
      prove tree.has_point(extents, positions)
    } else {
      has_nothing_outside(self, second, dimensions, entries, point)
    }
  }

  differences
}

// Returns the map of the other dimensions where the named one is held at a key. It has the same
// size limit. Fixing a map's only dimension leaves a map with one point, which is `[]`.
pub fn BoxMap.fix(self, name: Str, key: Key) -> BoxMap<V> fails Problem {
  claim never panics except ["deep recursion", "deep values"]
  claim succeeds == (@index_of(name) is some(at) and @dimensions[at].has(key))
  claim if succeeds and @index_of(name) is some(at) {
    result.dimensions == @dimensions.without(at)
      and result.size_limit == @size_limit
      and result.size() <= @size()
      and every point: List<Key> {
        if @has(point) and point[at] == key { result.at(point.without(at)) == @at(point) }
      }
  }

  at = @dimensions.find_where(each => each.name == name) else fail :unknown_dimension(name)
  position = @dimensions[at].position(key)
  extents = @dimensions.map(each => each.extent())
  var memos = Memos.new()
  smaller = BoxMap {
    dimensions: @dimensions[..at] + @dimensions[at + 1..],
    size_limit: @size_limit,
    root: if @root is some(root) {
      fixing.fixed(root, extents, at, position, edit memos)
    } else {
      none
    },
  }

  proof answers_as_original(smaller, self, at, key)
  smaller
}

// Gives every point of a box this value.
pub fn BoxMap.assign(edit self, box: [Side], value: V) fails Problem {
  claim never panics except ["deep recursion", "deep values"]
  claim if succeeds { @allows(box) and @is_update_of(old self, box, _ => value) }
  claim if @allows(box) and fails { fails :too_large(_, _) and @has_no_room_for(box, _ => value) }

  @update(box, _ => value)
}

// Leaves every point of a box uncovered. That can be `too_large`, since a hole cuts up its
// surroundings.
pub fn BoxMap.erase(edit self, box: [Side]) fails Problem {
  claim never panics except ["deep recursion", "deep values"]
  claim if succeeds { @allows(box) and @is_update_of(old self, box, _ => none) }
  claim if @allows(box) and fails { fails :too_large(_, _) and @has_no_room_for(box, _ => none) }

  @update(box, _ => none)
}

// Gives each point of a box the value that `change` makes of its old one. An uncovered point is
// none, both going in and coming out. If `change` fails, so does the whole edit.
pub fn BoxMap.update<V: Owned + Copy + Equal, E>(
  edit self,
  box: [Side],
  change: pure fn(V?) -> V? fails E,
) fails Problem | E {
  claim if succeeds { @allows(box) and @is_update_of(old self, box, change) }
  claim if @allows(box) and (fails Problem) {
    fails Problem.too_large(_, _) and @has_no_room_for(box, change)
  }

  // The change's own failure comes only from a point of the box.
  claim if fails and (not fails Problem) {
    @allows(box) and any value: V? { @has_in(box, value) and change(value) fails }
  }

  keys = @keys(box)
  proof occurs_at_a_point(self, box, keys)
  var leads = copy @leads, memos = Memos.new()
  root = painting.painted(@root, keys, change, edit leads, edit memos)
  proof is_only_update(self, root, box, keys, change)
  @finish_edit(:built(root), leads)
}

// Gives each point of a box the second map's value, and leaves it alone where that has none. The
// maps' dimensions are matched as in `combine`.
pub fn BoxMap.overlay(edit self, box: [Side], second: BoxMap<V>) fails Problem {
  claim never panics except ["deep recursion", "deep values"]
  claim if succeeds {
    @allows(box)
      and second.is_matched_in(@dimensions)
      and @is_combination_of(old self, box, second, (below, above) => if above is none {
        below
      } else {
        above
      })
  }

  claim if @allows(box) and second.is_matched_in(@dimensions) and fails {
    fails :too_large(_, _)
      and @has_no_room_to_combine(box, second, (below, above) => if above is none {
        below
      } else {
        above
      })
  }

  @combine(box, second, (below, above) => above else below)
}

// Gives each point of a box the value that `rule` makes of its old one and the second map's. An
// uncovered point is none, both going in and coming out. If `rule` fails, so does the whole edit.
//
// Each of the second map's dimensions needs one here with the same name and kind, in any order. Its
// values apply across the dimensions that it lacks, and it's uncovered at a key that it lacks.
pub fn BoxMap.combine<V: Owned + Copy + Equal, W: Owned + Copy + Equal, E>(
  edit self,
  box: [Side],
  second: BoxMap<W>,
  rule: pure fn(V?, W?) -> V? fails E,
) fails Problem | E {
  spec is_valid = (old self).allows(box) and second.is_matched_in(old @dimensions)

  claim if succeeds { is_valid and @is_combination_of(old self, box, second, rule) }
  claim if is_valid and (fails Problem) {
    fails Problem.too_large(_, _) and @has_no_room_to_combine(box, second, rule)
  }

  // The rule's own failure comes only from a point of the box.
  claim if fails and (not fails Problem) {
    is_valid and any a: V? {
      any b: W? { @meets_in(box, second, a, b) and rule(a, b) fails }
    }
  }

  keys = @keys(box)
  var memos = Memos.new()
  second_root = second.root_over(@dimensions, keys, edit memos)
  proof tree.suits_any_box(second_root, extents_of(@dimensions), keys)
  proof meet_at_a_point(self, second, second_root, box, keys)
  var leads = copy @leads
  attempt = combining.combined(@root, second_root, keys, rule, @size_limit, edit leads, edit memos)
  outcome: Outcome<V> = match take attempt {
    :built(root) => {
      proof is_only_combination(self, second, second_root, root, box, keys, rule)
      :built(root)
    }
    :gave_up => {
      proof no_room_in_any_map(self, second, second_root, box, keys, rule)
      :counted(counting.combined_size(@root, second_root, keys, rule, edit memos))
    }
  }

  @finish_edit(outcome, leads)
}

// Gives one of the named dimension's labels a new name, which none of its other labels may have.
// The label keeps its values.
pub fn BoxMap.rename_label(edit self, name: Str, label: Str, new_label: Str) fails Problem {
  spec before = old self

  claim never panics except ["deep recursion"]
  claim succeeds
    == (before.index_of(name) is some(at) and before.dimensions[at].may_rename(label, new_label))
  claim if succeeds and before.index_of(name) is some(at) {
    @size() == before.size()
      and @dimensions.size == before.dimensions.size
      and @dimensions.without(at) == before.dimensions.without(at)
      and @dimensions[at].is_renaming_of(before.dimensions[at], label, new_label)
      and @answers_as_renamed(before, at, label, new_label)
  }

  claim if new_label == label { self == before }

  at = @dimensions.find_where(each => each.name == name) else fail :unknown_dimension(name)
  (renamed, move) = @dimensions[at].renamed(label, new_label)
  var memos = Memos.new()
  proof renaming.has_labels_if_it_fits(@root, extents_of(@dimensions), at)
  root = if @root is some(top) { some(renaming.moved(top, at, move, edit memos)) } else { none }
  proof renaming.fits_once_moved(root, @root, extents_of(@dimensions), at, move)
  @dimensions[at] = renamed
  @root = root
  prove extents_of(@dimensions) == extents_of(before.dimensions)
  proof renamed_by_move(self, before, at, label, new_label, move)
}

// What an edit of a box would leave: a tree, or just the size of one that was too large to build.
type Outcome<V: Owned + Equal> = built(Tree<V>?) | counted(size: Int)

// Makes the edit if its outcome fits, and otherwise refuses it.
fn BoxMap.finish_edit(edit self, take outcome: Outcome<V>, take leads: Leads) fails Problem {
  proved require if outcome is :built(root) { tree.fits(root, extents_of(@dimensions)) }

  size = match outcome {
    :built(root) => tree.size_of(root)
    :counted(count) => count
  }

  match take outcome {
    :built(root) if size <= @size_limit => {
      @root = root
      @leads = leads
    }
    else => fail :too_large(size, @size_limit)
  }
}

// Returns a tree over other dimensions, which has this map's values throughout a box of theirs.
fn BoxMap.root_over(self, dimensions: [Dimension], box: [Keys], edit memos: Memos) -> Tree<V>?
    fails Problem {
  proved require tree.is_box(box) and tree.is_inside(box, extents_of(dimensions))
  claim succeeds == @is_matched_in(dimensions)
  claim if succeeds {
    tree.fits(result, extents_of(dimensions)) and stands_for(result, self, dimensions, box)
  }

  axes = @dimensions.map(each => each.place_in(dimensions))
  root = try @root
  shifts = List.filled_by(axes.size, at => {
    @dimensions[at].shift_to(dimensions[axes[at]], box[axes[at]])
  })

  // Reordering can multiply the slices, so those outside the box are dropped first.
  extents = dimensions.map(each => each.extent())
  own_extents = axes.map(axis => extents[axis])
  proof shift.may_shift_what_fits(root, shifts, extents_of(@dimensions), own_extents)
  shifted = shift.shifted(root, shifts, own_extents, edit memos)
  after = reorder.reordered(shifted, axes, extents, edit memos)
  prove every point: List<Key> {
    if is_point(dimensions, point) and tree.has_point(box, positions_of(dimensions, point)) {
      tree.value_at(after, positions_of(dimensions, point)) == @under(dimensions, point)
    }
  } by {
    carried_to(self, dimensions, box, axes, shifts, point)
  }

  after
}

fn BoxMap.positions(self, point: [Key]) -> List<Int> fails Problem {
  claim succeeds == @has(point) and if succeeds { result == positions_of(@dimensions, point) }

  if point.size != @dimensions.size { fail :wrong_count(@dimensions.size, point.size) }
  List.filled_by(point.size, at => @dimensions[at].position(point[at]))
}

fn BoxMap.keys(self, box: [Side]) -> List<Keys> fails Problem {
  claim succeeds == @allows(box)
  claim if succeeds {
    tree.is_box(result)
      and tree.is_inside(result, extents_of(@dimensions))
      and tree.suits(@root, result)
      and translates(@dimensions, box, result)
  }

  if box.size != @dimensions.size { fail :wrong_count(@dimensions.size, box.size) }
  keys = List.filled_by(box.size, at => @dimensions[at].keys(box[at]))
  proof tree.suits_any_box(@root, extents_of(@dimensions), keys)
  keys
}

// Returns the dimensions, each with the keys of its namesake among the others too.
fn widened(dimensions: [Dimension], others: [Dimension]) -> List<Dimension> fails Problem {
  claim succeeds == every each in dimensions { each.is_matched_in(others) }
  claim if succeeds { widens(result, dimensions, others) }

  var wider = List<Dimension>()
  for each in dimensions { wider.push(each.widened(others[each.place_in(others)])) }

  wider
}

fn sides_of(box: [Keys], dimensions: [Dimension]) -> List<Side> {
  proved require tree.is_part_of(box, extents_of(dimensions))
  claim translates(dimensions, result, box) and is_listable(dimensions, result)

  List.filled_by(box.size, at => dimensions[at].side(box[at]))
}

fn entries_of<V: Owned + Copy + Equal>(root: Tree<V>?, dimensions: [Dimension]) -> List<Entry<V>> {
  proved require tree.fits(root, extents_of(dimensions))
  claim result.size == tree.size_of(root)
    and every entry in result { is_listable(dimensions, entry.box) }
  claim every point: List<Key> {
    if is_point(dimensions, point) {
      lists(result, point, tree.value_at(root, positions_of(dimensions, point)))
    }
  }

  blocks = listing.blocks_of(root else return [])
  entries = blocks.map(block => Entry { box: sides_of(block.box, dimensions), value: block.value })
  prove every point: List<Key> {
    if is_point(dimensions, point) {
      lists(entries, point, tree.value_at(root, positions_of(dimensions, point)))
    }
  } by {
    positions = positions_of(dimensions, point)
    prove every at, entry in entries {
      contains(entry.box, point) == tree.has_point(blocks[at].box, positions)
    }

    at_most_one_contains(entries, point)
  }

  entries
}

fn nested<V: Owned + Copy + Equal>(root: Tree<V>, dimensions: [Dimension]) -> Nested<V> {
  decreases dimensions.size
  proved require tree.fits(root, extents_of(dimensions))
  claim shows(result, root, dimensions)
  claim if root.size < Int.max_value() { result.box_count() == root.size }

  match root.top {
    :value(value) => :value(value)
    :level(level) => {
      parts = level.slices()
      prove extents_of(dimensions[1..]) == extents_of(dimensions)[1..]
      prove every part in parts {
        part.keys.is_part_of(dimensions[0].all_positions())
          and tree.fits(part.inner, extents_of(dimensions[1..]))
      } by {
        tree.slice_fits(root, extents_of(dimensions), part)
      }

      slices = parts.map(part => {
        // allow(deep-input): there is one call for each dimension.
        Slice { side: dimensions[0].side(part.keys), inner: nested(part.inner, dimensions[1..]) }
      })

      proof shown_by_slice(slices, parts, root, dimensions)
      prove every part in parts { part.inner.size <= root.size } by {
        tree.inner_is_no_larger(root, part.keys.first())
      }

      prove every at, part in parts { level.inner_list()[at] == part.inner }

      // Without this step, the next one needs a long search.
      prove every at, slice in slices {
        if root.size < Int.max_value() { slice.inner.box_count() == level.inner_list()[at].size }
      }

      prove if root.size < Int.max_value() {
        slices.map(slice => slice.inner.box_count()) == level.inner_list().map(inner => inner.size)
      }

      :slices(slices)
    }
  }
}

// Claims are written in terms of these definitions.

// The point has one of each dimension's keys.
pub spec fn BoxMap.has(self, point: [Key]) -> Bool { is_point(@dimensions, point) }

pub spec fn BoxMap.allows(self, box: [Side]) -> Bool {
  box.size == @dimensions.size and every at, side in box { @dimensions[at].allows(side) }
}

// A box as the map lists it, which has at least one point, and none that the map doesn't have.
pub spec fn BoxMap.may_list(self, box: [Side]) -> Bool { is_listable(@dimensions, box) }

pub spec fn BoxMap.index_of(self, name: Str) -> Int? {
  @dimensions.find_where(each => each.name == name)
}

// What `get` returns.
pub spec fn BoxMap.at(self, point: [Key]) -> V? {
  if @has(point) { tree.value_at(@root, positions_of(@dimensions, point)) } else { none }
}

pub spec fn contains(box: [Side], point: [Key]) -> Bool {
  box.size == point.size and every at, side in box { side.has(point[at]) }
}

// Some point of the box has this value, or is uncovered if it's none.
pub spec fn BoxMap.has_in(self, box: [Side], value: V?) -> Bool {
  any point: List<Key> { @has(point) and contains(box, point) and @at(point) == value }
}

// If there's a value, exactly one entry contains the point, and has that value. If not, none does.
pub spec fn lists<V: Owned + Equal>(entries: [Entry<V>], point: [Key], value: V?) -> Bool {
  entries.count(entry => contains(entry.box, point)) == Int(value is not none)
    and every entry in entries {
      if contains(entry.box, point) { entry.value == value }
    }
}

// If the values differ, exactly one difference contains the point, and has both. If not, none does.
pub spec fn lists_difference<V: Owned + Equal>(
  differences: [Difference<V>],
  point: [Key],
  first: V?,
  second: V?,
) -> Bool {
  differences.count(each => contains(each.box, point)) == Int(first != second)
    and every each in differences {
      if contains(each.box, point) { each.first == first and each.second == second }
    }
}

// The value that a point leads to, by taking the slice that has its key in each dimension.
pub spec fn Nested.at(self, point: [Key]) -> V? {
  decreases point.size

  match self {
    :value(value) => value
    :slices(slices) => {
      key = try point.first()
      slices[try slices.find_where(slice => slice.side.has(key))].inner.at(point[1..])
    }
  }
}

// There's a box for each way down through the slices to a value.
pub spec fn Nested.box_count(self) -> Int {
  match self {
    :value(_) => 1
    :slices(slices) => slices.sum(slice => slice.inner.box_count())
  }
}

// There's a level for each dimension. Its slices are in order and share no key, and none is empty.
pub spec fn Nested.is_over(self, dimensions: [Dimension]) -> Bool {
  decreases dimensions.size

  :slices(slices) = self else return dimensions.size == 0
  dimensions.size > 0 and slices.size > 0 and every j, slice in slices {
    dimensions[0].may_list(slice.side)
      and slice.inner.is_over(dimensions[1..])
      and every i in 0..j { slices[i].side.is_before(slice.side) }
  }
}

// At every level, any two adjacent slices differ at some point of the dimensions that follow.
pub spec fn Nested.is_merged(self, dimensions: [Dimension]) -> Bool {
  decreases dimensions.size

  :slices(slices) = self else return true
  dimensions.size > 0 and every j, slice in slices {
    slice.inner.is_merged(dimensions[1..]) and every i in 0..j {
      if slices[i].side.is_adjacent_to(slice.side) {
        not slices[i].inner.agrees_with(slice.inner, dimensions[1..])
      }
    }
  }
}

pub spec fn Nested.agrees_with(self, other: Nested<V>, dimensions: [Dimension]) -> Bool {
  every point: List<Key> {
    if is_point(dimensions, point) { @at(point) == other.at(point) }
  }
}

// Each point of the box has had the change made to it, and every other point is as it was.
pub spec fn BoxMap.is_update_of<V: Owned + Copy + Equal, E>(
  self,
  before: BoxMap<V>,
  box: [Side],
  change: pure fn(V?) -> V? fails E,
) -> Bool {
  @dimensions == before.dimensions and every point: List<Key> {
    if @has(point) and contains(box, point) {
      change(before.at(point)) returns value and @at(point) == value
    } else {
      @at(point) == before.at(point)
    }
  }
}

// Every map that has the update's outcome is over this one's size limit.
pub spec fn BoxMap.has_no_room_for<V: Owned + Copy + Equal, E>(
  self,
  box: [Side],
  change: pure fn(V?) -> V? fails E,
) -> Bool {
  every other: BoxMap<V> {
    if other.is_update_of(self, box, change) { other.size() > @size_limit }
  }
}

// Each of the map's dimensions has the name and the kind of one of these.
pub spec fn BoxMap.is_matched_in(self, dimensions: [Dimension]) -> Bool {
  every each in @dimensions { each.is_matched_in(dimensions) }
}

// The map's value for a point of other dimensions, each of its own taking the key of its name.
pub spec fn BoxMap.under(self, dimensions: [Dimension], point: [Key]) -> V? {
  if point.size != dimensions.size or not @is_matched_in(dimensions) { return none }
  @at(@dimensions.map(own => point[dimensions.find_where(each => each.name == own.name) else 0]))
}

// Some point of the box has these values in this map and the second.
pub spec fn BoxMap.meets_in<V: Owned + Copy + Equal, W: Owned + Copy + Equal>(
  self,
  box: [Side],
  second: BoxMap<W>,
  a: V?,
  b: W?,
) -> Bool {
  any point: List<Key> {
    @has(point)
      and contains(box, point)
      and @at(point) == a
      and second.under(@dimensions, point) == b
  }
}

// Each point of the box has what the rule makes of the two maps' values, and every other point is
// as it was.
pub spec fn BoxMap.is_combination_of<V: Owned + Copy + Equal, W: Owned + Copy + Equal, E>(
  self,
  before: BoxMap<V>,
  box: [Side],
  second: BoxMap<W>,
  rule: pure fn(V?, W?) -> V? fails E,
) -> Bool {
  @dimensions == before.dimensions and every point: List<Key> {
    if @has(point) and contains(box, point) {
      rule(before.at(point), second.under(@dimensions, point)) returns value and @at(point) == value
    } else {
      @at(point) == before.at(point)
    }
  }
}

// Every map that has the combination's outcome is over this one's size limit.
pub spec fn BoxMap.has_no_room_to_combine<V: Owned + Copy + Equal, W: Owned + Copy + Equal, E>(
  self,
  box: [Side],
  second: BoxMap<W>,
  rule: pure fn(V?, W?) -> V? fails E,
) -> Bool {
  every other: BoxMap<V> {
    if other.is_combination_of(self, box, second, rule) { other.size() > @size_limit }
  }
}

// Each point answers as it did before, once its key in this dimension has its new name.
pub spec fn BoxMap.answers_as_renamed(
  self,
  before: BoxMap<V>,
  at: Int,
  label: Str,
  new_label: Str,
) -> Bool {
  0 <= at < before.dimensions.size and every point: List<Key> {
    if before.has(point) {
      renamed = point.with_item_at(at, point[at].renamed(label, new_label))
      @has(renamed) and @at(renamed) == before.at(point)
    }
  }
}

// Maps are equal exactly when they have the same dimensions and agree at every point. proved.stet
// goes on to show that they then have identical slices.
pub proof fn agreeing_maps_are_identical<V: Owned + Copy + Equal>(a: BoxMap<V>, b: BoxMap<V>) {
  spec agree = a.dimensions == b.dimensions
    and every point: List<Key> { a.at(point) == b.at(point) }

  claim (a == b) == agree
  claim if a == b { a.size() == b.size() }

  if agree { has_root(a, b.root) }
}
