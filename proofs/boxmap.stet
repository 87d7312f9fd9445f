part of boxmap

spec fn have_different_names(dimensions: [Dimension]) -> Bool {
  every j in 0..dimensions.size {
    every i in 0..j { dimensions[i].name != dimensions[j].name }
  }
}

spec fn is_point(dimensions: [Dimension], point: [Key]) -> Bool {
  point.size == dimensions.size and every at, key in point { dimensions[at].has(key) }
}

spec fn is_listable(dimensions: [Dimension], box: [Side]) -> Bool {
  box.size == dimensions.size and every at, side in box { dimensions[at].may_list(side) }
}

spec fn extents_of(dimensions: [Dimension]) -> [Keys] {
  dimensions.map(each => each.all_positions())
}

spec fn positions_of(dimensions: [Dimension], point: [Key]) -> [Int] {
  require point.size == dimensions.size

  range_list(0, point.size).map(at => dimensions[at].position_of(point[at]))
}

spec fn point_at(dimensions: [Dimension], positions: [Int]) -> [Key] {
  require tree.has_point(extents_of(dimensions), positions)
  claim is_point(dimensions, result) and positions_of(dimensions, result) == positions

  range_list(0, positions.size).map(at => dimensions[at].key_at(positions[at]))
}

// The sides and the keys pick out the same points.
spec fn translates(dimensions: [Dimension], sides: [Side], keys: [Keys]) -> Bool {
  every point: List<Key> {
    if is_point(dimensions, point) {
      contains(sides, point) == tree.has_point(keys, positions_of(dimensions, point))
    }
  }
}

// A map's root is the only tree over its dimensions that has its values.
proof fn has_root<V: Owned + Copy + Equal>(map: BoxMap<V>, root: Tree<V>?) {
  require tree.fits(root, extents_of(map.dimensions))
  require every point: List<Key> {
    if map.has(point) {
      map.at(point) == tree.value_at(root, positions_of(map.dimensions, point))
    }
  }

  claim map.root == root

  same_tree(map.root, root, map.dimensions)
}

proof fn same_tree<V: Owned + Equal>(a: Tree<V>?, b: Tree<V>?, dimensions: [Dimension]) {
  require dimensions.size <= 1 << 48
  require tree.fits(a, extents_of(dimensions)) and tree.fits(b, extents_of(dimensions))
  require every point: List<Key> {
    if is_point(dimensions, point) {
      tree.value_at(a, positions_of(dimensions, point))
        == tree.value_at(b, positions_of(dimensions, point))
    }
  }

  claim a == b

  extents = extents_of(dimensions)
  prove every positions: List<Int> {
    if tree.has_point(extents, positions) {
      tree.value_at(a, positions) == tree.value_at(b, positions)
    }
  } by {
    prove is_point(dimensions, point_at(dimensions, positions))
  }

  tree.is_canonical(a, b, extents)
}

// Any map that has an update's outcome has this root.
proof fn is_only_update<V: Owned + Copy + Equal, E>(
  map: BoxMap<V>,
  root: Tree<V>?,
  box: [Side],
  keys: [Keys],
  change: pure fn(V?) -> V? fails E,
) {
  require tree.fits(root, extents_of(map.dimensions)) and translates(map.dimensions, box, keys)
  require painting.is_painted(root, map.root, keys, change)
  claim every other: BoxMap<V> {
    if other.is_update_of(map, box, change) { other.root == root }
  } by {
    has_root(other, root)
  }
}

proof fn occurs_at_a_point<V: Owned + Copy + Equal>(map: BoxMap<V>, box: [Side], keys: [Keys]) {
  require tree.is_inside(keys, extents_of(map.dimensions)) and translates(map.dimensions, box, keys)
  claim every value: V? {
    if painting.occurs_in(map.root, keys, value) { map.has_in(box, value) }
  }

  prove every positions: List<Int> {
    if tree.has_point(keys, positions) { map.has_in(box, tree.value_at(map.root, positions)) }
  } by {
    prove tree.has_point(extents_of(map.dimensions), positions)
    point = point_at(map.dimensions, positions)
    prove contains(box, point) and map.at(point) == tree.value_at(map.root, positions)
  }
}

proof fn at_most_one_contains<V: Owned>(entries: [Entry<V>], point: [Key]) {
  require every j in 0..entries.size {
    every i in 0..j {
      not (contains(entries[i].box, point) and contains(entries[j].box, point))
    }
  }

  claim entries.count(entry => contains(entry.box, point)) <= 1
}

proof fn answers_as_original<V: Owned + Copy + Equal>(
  smaller: BoxMap<V>,
  map: BoxMap<V>,
  at: Int,
  key: Key,
) {
  require 0 <= at < map.dimensions.size and smaller.dimensions == map.dimensions.without(at)
  require fixing.is_fixed(smaller.root, map.root, at, map.dimensions[at].position_of(key))
  claim every point: List<Key> {
    if map.has(point) and point[at] == key { smaller.at(point.without(at)) == map.at(point) }
  } by {
    positions = positions_of(map.dimensions, point)
    prove positions_of(smaller.dimensions, point.without(at)) == positions.without(at)
    prove tree.value_at(smaller.root, positions.without(at)) == tree.value_at(map.root, positions)
  }
}

spec fn has_values_of<V: Owned + Equal>(
  top: Nested<V>,
  root: Tree<V>,
  dimensions: [Dimension],
) -> Bool {
  every point: List<Key> {
    if is_point(dimensions, point) {
      top.at(point) == tree.value_at(root, positions_of(dimensions, point))
    }
  }
}

spec fn shows<V: Owned + Equal>(top: Nested<V>, root: Tree<V>, dimensions: [Dimension]) -> Bool {
  top.is_over(dimensions) and top.is_merged(dimensions) and has_values_of(top, root, dimensions)
}

// Adjacent parts hold different trees, and there's only one tree for each way to fill the points,
// so their slices differ at some point.
proof fn shown_by_slice<V: Owned + Equal>(
  slices: List<Slice<V>>,
  parts: [Part<Tree<V>>],
  root: Tree<V>,
  dimensions: [Dimension],
) {
  require 0 < dimensions.size <= 1 << 48 and 0 < slices.size == parts.size
  require keys.are_apart(parts) and keys.are_merged(parts)
  require every key: Int {
    keys.covers(parts, key) == (tree.inner_at(root, key) is not none)
  }

  require every part in parts {
    every key: Int {
      if part.keys.has(key) { tree.inner_at(root, key) == part.inner }
    }
  }

  require every at, part in parts {
    part.keys.is_part_of(dimensions[0].all_positions())
      and tree.fits(part.inner, extents_of(dimensions[1..]))
      and dimensions[0].translates(slices[at].side, part.keys)
      and dimensions[0].spells(slices[at].side, part.keys)
      and dimensions[0].may_list(slices[at].side)
      and shows(slices[at].inner, part.inner, dimensions[1..])
  }

  claim shows(:slices(slices), root, dimensions)

  top = Nested<V>.slices(slices)
  prove every j, slice in slices {
    every i in 0..j {
      slices[i].side.is_before(slice.side)
        and slices[i].side.is_adjacent_to(slice.side) == parts[i].keys.touches(parts[j].keys)
    }
  } by {
    dimension.keeps_order(dimensions[0], slices[i].side, parts[i].keys, slice.side, parts[j].keys)
  }

  prove every j, slice in slices {
    every i in 0..j {
      if slices[i].inner.agrees_with(slice.inner, dimensions[1..]) {
        parts[i].inner == parts[j].inner
      }
    }
  } by {
    same_tree(parts[i].inner, parts[j].inner, dimensions[1..])
  }

  prove top.is_over(dimensions)
  prove every point: List<Key> {
    if is_point(dimensions, point) {
      top.at(point) == tree.value_at(root, positions_of(dimensions, point))
    }
  } by {
    prove is_point(dimensions[1..], point[1..])
    prove positions_of(dimensions[1..], point[1..]) == positions_of(dimensions, point)[1..]
    prove every at, slice in slices {
      slice.side.has(point[0]) == parts[at].keys.has(positions_of(dimensions, point)[0])
    }
  }
}

spec fn axes_of(own: [Dimension], dimensions: [Dimension]) -> [Int] {
  own.map(one => dimensions.find_where(each => each.name == one.name) else 0)
}

// Throughout the box, the tree has the map's values.
spec fn stands_for<V: Owned + Copy + Equal>(
  root: Tree<V>?,
  map: BoxMap<V>,
  dimensions: [Dimension],
  box: [Keys],
) -> Bool {
  every point: List<Key> {
    if is_point(dimensions, point) and tree.has_point(box, positions_of(dimensions, point)) {
      tree.value_at(root, positions_of(dimensions, point)) == map.under(dimensions, point)
    }
  }
}

proof fn carried_to<V: Owned + Copy + Equal>(
  map: BoxMap<V>,
  dimensions: [Dimension],
  box: [Keys],
  axes: [Size],
  shifts: [shift.Shift],
  point: [Key],
) {
  require map.is_matched_in(dimensions) and axes == axes_of(map.dimensions, dimensions)
  require reorder.are_axes(axes, dimensions.size) and shifts.size == axes.size
  require is_point(dimensions, point) and tree.has_point(box, positions_of(dimensions, point))
  require every at, axis in axes {
    map.dimensions[at].carries(shifts[at], dimensions[axis], box[axis])
  }

  claim shift.value_from(map.root, shifts, reorder.picked(positions_of(dimensions, point), axes))
    == map.under(dimensions, point)

  own = reorder.picked(point, axes)
  positions = reorder.picked(positions_of(dimensions, point), axes)
  prove own
    == map.dimensions.map(one => point[dimensions.find_where(each => each.name == one.name) else 0])
  prove map.under(dimensions, point) == map.at(own)
  prove every at, axis in axes {
    dimensions[axis].has(own[at])
      and positions[at] == dimensions[axis].position_of(own[at])
      and box[axis].has(positions[at])
  }

  if map.has(own) {
    shift.comes_from(map.root, shifts, positions, positions_of(map.dimensions, own))
  } else {
    shift.comes_from_inside(map.root, shifts, positions, extents_of(map.dimensions))
  }
}

proof fn meet_at_a_point<V: Owned + Copy + Equal, W: Owned + Copy + Equal>(
  map: BoxMap<V>,
  second: BoxMap<W>,
  root: Tree<W>?,
  box: [Side],
  keys: [Keys],
) {
  require tree.is_inside(keys, extents_of(map.dimensions)) and translates(map.dimensions, box, keys)
  require stands_for(root, second, map.dimensions, keys)
  claim every a: V? {
    every b: W? {
      if combining.meet_in(map.root, root, keys, a, b) { map.meets_in(box, second, a, b) }
    }
  }

  prove every positions: List<Int> {
    if tree.has_point(keys, positions) {
      map.meets_in(box, second, tree.value_at(map.root, positions), tree.value_at(root, positions))
    }
  } by {
    prove tree.has_point(extents_of(map.dimensions), positions)
    point = point_at(map.dimensions, positions)
    prove contains(box, point) and map.at(point) == tree.value_at(map.root, positions)
    prove second.under(map.dimensions, point) == tree.value_at(root, positions)
  }
}

// Any map that has a combine's outcome has this root.
proof fn is_only_combination<V: Owned + Copy + Equal, W: Owned + Copy + Equal, E>(
  map: BoxMap<V>,
  second: BoxMap<W>,
  second_root: Tree<W>?,
  root: Tree<V>?,
  box: [Side],
  keys: [Keys],
  rule: pure fn(V?, W?) -> V? fails E,
) {
  require tree.fits(root, extents_of(map.dimensions)) and translates(map.dimensions, box, keys)
  require stands_for(second_root, second, map.dimensions, keys)
  require combining.is_combined(root, map.root, second_root, keys, rule)
  claim every other: BoxMap<V> {
    if other.is_combination_of(map, box, second, rule) { other.root == root }
  } by {
    has_root(other, root)
  }
}

proof fn no_room_in_any_map<V: Owned + Copy + Equal, W: Owned + Copy + Equal, E>(
  map: BoxMap<V>,
  second: BoxMap<W>,
  root: Tree<W>?,
  box: [Side],
  keys: [Keys],
  rule: pure fn(V?, W?) -> V? fails E,
) {
  require tree.is_inside(keys, extents_of(map.dimensions)) and translates(map.dimensions, box, keys)
  require stands_for(root, second, map.dimensions, keys)
  require combining.has_no_room(map.root, root, keys, rule, map.size_limit)
  claim map.has_no_room_to_combine(box, second, rule)

  extents = extents_of(map.dimensions)
  prove every other: BoxMap<V> {
    if other.is_combination_of(map, box, second, rule) { other.size() > map.size_limit }
  } by {
    prove every positions: List<Int> {
      if tree.has_point(extents, positions) {
        if tree.has_point(keys, positions) {
          rule(tree.value_at(map.root, positions), tree.value_at(root, positions)) returns value
            and tree.value_at(other.root, positions) == value
        } else {
          tree.value_at(other.root, positions) == tree.value_at(map.root, positions)
        }
      }
    } by {
      point = point_at(map.dimensions, positions)
      prove map.has(point) and contains(box, point) == tree.has_point(keys, positions)
      prove map.at(point) == tree.value_at(map.root, positions)
        and other.at(point) == tree.value_at(other.root, positions)
    }

    prove combining.has_outcome(other.root, map.root, root, keys, rule, extents)
  }
}

// Only the names and kinds of dimensions decide how a map is matched to them.
proof fn same_matches<V: Owned + Copy + Equal>(map: BoxMap<V>, a: [Dimension], b: [Dimension]) {
  require a.size == b.size
    and every at, each in a { b[at].name == each.name and b[at].is_of_kind(each) }
  claim map.is_matched_in(a) == map.is_matched_in(b)
  claim every point: List<Key> { map.under(a, point) == map.under(b, point) }

  prove every own in map.dimensions {
    a.find_where(each => each.name == own.name) == b.find_where(each => each.name == own.name)
  }
}

proof fn is_under_itself<V: Owned + Copy + Equal>(map: BoxMap<V>) {
  claim map.is_matched_in(map.dimensions)
  claim every point: List<Key> { map.under(map.dimensions, point) == map.at(point) }

  prove every at, own in map.dimensions {
    map.dimensions.find_where(each => each.name == own.name) == at
  }
}

spec fn widens(wider: [Dimension], dimensions: [Dimension], others: [Dimension]) -> Bool {
  wider.size == dimensions.size and every at, own in dimensions {
    others.find_where(each => each.name == own.name) is some(other)
      and wider[at].name == own.name
      and wider[at].is_of_kind(own)
      and every key: Key {
        if own.has(key) or others[other].has(key) { wider[at].has(key) }
      }
  }
}

// Neither map covers a point that the wider dimensions lack, and no box of theirs contains it.
proof fn has_nothing_outside<V: Owned + Copy + Equal>(
  first: BoxMap<V>,
  second: BoxMap<V>,
  wider: [Dimension],
  entries: [Entry<(V?, V?)>],
  point: [Key],
) {
  require widens(wider, first.dimensions, second.dimensions)
    and second.is_matched_in(first.dimensions)
  require every entry in entries { is_listable(wider, entry.box) }
  require point.size == wider.size and not is_point(wider, point)
  claim first.at(point) is none and second.under(first.dimensions, point) is none
  claim every entry in entries { not contains(entry.box, point) }
}

proof fn renamed_by_move<V: Owned + Copy + Equal>(
  after: BoxMap<V>,
  before: BoxMap<V>,
  at: Int,
  label: Str,
  new_label: Str,
  move: keys.Move,
) {
  require 0 <= at < before.dimensions.size == after.dimensions.size
  require after.dimensions == before.dimensions.with_item_at(at, after.dimensions[at])
  require before.dimensions[at].may_rename(label, new_label)
  require after.dimensions[at].is_renaming_of(before.dimensions[at], label, new_label)
  require after.dimensions[at].moves_as(before.dimensions[at], label, new_label, move)
  require renaming.is_moved(after.root, before.root, at, move)
  claim after.answers_as_renamed(before, at, label, new_label)
  claim if new_label == label { after == before }

  prove every point: List<Key> {
    if before.has(point) {
      renamed = point.with_item_at(at, point[at].renamed(label, new_label))
      after.has(renamed) and after.at(renamed) == before.at(point)
    }
  } by {
    moved = point.with_item_at(at, point[at].renamed(label, new_label))
    (to, from) = (positions_of(after.dimensions, moved), positions_of(before.dimensions, point))
    renaming.value_once_moved(after.root, before.root, at, move, to, from)
  }

  if new_label == label {
    dimension.equal_by_name_and_keys(after.dimensions[at], before.dimensions[at])
    agreeing_maps_are_identical(after, before)
  }
}
