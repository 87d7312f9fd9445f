part of boxmap

spec fn is_point(dimensions: [Dimension], point: [Key]) -> Bool {
  point.size == dimensions.size and every at, key in point { dimensions[at].has(key) }
}

spec fn extents_of(dimensions: [Dimension]) -> [Keys] {
  dimensions.map(each => each.all_positions())
}

spec fn positions_of(dimensions: [Dimension], point: [Key]) -> [Int] {
  require point.size == dimensions.size

  range_list(0, point.size).map(at => dimensions[at].position_of(point[at]))
}

spec fn point_at(dimensions: [Dimension], positions: [Int]) -> [Key] {
  require tree.has_point(extents_of(dimensions), positions)
  claim is_point(dimensions, result) and positions_of(dimensions, result) == positions

  range_list(0, positions.size).map(at => dimensions[at].key_at(positions[at]))
}

// The sides and the keys pick out the same points.
spec fn translates(dimensions: [Dimension], sides: [Side], keys: [Keys]) -> Bool {
  every point: List<Key> {
    if is_point(dimensions, point) {
      contains(sides, point) == tree.has_point(keys, positions_of(dimensions, point))
    }
  }
}

// A map's root is the only tree over its dimensions that has its values.
proof fn has_root<V: Owned + Copy + Equal>(map: BoxMap<V>, root: Tree<V>?) {
  require tree.fits(root, extents_of(map.dimensions))
  require every point: List<Key> {
    if map.has(point) {
      map.at(point) == tree.value_at(root, positions_of(map.dimensions, point))
    }
  }

  claim map.root == root

  extents = extents_of(map.dimensions)
  prove every positions: List<Int> {
    if tree.has_point(extents, positions) {
      tree.value_at(map.root, positions) == tree.value_at(root, positions)
    }
  } by {
    prove map.has(point_at(map.dimensions, positions))
  }

  tree.is_canonical(map.root, root, extents)
}

proof fn occurs_at_a_point<V: Owned + Copy + Equal>(map: BoxMap<V>, box: [Side], keys: [Keys]) {
  require tree.is_inside(keys, extents_of(map.dimensions)) and translates(map.dimensions, box, keys)
  claim every value: V? {
    if tree.occurs_in(map.root, keys, value) { map.has_in(box, value) }
  }

  prove every positions: List<Int> {
    if tree.has_point(keys, positions) { map.has_in(box, tree.value_at(map.root, positions)) }
  } by {
    prove tree.has_point(extents_of(map.dimensions), positions)
    point = point_at(map.dimensions, positions)
    prove contains(box, point) and map.at(point) == tree.value_at(map.root, positions)
  }
}

proof fn at_most_one_contains<V: Owned>(entries: [Entry<V>], point: [Key]) {
  require every j in 0..entries.size {
    every i in 0..j {
      not (contains(entries[i].box, point) and contains(entries[j].box, point))
    }
  }

  claim entries.count(entry => contains(entry.box, point)) <= 1
}

proof fn answers_as_original<V: Owned + Copy + Equal>(
  smaller: BoxMap<V>,
  map: BoxMap<V>,
  at: Int,
  key: Key,
) {
  require 0 <= at < map.dimensions.size and smaller.dimensions == map.dimensions.without(at)
  require tree.is_fixed(smaller.root, map.root, at, map.dimensions[at].position_of(key))
  claim every point: List<Key> {
    if map.has(point) and point[at] == key { smaller.at(point.without(at)) == map.at(point) }
  } by {
    positions = positions_of(map.dimensions, point)
    prove positions_of(smaller.dimensions, point.without(at)) == positions.without(at)
    prove tree.value_at(smaller.root, positions.without(at)) == tree.value_at(map.root, positions)
  }
}
