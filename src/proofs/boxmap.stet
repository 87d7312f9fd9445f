part of boxmap

spec fn is_point(dimensions: [Dimension], point: [Key]) -> Bool {
  point.size == dimensions.size and every at, key in point { dimensions[at].has(key) }
}

spec fn extents_of(dimensions: [Dimension]) -> [Keys] {
  dimensions.map(each => each.all_positions())
}

spec fn positions_of(dimensions: [Dimension], point: [Key]) -> [Int] {
  require point.size == dimensions.size

  range_list(0, point.size).map(at => dimensions[at].position_of(point[at]))
}

// The sides and the keys pick out the same points.
spec fn translates(dimensions: [Dimension], sides: [Side], keys: [Keys]) -> Bool {
  every point: List<Key> {
    if is_point(dimensions, point) {
      contains(sides, point) == tree.has_point(keys, positions_of(dimensions, point))
    }
  }
}

// A map's root is the only tree over its dimensions that has its values.
proof fn has_root<V: Owned + Copy + Equal>(map: BoxMap<V>, root: Tree<V>?) {
  require tree.fits(root, extents_of(map.dimensions))
  require every point: List<Key> {
    if map.has(point) {
      map.at(point) == tree.value_at(root, positions_of(map.dimensions, point))
    }
  }

  claim map.root == root

  extents = extents_of(map.dimensions)
  prove every positions: List<Int> {
    if tree.has_point(extents, positions) {
      tree.value_at(map.root, positions) == tree.value_at(root, positions)
    }
  } by {
    point = range_list(0, positions.size).map(at => map.dimensions[at].key_at(positions[at]))
    prove map.has(point) and positions_of(map.dimensions, point) == positions
    prove map.at(point) == tree.value_at(root, positions_of(map.dimensions, point))
  }

  tree.is_canonical(map.root, root, extents)
}
