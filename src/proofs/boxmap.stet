part of boxmap

spec fn is_point(dimensions: [Dimension], point: [Key]) -> Bool {
  point.size == dimensions.size and every at, key in point { dimensions[at].has(key) }
}

spec fn extents_of(dimensions: [Dimension]) -> [Keys] {
  dimensions.map(each => each.all_positions())
}

spec fn positions_of(dimensions: [Dimension], point: [Key]) -> [Int] {
  require point.size == dimensions.size

  range_list(0, point.size).map(at => dimensions[at].position_of(point[at]))
}

// The sides and the keys pick out the same points.
spec fn translates(dimensions: [Dimension], sides: [Side], keys: [Keys]) -> Bool {
  every point: List<Key> {
    if is_point(dimensions, point) {
      contains(sides, point) == tree.has_point(keys, positions_of(dimensions, point))
    }
  }
}
