part of dimension

proof fn same_domain(a: Dimension, b: Dimension) {
  require every key: Key { a.has(key) == b.has(key) }
  claim a.domain == b.domain

  if a.all_positions() is :range(ends) {
    prove b.has(a.key_at(ends.first)) and b.has(a.key_at(ends.last))
  }

  if b.all_positions() is :range(ends) {
    prove a.has(b.key_at(ends.first)) and a.has(b.key_at(ends.last))
  }

  if a.domain is :labels(x) and b.domain is :labels(y) {
    prove every label in x.value { y.has(label) } by { prove b.has(:label(label)) }
    prove every label in y.value { x.has(label) } by { prove a.has(:label(label)) }
    same_members_sorted(x.value, y.value, (first, second) => first < second)
  }
}

// Sides are in the same order as their positions, and are adjacent when those are.
internal proof fn keeps_order(dimension: Dimension, a: Side, x: Keys, b: Side, y: Keys) {
  require x.is_part_of(dimension.all_positions()) and y.is_part_of(dimension.all_positions())
  require dimension.spells(a, x) and dimension.spells(b, y)
  require x.may_precede(y) and x.first() < y.first()
  claim a.is_before(b) and a.is_adjacent_to(b) == x.touches(y)
}
