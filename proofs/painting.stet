part of painting

proof fn painted_by_key<V: Owned + Equal, E>(
  after: Tree<V>?,
  before: Tree<V>?,
  box: [Keys],
  change: pure fn(V?) -> V? fails E,
) {
  require box.size > 0 and starts_with_level(before, box[0]) and starts_with_level(after, box[0])
  require every key: Int {
    if box[0].has(key) {
      is_painted(inner_at(after, key), inner_at(before, key), box[1..], change)
    }
  }

  require every key: Int {
    if not box[0].has(key) { inner_at(after, key) == inner_at(before, key) }
  }

  claim is_painted(after, before, box, change)
}

proof fn occurs_above<V: Owned + Equal>(before: Tree<V>?, box: [Keys], key: Int) {
  require 0 < box.size <= 1 << 48 and box[0].has(key)
  claim every value: V? {
    if occurs_in(inner_at(before, key), box[1..], value) { occurs_in(before, box, value) }
  }

  prove every rest: List<Int> {
    if has_point(box[1..], rest) {
      occurs_in(before, box, value_at(inner_at(before, key), rest))
    }
  } by {
    prove has_point(box, [key] + rest)
      and value_at(before, [key] + rest) == value_at(inner_at(before, key), rest)
  }
}
