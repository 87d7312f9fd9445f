part of shift

// Each label of `from` shifts to its place in `to`, if that's kept and is before `end`. No other
// does.
spec fn pairs_up(amounts: Ranges<Int>, from: [Text], to: [Text], kept: [Range], end: Int) -> Bool {
  0 <= end <= to.size
    and (every source: Int {
      if amounts.at(source) is some(by) {
        0 <= source < from.size
          and 0 <= source + by < end
          and from[source] == to[source + by]
          and is_among(source + by, kept)
      }
    })
    and every place in 0..end {
      every source in 0..from.size {
        if is_among(place, kept) and from[source] == to[place] {
          amounts.at(source) == place - source
        }
      }
    }
}

proof fn stays<V: Owned + Equal>(root: Tree<V>?, shifts: [Shift], extents: [Keys]) {
  require may_shift(root, shifts, extents) and every shift in shifts { shift is :unchanged }
  decreases shifts.size
  claim fits(root, extents) and is_shifted(root, root, shifts)

  if shifts.size > 0 {
    prove every key: Int {
      fits(inner_at(root, key), extents[1..])
        and is_shifted(inner_at(root, key), inner_at(root, key), shifts[1..])
    } by {
      stays(inner_at(root, key), shifts[1..], extents[1..])
    }
  }
}

internal proof fn may_shift_what_fits<V: Owned + Equal>(
  root: Tree<V>?,
  shifts: [Shift],
  from: [Keys],
  to: [Keys],
) {
  require fits(root, from) and from.size == shifts.size and to.size == shifts.size
  require every at, shift in shifts { shift.leads(from[at], to[at]) }
  decreases shifts.size
  claim may_shift(root, shifts, to)

  if shifts.size > 0 {
    prove every key: Int { may_shift(inner_at(root, key), shifts[1..], to[1..]) } by {
      may_shift_what_fits(inner_at(root, key), shifts[1..], from[1..], to[1..])
    }
  }
}

internal proof fn comes_from<V: Owned + Equal>(
  root: Tree<V>?,
  shifts: [Shift],
  point: [Int],
  source: [Int],
) {
  require point.size == shifts.size and source.size == shifts.size
  require every at, shift in shifts { shift.is_valid() and shift.source(point[at]) == source[at] }
  decreases shifts.size
  claim value_from(root, shifts, point) == value_at(root, source)

  if shifts.size > 0 {
    comes_from(inner_at(root, source[0]), shifts[1..], point[1..], source[1..])
  }
}

internal proof fn comes_from_inside<V: Owned + Equal>(
  root: Tree<V>?,
  shifts: [Shift],
  point: [Int],
  from: [Keys],
) {
  require point.size == shifts.size and from.size == shifts.size and fits(root, from)
  require every shift in shifts { shift.is_valid() }
  decreases shifts.size
  claim if value_from(root, shifts, point) is not none {
    every at, shift in shifts {
      shift.source(point[at]) is some(source) and from[at].has(source)
    }
  }

  if shifts.size > 0 and shifts[0].source(point[0]) is some(source) {
    comes_from_inside(inner_at(root, source), shifts[1..], point[1..], from[1..])
  }
}
