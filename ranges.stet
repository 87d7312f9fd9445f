// The slices of an ordered dimension: ranges of keys, each of which holds a T.

part proofs/ranges

import ./keys {
  Move, Part, Range, are_apart, are_merged, are_nonempty, are_within, covers, divides,
}

internal data Band<T: Owned> { first: Int, last: Int, inner: T }

internal type Ranges<T: Owned + Equal> { pub readonly bands: List<Band<T>> }
  claim is_ascending(@bands) and is_merged(@bands)

internal fn Ranges.new() -> Ranges<T> {
  claim every key: Int { result.at(key) is none }

  Ranges { bands: [] }
}

internal fn Ranges.get(self, key: Int) -> read T? {
  claim result == @at(key)

  band = try @bands.get(@count_ending_before(key))
  if band.first <= key { band.inner } else { none }
}

// Returns the slices in ascending order.
internal fn Ranges.slices<T: Owned + Copy + Equal>(self) -> List<Part<T>> {
  claim result.map(slice => slice.inner) == @inner_list() and are_merged(result)
  claim are_apart(result)
    and are_nonempty(result)
    and every slice in result { slice.keys is :range(_) }
  claim every key: Int { covers(result, key) == (@at(key) is not none) }
  claim every slice in result {
    every key: Int {
      if slice.keys.has(key) { @at(key) == slice.inner }
    }
  }

  @bands.map(band => Part { keys: keys.range(band.first, band.last), inner: band.inner })
}

internal fn Ranges.sum(self, amount: fn(T) -> Int) -> i128 {
  @bands.sum(band => i128(amount(band.inner)))
}

// Cuts a range wherever a slice begins or ends. The parts between the slices hold none.
internal fn Ranges.parts<T: Owned + Copy + Equal>(self, range: Range) -> List<Part<T?>> {
  claim divides(result, :range(range))
  claim every part in result {
    every key: Int {
      if part.keys.has(key) { @at(key) == part.inner }
    }
  }

  var parts = List<Part<T?>>(), next = range.first
  for at in @count_ending_before(range.first)..@bands.size {
    invariant range.first <= next <= range.last
    invariant every i in 0..at { @bands[i].last < next }
    invariant every part in parts {
      part.keys is :range(done) and range.first <= done.first and done.last < next
    }

    invariant every key in range.first..next { covers(parts, key) }

    band = @bands[at]
    if band.first > range.last { break }
    if next < band.first {
      parts.push(Part { keys: keys.range(next, band.first - 1), inner: none })
      next = band.first
    }

    parts.push(Part { keys: keys.range(next, min(band.last, range.last)), inner: band.inner })
    if band.last >= range.last { return parts }
    next = band.last + 1
  }

  parts.push(Part { keys: keys.range(next, range.last), inner: none })
  parts
}

// Cuts each of the ranges, as `parts` does.
internal fn Ranges.parts_of_each<T: Owned + Copy + Equal>(self, ranges: [Range]) -> List<Part<T?>> {
  proved require keys.are_in_order(ranges)
  claim are_apart(result) and every part in result { part.keys is :range(_) }
  claim every key: Int { covers(result, key) == keys.is_among(key, ranges) }
  claim every part in result {
    every key: Int {
      if part.keys.has(key) { @at(key) == part.inner }
    }
  }

  var parts = List<Part<T?>>()
  for done, range in ranges {
    invariant every part in parts {
      done > 0 and part.keys is :range(earlier) and earlier.last <= ranges[done - 1].last
    }

    parts.append(@parts(range))
  }

  parts
}

// Returns the bands that are left once these ranges are cut out.
internal fn Ranges.bands_outside<T: Owned + Copy + Equal>(self, ranges: [Range]) -> List<Band<T>> {
  proved require keys.are_in_order(ranges)
  claim is_ascending(result)
  claim every key: Int {
    lookup(result, key) == if keys.is_among(key, ranges) { none } else { @at(key) }
  }

  var bands = List<Band<T>>(), next = Int.min_value()
  for done, range in ranges {
    invariant next == if done == 0 { Int.min_value() } else { ranges[done - 1].last + 1 }
    invariant every key: Int {
      lookup(bands, key)
        == if key >= next or keys.is_among(key, ranges[..done]) { none } else { @at(key) }
    }

    if next < range.first { @add_bands_within(next, range.first - 1, edit bands) }
    if range.last == Int.max_value() { return bands }
    next = range.last + 1
  }

  @add_bands_within(next, Int.max_value(), edit bands)
  bands
}

// Returns the bands as they are once a label has moved. Those that then touch aren't merged.
internal fn Ranges.bands_once_moved<T: Owned + Copy + Equal>(self, move: Move) -> List<Band<T>> {
  claim is_ascending(result) and every key: Int { lookup(result, key) == @at(move.source(key)) }

  Move { from, to } = move
  var bands = @bands_before(min(from, to))
  if from < to { @add_bands_moved(from + 1, to, from, edit bands) }
  @add_bands_moved(from, from, to, edit bands)
  if to < from { @add_bands_moved(to, from - 1, to + 1, edit bands) }
  @add_bands_within(max(from, to) + 1, Int.max_value(), edit bands)
  bands
}

// Returns the same slices with other inners, which have to differ wherever the old ones do.
internal fn Ranges.with_inners<T: Owned + Copy + Equal>(self, inners: [T]) -> Ranges<T> {
  proved require keys.keeps_apart(@inner_list(), inners)
  claim result.inner_list() == inners
  claim every key: Int {
    keys.is_replaced(result.at(key), @at(key), @inner_list(), inners)
  }

  Ranges { bands: List.filled_by(@bands.size, at => Band { ..@bands[at], inner: inners[at] }) }
}

// Adds a band that lies above the others.
internal fn Ranges.push(edit self, take band: Band<T>) {
  proved require band.first <= band.last and every earlier in @bands { earlier.last < band.first }
  claim every earlier in @bands { earlier.last <= old band.last }
  claim every key: Int {
    @at(key) == if (old band).has(key) { some(old band.inner) } else { (old self).at(key) }
  }

  claim @inner_list() == (old self).inner_list() + [old band.inner]
    or (@inner_list() == (old self).inner_list() and @inner_list().last() == old band.inner)

  push_merging(edit @bands, band, (a, b) => a == b)
}

// Returns a copy in which the range holds just these parts. `are_equal` has to agree with ==.
internal fn Ranges.replaced<T: Owned + Copy + Equal>(
  self,
  range: Range,
  parts: [Part<T?>],
  are_equal: fn(T, T) -> Bool,
) -> Ranges<T> {
  proved require are_apart(parts) and are_within(parts, :range(range))
  claim every part in parts {
    every key: Int {
      if part.keys.has(key) { result.at(key) == part.inner }
    }
  }

  claim every key: Int {
    if not covers(parts, key) {
      result.at(key) == if range.first <= key <= range.last { none } else { @at(key) }
    }
  }

  var bands = @bands_before(range.first)
  for done, part in parts {
    invariant every i in done..parts.size {
      parts[i].keys is :range(later) and every band in bands { band.last < later.first }
    }

    invariant every i in 0..done {
      every key: Int {
        if parts[i].keys.has(key) { lookup(bands, key) == parts[i].inner }
      }
    }

    invariant every key: Int {
      if every i in 0..done { not parts[i].keys.has(key) } {
        lookup(bands, key) == if key < range.first { @at(key) } else { none }
      }
    }

    Range { first, last } = part.keys.as_range()
    if part.inner is some(inner) {
      push_merging(edit bands, Band { first, last, inner }, are_equal)
    }
  }

  if range.last < Int.max_value() { @add_bands_from(range.last + 1, edit bands, are_equal) }
  Ranges { bands }
}

// Returns a copy in which each key of the range holds what the rule makes of its inner and the
// other's. It tries the rule once for each piece that the two cut the range into.
internal fn Ranges.combined<T: Owned + Copy + Equal, U: Owned + Equal, E>(
  self,
  other: Ranges<U>,
  range: Range,
  rule: pure fn(read T?, read U?) -> T? fails E,
) -> Ranges<T> fails E {
  claim if succeeds {
    every key: Int {
      if range.first <= key <= range.last {
        rule(@at(key), other.at(key)) returns inner and result.at(key) == inner
      } else {
        result.at(key) == @at(key)
      }
    }
  }

  claim if fails failure {
    any key in range.first..=range.last { rule(@at(key), other.at(key)) fails failure }
  }

  var bands = @bands_before(range.first), first = range.first
  var own_at = @count_ending_before(first), other_at = other.count_ending_before(first)
  loop {
    invariant range.first <= first <= range.last
    invariant @ends_before(own_at, first) and other.ends_before(other_at, first)
    invariant is_ascending(bands) and is_merged(bands) and every band in bands { band.last < first }
    invariant every key: Int {
      if key < range.first { lookup(bands, key) == @at(key) }
    }

    invariant every key in range.first..first {
      rule(@at(key), other.at(key)) returns inner and lookup(bands, key) == inner
    }

    (a, a_last) = @piece(own_at, first)
    (b, b_last) = other.piece(other_at, first)
    last = min(min(a_last, b_last), range.last)
    if rule(a, b) is some(inner) {
      push_merging(edit bands, Band { first, last, inner }, (x, y) => x == y)
    }

    if last == range.last { break }
    if a is not none and last == a_last { own_at += 1 }
    if b is not none and last == b_last { other_at += 1 }
    first = last + 1
  }

  if range.last < Int.max_value() {
    @add_bands_from(range.last + 1, edit bands, (x, y) => x == y)
  }

  Ranges { bands }
}

// Returns what a key holds, and the last key of its slice or its gap. `at` is the number of slices
// that end before it.
inline fn Ranges.piece(self, at: Size, key: Int) -> (read T?, Int) {
  proved require @ends_before(at, key)
  claim key <= result.1 and every other in key..=result.1 { @at(other) == result.0 }

  band = @bands.get(at) else return (none, Int.max_value())
  if key < band.first { (none, band.first - 1) } else { (band.inner, band.last) }
}

fn Ranges.count_ending_before(self, key: Int) -> Size {
  claim result <= @bands.size and every at, band in @bands { (at < result) == (band.last < key) }

  @bands.partition_point(band => band.last < key)
}

// Returns the bands of the keys below this one.
fn Ranges.bands_before<T: Owned + Copy + Equal>(self, key: Int) -> List<Band<T>> {
  claim is_ascending(result) and is_merged(result) and every band in result { band.last < key }
  claim every other: Int {
    lookup(result, other) == if other < key { @at(other) } else { none }
  }

  count = @count_ending_before(key)
  var bands = copy @bands[..count]
  if @bands.get(count) is some(band) and band.first < key {
    bands.push(Band { ..band, last: key - 1 })
  }

  bands
}

// Adds the bands of this key and those above it to a list that ends below it.
fn Ranges.add_bands_from<T: Owned + Copy + Equal>(
  self,
  key: Int,
  edit bands: List<Band<T>>,
  are_equal: fn(T, T) -> Bool,
) {
  proved require is_ascending(bands)
    and is_merged(bands)
    and every band in bands { band.last < key }
  claim is_ascending(bands) and is_merged(bands)
  claim every other: Int {
    lookup(bands, other) == if other < key { lookup(old bands, other) } else { @at(other) }
  }

  count = @count_ending_before(key)
  band = @bands.get(count) else return
  push_merging(edit bands, Band { ..band, first: max(band.first, key) }, are_equal)
  bands.extend(@bands[count + 1..])
}

// Adds the bands of the keys from `first` to `last` to a list that ends below them.
fn Ranges.add_bands_within<T: Owned + Copy + Equal>(
  self,
  first: Int,
  last: Int,
  edit bands: List<Band<T>>,
) {
  proved require first <= last and is_ascending(bands) and every band in bands { band.last < first }
  claim is_ascending(bands) and every band in bands { band.last <= last }
  claim every key: Int {
    lookup(bands, key) == if first <= key <= last { @at(key) } else { lookup(old bands, key) }
  }

  within = @bands[@count_ending_before(first)..@bands.partition_point(band => band.first <= last)]
  bands.append(within.map(band => {
    Band { ..band, first: max(band.first, first), last: min(band.last, last) }
  }))
}

// As above, but moves them so that `first` lands on `start`.
fn Ranges.add_bands_moved<T: Owned + Copy + Equal>(
  self,
  first: Size,
  last: Size,
  start: Size,
  edit bands: List<Band<T>>,
) {
  spec end = start + last - first

  proved require first <= last and is_ascending(bands) and every band in bands { band.last < start }
  claim is_ascending(bands) and every band in bands { band.last <= end }
  claim every key: Int {
    lookup(bands, key)
      == if start <= key <= end { @at(key - start + first) } else { lookup(old bands, key) }
  }

  var within = List<Band<T>>()
  @add_bands_within(first, last, edit within)
  by = start - first
  bands.append(within.map(band => Band { ..band, first: band.first + by, last: band.last + by }))
}

// Adds a band that lies above the others, or extends the last one if they touch and agree.
fn push_merging<T: Owned + Equal>(
  edit bands: List<Band<T>>,
  take band: Band<T>,
  are_equal: fn(T, T) -> Bool,
) {
  proved require is_ascending(bands) and is_merged(bands) and band.first <= band.last
  proved require every earlier in bands { earlier.last < band.first }
  claim is_ascending(bands) and is_merged(bands)
  claim bands.last() is some(last) and last.last == band.last and last.inner == band.inner
  claim every key: Int {
    lookup(bands, key) == if band.has(key) { some(band.inner) } else { lookup(old bands, key) }
  }

  if edit bands.last() is some(last)
      and last.last + 1 == band.first
      and are_equal(last.inner, band.inner) {
    last.last = band.last
  } else {
    bands.push(band)
  }
}

// Claims are written in terms of these definitions.

internal spec fn Ranges.at(self, key: Int) -> T? { lookup(@bands, key) }

internal spec fn Ranges.inner_list(self) -> [T] { @bands.map(band => band.inner) }

// Just this many of the slices end before the key.
spec fn Ranges.ends_before(self, count: Int, key: Int) -> Bool {
  0 <= count <= @bands.size and every at, band in @bands { (at < count) == (band.last < key) }
}

internal spec fn Band.has(self, key: Int) -> Bool { @first <= key <= @last }

internal spec fn lookup<T: Owned + Equal>(bands: [Band<T>], key: Int) -> T? {
  claim if result is some(inner) {
    any band in bands { band.has(key) and band.inner == inner }
  } else {
    every band in bands { not band.has(key) }
  }

  band = bands.last() else return none
  if band.has(key) { band.inner } else { lookup(bands[..bands.size - 1], key) }
}

internal spec fn is_ascending<T: Owned>(bands: [Band<T>]) -> Bool {
  every j in 0..bands.size {
    bands[j].first <= bands[j].last and every i in 0..j { bands[i].last < bands[j].first }
  }
}

// Any two bands that touch hold different things.
spec fn is_merged<T: Owned + Equal>(bands: [Band<T>]) -> Bool {
  every i in 1..bands.size {
    bands[i - 1].last + 1 < bands[i].first or bands[i - 1].inner != bands[i].inner
  }
}
