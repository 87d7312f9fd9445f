// The slices of an ordered dimension: ranges of keys, each of which holds a T.

import ./keys { Part, Range }

data Band<T: Owned> { first: Int, last: Int, inner: T }

// The bands are in ascending order, and any two that touch hold different things.
pub type Ranges<T: Owned> { bands: List<Band<T>> }

pub fn Ranges.new() -> Ranges<T> { Ranges { bands: [] } }

pub fn Ranges.get(self, key: Int) -> read T? {
  band = try @bands.get(@count_ending_before(key))
  if band.first <= key { band.inner } else { none }
}

// Returns the slices in ascending order.
pub fn Ranges.slices<T: Owned + Copy>(self) -> List<Part<T>> {
  @bands.map(band => Part { keys: keys.range(band.first, band.last), inner: band.inner })
}

pub fn Ranges.sum(self, amount: fn(T) -> Int) -> Int { @bands.sum(band => amount(band.inner)) }

// Cuts a range wherever a slice begins or ends. The parts between the slices hold none.
pub fn Ranges.parts<T: Owned + Copy>(self, range: Range) -> List<Part<T?>> {
  var parts = List<Part<T?>>(), next = range.first
  for at in @count_ending_before(range.first)..@bands.size {
    band = @bands[at]
    if band.first > range.last { break }
    if next < band.first {
      parts.push(Part { keys: keys.range(next, band.first - 1), inner: none })
      next = band.first
    }

    parts.push(Part { keys: keys.range(next, min(band.last, range.last)), inner: band.inner })
    if band.last >= range.last { return parts }
    next = band.last + 1
  }

  parts.push(Part { keys: keys.range(next, range.last), inner: none })
  parts
}

// Returns a copy in which the range holds just these parts, which are inside it and ascending.
pub fn Ranges.replaced<T: Owned + Copy + Equal>(
  self,
  range: Range,
  parts: [Part<T?>],
) -> Ranges<T> {
  var bands = @bands_before(range.first)
  for part in parts {
    Range { first, last } = part.keys.as_range()
    if part.inner is some(inner) { push_merging(edit bands, Band { first, last, inner }) }
  }

  if range.last < Int.max_value() { @add_bands_from(range.last + 1, edit bands) }
  Ranges { bands }
}

fn Ranges.count_ending_before(self, key: Int) -> Size {
  @bands.partition_point(band => band.last < key)
}

// Returns the bands of the keys below this one.
fn Ranges.bands_before<T: Owned + Copy>(self, key: Int) -> List<Band<T>> {
  count = @count_ending_before(key)
  var bands = copy @bands[..count]
  if @bands.get(count) is some(band) and band.first < key {
    bands.push(Band { ..band, last: key - 1 })
  }

  bands
}

// Adds the bands of this key and those above it to a list that ends below it.
fn Ranges.add_bands_from<T: Owned + Copy + Equal>(self, key: Int, edit bands: List<Band<T>>) {
  count = @count_ending_before(key)
  band = @bands.get(count) else return
  push_merging(edit bands, Band { ..band, first: max(band.first, key) })
  bands.extend(@bands[count + 1..])
}

// Adds a band that lies above the others, or extends the last one if they touch and agree.
fn push_merging<T: Owned + Equal>(edit bands: List<Band<T>>, take band: Band<T>) {
  if edit bands.last() is some(last) and last.last + 1 == band.first and last.inner == band.inner {
    last.last = band.last
  } else {
    bands.push(band)
  }
}
