part of ranges

// There's only one way to store what the keys hold.
internal proof fn is_canonical<T: Owned + Equal>(a: Ranges<T>, b: Ranges<T>) {
  require every key: Int { a.at(key) == b.at(key) }
  claim a == b

  same_bands(a.bands, b.bands)
}

proof fn same_bands<T: Owned + Equal>(a: [Band<T>], b: [Band<T>]) {
  require is_ascending(a) and is_merged(a) and is_ascending(b) and is_merged(b)
  require every key: Int { lookup(a, key) == lookup(b, key) }
  decreases a.size
  claim a == b

  if a.size > 0 { last_band_reaches(a, b) }
  if b.size > 0 { last_band_reaches(b, a) }
  if a.size > 0 and b.size > 0 {
    last_band_spans(a, b)
    last_band_spans(b, a)

    same_bands(a[..a.size - 1], b[..b.size - 1])
  }
}

proof fn last_band_reaches<T: Owned + Equal>(a: [Band<T>], b: [Band<T>]) {
  require is_ascending(a) and is_ascending(b) and a.size > 0
  require lookup(a, a[a.size - 1].last) == lookup(b, a[a.size - 1].last)
  claim b.size > 0 and b[b.size - 1].last >= a[a.size - 1].last
}

// If a's last band began after b's, the key just below it would belong to it too.
proof fn last_band_spans<T: Owned + Equal>(a: [Band<T>], b: [Band<T>]) {
  require is_ascending(a) and is_merged(a) and is_ascending(b) and a.size > 0 and b.size > 0
  require a[a.size - 1].last == b[b.size - 1].last
  require every key: Int { lookup(a, key) == lookup(b, key) }
  claim a[a.size - 1].inner == b[b.size - 1].inner and a[a.size - 1].first <= b[b.size - 1].first

  band = a[a.size - 1]
  prove lookup(a, band.last) == lookup(b, band.last)
  if band.first > b[b.size - 1].first {
    prove lookup(a, band.first - 1) == lookup(b, band.first - 1)
  }
}

internal proof fn lists_what_it_holds<T: Owned + Equal>(ranges: Ranges<T>) {
  claim ranges.inner_list().is_empty() == every key: Int { ranges.at(key) is none }

  if ranges.bands.last() is some(band) { prove ranges.at(band.last) is not none }
}

// For each slice, the first of the parts that it was merged from.
internal spec fn Ranges.first_parts(self, parts: [Part<T?>]) -> [Int] {
  require every key: Int { @at(key) is none or covers(parts, key) }
  require every part in parts {
    part.keys is :range(_) and every key: Int {
      if part.keys.has(key) { @at(key) == part.inner }
    }
  }

  claim keys.are_picks(result, @inner_list(), parts)

  prove every band in @bands { @at(band.first) == band.inner }
  prove every at in 1..@bands.size { @at(@bands[at].first - 1) != @bands[at].inner }

  @bands.map(band => parts.find_where(part => part.keys.has(band.first)) else 0)
}

// From its first key to its last, it holds what the other does.
internal spec fn Ranges.is_cut_from(self, whole: Ranges<T>) -> Bool {
  every key: Int {
    if @bands.size > 0 and @bands[0].first <= key <= @bands[@bands.size - 1].last {
      @at(key) == whole.at(key)
    }
  }
}

// For each slice, the one that it was cut from.
internal spec fn Ranges.places_in(self, whole: Ranges<T>) -> [Int] {
  require @is_cut_from(whole)
  claim keys.are_places(result, @inner_list(), whole.inner_list())

  prove every band in @bands {
    @at(band.first) == band.inner and whole.at(band.first) == band.inner
  }

  prove every at in 1..@bands.size {
    @at(@bands[at].first - 1) != @bands[at].inner
      and whole.at(@bands[at].first - 1) != @bands[at].inner
  }

  @bands.map(band => whole.bands.find_where(other => other.has(band.first)) else 0)
}
