// What one dimension of a box holds. Below the package's interface every key is an Int: a number
// stands for itself, a date is its day number, and a label is its place among the sorted labels.

import ./memo

// Includes both ends, so that a range can reach the largest Int.
internal data Range { first: Int, last: Int } where first <= last

internal type Keys = range(Range) | set(Frozen<Labels>)

// A set is kept as runs of consecutive labels, so that all of a dimension's labels take no more
// room than one. The runs are in ascending order, and don't overlap. The digest is for a Memo.
internal data Labels { digest: Int, runs: List<Range> }

// Some keys of one dimension, and what they all hold.
internal data Part<T: Owned> { keys: Keys, inner: T }

// One label goes to another place among the sorted labels, and those that it passes close up.
internal data Move { from: Size, to: Size }

internal fn range(first: Int, last: Int) -> Keys { :range(Range { first, last }) }

internal fn set_of_runs(take runs: List<Range>) -> Keys {
  claim result is :set(set) and set.runs == old runs

  var digest = 0
  for run in runs { digest +%= memo.mixed(run.first, run.last, 0) }
  :set(Frozen.of(Labels { digest, runs }))
}

// Returns the set of these labels, which are in ascending order.
internal fn set_of(labels: [Int]) -> Keys {
  proved require is_ascending(labels)
  claim result is :set(_) and result.is_valid()
  claim every label: Int { result.has(label) == labels.has(label) }

  var runs = List<Range>()
  for label in labels {
    if edit runs.last() is some(run) and run.last + 1 == label {
      run.last = label
    } else {
      runs.push(Range { first: label, last: label })
    }
  }

  set_of_runs(runs)
}

internal fn Keys.as_range(self) -> Range {
  :range(range) = self else panic("an ordered dimension has only ranges")
  range
}

internal fn Keys.as_set(self) -> [Range] {
  :set(set) = self else panic("a categorical dimension has only sets")
  set.runs
}

internal fn Keys.digest(self) -> Int {
  match self {
    :range(range) => memo.mixed(range.first, range.last, 0)
    :set(set) => set.digest
  }
}

// The least key, unless there are none.
internal fn Keys.first(self) -> Int {
  match self {
    :range(range) => range.first
    :set(set) => set.runs.first()?.first else 0
  }
}

// Returns keys of the same kind, which leave out no Int.
internal fn Keys.with_every_key(self) -> Keys {
  claim result.is_valid() and (result is :range(_)) == (self is :range(_))
  claim every key: Int { result.has(key) }

  all = Range { first: Int.min_value(), last: Int.max_value() }
  if self is :range(_) { :range(all) } else { set_of_runs([all]) }
}

// Finds an item in a list that's in ascending order.
internal fn find_sorted<T: Ordered>(items: [T], wanted: T) -> Size? {
  claim if result is some(at) { at < items.size and items[at] == wanted }
  claim if result is none and is_ascending(items) { not items.has(wanted) }

  at = items.partition_point(item => item < wanted)
  if at < items.size and items[at] == wanted { at } else { none }
}

// Claims are written in terms of these definitions.

// The place of the label that ends up at this one.
internal spec fn Move.source(self, place: Int) -> Int {
  if place == @to { return @from }
  if @from <= place < @to { return place + 1 }
  if @to < place <= @from { place - 1 } else { place }
}

// Where the label at this place ends up.
internal spec fn Move.target(self, place: Int) -> Int {
  claim @source(result) == place

  Move { from: @to, to: @from }.source(place)
}

internal spec fn is_ascending<T: Ordered>(items: [T]) -> Bool {
  every j in 0..items.size {
    every i in 0..j { items[i] < items[j] }
  }
}

internal spec fn are_in_order(runs: [Range]) -> Bool {
  every j in 0..runs.size {
    every i in 0..j { runs[i].last < runs[j].first }
  }
}

internal spec fn is_among(key: Int, runs: [Range]) -> Bool {
  any run in runs { run.first <= key <= run.last }
}

internal spec fn Keys.has(self, key: Int) -> Bool {
  match self {
    :range(range) => range.first <= key <= range.last
    :set(set) => is_among(key, set.runs)
  }
}

internal spec fn Keys.is_valid(self) -> Bool {
  if self is :set(set) { are_in_order(set.runs) } else { true }
}

internal spec fn Keys.is_within(self, outer: Keys) -> Bool {
  match (self, outer) {
    (:range(a), :range(b)) => b.first <= a.first and a.last <= b.last
    (:set(_), :set(_)) => every label: Int {
      if @has(label) { outer.has(label) }
    }
    else => false
  }
}

// There's at least one key, and all of them are the other's.
internal spec fn Keys.is_part_of(self, outer: Keys) -> Bool {
  @is_valid() and @has(@first()) and @is_within(outer)
}

// Ranges have to be in ascending order, and sets only have to be disjoint.
internal spec fn Keys.may_precede(self, later: Keys) -> Bool {
  match (self, later) {
    (:range(a), :range(b)) => a.last < b.first
    (:set(_), :set(_)) => every label: Int { not (@has(label) and later.has(label)) }
    else => false
  }
}

// Nothing lies between them. Labels have no order, so that's true of any two sets.
internal spec fn Keys.touches(self, later: Keys) -> Bool {
  if self is :range(a) and later is :range(b) { a.last + 1 == b.first } else { true }
}

// They're in order of their first keys, and any two that touch hold different things.
internal spec fn are_merged<T: Owned + Equal>(parts: [Part<T>]) -> Bool {
  every j in 0..parts.size {
    every i in 0..j {
      parts[i].keys.first() < parts[j].keys.first()
        and if parts[i].keys.touches(parts[j].keys) { parts[i].inner != parts[j].inner }
    }
  }
}

internal spec fn are_apart<T: Owned>(parts: [Part<T>]) -> Bool {
  every j in 0..parts.size {
    parts[j].keys.is_valid() and every i in 0..j { parts[i].keys.may_precede(parts[j].keys) }
  }
}

internal spec fn are_within<T: Owned>(parts: [Part<T>], keys: Keys) -> Bool {
  every part in parts { part.keys.is_within(keys) }
}

internal spec fn are_nonempty<T: Owned>(parts: [Part<T>]) -> Bool {
  every part in parts { part.keys.has(part.keys.first()) }
}

internal spec fn covers<T: Owned>(parts: [Part<T>], key: Int) -> Bool {
  any part in parts { part.keys.has(key) }
}

// Each of the keys is in just one of the parts, and they have no others.
internal spec fn divides<T: Owned>(parts: [Part<T>], keys: Keys) -> Bool {
  are_apart(parts)
    and are_nonempty(parts)
    and are_within(parts, keys)
    and every key: Int { covers(parts, key) == keys.has(key) }
}

// Each item has a replacement, and those that differ get ones that do.
internal spec fn keeps_apart<T: Owned + Equal>(items: [T], replacements: [T]) -> Bool {
  items.size == replacements.size and every j in 0..items.size {
    every i in 0..j {
      if items[i] != items[j] { replacements[i] != replacements[j] }
    }
  }
}

// What was one of the items is now its replacement, and what was none still is.
internal spec fn is_replaced<T: Owned + Equal>(
  after: T?,
  before: T?,
  items: [T],
  replacements: [T],
) -> Bool {
  if before is none { return after is none }
  any at, item in items { before == item and after == replacements.get(at) }
}

// Each inner is held by a different one of the parts, and `picks` says which.
internal spec fn are_picks<T: Owned + Equal>(picks: [Int], inners: [T], parts: [Part<T?>]) -> Bool {
  picks.size == inners.size and every at, pick in picks {
    0 <= pick < parts.size
      and parts[pick].inner == inners[at]
      and every i in 0..at { picks[i] != pick }
  }
}

// Each inner is a different one of the others, and `places` says which.
internal spec fn are_places<T: Owned + Equal>(places: [Int], inners: [T], others: [T]) -> Bool {
  places.size == inners.size and every at, place in places {
    0 <= place < others.size
      and others[place] == inners[at]
      and every i in 0..at { places[i] != place }
  }
}
