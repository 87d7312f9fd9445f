part of groups

// There's only one way to store what the labels hold.
internal proof fn is_canonical<T: Owned + Equal>(a: Groups<T>, b: Groups<T>) {
  require every label: Int { a.at(label) == b.at(label) }
  claim a == b

  same_start(a, b, a.layout.runs.bands.size)
  same_start(b, a, b.layout.runs.bands.size)
}

// The first runs are the same, and so are the groups that they use.
proof fn same_start<T: Owned + Equal>(a: Groups<T>, b: Groups<T>, count: Int) {
  require 0 <= count <= a.layout.runs.bands.size
  require every label: Int { a.at(label) == b.at(label) }
  decreases count
  claim count <= b.layout.runs.bands.size
    and a.layout.runs.bands[..count] == b.layout.runs.bands[..count]
  claim every group in 0..group_count(a.layout.runs.inner_list()[..count]) {
    group < a.inners.size and group < b.inners.size and a.inners[group] == b.inners[group]
  }

  if count > 0 {
    at = count - 1
    (x, y) = (a.layout.runs.bands, b.layout.runs.bands)
    same_start(a, b, at)
    prove a.layout.runs.inner_list()[..at] == b.layout.runs.inner_list()[..at]
    prove a.at(x[at].first) == b.at(x[at].first)
    prove at < y.size and y[at].first <= x[at].first
    prove a.at(y[at].first) == b.at(y[at].first)

    // So the next runs begin together, and are in the same group.
    prove x[at].first == y[at].first and x[at].inner == y[at].inner
    ends_after_run(a, at)
    ends_after_run(b, at)

    // They end together too.
    prove x[at].last == y[at].last
  }
}

// A run's labels hold its group's inner, and the label just after it doesn't.
proof fn ends_after_run<T: Owned + Equal>(groups: Groups<T>, at: Int) {
  require 0 <= at < groups.layout.runs.bands.size

  spec run = groups.layout.runs.bands[at]

  claim every label in run.first..=run.last { groups.at(label) == groups.inners[run.inner] }
  claim if run.last < Int.max_value() { groups.at(run.last + 1) != groups.inners[run.inner] }
}

internal proof fn lists_what_it_holds<T: Owned + Equal>(groups: Groups<T>) {
  claim groups.inner_list().is_empty() == every label: Int { groups.at(label) is none }

  if groups.layout.runs.bands.last() is some(run) { prove groups.at(run.last) is not none }
}

// For each slice, the first of the parts that it was merged from.
internal spec fn Groups.first_parts(self, parts: [Part<T?>]) -> [Int] {
  require every label: Int { @at(label) is none or covers(parts, label) }
  require every part in parts {
    every label: Int {
      if part.keys.has(label) { @at(label) == part.inner }
    }
  }

  claim keys.are_picks(result, @inner_list(), parts)

  proof each_group_has_a_run(@layout.runs.inner_list())
  prove every run in @layout.runs.bands { @at(run.first) == @inners[run.inner] }
  prove every inner in @inners {
    any part in parts { part.inner == inner }
  }

  @inners.map(inner => parts.find_where(part => part.inner == inner) else 0)
}

// For each slice, the one that it was cut from.
internal spec fn Groups.places_in(self, whole: Groups<T>) -> [Int] {
  require every label: Int { @at(label) is none or @at(label) == whole.at(label) }
  claim keys.are_places(result, @inner_list(), whole.inner_list())

  proof holds_each_item(@layout, @inners)
  prove every inner in @inners { whole.inners.has(inner) }

  @inners.map(inner => whole.inners.find(inner) else 0)
}

// Moving a label only changes the order of the slices.
internal proof fn same_inners<T: Owned + Equal>(after: Groups<T>, before: Groups<T>, move: Move) {
  require every label: Int { after.at(label) == before.at(move.source(label)) }
  claim is_permutation(after.inner_list(), before.inner_list())

  holds_each_item(after.layout, after.inners)
  holds_each_item(before.layout, before.inners)
  prove every run in before.layout.runs.bands {
    after.at(move.target(run.first)) == before.inners[run.inner]
  }

  prove every inner in after.inners { before.inners.has(inner) }
  prove every inner in before.inners { after.inners.has(inner) }
}
