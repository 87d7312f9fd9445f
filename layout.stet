// Which group each label of a level is in, and the work on that which doesn't depend on what the
// groups hold. A layout may have thousands of runs, so levels that group their labels alike share
// it.

part proofs/layout

import ./keys {
  Keys, Move, Part, Range, are_apart, are_in_order, are_within, covers, divides, is_among,
}
import ./memo
import ./ranges { Band, Ranges }

// Consecutive labels that are in the same group.
internal type Run = Band<Size>

// The groups are numbered in the order of their first labels. A label that's in none isn't in a
// run.
internal type Layout { pub readonly digest: Int, pub readonly runs: Ranges<Size> }
  claim @digest == digest_of(@runs.bands)

// What an edit makes of a layout: a new one, and the number that each of its groups had before.
internal type Renumbered {
  pub readonly layout: Frozen<Layout>,
  pub readonly old_groups: List<Size>,
}
  claim are_groups_of(@old_groups, @layout)

// How a layout divides a set of labels. Each part holds its group, or none.
internal type Cut {
  pub readonly layout: Frozen<Layout>,
  pub readonly labels: Keys,
  pub readonly parts: List<Part<Size?>>,
}
  claim divides(@parts, @labels)
  claim every part in @parts {
    every label: Int {
      if part.keys.has(label) { @layout.runs.at(label) == part.inner }
    }
  }

// What's left of a layout without a set of labels, and which of its groups still have any.
internal type Remainder {
  pub readonly labels: Keys,
  pub readonly layout: Frozen<Layout>,
  pub readonly runs: List<Run>,
  pub readonly is_left: List<Bool>,
}
  claim ranges.is_ascending(@runs) and @is_left.size == group_count(@layout.runs.inner_list())
  claim every run in @runs { run.inner < @is_left.size and @is_left[run.inner] }
  claim every label: Int {
    ranges.lookup(@runs, label) == if @labels.has(label) { none } else { @layout.runs.at(label) }
  }

internal fn Layout.of(take runs: Ranges<Size>) -> Frozen<Layout> {
  Frozen.of(Layout { digest: digest_of(runs.bands), runs })
}

fn digest_of(runs: [Run]) -> Int {
  var digest = 0
  for run in runs { digest +%= memo.mixed(run.first, run.last, run.inner) }
  digest
}

// Returns the layout in which a label has moved, and is still in its group.
internal fn Layout.moved(self, move: Move, count: Size) -> Renumbered {
  proved require count == group_count(@runs.inner_list())
  claim every label: Int { result.at(label) == @runs.at(move.source(label)) }

  runs = @runs.bands_once_moved(move)
  prove every run in runs { @runs.at(move.source(run.first)) == run.inner }
  renumbered(runs, count)
}

internal fn Cut.new(layout: Frozen<Layout>, labels: Keys) -> Cut {
  proved require labels is :set(_) and labels.is_valid()
  claim result.layout == layout and result.labels == labels

  Cut {
    layout,
    labels,
    parts: sets_by_group(layout.runs, labels.as_set())
      .map((group, set) => Part { keys: keys.set_of_runs(set), inner: group }),
  }
}

fn sets_by_group(runs: Ranges<Size>, labels: [Range]) -> Map<Size?, List<Range>> {
  proved require are_in_order(labels)
  claim every group, set in result {
    set.size > 0 and are_in_order(set) and every label: Int {
      is_among(label, set) == (is_among(label, labels) and runs.at(label) == group)
    }
  }

  claim every label: Int {
    if is_among(label, labels) { result.has(runs.at(label)) }
  }

  pieces = runs.parts_of_each(labels)
  var sets = Map<Size?, List<Range>>()
  for done, piece in pieces {
    invariant every group, set in sets {
      set.size > 0 and are_in_order(set) and every range in set {
        any i in 0..done { pieces[i].keys == :range(range) and pieces[i].inner == group }
      }
    }

    invariant every i in 0..done {
      sets.get(pieces[i].inner) is some(set)
        and any range in set { pieces[i].keys == :range(range) }
    }

    sets.get_or_insert(piece.inner, []).push(piece.keys.as_range())
  }

  sets
}

internal fn Remainder.of(layout: Frozen<Layout>, labels: Keys, count: Size) -> Frozen<Remainder> {
  proved require labels is :set(_)
    and labels.is_valid()
    and count == group_count(layout.runs.inner_list())
  claim result.layout == layout and result.labels == labels

  runs = layout.runs.bands_outside(labels.as_set())
  prove every run in runs { layout.runs.at(run.first) == run.inner }
  var is_left = List.filled(count, false)
  for run in runs { is_left[run.inner] = true }

  Frozen.of(Remainder { labels, layout, runs, is_left })
}

// Returns the layout of its runs and these parts. If that's as it was before, it shares the old
// one.
internal fn Remainder.regrouped(self, parts: [Part<Size?>], count: Size) -> Renumbered {
  proved require @may_take(parts, count)
  claim is_regrouping(result, @runs, parts)

  var runs = copy @runs
  for done, part in parts {
    invariant every i in 0..done {
      every label: Int {
        if parts[i].keys.has(label) { ranges.lookup(runs, label) == parts[i].inner }
      }
    }

    invariant every label: Int {
      if every i in 0..done { not parts[i].keys.has(label) } {
        ranges.lookup(runs, label) == ranges.lookup(@runs, label)
      }
    }

    if part.inner is some(group) {
      add_runs(edit runs, part.keys.as_set(), group, proof_only(count))
    }
  }

  spec unsorted = runs
  runs.sort_by(run => run.first)
  prove every label: Int { ranges.lookup(runs, label) == ranges.lookup(unsorted, label) }

  var after = renumbered(runs, count)
  if after.layout == @layout { after.layout = @layout }
  after
}

fn add_runs(edit runs: List<Run>, labels: [Range], group: Size, count: ProofOnly<Size>) {
  proved require are_loose(runs, count) and are_in_order(labels) and group < count
  proved require every label: Int {
    if is_among(label, labels) { ranges.lookup(runs, label) is none }
  }

  claim are_loose(runs, count)
  claim every label: Int {
    ranges.lookup(runs, label)
      == if is_among(label, labels) { some(group) } else { ranges.lookup(old runs, label) }
  }

  prove every run in runs {
    every range in labels { run.last < range.first or range.last < run.first }
  } by {
    prove not is_among(max(run.first, range.first), labels)
      or not run.has(max(run.first, range.first))
  }

  runs.append(labels.map(range => Run { first: range.first, last: range.last, inner: group }))
}

// Numbers the groups in the order of their first labels, drops those that have none, and joins the
// runs that touch. Nothing then depends on the order of past edits, so == can compare two Groups.
fn renumbered(loose: [Run], count: Size) -> Renumbered {
  proved require ranges.is_ascending(loose) and every run in loose { run.inner < count }
  claim every label: Int { result.at(label) == ranges.lookup(loose, label) }

  var runs = Ranges<Size>.new(), old_groups = List<Size>()
  old_groups.reserve(count)
  var new_groups = List<Size?>.filled(count, none)
  for done, run in loose {
    invariant is_numbered(runs.inner_list()) and group_count(runs.inner_list()) == old_groups.size

    // The numbers change, but each label still leads to the same old group.
    invariant every label: Int {
      lookup(runs.bands, old_groups, label) == ranges.lookup(loose[..done], label)
    }

    invariant every at, new_group in new_groups {
      if new_group is some(group) {
        group < old_groups.size and old_groups[group] == at
      } else {
        not old_groups.has(at)
      }
    }

    group = new_groups[run.inner] else old_groups.size
    if group == old_groups.size {
      new_groups[run.inner] = group
      old_groups.push(run.inner)
    }

    runs.push(Run { ..run, inner: group })
  }

  Renumbered { layout: Layout.of(runs), old_groups }
}

// Claims are written in terms of these definitions.

// There's an item for each group, and no two are the same.
internal spec fn are_groups_of<T: Owned + Equal>(items: [T], layout: Layout) -> Bool {
  are_distinct(items)
    and is_numbered(layout.runs.inner_list())
    and group_count(layout.runs.inner_list()) == items.size
}

// The number that a label's group had before.
internal spec fn Renumbered.at(self, label: Int) -> Size? {
  lookup(@layout.runs.bands, @old_groups, label)
}

// The item for a label's group.
internal spec fn lookup<T: Owned + Equal>(runs: [Run], items: [T], label: Int) -> T? {
  items.get(try ranges.lookup(runs, label))
}

// Each run has labels of its own, and one of this many groups.
spec fn are_loose(runs: [Run], count: Int) -> Bool {
  every j, run in runs {
    run.first <= run.last
      and run.inner < count
      and every i in 0..j { runs[i].last < run.first or run.last < runs[i].first }
  }
}

// The parts have only labels that it's without, and both use just this many groups.
internal spec fn Remainder.may_take(self, parts: [Part<Size?>], count: Int) -> Bool {
  @labels is :set(_)
    and are_apart(parts)
    and are_within(parts, @labels)
    and @is_left.size <= count
    and every part in parts { (part.inner else -1) < count }
}

// Each label is in the group of its part, or else of its run.
internal spec fn is_regrouping(after: Renumbered, runs: [Run], parts: [Part<Size?>]) -> Bool {
  (every part in parts {
    every label: Int {
      if part.keys.has(label) { after.at(label) == part.inner }
    }
  })
    and every label: Int {
      covers(parts, label) or after.at(label) == ranges.lookup(runs, label)
    }
}

internal spec fn are_distinct<T: Owned + Equal>(items: [T]) -> Bool {
  every j in 0..items.size {
    every i in 0..j { items[i] != items[j] }
  }
}

internal spec fn group_count(groups: [Size]) -> Int {
  claim result >= 0 and every group in groups { group < result }

  group = groups.last() else return 0
  max(group_count(groups[..groups.size - 1]), group + 1)
}

// Each run is in the group of an earlier one, or else in the next group.
spec fn is_numbered(groups: [Size]) -> Bool {
  every at, group in groups { group <= group_count(groups[..at]) }
}
