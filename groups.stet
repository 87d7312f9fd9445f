// The slices of a categorical dimension: groups of labels, each of which holds a T.

part proofs/groups

import ./keys {
  Keys, Move, Part, Range, are_apart, are_in_order, are_merged, are_nonempty, are_within, covers,
  divides, is_among,
}
import ./layout {
  Layout, Run, are_distinct, are_groups_of, each_group_has_a_run, group_count, holds_each_item,
  lookup,
}
import ./ranges { Ranges }
import ./sharing { Memos }

// `inners` has what each group of the layout holds.
internal type Groups<T: Owned + Equal> { layout: Frozen<Layout>, inners: List<T> }
  claim are_groups_of(@inners, @layout)

internal fn Groups.new() -> Groups<T> {
  claim every label: Int { result.at(label) is none }

  Groups { layout: Layout.of(Ranges.new()), inners: [] }
}

internal fn Groups.get(self, label: Int) -> read T? {
  claim result == @at(label)

  @inners[try @layout.runs.get(label)]
}

// Returns the slices in order of their first labels.
internal fn Groups.slices<T: Owned + Copy + Equal>(self) -> List<Part<T>> {
  claim result.map(slice => slice.inner) == @inner_list() and are_merged(result)
  claim are_apart(result)
    and are_nonempty(result)
    and every slice in result { slice.keys is :set(_) }
  claim every label: Int { covers(result, label) == (@at(label) is not none) }
  claim every slice in result {
    every label: Int {
      if slice.keys.has(label) { @at(label) == slice.inner }
    }
  }

  var sets = List.filled(@inners.size, List<Range>())
  spec groups = @layout.runs.inner_list()
  for done, run in @layout.runs.bands {
    invariant every set in sets {
      are_in_order(set)
        and every range in set { done > 0 and range.last <= @layout.runs.bands[done - 1].last }
    }

    invariant every group, set in sets {
      every label: Int {
        is_among(label, set) == (ranges.lookup(@layout.runs.bands[..done], label) == group)
      }
    }

    invariant every group in 0..group_count(groups[..done]) { sets[group].size > 0 }
    invariant every group in group_count(groups[..done])..sets.size { sets[group].size == 0 }
    invariant every j in 0..group_count(groups[..done]) {
      every i in 0..j { sets[i][0].first < sets[j][0].first }
    }

    sets[run.inner].push(Range { first: run.first, last: run.last })
  }

  List.filled_by(sets.size, group => Part {
    keys: keys.set_of_runs(sets[group]),
    inner: @inners[group],
  })
}

internal fn Groups.sum(self, amount: fn(T) -> Int) -> i128 {
  @inners.sum(inner => i128(amount(inner)))
}

internal fn Groups.count(self) -> Size { @inners.size }

// What the slice at this place holds.
internal fn Groups.inner(self, at: Size) -> read T { @inners[at] }

// Says whether the slices of both have the same labels.
internal fn Groups.lines_up_with(self, other: Groups<T>) -> Bool { @layout == other.layout }

// Divides a set of labels by their slices. Those that aren't in a slice make a part that holds
// none.
internal fn Groups.parts<T: Owned + Copy + Equal>(
  self,
  labels: Keys,
  edit memos: Memos,
) -> List<Part<T?>> {
  proved require labels is :set(_) and labels.is_valid()
  claim divides(result, labels)
  claim every part in result {
    every label: Int {
      if part.keys.has(label) { @at(label) == part.inner }
    }
  }

  cut = memos.cut(@layout, labels)
  cut.parts.map(part => Part { keys: part.keys, inner: part.inner.map(group => @inners[group]) })
}

// Returns a copy in which a set of labels holds just these parts. `are_equal` has to agree with ==.
internal fn Groups.replaced<T: Owned + Copy + Equal>(
  self,
  labels: Keys,
  parts: [Part<T?>],
  are_equal: fn(T, T) -> Bool,
  edit memos: Memos,
) -> Groups<T> {
  proved require labels is :set(_)
    and labels.is_valid()
    and are_apart(parts)
    and are_within(parts, labels)
  claim every part in parts {
    every label: Int {
      if part.keys.has(label) { result.at(label) == part.inner }
    }
  }

  claim every label: Int {
    if not covers(parts, label) {
      result.at(label) == if labels.has(label) { none } else { @at(label) }
    }
  }

  if parts is [part]
      and part.keys == labels
      and part.inner is some(inner)
      and @with_inner(labels.as_set(), inner, are_equal) is some(after) {
    return after
  }

  rest = memos.remainder(@layout, labels, @inners.size)
  var added = List<T>(), numbered = List<Part<Size?>>()
  for done, part in parts {
    invariant are_new(added, @inners, rest.is_left)
    invariant numbered.size == done and every i in 0..done { numbered[i].keys == parts[i].keys }
    invariant every i in 0..done {
      if numbered[i].inner is some(group) {
        parts[i].inner is not none
          and held_by(group, @inners, rest.is_left, added) == parts[i].inner
      } else {
        parts[i].inner is none
      }
    }

    group = if part.inner is some(inner) {
      some(@group_for(inner, rest.is_left, edit added, are_equal))
    } else {
      none
    }

    numbered.push(Part { keys: part.keys, inner: group })
  }

  outcome = memos.regrouping(rest, numbered, @inners.size + added.size)
  proof holds_each_item(outcome.layout, outcome.old_groups)
  prove every group in outcome.old_groups {
    held_by(group, @inners, rest.is_left, added) is not none
  }

  inners = outcome.old_groups.map(group => if group < @inners.size {
    @inners[group]
  } else {
    added[group - @inners.size]
  })

  Groups { layout: outcome.layout, inners }
}

// Returns a copy in which a label has moved, along with what it holds. No inners are compared.
internal fn Groups.moved<T: Owned + Copy + Equal>(
  self,
  move: Move,
  edit memos: Memos,
) -> Groups<T> {
  claim every label: Int { result.at(label) == @at(move.source(label)) }

  outcome = memos.moved(@layout, move, @inners.size)
  proof holds_each_item(outcome.layout, outcome.old_groups)
  prove every group in outcome.old_groups { group < @inners.size }
  Groups { layout: outcome.layout, inners: outcome.old_groups.map(group => @inners[group]) }
}

// Returns the same slices with other inners, which all have to differ.
internal fn Groups.with_inners<T: Owned + Copy + Equal>(self, inners: [T]) -> Groups<T> {
  proved require keys.keeps_apart(@inner_list(), inners)
  claim result.inner_list() == inners
  claim every label: Int {
    keys.is_replaced(result.at(label), @at(label), @inner_list(), inners)
  }

  Groups { layout: @layout, inners }
}

// Handles the commonest edit, which gives another inner to a slice that has one run of labels, and
// so leaves the layout alone. Returns none if they aren't such a slice, or if it would merge.
fn Groups.with_inner<T: Owned + Copy + Equal>(
  self,
  labels: [Range],
  inner: T,
  are_equal: fn(T, T) -> Bool,
) -> Groups<T>? {
  claim if result is some(after) {
    every label: Int {
      after.at(label) == if is_among(label, labels) { some(inner) } else { @at(label) }
    }
  }

  [range] = labels else return none
  group = try @layout.runs.get(range.first)
  own = Run { first: range.first, last: range.last, inner: group }
  if @layout.runs.bands.any(run => run.inner == group and run != own) { return none }
  for at, other in @inners {
    invariant every i in 0..at { i == group or @inners[i] != inner }

    if at != group and are_equal(other, inner) { return none }
  }

  var inners = copy @inners
  inners[group] = inner
  Groups { layout: @layout, inners }
}

// Returns the group that holds this inner, which is added after the others if it's new. It skips
// the groups that have no labels left, since one of those is often nearly the same as the inner
// that replaces it, and so is slow to tell from it.
fn Groups.group_for<T: Owned + Copy + Equal>(
  self,
  inner: T,
  is_left: [Bool],
  edit added: List<T>,
  are_equal: fn(T, T) -> Bool,
) -> Size {
  proved require are_new(added, @inners, is_left)
  claim are_new(added, @inners, is_left) and (old added).is_prefix_of(added)
  claim held_by(result, @inners, is_left, added) == inner

  for group, other in @inners {
    invariant every i in 0..group {
      if is_left[i] { @inners[i] != inner }
    }

    if is_left[group] and are_equal(other, inner) { return group }
  }

  at = added.find_where(other => are_equal(other, inner)) else added.size
  if at == added.size { added.push(inner) }
  @inners.size + at
}

// Claims are written in terms of these definitions.

internal spec fn Groups.at(self, label: Int) -> T? { lookup(@layout.runs.bands, @inners, label) }

internal spec fn Groups.inner_list(self) -> [T] { @inners }

// What a group holds while a level is edited, unless it has no labels left.
spec fn held_by<T: Owned + Equal>(group: Int, inners: [T], is_left: [Bool], added: [T]) -> T? {
  if group >= inners.size { return added.get(group - inners.size) }
  if is_left.get(group) == true { inners.get(group) } else { none }
}

// Each differs from the others, and from the inners that are left.
spec fn are_new<T: Owned + Equal>(added: [T], inners: [T], is_left: [Bool]) -> Bool {
  is_left.size == inners.size and are_distinct(added) and every new in added {
    every group, inner in inners {
      if is_left[group] { inner != new }
    }
  }
}
