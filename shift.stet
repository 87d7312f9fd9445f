// Moves a tree to dimensions that have other bounds or labels.

import ./keys { Keys, Part, Range }
import ./ranges { Band, Ranges }
import ./tree { Tree }

// Which keys of one dimension are kept, and where they are in another of the same kind. A number or
// a date stays where it is. A label's place depends on the labels around it, so each run of those
// that are kept has an amount to move by.
internal type Shift = unchanged | ordered(Range) | categorical(Ranges<Int>)

// Returns the shift between two sorted lists of labels, which keeps those that are in both and
// whose places in the second are among `kept`.
internal fn Shift.of_labels(from: [Text], to: [Text], kept: [Range]) -> Shift {
  var amounts = Ranges<Int>.new()
  for run in kept {
    for place in run.first..run.last + 1 {
      if keys.find_sorted(from, to[place]) is some(source) {
        amounts.push(Band { first: source, last: source, inner: place - source })
      }
    }
  }

  :categorical(amounts)
}

// Returns where the keys that are kept end up, or none if there are none.
fn Shift.moved(self, from: Keys) -> Keys? {
  match self {
    :unchanged => from
    :ordered(kept) => {
      range = from.as_range()
      (first, last) = (max(range.first, kept.first), min(range.last, kept.last))
      if first <= last { keys.range(first, last) } else { none }
    }
    :categorical(amounts) => {
      var runs = List<Range>()
      for piece in amounts.parts_of_each(from.as_set()) {
        Range { first, last } = piece.keys.as_range()
        if piece.inner is some(by) { runs.push(Range { first: first + by, last: last + by }) }
      }

      if runs.is_empty() { none } else { :set(runs) }
    }
  }
}

// Returns the tree with a shift made in each dimension. `extents` has all the keys of the
// dimensions that it's moved to.
internal fn shifted<V: Owned + Copy + Equal>(
  root: Tree<V>,
  shifts: [Shift],
  extents: [Keys],
) -> Tree<V>? {
  decreases shifts.size

  if shifts.all(shift => shift is :unchanged) { return root }
  var parts = List<Part<Tree<V>?>>()
  for slice in root.level().slices() {
    if shifts[0].moved(slice.keys) is some(moved) {
      // allow(deep-input): there is one call for each dimension.
      parts.push(Part { keys: moved, inner: shifted(slice.inner, shifts[1..], extents[1..]) })
    }
  }

  tree.replaced(none, extents[0], parts)
}
