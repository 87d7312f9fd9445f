// Compares trees, starting where the last comparison found a difference.
//
// Values have only ==, so the slices of a level have to be compared to see if they merge. Those
// that are nearly alike tend to differ in the same place, and to go on differing there from one
// edit to the next. So a map keeps a lead to that place for each dimension. Any lead gives the
// right answer.

import ./level { Level }
import ./tree { Tree }

// Following a lead takes longer than just comparing trees that are this small.
const most_boxes_without_lead = 32

// Where two trees last differed, as the place of a slice in each level from their top down.
internal type Lead = List<Size>

// A lead for each dimension, from the last one up.
internal type Leads { by_height: List<Lead> }

internal fn Leads.new() -> Leads { Leads { by_height: [] } }

// The lead for the slices of a tree that has this many dimensions.
internal fn Leads.at(edit self, dimension_count: Size) -> edit Lead {
  require dimension_count > 0

  @by_height.grow_to(dimension_count, [])
  @by_height[dimension_count - 1]
}

// Compares trees where the lead points, and if they agree there, moves it to where they don't.
// That's often just after it, as when edits remove one difference after another.
internal inline fn are_equal<V: Owned + Equal>(
  a: Tree<V>,
  b: Tree<V>,
  edit lead: Lead,
  depth: Size = 0,
) -> Bool {
  claim result == (a == b)

  if a.size != b.size { return false }
  if a.size <= most_boxes_without_lead { return a == b }
  are_equal_levels(a.level(), b.level(), edit lead, depth)
}

fn are_equal_levels<V: Owned + Equal>(
  a: Level<Tree<V>>,
  b: Level<Tree<V>>,
  edit lead: Lead,
  depth: Size,
) -> Bool {
  require a.count() > 0
  claim result == (a == b)

  if lead.size <= depth { lead.grow_to(depth + 1, 0) }
  start = if lead[depth] < a.count() { lead[depth] } else { 0 }

  // allow(may-not-terminate): each call goes one level down the trees.
  if not line_up(a, b, start)
      or not are_equal(a.inner(start), b.inner(start), edit lead, depth + 1) {
    return false
  }

  lead[depth] = other_difference(a, b, start) else return true
  false
}

// Says whether the levels have as many slices as each other, and the same keys in the one at this
// place. With labels, it checks the keys of them all.
fn line_up<T: Owned + Equal>(a: Level<T>, b: Level<T>, at: Size) -> Bool {
  require at < a.count()
  claim if result { a.count() == b.count() } else { a != b }

  a.count() == b.count() and match (a, b) {
    (:ordered(x), :ordered(y)) =>
      x.bands[at].first == y.bands[at].first and x.bands[at].last == y.bands[at].last
    (:categorical(x), :categorical(y)) => x.lines_up_with(y)
    else => false
  }
}

// Given levels that have the same slice at `start`, returns a place where they differ.
fn other_difference<T: Owned + Equal>(a: Level<T>, b: Level<T>, start: Size) -> Size? {
  proved require start < a.count() and line_up(a, b, start) and a.inner(start) == b.inner(start)
  claim (result is none) == (a == b)

  if a is :ordered(x) and b is :ordered(y) {
    find_other(start, a.count(), at => x.bands[at] != y.bands[at])
  } else {
    find_other(start, a.count(), at => a.inner(at) != b.inner(at))
  }
}

// Tries every place but `start`. It takes turns between those from the first and those after
// `start`, so it's never much slower than a search from either.
fn find_other(start: Size, count: Size, is_wanted: pure fn(Size) -> Bool) -> Size? {
  for step in 0..max(start, count - start - 1) {
    invariant every at in 0..min(step, start) { not is_wanted(at) }
    invariant every at in start + 1..min(start + 1 + step, count) { not is_wanted(at) }

    if step < start and is_wanted(step) { return step }
    later = start + 1 + step
    if later < count and is_wanted(later) { return later }
  }

  none
}
