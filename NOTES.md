# Notes

## Open questions about the spec
None.

## Rules that must always hold
1. A point has the value left by the last edit that covered it, and an edit changes no other point.
2. Maps that agree at every point have identical slices, for the same order of dimensions, however
   they were built.
3. Listed boxes never overlap. Between them, the values and the gaps in a box cover exactly that
   box, and say what a lookup would.
4. A map never exceeds its size limit. An edit that would exceed it is refused whole, and one that
   fits isn't refused. Only the finished, merged outcome counts, and never a second map's limit.
5. Fixing a dimension at a key gives a map that answers as the original does at that key.
6. After a combine or an overlay, each point of the box has what the rule makes of the two maps'
   values there, and every other point is as it was. One that fails changes nothing.
7. Each point where two maps disagree is in exactly one listed difference, with both values. No other
   point is in any.
8. A rename loses no value and changes none. Each point answers under its new name as it did under
   its old one. A rename that's refused changes nothing.

## Other rules
- The size limit counts only the boxes that the whole map would list, once slices have merged, and
  not their labels. Whoever makes a map chooses it.
- A value needs only `==`, and needn't be hashable, at the costs that README.md gives. Values that
  compare equal may stand in for each other, and a NaN never merges.
- All labels are adjacent, so labels that agree are always in one slice.
- A key is a whole number, a date, or one of the labels that its dimension declares. A range includes
  both of its ends.
- A box with an empty set of labels is allowed. It has no points, so an edit of it does nothing.
- Labels are compared exactly, and listed in byte order, whatever order they were declared in. A
  label that's given twice counts once.
- A renamed label is listed at its new name's place in byte order, so the same boxes may come in
  another order. The map equals one that was built with the new name from the start.
- A rename to a name that another label has is always refused, as `:repeated_label`, and never merges
  the two, even if either has no values or they agree everywhere. Two labels can swap names through a
  third.
- A rename checks the dimension, its kind, the old label and then the new name, and gives the first
  problem that it finds.
- An update calls its change once for each piece of the box, and not for each point. It never calls
  it on a value that the box doesn't hold, or on `none` if the box has no gap.
- A combine likewise tries its rule only on pairs of values that some point of the box has. It may try
  a pair more than once.
- A second map's dimensions are matched by name. It applies across every key of a dimension that it
  lacks, it's uncovered at a key that it lacks, and what it holds at other keys is ignored.
- Numbers, dates and labels are three kinds of dimension. Maps whose dimensions don't match are refused
  even if they're empty, or the box is. If the box is bad too, the box's problem is the one given.
- Differences cover the keys of both maps, and are merged and ordered as the slices of a map of their
  pairs would be, in the first map's order of dimensions. A NaN differs from itself.
- The size limit doesn't apply to a list of gaps or of differences.
- If an edit would leave more boxes than an Int can count, `:too_large` gives the largest Int as
  their number.
- A problem's message writes its numbers with commas, as in 1,000.
- A map from `fix` keeps the original's size limit. Fixing the last dimension that's left gives a
  map with one point, `[]`.
- `==` ignores the size limit, but not the dimensions' names or bounds.
