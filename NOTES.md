# Notes

## Open questions about the spec
- **What does the size limit count, and what is it?** The spec doesn't say. It counts the boxes that
  the whole map would list after the edit, once slices have merged. Whoever makes a map chooses it.
  It doesn't count labels, so it doesn't cap memory: 1,000 boxes that each have 10,000 scattered
  labels take 800 MB to store and list. The alternative is to count each run of labels too.
- **May a value be required to be hashable?** Today it needs only `==`, so floats, Sets and Maps are
  allowed. That has two costs, which README.md describes. Values that are equal but not identical
  stand in for each other, and a NaN never merges. And a call across thousands of labels that all
  differ takes time that grows with the square of their number. Requiring `Key` would allow a cure
  for both, but would shut those types out.
- **Which slices are "adjacent" in a categorical dimension?** Labels have no order, so all of them
  are. Labels that agree are always in one slice.
- **What can a key be?** A whole number, a date, or one of a list of labels that's fixed when the
  dimension is made. A range includes both of its ends.

## Rules that must always hold
1. A point has the value left by the last edit that covered it, and an edit changes no other point.
2. Maps that agree at every point have identical slices, for the same order of dimensions, however
   they were built.
3. Listed boxes never overlap. Between them, the values and the gaps in a box cover exactly that
   box, and say what a lookup would.
4. A map never exceeds its size limit. An edit that would exceed it is refused whole, and one that
   fits isn't refused.
5. Fixing a dimension at a key gives a map that answers as the original does at that key.

## Other rules
- A box with an empty set of labels is allowed. It has no points, so an edit of it does nothing.
- Labels are compared exactly, and listed in byte order, whatever order they were declared in. A
  label that's given twice counts once.
- An update calls its change once for each piece of the box, and not for each point. It never calls
  it on a value that the box doesn't hold, or on `none` if the box has no gap.
- The size limit doesn't apply to a list of gaps.
- If an edit would leave more boxes than an Int can count, `:too_large` gives the largest Int as
  their number.
- A map from `fix` keeps the original's size limit. Fixing the last dimension that's left gives a
  map with one point, `[]`.
- `==` ignores the size limit, but not the dimensions' names or bounds.
