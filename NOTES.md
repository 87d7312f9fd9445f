# Notes

## Open questions about the spec
None.

## Rules that must always hold
1. A point has the value left by the last edit that covered it, and an edit changes no other point.
   After a combine or an overlay, that's what the rule makes of the two maps' values there.
2. A call that fails changes nothing.
3. Maps that agree at every point have identical slices, for the same order of dimensions, however
   they were built.
4. Listed boxes never overlap. Between them, the values and the gaps in a box cover exactly that
   box, and say what a lookup would.
5. A map never exceeds its size limit. An edit that would exceed it is refused whole, and one that
   fits isn't refused. Only the boxes of the whole map's finished, merged outcome count, and never
   their labels or a second map's limit.
6. Fixing a dimension at a key gives a map that answers as the original does at that key.
7. Each point where two maps disagree is in exactly one listed difference, with both values. No
   other point is in any.
8. A rename loses no value and changes none. Each point answers under its new name as it did under
   its old one.

## Other rules
- A map from `fix` has the original's size limit. The limit doesn't apply to a list of gaps, and
  `==` ignores it. If an edit would leave more boxes than an Int can count, `:too_large` gives the
  largest Int as their number.
- Labels are compared exactly. The order that they're given in doesn't matter, and one that's given
  twice counts once.
- A box with an empty set of labels is allowed. It has no points, so an edit of it changes no value.
- Fixing the last dimension that's left gives a map with one point, `[]`.
- A combine may try its rule on the same pair of values more than once.
- A call gives the first problem that it finds. A combine or an overlay checks its box before the
  second map. A rename checks the dimension, its kind, the old label and then the new name.
- A problem's message writes its numbers with commas, as in 1,000.
