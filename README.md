# boxmap

This Stet package holds rates and settings that apply to whole blocks of keys, such as a price for
certain regions, a range of weights and a span of dates. You assign a value to such a block, which
is called a box, and can then look up any point in it. A later edit carves up the earlier ones, and
neighbors that agree are joined again, so the map can always list its values and its gaps in boxes
that don't overlap.

## Getting started
Add the package to a Stet program with `stet add PATH/TO/THIS/FOLDER my/boxmap`. This program makes
a rate card, looks up a price, and then lists the prices and what has none.

```stet
import my/boxmap { BoxMap, Dimension }

fn main() {
  region = Dimension.labels("region", ["EU", "UK", "US"])
  grams = Dimension.numbers("grams", 1, 5000)
  var cents = BoxMap<Int>.new([region, grams], size_limit: 1000)

  cents.assign([:all, :numbers(1, 2000)], 450)
  cents.assign([:labels(["US"]), :numbers(1001, 5000)], 900)

  if cents.get([:label("US"), :number(1500)]) is some(price) { Console.print("{price}") }
  for entry in cents.entries() { Console.print("{entry.box} costs {entry.value}") }
  for gap in cents.gaps_in([:all, :all]) { Console.print("{gap} has no price") }
}
```
```text
900
[EU or UK, 1 to 2000] costs 450
[US, 1 to 1000] costs 450
[US, 1001 to 5000] costs 900
[EU or UK, 2001 to 5000] has no price
```

The map stores its values as nested slices. Here it's first sliced by region, and each of those
slices is sliced by weight. demo/main.stet is a longer example, with dates, updates and `fix`.

## Dimensions, points and boxes
A point is a list with one `Key` for each dimension, and a box is a list with one `Side` for each.

| Dimension | Key | Side |
|-|-|-|
| `Dimension.numbers(name, first, last)` | `:number(n)` | `:numbers(first, last)` or `:all` |
| `Dimension.dates(name, first, last)` | `:date(d)` | `:dates(first, last)` or `:all` |
| `Dimension.labels(name, labels)` | `:label(text)` | `:labels([a, b])` or `:all` |

Those are the three kinds of dimension. A range includes both of its ends. Leave out a dimension's
`first` and `last` to allow every Int or every date. Count fractional keys in their smallest unit,
such as grams or cents. Any two labels are neighbors, so labels that agree are always in one slice.

A value can be of any type that can be copied and compared with `==`, which is what "agree" means.
Neighbors that agree keep just one of their values, even outside the box that was edited. So 0.0 may
stand in for -0.0, and a Set or a Map for one in another order. If the order matters, use a List. A
NaN never merges with its neighbors, so an edit that assigns or cuts through one can leave several
boxes. That can make it `:too_large`, even if it changes no value.

## Calls
| Call | What it does |
|-|-|
| `BoxMap<V>.new(dimensions, size_limit)` | Makes an empty map, which may grow to `size_limit` boxes. The limit is a `Size`, so at most 2^56. |
| `assign(box, value)` | Gives every point of the box that value. |
| `update(box, change)` | Replaces each point's value by `change(value)`. An uncovered point is `none`, going in and coming out. |
| `erase(box)` | Leaves the box uncovered. |
| `combine(box, second, rule)` | Replaces each point's value by `rule(value, second's value)`. Any of the three may be `none`, and the second map may hold another type. |
| `overlay(box, second)` | Gives each point the second map's value, and leaves it alone where that has none. |
| `rename_label(name, label, new_label)` | Gives a label of the named dimension a new name. It keeps its values. |
| `differences(second)` | Lists where two maps disagree, as `Difference { box, first, second }`. An uncovered value is `none`. |
| `get(point)` | Returns the value at a point, or `none`. |
| `entries()`, `entries_in(box)` | Lists the values of the whole map, or within a box, in boxes that don't overlap. |
| `gaps_in(box)` | Lists the uncovered parts of a box, in boxes that don't overlap. |
| `fix(name, key)` | Returns the map of the other dimensions, where this one is held at a key. |
| `slices()` | Returns the nested slices. |
| `size()` | Returns the number of boxes that `entries()` would list. |
| `a == b` | Says whether two maps have the same dimensions and agree at every point. |

A call fails with a `Problem` if a key or a side doesn't suit its dimension, as with an unknown
label, a number out of bounds or a backward range. An edit fails with `:too_large` if it would leave
more boxes than the limit, as even an erasure can by cutting a hole. A call that fails changes
nothing.

An update also fails if its change does, and a combine if its rule does. If that can be a `Problem`
too, as when the change looks up another map, Stet won't let a `catch` on the edit confuse the two.
Have the change catch it, and fail with a type of your own.

## Renaming a label
`cents.rename_label("region", "UK", "GB")` puts GB in place of UK in that dimension of that map.
Each point answers under the new name as it did under the old one, which is then an unknown label.
The map has the same boxes, size and limit, though it may list them in another order, since labels
are listed in byte order. Its other dimensions keep their labels, as do earlier copies and other
maps, so the calls on two maps take UK and GB for different keys until both maps are renamed.

The new name is taken exactly as given, and renaming a label to its own name changes nothing. A
rename is refused as:
- `:unknown_dimension` if the map has no such dimension;
- `:wrong_kind` if that's of numbers or dates;
- `:unknown_label` if it lacks the label;
- `:repeated_label` if another of its labels has the new name, even one with no values. A rename
  never merges two labels, but they can swap names through a third.

## Two maps
This program lays a promotion over a base card, adds a surcharge for remote regions, and lists what
has changed.

```stet
import my/boxmap { BoxMap, Dimension }

fn shown(price: Int?) -> Text {
  if price is some(cents) { "{cents}" } else { "no price" }
}

fn main() {
  region = Dimension.labels("region", ["EU", "UK", "US"])
  var base = BoxMap<Int>.new([region, Dimension.numbers("grams", 1, 5000)], size_limit: 1000)
  base.assign([:all, :numbers(1, 2000)], 450)

  var promotion = BoxMap<Int>.new([Dimension.numbers("grams"), region], size_limit: 10)
  promotion.assign([:numbers(4001, 9000), :labels(["UK"])], 300)

  var zones = BoxMap<Text>.new([Dimension.labels("region", ["CH", "US"])], size_limit: 10)
  zones.assign([:all], "remote")

  var card = copy base
  card.overlay([:all, :all], promotion)
  card.combine([:all, :all], zones, (price, zone) => {
    if zone == "remote" { try price + 50 } else { price }
  })

  for change in base.differences(card) {
    Console.print("{change.box}: {shown(change.first)}, now {shown(change.second)}")
  }
}
```
```text
[UK, 4001 to 5000]: no price, now 300
[US, 1 to 2000]: 450, now 500
```

Dimensions are matched by name, in any order, and their bounds and labels may differ. A map is
uncovered at a key that it lacks. A dimension with no match is refused as `:unknown_dimension`, and
one whose match is of another kind as `:wrong_kind`, even if the box or either map is empty.

For `combine` and `overlay`, the box is one of this map's. The second map may lack some or all of
this map's dimensions, and its values then apply across every key of those. What it holds at keys
that this map lacks is ignored. The rule is only tried on pairs of values that some point of the box
has. Only this map's size limit counts, and only for the finished, merged outcome.

For `differences`, each map needs all of the other's dimensions. It covers the keys of both, and no
size limit applies. The boxes are merged and ordered as the slices of a map of the pairs would be,
in the first map's order of dimensions. A NaN differs even from itself.

## What's proved, and what's only tested
These are proved for maps of Int, with any dimensions. The claims are in boxmap.stet, dimension.stet
and proved.stet.
- After an edit of a box, each of its points has the new value, and every other point has its old
  one. An edit that fails changes nothing.
- After a combine, that new value is what the rule makes of the point's old value and the second
  map's. After an overlay, it's the second map's value if there is one, and otherwise the old one.
  The dimensions are matched by name.
- A call is always refused if its box or point is invalid, or its second map doesn't match.
- Otherwise a lookup or a listing succeeds, and an edit of a box fails for only two reasons. Either
  its outcome is over the limit, which is `:too_large`, or your change or rule fails at a point of
  the box, and you get that failure.
- Each point where two maps disagree is in exactly one listed difference, which has both values. No
  other point is in any. The call is refused only if their dimensions don't match.
- No map has more boxes than its limit, however it was made. The boxes that count are those of
  `slices()`, after merging.
- Two maps are `==` exactly when they have the same dimensions, in the same order, and agree at
  every point. They then have identical slices. Two dimensions are the same exactly when their names
  and keys are.
- Following a point's keys through `slices()` leads to its value, or to no slice if it has none. A
  level's slices are in order and share no key, and none is empty. Adjacent ones differ at some
  point, so none is left unmerged.
- Each point with a value is in exactly one listed entry, which has that value. Each uncovered point
  of a box is in exactly one gap. No other point is in either listing. No entry or gap is empty, or
  reaches outside the dimensions.
- A map from `fix` answers as the original does at that key, and has no more boxes.
- After a rename, each point answers under its new name as it did under its old one. The dimension
  has the new label in place of the old, and the other dimensions, the size and the limit are as
  they were. Renaming a label to its own name leaves an equal map.
- A rename succeeds exactly when the named dimension has the label, and no other label with the new
  name. One that's refused changes nothing.
- None of the calls listed under "Calls" panics, though one can run out of stack or memory.

Where the proofs stop:
- **Your own change or rule.** `update` and `combine` are proved for a table that may keep, replace,
  erase or refuse each value or pair (proved.stet). That stands for any closure that returns or
  fails, but yours isn't checked. If it panics or never ends, so does the edit. This is why
  `stet prove` says "only for the closures and arguments that this program passes". It also calls
  some claims about a closure's failure "empty", but only in programs whose closures can't fail.
- **Other types of value.** They run the same code, but aren't proved in full. With a NaN, the
  rules about equality, merging and `:too_large` may not hold. If `==` takes different values as
  equal, a point may have any value that's equal to the one it was given.
- **Memory and time.** Nothing is proved about them. The size limit bounds the boxes that a map ends
  up with, and not the work of a call, so even a call that fits or is refused can run out of memory.
  "What's slow" below has the known cases. And with a very high limit, a few edits can make more
  boxes than a listing could hold.
- **Very many dimensions.** Calls recurse once for each dimension. 10,000 dimensions are tested, and
  a million overflow the stack.

These are only tested, mostly against a plain grid of cells with 0 to 5 dimensions
(tests/model.tests):
- that `entries()` lists the very boxes of `slices()`, in their order;
- that the boxes of `entries_in`, `gaps_in` and `differences` are merged, and in order, and that no
  difference is empty;
- that a renamed map lists the same boxes;
- that a change is called once for each piece of the box, and is never tried on another value;
- that a rule is never tried on a pair of values that no point of the box has;
- which `Problem` a bad key, an unmatched dimension or a refused rename gets, the numbers in
  `:too_large`, and how problems and sides print.

Time and memory are only tested too. tests/memory.tests checks that a combine doesn't keep all of
its pieces, and that a call takes no memory for keys that it isn't given and doesn't list. (If two
maps declare different labels, `differences` does make one list of them all, and a rename makes one
of its dimension's.) tests/speed.tests limits the work of edits in several orders, and
tests/zones.tests that of calls on scattered labels. The scripts in test/ run the calls on up to a
million boxes, 100,000 labels and 10,000 dimensions.

## Speed
The figures here are for `stet build`, and times can be twice as long on a slower machine.

A lookup is a binary search in each dimension, and takes about 0.1 µs. An edit visits each piece of
its box, copies each list of slices that it passes through, and compares each slice that it makes
with those that it could merge with. It shares the rest of the map, as a copy of the map does.

| Job | Time |
|-|-|
| Filling 200 regions by 50 weights by 30 days, a box at a time | 0.4 to 2 s |
| Combining or comparing two such cards, with their dimensions in opposite orders | 0.4 to 0.9 s |
| Combining two such cards, with their dimensions in the same order | 0.02 to 0.15 s |
| Renaming one of their regions | under 0.02 s |
| Erasing, renaming or overlaying on a zoned card, which has 100 days by 300 weights by 10 zones of 10,000 scattered regions | 0.3 to 0.8 s |

These choices keep a map quick:
- Keep the slices that lie side by side to a few thousand, in any one dimension.
- Give maps that you combine or compare the same order of dimensions, and as small a box as you can.
- Name labels that go together so that they're next to each other in byte order. They're then stored
  as one run, which costs no more than a single label.
- Where labels are scattered, make one call over many slices and not a call for each. Slices that
  group their labels alike share their work and memory, but only within a call.

### What's slow
- **Tens of thousands of slices side by side.** Each edit copies their list, and no call loads many
  boxes at once. Filling 10,000 ranges takes 0.3 s, but 50,000 take 7 s and 100,000 take 32 s.
- **Thousands of labels that all differ.** Any two labels may merge, and values have only `==`, so a
  call that spans them all compares every pair. Filling 10,000 labels takes 0.7 s, and updating them
  all takes 0.1 s. For 40,000 that's 11 s and 2 s. Combining two maps of 10,000 labels by 30 ranges,
  in opposite orders, takes 1.5 s if the first has its labels first, and 13 s if it has them last.
- **Edits that keep leaving large slices equal.** Finding that two slices are equal takes a look at
  all their boxes, except any that they share and that hold no floats. While 2026 and 2027 are one
  slice of 300,000 floats, each edit that gives 2027 a price it already has takes 1.5 ms. Making a
  change and undoing it has the same cost. Once the years differ anywhere, such edits are quick.
- **Edits that change nothing, between two nearly equal neighbors.** If a year differs from the one
  before in one place, and from the one after in another, each such edit searches for both. That can
  take 3 ms for 300,000 floats.
- **Scattered labels that are regrouped by separate calls, or in many ways.** Each such slice has
  its own list of runs. Filling a tenth of the zoned card by 3,000 combines takes 770 MB, where the
  whole card otherwise takes 90 MB. If each of its weights groups the regions in its own way,
  `differences` after a rename takes 2 s and 700 MB.
- **A box with thousands of scattered labels, over many slices.** Take a map of 600 days by 500
  weights, all priced differently. Overlaying it on an empty map that also has 40,000 regions, last,
  in a box with every other region, takes 27 s. With 10,000 regions it takes 7 s. A rename may read
  every slice's runs too, and takes 2 s on the outcome with 40,000.
- **Maps whose slices cross.** A combine tries its rule on each piece that the two maps cut each
  other into, even if the outcome is small. 10,000 postcodes and 10,000 weights make 100 million
  pieces. Overlaying those, or refusing their sum, takes about 1.5 s and 20 MB. With a third
  dimension below them, it takes 11 to 14 s and 50 MB.
- **Reordering staggered ranges.** Slices whose ends don't line up cut each other when they're
  reordered. So 4,000 staggered ranges become 16 million boxes, which take 3 s and 2 GB even if the
  outcome is small or is refused. The size limit doesn't cap that, but a smaller box does.
- **Reordering slices that the second map shares.** The work is repeated for each use of them.
  Comparing two equal cards of three dimensions and about 300,000 boxes has taken 26 s that way.
- **Reordering thousands of dimensions.** That's quadratic, and takes 5 s to reverse 10,000.
- **Listing scattered or many labels.** A listing spells out each box's labels, and the size limit
  doesn't count those. So `entries()` of the zoned card takes 2.4 GB with just 1,000 regions.
