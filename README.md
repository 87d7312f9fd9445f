# boxmap

A map over several ordered or categorical dimensions, whose values are assigned to whole boxes of
keys. A later edit carves up the earlier ones, and neighbors that agree are rejoined.

Add it to a Stet program with `stet add PATH/TO/THIS/FOLDER my/boxmap`. Then:

```stet
import my/boxmap { BoxMap, Dimension }

fn main() {
  region = Dimension.labels("region", ["EU", "UK", "US"])
  grams = Dimension.numbers("grams", 1, 5000)
  var cents = BoxMap<Int>.new([region, grams], size_limit: 1000)

  cents.assign([:all, :numbers(1, 2000)], 450)
  cents.assign([:labels(["US"]), :numbers(1001, 5000)], 900)

  if cents.get([:label("US"), :number(1500)]) is some(price) { Console.print("{price}") }
  for entry in cents.entries() { Console.print("{entry.box} costs {entry.value}") }
  for gap in cents.gaps_in([:all, :all]) { Console.print("{gap} has no price") }
}
```
```text
900
[EU or UK, 1 to 2000] costs 450
[US, 1 to 1000] costs 450
[US, 1001 to 5000] costs 900
[EU or UK, 2001 to 5000] has no price
```

demo/main.stet is a longer example, with dates, updates and `fix`.

## Dimensions, points and boxes
A point is a list with one `Key` for each dimension, and a box is a list with one `Side` for each.

| Dimension | Key | Side |
|-|-|-|
| `Dimension.numbers(name, first, last)` | `:number(n)` | `:numbers(first, last)` or `:all` |
| `Dimension.dates(name, first, last)` | `:date(d)` | `:dates(first, last)` or `:all` |
| `Dimension.labels(name, labels)` | `:label(text)` | `:labels([a, b])` or `:all` |

Those are the three kinds of dimension. A range includes both of its ends. Leave out a dimension's
`first` and `last` to allow every Int or every date. Count fractional keys in their smallest unit,
such as grams or cents. Any two labels are neighbors, so labels that agree are always in one slice.

A value can be of any type that can be copied and compared with `==`, which is what "agree" means.
Neighbors that agree keep just one of their values, even outside the box that was edited. So 0.0 may
stand in for -0.0, and a Set or a Map for one in another order. A NaN never merges with its
neighbors, so assigning one can leave several boxes, and be `:too_large` for that reason.

## Calls
| Call | What it does |
|-|-|
| `BoxMap<V>.new(dimensions, size_limit)` | Makes an empty map, which may grow to `size_limit` boxes. The limit is a `Size`, so at most 2^56. |
| `assign(box, value)` | Gives every point of the box that value. |
| `update(box, change)` | Replaces each point's value by `change(value)`. An uncovered point is `none`, going in and coming out. |
| `erase(box)` | Leaves the box uncovered. |
| `combine(box, second, rule)` | Replaces each point's value by `rule(value, second's value)`. Any of the three may be `none`, and the second map may hold another type. |
| `overlay(box, second)` | Gives each point the second map's value, and leaves it alone where that has none. |
| `rename_label(name, label, new_label)` | Gives a label of the named dimension a new name. It keeps its values. |
| `differences(second)` | Lists where two maps disagree, as `Difference { box, first, second }`. An uncovered value is `none`. |
| `get(point)` | Returns the value at a point, or `none`. |
| `entries()`, `entries_in(box)` | Lists the values of the whole map, or within a box, in boxes that don't overlap. |
| `gaps_in(box)` | Lists the uncovered parts of a box, in boxes that don't overlap. |
| `fix(name, key)` | Returns the map of the other dimensions, where this one is held at a key. |
| `slices()` | Returns the nested slices. |
| `size()` | Returns the number of boxes that `entries()` would list. |
| `a == b` | Says whether two maps have the same dimensions and agree at every point. |

A call fails with a `Problem` if a key or a side doesn't suit its dimension, as with an unknown
label, a number out of bounds or a backward range. An edit fails with `:too_large` if it would leave
more boxes than the limit, as even an erasure can by cutting a hole. A call that fails changes
nothing.

An update also fails if its change does, and a combine if its rule does. If that can be a `Problem`
too, as when the change looks up another map, Stet won't let a `catch` on the edit confuse the two.
Have the change catch it, and fail with a type of your own.

## Renaming a label
`cents.rename_label("region", "UK", "GB")` puts GB in place of UK in that dimension of that map.
Each point answers under the new name as it did under the old one, which is then an unknown label.
The map has the same boxes, size and limit, though it may list them in another order, since labels
are listed in byte order. Its other dimensions keep their labels, as do earlier copies and other
maps, so the calls on two maps take UK and GB for different keys until both maps are renamed.

The new name is taken exactly as given, and renaming a label to its own name changes nothing. A
rename is refused as:
- `:unknown_dimension` if the map has no such dimension;
- `:wrong_kind` if that's of numbers or dates;
- `:unknown_label` if it lacks the label;
- `:repeated_label` if another of its labels has the new name, even one with no values. A rename
  never merges two labels, but they can swap names through a third.

## Two maps
```stet
import my/boxmap { BoxMap, Dimension }

fn shown(price: Int?) -> Text {
  if price is some(cents) { "{cents}" } else { "no price" }
}

fn main() {
  region = Dimension.labels("region", ["EU", "UK", "US"])
  var base = BoxMap<Int>.new([region, Dimension.numbers("grams", 1, 5000)], size_limit: 1000)
  base.assign([:all, :numbers(1, 2000)], 450)

  var promotion = BoxMap<Int>.new([Dimension.numbers("grams"), region], size_limit: 10)
  promotion.assign([:numbers(4001, 9000), :labels(["UK"])], 300)

  var zones = BoxMap<Text>.new([Dimension.labels("region", ["CH", "US"])], size_limit: 10)
  zones.assign([:all], "remote")

  var card = copy base
  card.overlay([:all, :all], promotion)
  card.combine([:all, :all], zones, (price, zone) => {
    if zone == "remote" { try price + 50 } else { price }
  })

  for change in base.differences(card) {
    Console.print("{change.box}: {shown(change.first)}, now {shown(change.second)}")
  }
}
```
```text
[UK, 4001 to 5000]: no price, now 300
[US, 1 to 2000]: 450, now 500
```

Dimensions are matched by name, in any order, and their bounds and labels may differ. A map is
uncovered at a key that it lacks. A dimension with no match is refused as `:unknown_dimension`, and
one whose match is of another kind as `:wrong_kind`, even if the box or either map is empty.

For `combine` and `overlay`, the box is one of this map's. The second map may lack some or all of
this map's dimensions, and its values then apply across every key of those. What it holds at keys
that this map lacks is ignored. The rule is only tried on pairs of values that some point of the box
has. Only this map's size limit counts, and only for the finished, merged outcome.

For `differences`, each map needs all of the other's dimensions. It covers the keys of both, and no
size limit applies. The boxes are merged and ordered as the slices of a map of the pairs would be,
in the first map's order of dimensions. A NaN differs even from itself.

## Speed
These times are for `stet build`, and can be twice as long on a slower machine.

A lookup is a binary search in each dimension, and takes 0.1 to 0.3 µs. An edit pays for three
things: it visits each piece of its box, it copies each list of slices that it passes through, and it
compares each slice that it makes with those that it could merge with. It shares the rest of the map.
A comparison starts where the last one found a difference, so it's usually quick even for slices that
are nearly alike, whatever the order of the edits and the type of the values.

| Edits, a box at a time | Time |
|-|-|
| Filling 200 labels by 100 ranges by 50 ranges, a million boxes | 1.3 s |
| Filling 200 regions by 50 weights by 30 days, alike except in one band | 0.4 s by region, 1.4 s by date |
| Filling 3,000 products with 21 prices each | 0.6 s |
| Filling 2 years by 550 by 550 with floats, and repricing either half of one year | 2.4 s |
| Filling 2 years by 387 by 387, and repricing one from either end | 1.8 s |
| Filling 10,000 ranges side by side | 0.3 s |
| Filling 10,000 labels, each with its own value | 1 s |

Labels that are next to each other in byte order are stored as one run, so `:all` costs no more than
a single label, until a listing spells it out. Labels that are scattered over a few zones take a run
each, but slices that group them alike share that work within a call, and share the outcome.

| 30,000 slices, each with 10,000 regions scattered over the same 10 zones | Time | Memory, with the card's 90 MB |
|-|-|-|
| Erasing a region, or updating every box | 0.5 s | 100 MB |
| Overlaying one box on the whole card | 0.8 s | 100 MB |
| `differences` after a region is renamed | 0.8 s | 130 MB |
| The same, if the weights group their regions in 300 ways | 2.4 s | 700 MB |

A rename copies the dimension's list of labels. If the label's place in byte order changes, it also
rebuilds each slice of that dimension and of those before it, even slices that were shared, and
reads all of their runs of labels. Like `get`, `entries()` and `slices()`, it compares no values.

| A map of 300,000 boxes | `rename_label` |
|-|-|
| 200 labels by 50 by 30 ranges, or 10,000 labels by 30 ranges, with the labels anywhere in the order | under 0.05 s |
| 30,000 slices, each with 10,000 labels scattered over the same 10 zones | 0.5 s |
| 30,000 slices, each with 1,000 labels scattered over 10 zones in a way of its own | 1.5 s |

A call on two maps first nests the second one's slices in the first one's order, leaving out what's
outside the box. That's most of the work, and it's skipped if the orders are the same. If the maps
declare different labels, it also looks up each label of the box once.

| Two maps of 300,000 boxes, in opposite orders | `combine` | `differences` |
|-|-|-|
| 550 by 550 ranges | 0.4 s | 0.3 s |
| 200 labels by 50 ranges by 30 ranges | 0.6 to 1.3 s | 0.4 to 1.2 s |
| A diagonal across 100,000 by 100,000 keys | 1.5 s | 1.5 s |
| 10,000 labels that all differ, by 30 ranges | 7 to 24 s | 1 to 15 s |

A combine or an overlay then tries its rule on each piece that the two maps cut each other into. It
merges them as it goes, so its memory depends on the two maps and the size limit. 10,000 postcodes
and 10,000 weights make 100 million pieces. Overlaying those takes 2 s and 20 MB, and refusing their
sum takes 1.3 s and 20 MB.

### What's still slow
- **Tens of thousands of slices side by side.** Each edit copies their list, so filling 50,000 ranges
  takes 6 s, and 100,000 take four times as long.
- **Thousands of labels that all differ.** Any two labels may merge, and values have only `==`, so a
  call that spans them all (an edit, `entries_in`, `gaps_in`, `fix` or a call on two maps) compares
  every pair. Updating 10,000 labels takes 0.1 s, or 0.5 s with 30 boxes each. The last row above
  pays for this many times over.
- **Edits that keep leaving large slices equal.** Finding that two slices are equal takes a look at
  all their boxes, except any that they share and that hold no floats. While 2026 and 2027 are one
  slice of 300,000 floats, each edit that gives 2027 a price it already has takes 1 ms. So does
  making a change and undoing it. Once the years differ anywhere, such edits are quick.
- **Edits that change nothing, between two nearly equal neighbors.** If a year differs from the one
  before in one place, and from the one after in another, each such edit searches for both. That can
  also take 1 ms for 300,000 boxes.
- **Scattered labels that are regrouped by separate calls.** Calls don't share with each other, and
  nor do slices that group their labels in different ways. Each such slice takes 24 bytes for each
  run, so filling the zoned card above by 30,000 combines would take 7 GB. Use a call that spans them.
- **Maps whose slices cross.** The time still depends on the pieces, even if the outcome is small. If
  the 100 million pieces above have a third dimension below them, the overlay takes 20 s and the
  refusal 13 s.
- **Reordering staggered ranges.** Slices whose ends don't line up cut each other when they're
  reordered: 4,000 staggered ranges become 16 million boxes, which take 3 to 6 s and 1 to 2 GB even
  if the outcome is small or is refused. The size limit doesn't cap that, but a smaller box does.
  Reordering also repeats its work for slices that the second map shares, which has taken 24 s for
  300,000 boxes.
- **Listing scattered or many labels.** A listing spells out each box's labels, so `entries()` of the
  zoned card takes 2 GB with just 1,000 regions.

## What's proved, and what's only tested
These are proved for maps of Int, with any dimensions. The claims are in boxmap.stet, dimension.stet
and proved.stet.
- After an edit of a box, each of its points has the new value, and every other point has its old
  one. An edit that fails changes nothing.
- After a combine, that new value is what the rule makes of the point's old value and the second
  map's. After an overlay, it's the second map's value if there is one, and otherwise the old one.
  The dimensions are matched by name.
- A call is always refused if its box or point is invalid, or its second map doesn't match.
- Otherwise a lookup or a listing succeeds, and an edit of a box fails for only two reasons. Either
  its outcome is over the limit, which is `:too_large`, or your change or rule fails at a point of
  the box, and you get that failure.
- Each point where two maps disagree is in exactly one listed difference, which has both values. No
  other point is in any. The call is refused only if their dimensions don't match.
- No map has more boxes than its limit, however it was made. The boxes that count are those of
  `slices()`, after merging.
- Two maps are `==` exactly when they have the same dimensions, in the same order, and agree at
  every point. They then have identical slices. Two dimensions are the same exactly when their names
  and keys are.
- Following a point's keys through `slices()` leads to its value, or to no slice if it has none. A
  level's slices are in order and share no key, and none is empty. Adjacent ones differ at some
  point, so none is left unmerged.
- Each point with a value is in exactly one listed entry, which has that value. Each uncovered point
  of a box is in exactly one gap. No other point is in either listing. No entry or gap is empty, or
  reaches outside the dimensions.
- A map from `fix` answers as the original does at that key, and has no more boxes.
- After a rename, each point answers under its new name as it did under its old one. The dimension
  has the new label in place of the old, and the other dimensions, the size and the limit are as
  they were. Renaming a label to its own name leaves an equal map.
- A rename succeeds exactly when the named dimension has the label, and no other label with the new
  name. One that's refused changes nothing.
- None of the calls listed under "Calls" panics, though one can run out of stack or memory.

Where the proofs stop:
- **Your own change or rule.** `update` and `combine` are proved for a table that may keep, replace,
  erase or refuse each value or pair (proved.stet). That stands for any closure that returns or
  fails, but yours isn't checked. If it panics or never ends, so does the edit. This is why
  `stet prove` says "only for the closures and arguments that this program passes". It also calls
  some claims about a closure's failure "empty", but only in programs whose closures can't fail.
- **Other types of value.** They run the same code, but aren't proved in full. With a NaN, the
  rules about equality, merging and `:too_large` may not hold. If `==` takes different values as
  equal, a point may have any value that's equal to the one it was given.
- **Memory and time.** Nothing is proved about them. The size limit bounds the boxes that a map ends
  up with, and not the work of a call, so even a call that fits or is refused can run out of memory.
  "What's still slow" has the known cases. And with a very high limit, a few edits can make more
  boxes than a listing could hold.
- **Very many dimensions.** Calls recurse once for each dimension. 10,000 dimensions are tested, and
  a million overflow the stack. Reordering is quadratic in them, and takes 10 s to reverse 10,000.

These are only tested, mostly against a plain grid of cells with 0 to 5 dimensions
(tests/model.tests):
- that `entries()` lists the very boxes of `slices()`, in their order;
- that the boxes of `entries_in`, `gaps_in` and `differences` are merged, and in order, and that no
  difference is empty;
- that a renamed map lists the same boxes;
- that a change is called once for each piece of the box, and is never tried on another value;
- that a rule is never tried on a pair of values that no point of the box has;
- which `Problem` a bad key, an unmatched dimension or a refused rename gets, the numbers in
  `:too_large`, and how problems and sides print.

tests/memory.tests checks that a combine doesn't keep all of its pieces, and that a call takes no
memory for keys that it isn't given and doesn't list. (If two maps declare different labels,
`differences` does make one list of them all, and a rename makes one of its dimension's.)
tests/speed.tests limits the work of edits in several orders, and of calls on scattered labels.
counting.tests checks the number in a combine's refusal against the outcome when it's built.

test/large.stet runs the calls on a million boxes, on very wide levels, on 100,000 labels under each
of 10,000 slices, and on 10,000 dimensions. test/large_pairs.stet runs the calls on two maps of
300,000 boxes, and test/large_renames.stet renames labels in maps of that size. test/large_edits.stet,
test/large_zones.stet and test/large_crossings.stet run the nearly alike, zoned and crossing cards of
"Speed", within limits on time or memory.
