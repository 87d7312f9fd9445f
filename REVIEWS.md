# Reviews

## 2027-01-09, of commit 116f559
I found no wrong answer, and two ways in which the calls on two maps take far too much time and
memory. All runs were of a separate program that adds the package, built by `stet build`, on 4 cores
and 24 GB. Below, `tens(n)` is `:numbers(n * 10, n * 10 + 9)`.

**Tried:** 280,000 random calls (edits, listings, `fix`, renames and the calls on two maps) against a
model written afresh, which agreed on every box, its order and the numbers in `:too_large`. They had
0 to 4 dimensions in any order, keys at both ends of Int and of the dates, labels such as "", " " and
both spellings of é, values that are themselves optional, and limits from 0 up. I also tried NaN,
-0.0 and Sets as values, README.md's two examples, and large maps of several shapes.

### Bugs
**1. An overlay of two maps of 10,000 boxes takes 10 GB or more, though its outcome is 10,000 boxes.**
One card is priced by postcode, and the card that replaces it by weight. Their dimensions are the
same, and in the same order.
```stet
n = 10_000
dimensions = ["postcode", "grams"].map(name => Dimension.numbers(name, 0, n * 10 - 1))
var a = BoxMap<Int>.new(dimensions, 100_000), b = BoxMap<Int>.new(dimensions, 100_000)
for i in 0..n {
  a.assign([tens(i), :all], i)
  b.assign([:all, tens(i)], i)
}
a.overlay([:all, :all], b)
```
- Right: `a == b`, in seconds at most, and in memory like that of the maps. The ticket for these calls
  (commit dc11f3a) says that cards of 300,000 boxes each "should combine or compare in seconds".
  README.md warns of such growth only when slices are reordered. If `a` is erased first, the same
  outcome takes 4 ms and 10 MB, even at n = 15,000.
- Seen: the right map, after 15 to 19 s and 10 to 11 GB. At n = 15,000, inside `tasks.isolated` with
  16 GB, it ran for 75 s and was stopped as out of memory.
- A refusal costs as much. With unbounded dimensions,
  `a.combine([:all, :all], b, (x, y) => try x + try y)` took 14 s and 11 GB to say `:too_large`, with
  100 million boxes against the limit of 100,000.

**2. On a card of 300,000 boxes whose labels are scattered over zones, `differences` takes 79 s and
14.5 GB.** The card is `rates` from `check_shared_zones` in test/large_renames.stet, here with a limit
of 1,000,000. It has 100 days by 300 weights by 10 zones of 10,000 regions, and takes 110 MB.
README.md has it in its table of renames.
```stet
before = copy rates
rates.rename_label("region", "000007", "last")
changes = before.differences(rates)
```
- Right: 60,000 differences of one label each, in seconds, by the same ticket. README.md's slowest
  comparison of 300,000 boxes is 15 s, which it puts down to 10,000 labels that all differ. Here a
  level has only 10 slices.
- Seen: 60,000 differences, after 79 s and 14.5 GB. The rename itself is 0.7 s of that.
- Edits of that card suffer too. Overlaying `[:all, :all, :all]` with a map over the same dimensions
  that has one box, `[tens(1), tens(5), :labels(["000007"])]`, took 23 to 32 s and 8 to 11 GB.
  `erase([:all, :all, :labels(["000007"])])` took 11 s and 7.8 GB, though README.md says that an
  edit's time "depends on how many slices lie side by side".

### For the owner to decide
README.md or NOTES.md names each of these, but they could hurt a user.
- **A rename can take more than the ticket's "few seconds".** On 600 days by 500 weights, where each
  of the 300,000 boxes has every other one of 40,000 labels, it took 15 s. With 10,000 labels it's 2 s.
- **The size limit doesn't protect a program from a second map in another order.** Overlaying 10,000
  staggered ranges (`stairs` in test/large_pairs.stet) on all of an empty map took 42 s and 13 GB to
  be refused. README.md's 4,000 took 6 s and 2.2 GB here, where it says 3 s and 900 MB.
- **Nor does it bound a listing.** With just 1,000 regions, `entries()` of the card in bug 2 took 2 GB.
- **A price list with a label for each product is quadratic.** 40,000 labels with different values
  took 31 s to fill, and 7 s for one update of them all.
- **An edit can change a value outside its box, if `==` can't tell.** With the Set ["post", "air"] at
  6 to 10, assigning ["air", "post"] to 1 to 5 reorders the Set at 7. That matters if the order is a
  preference. Likewise -0.0 reads back as 0.0.
- **With a NaN, an edit that changes nothing can be refused.** In a map that's all NaN, with a limit
  of 1, updating one label by `v => v` is `:too_large`.

## 2027-01-09, a second review, of commit 45c8150
I found no wrong answer, and two ways in which plain `assign`, a box at a time, takes minutes where
seconds would do. The code hasn't changed since the review above, so its bugs are still open. The
runs were set up as there, and `tens` is the same.

**Tried:** what that review left out. Values that are Text, Bool, `()`, decimals, durations, variants,
records (with a NaN inside, too) and other BoxMaps. A map given to its own `overlay`, `combine` and
`rename_label`. Copies of one map edited by 16 tasks, and a change that fails late in an update.
`stet release` of a program that does all of those. `differences` between six orders of a card of
four dimensions, with 300,000 cells. All of that was right. Then I timed the same edits in other
orders, and with other types of value.

### Bugs
**1. Filling a card of 200 regions by 50 weights by 30 days takes over 4 minutes.** The rows come
in order of date, and the regions charge alike except in the heaviest band.
```stet
names = List.filled_by(200, n => "region {n}")
region = Dimension.labels("region", names)
var card = BoxMap<Int>.new([region, Dimension.numbers("grams"), Dimension.numbers("day")], 300_000)
for day in 0..30 {
  for band in 0..50 {
    for at, name in names {
      surcharge = if band == 49 { at * 10_000 } else { 0 }
      card.assign([:labels([name]), tens(band), tens(day)], band * 30 + day + surcharge)
    }
  }
}
```
- Right: 300,000 boxes in a few seconds. README.md gives 3 s for filling a million boxes over 200
  labels. It says that an edit compares slices of labels, but the only long times that it gives for
  that are for thousands of labels, and calls that span them all. Each edit here has one of 200.
- Seen: 300,000 boxes after 276 s. The same rows in order of region take 1.5 s. In order of date, with
  the surcharge in the lightest band (`band == 0`), they take 3.5 s.

**2. Repricing half of next year's card takes 81 s with F64 prices, and 1 s with Int.** The map has
no labels, and no more than 550 slices side by side.
```stet
dimensions = ["year", "postcode", "grams"].map(name => Dimension.numbers(name))
var rates = BoxMap<F64>.new(dimensions, 1_000_000)
for i in 0..550 * 550 { rates.assign([:numbers(2026, 2027), tens(i / 550), tens(i % 550)], F64(i)) }
for i in 275 * 550..550 * 550 {
  rates.assign([:numbers(2027, 2027), tens(i / 550), tens(i % 550)], F64(i + 5_000_000))
}
```
- Right: the second loop takes a second or two, as the first does. README.md says that an edit's time
  "depends on how many slices lie side by side", and warns of comparing slices only for labels.
- Seen: 605,000 boxes, after 81 s in the second loop. The other half of the postcodes
  (`0..275 * 550`) takes 1.6 s.
- Ints aren't safe from it. Fill 2026 and then 2027, each with 387 by 387 boxes, at the same prices
  except in the last box. Repricing all of 2027 takes 0.8 s from the first box to the last, and 63 s
  from the last to the first.

### For the owner to decide
- **Comparing two equal cards of three dimensions took 24 s, though both are small in their own
  order.** One is over day, grams and postcode (302,299 boxes), and the other is reversed (251,100).
  For each `g` in `0..500`, both get `2 * g + 1` at `[:all, tens(g), :numbers(0, 5000)]` and then
  `2 * g` at `[:all, tens(g), :numbers(0, g * 10)]`. For each `d` in `0..300`, they get -1 at
  `[tens(d), tens(d), :numbers(0, 0)]`. An overlay took 25 s. The ticket asks for "seconds", and
  README.md gives such times only for 10,000 labels, or a map that grows when it's reordered.
- **One long dimension is quadratic to fill, even in ascending order,** as README.md's table hints.
  100,000 ranges, as in a table of postcodes or addresses, took 48 s. No call loads many boxes at once.
