# Reviews

## 2027-01-09, of commit 116f559
I found no wrong answer, and two ways in which the calls on two maps take far too much time and
memory. All runs were of a separate program that adds the package, built by `stet build`, on 4 cores
and 24 GB. Below, `tens(n)` is `:numbers(n * 10, n * 10 + 9)`.

**Tried:** 280,000 random calls (edits, listings, `fix`, renames and the calls on two maps) against a
model written afresh, which agreed on every box, its order and the numbers in `:too_large`. They had
0 to 4 dimensions in any order, keys at both ends of Int and of the dates, labels such as "", " " and
both spellings of é, values that are themselves optional, and limits from 0 up. I also tried NaN,
-0.0 and Sets as values, README.md's two examples, and large maps of several shapes.

### Bugs
**1. An overlay of two maps of 10,000 boxes takes 10 GB or more, though its outcome is 10,000 boxes.**
One card is priced by postcode, and the card that replaces it by weight. Their dimensions are the
same, and in the same order.
```stet
n = 10_000
dimensions = ["postcode", "grams"].map(name => Dimension.numbers(name, 0, n * 10 - 1))
var a = BoxMap<Int>.new(dimensions, 100_000), b = BoxMap<Int>.new(dimensions, 100_000)
for i in 0..n {
  a.assign([tens(i), :all], i)
  b.assign([:all, tens(i)], i)
}
a.overlay([:all, :all], b)
```
- Right: `a == b`, in seconds at most, and in memory like that of the maps. The ticket for these calls
  (commit dc11f3a) says that cards of 300,000 boxes each "should combine or compare in seconds".
  README.md warns of such growth only when slices are reordered. If `a` is erased first, the same
  outcome takes 4 ms and 10 MB, even at n = 15,000.
- Seen: the right map, after 15 to 19 s and 10 to 11 GB. At n = 15,000, inside `tasks.isolated` with
  16 GB, it ran for 75 s and was stopped as out of memory.
- A refusal costs as much. With unbounded dimensions,
  `a.combine([:all, :all], b, (x, y) => try x + try y)` took 14 s and 11 GB to say `:too_large`, with
  100 million boxes against the limit of 100,000.

**2. On a card of 300,000 boxes whose labels are scattered over zones, `differences` takes 79 s and
14.5 GB.** The card is `rates` from `check_shared_zones` in test/large_renames.stet, here with a limit
of 1,000,000. It has 100 days by 300 weights by 10 zones of 10,000 regions, and takes 110 MB.
README.md has it in its table of renames.
```stet
before = copy rates
rates.rename_label("region", "000007", "last")
changes = before.differences(rates)
```
- Right: 60,000 differences of one label each, in seconds, by the same ticket. README.md's slowest
  comparison of 300,000 boxes is 15 s, which it puts down to 10,000 labels that all differ. Here a
  level has only 10 slices.
- Seen: 60,000 differences, after 79 s and 14.5 GB. The rename itself is 0.7 s of that.
- Edits of that card suffer too. Overlaying `[:all, :all, :all]` with a map over the same dimensions
  that has one box, `[tens(1), tens(5), :labels(["000007"])]`, took 23 to 32 s and 8 to 11 GB.
  `erase([:all, :all, :labels(["000007"])])` took 11 s and 7.8 GB, though README.md says that an
  edit's time "depends on how many slices lie side by side".

### For the owner to decide
README.md or NOTES.md names each of these, but they could hurt a user.
- **A rename can take more than the ticket's "few seconds".** On 600 days by 500 weights, where each
  of the 300,000 boxes has every other one of 40,000 labels, it took 15 s. With 10,000 labels it's 2 s.
- **The size limit doesn't protect a program from a second map in another order.** Overlaying 10,000
  staggered ranges (`stairs` in test/large_pairs.stet) on all of an empty map took 42 s and 13 GB to
  be refused. README.md's 4,000 took 6 s and 2.2 GB here, where it says 3 s and 900 MB.
- **Nor does it bound a listing.** With just 1,000 regions, `entries()` of the card in bug 2 took 2 GB.
- **A price list with a label for each product is quadratic.** 40,000 labels with different values
  took 31 s to fill, and 7 s for one update of them all.
- **An edit can change a value outside its box, if `==` can't tell.** With the Set ["post", "air"] at
  6 to 10, assigning ["air", "post"] to 1 to 5 reorders the Set at 7. That matters if the order is a
  preference. Likewise -0.0 reads back as 0.0.
- **With a NaN, an edit that changes nothing can be refused.** In a map that's all NaN, with a limit
  of 1, updating one label by `v => v` is `:too_large`.
