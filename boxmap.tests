import tasks
import time { Date }

fn date(month: time.Month, day: time.Day) -> Date { Date { year: 2027, month, day } }

// Every parcel to the EU or the US costs 5.
fn postage(size_limit: Size = 100) -> BoxMap<Int> {
  region = Dimension.labels("region", ["EU", "UK", "US"])
  var rates = BoxMap<Int>.new([region, Dimension.numbers("grams", 1, 1000)], size_limit)
  rates.assign([:labels(["EU", "US"]), :all], 5)
  rates
}

test "a later assignment wins, but only inside its box" {
  var rates = postage()
  rates.assign([:labels(["UK", "US"]), :numbers(500, 600)], 8)
  expect rates.get([:label("US"), :number(each(500, 600))]) == 8
  expect rates.get([:label("US"), :number(each(499, 601))]) == 5
  expect rates.get([:label("EU"), :number(550)]) == 5
  expect rates.get([:label("UK"), :number(499)]) is none
}

test "an update changes each value, and may fill or leave the gaps" {
  var rates = postage()
  rates.update([:all, :numbers(1, 10)], rate => try rate * 2)
  expect rates.get([:label("EU"), :number(10)]) == 10
  expect rates.get([:label("UK"), :number(10)]) is none

  rates.update([:all, :all], rate => rate else 1)
  expect rates.get([:label("EU"), :number(10)]) == 10
  expect rates.get([:label("UK"), :number(10)]) == 1
}

test "an edit that's undone leaves no trace" {
  var rates = postage()
  rates.erase([:labels(["US"]), :numbers(500, 600)])
  expect rates.size() == 3 and rates != postage()
  rates.assign([:labels(["US"]), :numbers(500, 600)], 5)
  expect rates.size() == 1 and rates == postage(size_limit: 7)
}

// The side has the keys at positions 0 and 1, so only the dimension tells these maps apart.
fn first_two_of(dimension: Dimension, side: Side) -> BoxMap<Int> {
  var map = BoxMap<Int>.new([dimension], size_limit: 1)
  map.assign([side], 5)
  map
}

test "maps differ if a dimension has another name, other bounds or another kind of key" {
  map = first_two_of(Dimension.numbers("n", 0, 9), :numbers(0, 1))
  expect map == first_two_of(Dimension.numbers("n", 0, 9), :numbers(0, 1))
  expect map != first_two_of(Dimension.numbers("m", 0, 9), :numbers(0, 1))
  expect map != first_two_of(Dimension.numbers("n", -1, 9), :numbers(0, 1))
  expect map != first_two_of(Dimension.numbers("n", 0, 10), :numbers(0, 1))

  days = Dimension.dates("n", Date.from_day_number(0), Date.from_day_number(9))
  expect map != first_two_of(days, :dates(Date.from_day_number(0), Date.from_day_number(1)))
}

test "maps differ if a dimension has other labels, but not if it has them in another order" {
  map = first_two_of(Dimension.labels("tag", ["a", "b"]), :all)
  expect map == first_two_of(Dimension.labels("tag", ["b", "a", "b"]), :all)
  expect map != first_two_of(Dimension.labels("tag", ["a", "c"]), :all)
  expect map != first_two_of(Dimension.labels("tag", ["a", "b", "c"]), :labels(["a", "b"]))
}

test "empty maps differ if their dimensions are in another order, or one has more" {
  (x, y) = (Dimension.numbers("x"), Dimension.numbers("y"))
  expect BoxMap<Int>.new([x, y], 1) != BoxMap<Int>.new([y, x], 1)
  expect BoxMap<Int>.new([x, y], 1) != BoxMap<Int>.new([x], 1)
}

test "spans of dates join across the end of a month" {
  var plans = BoxMap<Text>.new([Dimension.dates("day")], size_limit: 1)
  plans.assign([:dates(date(2, 1), date(2, 28))], "winter")
  plans.assign([:dates(date(3, 1), date(3, 20))], "winter")
  expect plans.get([:date(date(3, 20))]) == "winter" and plans.get([:date(date(3, 21))]) is none
}

test "an edit that would exceed the size limit is refused whole, even an erasure" {
  var rates = postage(size_limit: 2)
  expect rates.assign([:all, :numbers(500, 600)], 8) fails :too_large(4, 2)
  expect rates.erase([:labels(["US"]), :numbers(500, 600)]) fails :too_large(3, 2)
  expect rates == postage()
}

test "a full map takes an edit that fits once its slices have merged" {
  var rates = postage(size_limit: 1)
  rates.assign([:labels(["UK"]), :all], 5)
  rates.assign([:labels(["EU"]), :numbers(500, 600)], 5)
  expect rates.size() == 1
}

data Unpriced {}

test "an update whose change fails partway changes nothing" {
  var rates = postage()
  expect rates.update([:all, :all], rate => (rate else fail Unpriced {}) + 1) fails Unpriced {}
  expect rates == postage()
}

fn look_up_each(edit rates: BoxMap<Int>, by_rate: BoxMap<Int>) {
  rates.update([:all, :all], rate => by_rate.get([:number(try rate)]))
}

test "a change that looks up another map passes that map's problem on" {
  var rates = postage()
  by_rate = BoxMap<Int>.new([Dimension.numbers("rate", 1, 4)], size_limit: 1)
  expect look_up_each(edit rates, by_rate) fails :out_of_range("rate")
  expect rates == postage()
}

test "a change that refuses gaps is taken on a box that has none, whatever lies around it" {
  var rates = postage()
  for n in 1..=5 {
    rates.assign([:labels(["US"]), :numbers(n * 100, 1000)], n * 10)
  }

  rates.update([:labels(["US"]), :numbers(100, 299)], rate => match rate {
    some(10) | some(20) => 7
    else => fail Unpriced {}
  })

  expect rates.get([:label("US"), :number(each(100, 299))]) == 7
}

port Tariff {
  raised(rate: Int?) pure -> Int?
}

type Doubling {}

Doubling is Tariff {
  fn raised(self, rate: Int?) -> Int? { try rate * 2 }
}

test "an update asks its change once for each piece of the box" with Tariff = Doubling {} {
  var rates = postage()
  rates.assign([:labels(["US"]), :numbers(500, 1000)], 8)
  rates.update([:labels(["UK", "US"]), :numbers(1, 600)], rate => Tariff.raised(rate))
  expect Tariff.raised.calls.map(call => call.args.rate else 0).sorted() == [0, 5, 8]
}

test "a box with an empty set has no points, so its change is never asked" {
  var rates = postage()
  rates.update([:labels([]), :all], _ => fail Unpriced {})
  expect rates == postage()

  rates.erase([:all, :all])
  rates.update([:labels([]), :all], _ => fail Unpriced {})
  expect rates.size() == 0
}

test "editing a copy leaves the original alone" {
  original = postage()
  var changed = copy original
  changed.erase([:all, :numbers(1, 10)])
  expect original == postage() and changed != original
}

test "a box or a point that doesn't suit the dimensions is refused" {
  var rates = postage()
  expect rates.assign([:all], 8) fails :wrong_count(2, 1)
  expect rates.erase([:all, :numbers(1, 1001)]) fails :out_of_range("grams")
  expect rates.get([:label("EU"), :number(1), :number(1)]) fails :wrong_count(2, 3)
  expect rates.get([:label("UK"), :label("EU")]) fails :wrong_kind("grams")
  expect rates == postage()
}

test "dimensions need different names" {
  dimensions = [Dimension.numbers("day"), Dimension.dates("day")]
  expect BoxMap<Int>.new(dimensions, 10) fails :repeated_dimension("day")
}

test "the entries are the carved-up boxes, in order" {
  var rates = postage()
  rates.assign([:labels(["US", "UK"]), :numbers(500, 1000)], 8)
  expect rates.entries() == [
    Entry { box: [:labels(["EU"]), :numbers(1, 1000)], value: 5 },
    Entry { box: [:labels(["UK"]), :numbers(500, 1000)], value: 8 },
    Entry { box: [:labels(["US"]), :numbers(1, 499)], value: 5 },
    Entry { box: [:labels(["US"]), :numbers(500, 1000)], value: 8 },
  ]
}

test "the slices nest in the order of the dimensions" {
  var rates = postage()
  rates.assign([:labels(["US", "EU"]), :numbers(500, 1000)], 8)
  light = Slice { side: :numbers(1, 499), inner: :value(5) }
  heavy = Slice { side: :numbers(500, 1000), inner: :value(8) }
  abroad = Slice { side: :labels(["EU", "US"]), inner: :slices([light, heavy]) }
  expect rates.slices() == :slices([abroad])
}

test "an empty map has no slices and no entries" {
  var rates = postage()
  rates.erase([:all, :all])
  expect rates.slices() is none and rates.entries().is_empty()
}

test "a listed span has the dates that were assigned" (a: Date, b: Date) {
  span = Side.dates(min(a, b), max(a, b))
  var plans = BoxMap<Bool>.new([Dimension.dates("day")], size_limit: 1)
  plans.assign([span], true)
  expect plans.entries() == [Entry { box: [span], value: true }]
}

test "any labels are told apart by their bytes, and listed in that order" (labels: [Text]) {
  var map = BoxMap<Text>.new([Dimension.labels("tag", labels)], size_limit: labels.size)
  for label in labels { map.assign([:labels([label])], label) }
  in_order = Set.of(labels).keys().sorted_by(label => copy label.bytes)
  expect map.entries() == in_order.map(label => Entry { box: [:labels([label])], value: label })
}

test "the entries in a box stop at its edges, and join up if they differ only beyond them" {
  var rates = postage()
  rates.assign([:labels(["US"]), :numbers(500, 1000)], 8)
  expect rates.entries_in([:all, :numbers(10, 20)])
    == [Entry { box: [:labels(["EU", "US"]), :numbers(10, 20)], value: 5 }]
  expect rates.entries_in([:labels(["UK"]), :all]).is_empty()
  expect rates.entries_in([:all, :all]) == rates.entries()
}

test "gaps join up whatever the values beside them" {
  var rates = postage()
  rates.assign([:labels(["US"]), :all], 8)
  rates.erase([:all, :numbers(901, 1000)])
  expect rates.gaps_in([:all, :numbers(800, 950)])
    == [[:labels(["EU", "US"]), :numbers(901, 950)], [:labels(["UK"]), :numbers(800, 950)]]
}

test "assigning each gap leaves none" {
  var rates = postage()
  rates.erase([:labels(["US"]), :numbers(500, 600)])
  for gap in rates.gaps_in([:all, :all]) { rates.assign(gap, 5) }
  expect rates.gaps_in([:all, :all]).is_empty() and rates.size() == 1
}

test "the size limit doesn't apply to gaps" {
  var line = BoxMap<Int>.new([Dimension.numbers("n")], size_limit: 1)
  line.assign([:numbers(0, 0)], 1)
  expect line.gaps_in([:all]) == [[:numbers(Int.min_value(), -1)], [:numbers(1, Int.max_value())]]
}

test "a listing refuses a box that doesn't suit the dimensions" {
  expect postage().entries_in([:all]) fails :wrong_count(2, 1)
  expect postage().gaps_in([:labels(["FR"]), :all]) fails :unknown_label("region", "FR")
}

test "fixing the first dimension gives what that key holds" {
  by_weight = postage().fix("region", :label("US"))
  expect by_weight.entries() == [Entry { box: [:numbers(1, 1000)], value: 5 }]
  expect postage().fix("region", :label("UK")).size() == 0
}

test "fixing a later dimension merges the slices that differed only elsewhere" {
  var rates = postage()
  rates.assign([:labels(["US"]), :numbers(500, 1000)], 8)
  expect rates.fix("grams", :number(499)).entries()
    == [Entry { box: [:labels(["EU", "US"])], value: 5 }]
  expect rates.fix("grams", :number(500)).size() == 2
}

test "fixing every dimension leaves a map of one point" {
  var point = postage().fix("grams", :number(1)).fix("region", :label("EU"))
  expect point.get([]) == 5 and point.slices() == :value(5) and point.gaps_in([]).is_empty()
  point.erase([])
  expect point.get([]) is none and point.gaps_in([]) == [[]]
}

test "fixing needs one of the dimensions, and one of its keys" {
  expect postage().fix("weight", :number(1)) fails :unknown_dimension("weight")
  expect postage().fix("grams", :number(0)) fails :out_of_range("grams")
}

test "a value that isn't equal to itself stays where it was put, and never merges" {
  var rates = BoxMap<F64>.new([Dimension.labels("region", ["EU", "UK", "US"])], size_limit: 3)
  rates.assign([:all], 1.5)
  for region in ["EU", "UK"] { rates.assign([:labels([region])], 0.0 / 0.0) }
  expect rates.get([:label("UK")])?.is_nan() == true and rates.get([:label("US")]) == 1.5
  expect rates.size() == 3
}

test "slices that share a NaN don't merge again" {
  dimensions = ["year", "grams"].map(name => Dimension.numbers(name))
  var rates = BoxMap<F64>.new(dimensions, size_limit: 9)
  rates.assign([:numbers(1, 2), :numbers(1, 1)], 0.0 / 0.0)
  rates.assign([:numbers(1, 2), :numbers(2, 2)], 1.5)
  for rate in [2.5, 1.5] { rates.assign([:numbers(2, 2), :numbers(2, 2)], rate) }
  expect rates.size() == 4
}

test "a value that's none isn't a gap" {
  var line = BoxMap<Int?>.new([Dimension.numbers("n", 0, 9)], size_limit: 1)
  line.assign([:numbers(0, 4)], none)
  expect line.get([:number(4)]) is some(value) and value is none
  expect line.entries_in([:all]).size == 1 and line.gaps_in([:all]) == [[:numbers(5, 9)]]
}

test "a limit of 0 allows only an empty map" {
  var line = BoxMap<Int>.new([Dimension.numbers("n")], size_limit: 0)
  line.erase([:all])
  expect line.assign([:all], 1) fails :too_large(1, 0)
}

test "a dimension with no labels leaves a map with no points" {
  var map = BoxMap<Int>.new([Dimension.numbers("n"), Dimension.labels("tag", [])], size_limit: 9)
  map.assign([:all, :all], 1)
  expect map.size() == 0 and map.gaps_in([:all, :all]).is_empty()
}

test "a hole in a map of 100 dimensions leaves two boxes for each" {
  dimensions = List.filled_by(100, at => Dimension.numbers("{at}"))
  var map = BoxMap<Int>.new(dimensions, size_limit: 200)
  map.assign(List.filled(100, Side.all), 1)
  hole = List.filled(100, Side.numbers(0, 0))
  map.erase(hole)
  expect map.size() == 200 and map.gaps_in(List.filled(100, Side.all)) == [hole]
}

test "1,000 days of prices for 50,000 products fit in a few megabytes" {
  names = List.filled_by(50_000, n => "product {n}")
  dimensions = [Dimension.numbers("day"), Dimension.labels("product", names)]
  sizes = tasks.isolated(limits: tasks.Limits { memory: 16 << 20 }, () => {
    var prices = BoxMap<Int>.new(dimensions, size_limit: 1000)
    for day in 0..1000 {
      prices.assign([:numbers(day, day), :labels([names[day]])], day)
    }

    var flat = copy prices
    flat.assign([:all, :all], 5)
    for day in 0..1000 { prices.assign([:numbers(day, day), :all], day) }
    (flat.size(), prices.size())
  })

  expect sizes == (1, 1000)
}

// The first `depth` sides are whole, and the rest have one key.
fn spike(dimension_count: Int, depth: Int) -> List<Side> {
  List.filled_by(dimension_count, at => if at < depth { Side.all } else { Side.numbers(0, 0) })
}

// Each spike triples the boxes, and is cheap because the slices on either side of it are shared.
fn nearly_full(dimension_count: Int) -> BoxMap<Int> {
  dimensions = List.filled_by(dimension_count, at => Dimension.numbers("{at}"))
  var map = BoxMap<Int>.new(dimensions, size_limit: 1 << 56)
  for n in 0..=35 { map.assign(spike(dimension_count, dimension_count - n), n) }
  map
}

test "an edit is refused even at the largest size limit" {
  var map = nearly_full(36)
  expect map.assign(spike(36, 0), -1) fails :too_large(size, _) and size == 3.pow(36)
  expect map.size() == 3.pow(35)
}

test "an edit that would leave more boxes than an Int can count is refused" {
  var map = nearly_full(200)
  expect map.erase(spike(200, 0)) fails :too_large(size, _) and size == Int.max_value()
  expect map.size() == 3.pow(35)
}

test "a refusal writes both of its numbers with commas" {
  var line = BoxMap<Int>.new([Dimension.numbers("n")], size_limit: 1000)
  for n in 1..=1000 { line.assign([:numbers(n, n)], n) }
  expect line.assign([:numbers(1001, 1001)], 1001) fails Problem(problem)
    and "{problem}" == "the edit would leave 1,001 boxes, and the size limit is 1,000"
  expect line.size() == 1000
}

expect "{Problem.too_large(4, 2)}" == "the edit would leave 4 boxes, and the size limit is 2"
expect "{Problem.wrong_count(1, 2)}" == "the map has 1 dimension, not 2"
expect "{Problem.wrong_count(1000, 1001)}" == "the map has 1,000 dimensions, not 1,001"
expect "{Problem.repeated_dimension("day")}" == "two dimensions are named day"
expect "{Problem.unknown_dimension("day")}" == "no dimension is named day"
expect "{Problem.wrong_kind("day")}" == "day has another kind of key"
expect "{Problem.backward_range("day")}" == "a range of day ends before it begins"
expect "{Problem.out_of_range("day")}" == "a key is outside the range of day"
expect "{Problem.unknown_label("region", "FR")}" == `region has no label "FR"`
expect "{Problem.repeated_label("region", "US")}" == `region already has a label "US"`
expect "{Side.all}, {Side.labels([])}" == "all, no labels"
