// Runs each call on a map of a million boxes, on maps with 10,000 slices side by side, on one with
// 100,000 labels under each of its slices, and on one of 10,000 dimensions.

import boxmap { BoxMap, Dimension, Key, Side }
import tasks
import ./share/helpers { check, tens }

fn check_million_boxes() {
  regions = List.filled_by(200, n => "region {n}")
  dimensions = [
    Dimension.labels("region", regions),
    Dimension.numbers("grams", 0, 999),
    Dimension.numbers("zone", 0, 509),
  ]

  var rates = BoxMap<Int>.new(dimensions, size_limit: 1_000_000)
  for n in 0..1_000_000 {
    rates.assign([:labels([regions[n / 5000]]), tens(n / 50 % 100), tens(n % 50)], n)
  }

  check("lookup", rates.get([:label("region 199"), :number(999), :number(499)]) == 999_999)
  check("entries", rates.entries().size == 1_000_000)
  check("slices", rates.slices() is some(:slices(by_region)) and by_region.size == 200)
  check("entries in a box", rates.entries_in([:all, :all, :numbers(5, 15)]).size == 40_000)
  check("gaps", rates.gaps_in([:all, :all, :all]).size == 1)
  check("fix", rates.fix("zone", :number(0)).size() == 20_000)

  before = copy rates
  rates.assign([:all, :all, tens(50)], -1) catch :too_large(size, _) {
    check("the refused size", size == 1_020_000)
  }

  check("refusal", rates == before)
  rates.update([:all, :all, :all], _ => 0)
  check("merging", rates.size() == 1)
}

fn check_wide_level(dimension: Dimension, sides: [Side]) {
  var map = BoxMap<Int>.new([dimension], size_limit: sides.size)
  for n, side in sides { map.assign([side], n) }
  map.update([:all], value => try value / 2)
  check("pairs in {dimension.name}", map.entries_in([:all]).size == sides.size / 2)
}

// The limit stops the script if it stores anything for each label of each slice.
fn check_many_labels_in_each_slice() {
  products = List.filled_by(100_000, n => "product {n}")
  dimensions = [Dimension.numbers("day"), Dimension.labels("product", products)]
  sizes = tasks.isolated(limits: tasks.Limits { memory: 64 << 20 }, () => {
    var prices = BoxMap<Int>.new(dimensions, size_limit: 20_000)
    for n in 0..10_000 { prices.assign([tens(n), :labels([products[n]])], n) }
    listed = prices.entries_in([:all, :all]).size
    prices.update([:numbers(0, 99_999), :all], price => price else -1)
    filled = prices.size()
    prices.assign([:all, :all], 5)
    (listed, filled, prices.size())
  })

  check("many labels", sizes == (10_000, 20_000, 1))
}

// Each call recurses once for each dimension, and the proofs don't cover running out of stack.
fn check_many_dimensions(count: Size) {
  dimensions = List.filled_by(count, at => Dimension.numbers("{at}"))
  everything = List.filled(count, Side.all)
  var map = BoxMap<Int>.new(dimensions, size_limit: 1)
  map.assign(everything, 1)
  before = copy map
  map.update(everything, value => try value + 1)

  check("deep lookup", map.get(List.filled(count, Key.number(0))) == 2)
  check("deep comparison", map != before)
  check("deep slices", map.slices() is some(:slices([_])))
  check(
    "deep listings",
    map.entries_in(everything).size == 1 and map.gaps_in(everything).is_empty(),
  )
  check("deep fix", map.fix("{count - 1}", :number(0)).size() == 1)
}

fn main() {
  check_million_boxes()
  check_many_labels_in_each_slice()
  check_many_dimensions(10_000)
  check_wide_level(Dimension.numbers("postcode"), List.filled_by(10_000, tens))
  products = List.filled_by(10_000, n => "product {n}")
  check_wide_level(Dimension.labels("product", products), products.map(name => Side.labels([name])))
}
