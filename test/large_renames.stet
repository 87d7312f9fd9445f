// Renames labels in maps of 300,000 boxes, with their dimension first, in the middle and last, and
// in maps with many labels or dimensions.

import boxmap { BoxMap, Dimension, Key, Side }
import tasks
import ./share/helpers { check, large_zoned_card, tens }

// A dimension, and the sides and keys of its slices.
data Axis { dimension: Dimension, sides: List<Side>, keys: List<Key> }

fn labels(name: Str, count: Size) -> Axis {
  all = List.filled_by(count, n => n.zero_pad(6))
  Axis {
    dimension: Dimension.labels(name, all),
    sides: all.map(label => Side.labels([label])),
    keys: all.map(label => Key.label(label)),
  }
}

fn ranges(name: Str, count: Size) -> Axis {
  Axis {
    dimension: Dimension.numbers(name),
    sides: List.filled_by(count, tens),
    keys: List.filled_by(count, n => Key.number(n * 10)),
  }
}

// Each box has its own value, which counts up from 0 in the order of the slices.
fn card(axes: [Axis]) -> BoxMap<Int> {
  everything = axes.map(_ => Side.all)
  var map = BoxMap<Int>.new(axes.map(axis => axis.dimension), size_limit: 300_000)
  map.assign(everything, 0)
  for axis in axes {
    var places = BoxMap<Int>.new([axis.dimension], size_limit: axis.sides.size)
    for place, side in axis.sides { places.assign([side], place) }
    map.combine(everything, places, (value, place) => (try value) * axis.sides.size + try place)
  }

  map
}

// Moves the first region past all the others and back, five times. The limit stops the script if a
// rename compares every pair of a level's labels.
fn check_card(axes: [Axis]) {
  original = card(axes)
  check("the card's size", original.size() == 300_000)
  point =
    axes.map(axis => if axis.dimension.name == "region" { Key.label("last") } else { axis.keys[0] })
  tasks.isolated(limits: tasks.Limits { cpu: :total(10s) }, () => {
    var map = copy original
    for _ in 0..5 {
      map.rename_label("region", "000000", "last")
      check("a renamed card", map.get(point) == 0 and map.size() == 300_000)
      map.rename_label("region", "last", "000000")
    }

    check("a card that's renamed back", map == original)
  })
}

// The limit stops the script if each day and weight gets its own copy of the zones.
fn check_shared_zones() {
  rates = large_zoned_card(size_limit: 300_000)
  outcome = tasks.isolated(limits: tasks.Limits { memory: 64 << 20 }, () => {
    var map = copy rates
    map.rename_label("region", "000007", "last")
    (map.size(), map.get([:number(20), :number(20), :label("last")]))
  })

  check("shared zones", outcome == (300_000, 5027))
}

// The limit stops the script if it stores anything for each label of each slice.
fn check_many_labels_in_each_slice() {
  (days, products) = (ranges("day", 10_000), labels("product", 100_000))
  price = tasks.isolated(limits: tasks.Limits { memory: 64 << 20 }, () => {
    var prices = BoxMap<Int>.new([days.dimension, products.dimension], size_limit: 20_000)
    prices.assign([:numbers(0, 99_999), :all], -1)
    for n, day in days.sides { prices.assign([day, products.sides[n]], n) }
    prices.rename_label("product", "000007", "last")
    prices.get([days.keys[7], :label("last")])
  })

  check("many labels", price == 7)
}

// A rename recurses once for each dimension above its own, and the proofs don't cover the stack.
fn check_many_dimensions(count: Size) {
  dimensions = List.filled_by(count, at => Dimension.labels("{at}", ["a", "b"]))
  var map = BoxMap<Int>.new(dimensions, size_limit: 1)
  map.assign(List.filled(count, Side.labels(["a"])), 1)
  map.rename_label("{count - 1}", "a", "c")
  check("deep rename", map.get(List.filled(count - 1, Key.label("a")) + [Key.label("c")]) == 1)
}

fn main() {
  (region, grams, day) = (labels("region", 200), ranges("grams", 50), ranges("day", 30))
  check_card([region, grams, day])
  check_card([grams, region, day])
  check_card([grams, day, region])
  check_card([labels("region", 10_000), day])
  check_card([day, labels("region", 10_000)])
  check_card([labels("product", 10_000), labels("region", 30)])
  check_shared_zones()
  check_many_labels_in_each_slice()
  check_many_dimensions(10_000)
}
