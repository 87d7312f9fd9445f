// Combines and compares maps of 300,000 boxes whose dimensions are in different orders, and maps
// with many labels or dimensions. Each would take far too long, or too much memory, if a call
// went by points or by every pair of slices.

import boxmap { BoxMap, Dimension, Side }
import tasks
import ./share/helpers { check, one, tens }

fn everything(map: BoxMap<Int>) -> List<Side> { map.dimensions.map(_ => Side.all) }

// The second card has one more region, and every 100th of its rates is a cent higher.
fn check_rate_cards() {
  regions = List.filled_by(200, n => "region {n}")
  (grams, day) = (Dimension.numbers("grams"), Dimension.numbers("day"))
  var first = BoxMap<Int>.new([Dimension.labels("region", regions), grams, day], 300_000)
  var second = BoxMap<Int>.new([day, grams, Dimension.labels("region", regions + ["new"])], 300_000)
  for n in 0..300_000 {
    box: List<Side> = [:labels([regions[n / 1500]]), tens(n / 30 % 50), tens(n % 30)]
    first.assign(box, n * 2)
    second.assign(box.reversed(), n * 2 + Int(n % 100 == 0))
  }

  check("differences", first.differences(second).size == 3000)
  check("differences the other way", second.differences(first).size == 3000)
  var raised = copy first
  raised.overlay(everything(first), second)
  check("overlay", raised.size() == 300_000 and raised.differences(first).size == 3000)
  second.combine(everything(second), first, (a, b) => if a == b { none } else { a })
  check("combine", second.size() == 3000)
}

// Has 2 on the diagonal, and 1 elsewhere.
fn diagonal(dimensions: [Dimension]) -> BoxMap<Int> {
  var map = BoxMap<Int>.new(dimensions, size_limit: 300_000)
  for start in 0..100_000 by 1000 {
    var rows = BoxMap<Int>.new(dimensions, size_limit: 3000)
    for n in start..start + 1000 {
      rows.assign([one(n), :all], 1)
      rows.assign([one(n), one(n)], 2)
    }

    map.overlay([:numbers(start, start + 999), :all], rows)
  }

  map
}

// Each of the 100,000 rows crosses every column, though there are few boxes in either order.
fn check_diagonal() {
  (x, y) = (Dimension.numbers("x", 0, 99_999), Dimension.numbers("y", 0, 99_999))
  (first, second) = (diagonal([x, y]), diagonal([y, x]))
  check("diagonal", first.size() == 299_998 and first.differences(second).is_empty())
}

// Two slices have every other one of 10,000 labels, and 5,000 boxes each.
fn check_scattered_labels() {
  names = List.filled_by(10_000, n => n.zero_pad(5))
  grams = Dimension.numbers("grams")
  var by_weight = BoxMap<Int>.new([grams], size_limit: 5000)
  for n in 0..5000 { by_weight.assign([tens(n)], n) }
  var rates = BoxMap<Int>.new([Dimension.labels("product", names), grams], size_limit: 10_000)
  rates.assign([:labels(List.filled_by(5000, n => names[n * 2])), :all], 5000)
  rates.combine([:all, :all], by_weight, (base, rate) => (base else 0) + try rate)

  var wider = BoxMap<Int>.new([Dimension.labels("product", names + ["00001a"]), grams], 10_000)
  wider.overlay([:all, :all], rates)
  check("scattered labels", wider.size() == 10_000 and wider.differences(rates).is_empty())
}

// In the other order, these 10,000 boxes are 100 million. A few columns of them are cheap.
fn check_small_box() {
  (x, y) = (Dimension.numbers("x"), Dimension.numbers("y"))
  var stairs = BoxMap<Int>.new([y, x], size_limit: 10_000)
  for n in 0..10_000 { stairs.assign([one(n), :numbers(n, n + 9999)], n) }
  var map = BoxMap<Int>.new([x, y], size_limit: 100_000)
  map.overlay([:numbers(9999, 10_000), :all], stairs)
  check("small box", map.size() == 19_999)
}

fn filled(dimensions: [Dimension], value: Int) -> BoxMap<Int> {
  var map = BoxMap<Int>.new(dimensions, size_limit: 1)
  map.assign(everything(map), value)
  map
}

fn check_many_dimensions(first_order: [Dimension], second_order: [Dimension]) {
  var map = filled(first_order, 1)
  second = filled(second_order, 2)
  check("deep differences", map.differences(second).size == 1)
  map.overlay(everything(map), second)
  check("deep overlay", map == filled(first_order, 2))
}

fn main() {
  check_rate_cards()
  check_diagonal()
  tasks.isolated(limits: tasks.Limits { memory: 64 << 20 }, () => {
    check_scattered_labels()
    check_small_box()
  })

  dimensions = List.filled_by(10_000, at => Dimension.numbers("{at}"))
  check_many_dimensions(dimensions, dimensions)
  check_many_dimensions(dimensions[..2000], dimensions[..2000].reversed())
}
