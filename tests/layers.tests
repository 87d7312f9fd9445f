// Examples of the calls that take two maps, through the public interface alone.

import boxmap { BoxMap, Difference, Dimension, Side }
import time { Date }
import ./cards { card, listing, regions }

fn promotion() -> BoxMap<Int> {
  dimensions = [Dimension.numbers("grams", 1, 9000), Dimension.labels("region", ["UK", "US"])]
  var cents = BoxMap<Int>.new(dimensions, size_limit: 1000)
  cents.assign([:numbers(1001, 2000), :labels(["US"])], 450)
  cents.assign([:numbers(4001, 9000), :labels(["UK"])], 300)
  cents
}

fn empty(dimensions: [Dimension]) -> BoxMap<Int> { BoxMap.new(dimensions, size_limit: 1000) }

test "a second map may have fewer dimensions, other labels and another type of value" {
  var zones = BoxMap<Text>.new([Dimension.labels("region", ["CH", "UK", "US"])], size_limit: 1000)
  zones.assign([:labels(["CH", "US"])], "remote")
  var cents = card()
  cents.combine([:all, :all], zones, (price, zone) => {
    if zone == "remote" { try price + 50 } else { price }
  })

  expect listing(cents) == "[EU or UK, 1 to 2000] 450; [US, 1 to 1000] 500; [US, 1001 to 5000] 950"
}

test "an overlay takes the second map's values at the keys that this one has" {
  var cents = card()
  cents.overlay([:all, :all], promotion())
  expect listing(cents)
    == "[EU, 1 to 2000] 450; [UK, 1 to 2000] 450; [UK, 4001 to 5000] 300; "
      + "[US, 1 to 2000] 450; [US, 2001 to 5000] 900"
  expect cents.dimensions == card().dimensions and cents.size_limit == 1000
}

test "an overlay stops at its box" {
  var cents = card()
  cents.overlay([:labels(["US"]), :all], promotion())
  expect listing(cents) == "[EU or UK, 1 to 2000] 450; [US, 1 to 2000] 450; [US, 2001 to 5000] 900"
}

data NoBasePrice {}

fn lower(price: Int?, offer: Int?) -> Int? {
  offered = offer else return price
  min(price else fail NoBasePrice {}, offered)
}

test "a rule fails the whole edit, but only for a point of the box" {
  var cents = card()
  expect cents.combine([:all, :all], promotion(), lower) fails NoBasePrice {}
  expect cents == card()

  cents.combine([:all, :numbers(1, 4000)], promotion(), lower)
  expect listing(cents) == "[EU or UK, 1 to 2000] 450; [US, 1 to 2000] 450; [US, 2001 to 5000] 900"
}

test "only the merged outcome counts against the limit" {
  n = Dimension.numbers("n", 1, 10)
  var map = BoxMap<Int>.new([n], size_limit: 1), halves = empty([n])
  map.assign([:all], 5)
  halves.assign([:numbers(1, 5)], 1)
  halves.assign([:numbers(6, 10)], 2)
  expect map.overlay([:all], halves) fails :too_large(2, 1)
  expect listing(map) == "[1 to 10] 5"

  map.combine([:all], halves, (_, _) => 7)
  expect listing(map) == "[1 to 10] 7"
}

test "the second map's limit doesn't count, though its boxes multiply in this map's order" {
  (x, y) = (Dimension.numbers("x", 1, 3), Dimension.numbers("y", 1, 2))
  var second = BoxMap<Int>.new([y, x], size_limit: 2)
  second.assign([:numbers(1, 1), :all], 1)
  second.assign([:numbers(2, 2), :numbers(2, 2)], 2)

  var roomy = BoxMap<Int>.new([x, y], size_limit: 4), tight = BoxMap<Int>.new([x, y], size_limit: 3)
  roomy.overlay([:all, :all], second)
  expect listing(roomy)
    == "[1 to 1, 1 to 1] 1; [2 to 2, 1 to 1] 1; [2 to 2, 2 to 2] 2; [3 to 3, 1 to 1] 1"
  expect tight.overlay([:all, :all], second) fails :too_large(4, 3)
  expect tight.size() == 0
}

test "a dimension that doesn't match is refused, even if the box or either map is empty" {
  var cents = each(card(), empty(card().dimensions))
  before = copy cents
  box = [each(Side.all, Side.labels([])), Side.all]
  by_day = empty([regions(), Dimension.dates("day")])
  expect cents.overlay(box, by_day) fails :unknown_dimension("day")
  expect cents.overlay(box, empty([Dimension.dates("grams")])) fails :wrong_kind("grams")
  expect cents.overlay(box, empty([Dimension.labels("grams", [])])) fails :wrong_kind("grams")
  expect cents.overlay(box, empty([Dimension.numbers("region")])) fails :wrong_kind("region")
  expect cents == before
}

test "a box has to suit this map, whatever the second one has" {
  var cents = card()
  expect cents.overlay([:all], promotion()) fails :wrong_count(2, 1)
  expect cents.overlay([:all, :numbers(1, 9000)], promotion()) fails :out_of_range("grams")
  expect cents.overlay([:all, :numbers(2, 1)], empty([
    Dimension.dates("day"),
  ])) fails :backward_range("grams")
  expect cents == card()
}

fn right_half() -> BoxMap<Int> {
  var map = empty([Dimension.numbers("a"), Dimension.numbers("b")])
  map.assign([:numbers(0, Int.max_value()), :all], 1)
  map
}

fn right_half_plus_ten() -> BoxMap<Int> {
  var map = right_half(), ten = empty([])
  ten.assign([], 10)
  map.combine([:all, :all], ten, (a, b) => (a else 0) + (b else 0))
  map
}

test "a map with no dimensions applies to every point of unbounded ones" {
  (least, most) = (Int.min_value(), Int.max_value())
  expect listing(right_half_plus_ten())
    == "[{least} to -1, {least} to {most}] 10; [0 to {most}, {least} to {most}] 11"
}

test "a map can be combined with itself" {
  var cents = card()
  cents.combine([:all, :all], cents, (a, b) => try a + try b)
  expect listing(cents) == "[EU or UK, 1 to 2000] 900; [US, 1 to 1000] 900; [US, 1001 to 5000] 1800"
}

test "a second map with a dimension of no labels is uncovered everywhere" {
  var cents = card()
  cents.combine([:all, :all], empty([Dimension.labels("region", [])]), (_, second) => second)
  expect cents.size() == 0
}

test "an overlay takes a value that's none, which isn't a gap" {
  n = Dimension.numbers("n", 0, 9)
  var line = BoxMap<Int?>.new([n], size_limit: 2), second = BoxMap<Int?>.new([n], size_limit: 1)
  line.assign([:all], 5)
  second.assign([:numbers(0, 4)], none)
  line.overlay([:all], second)
  expect line.entries().map(entry => entry.value) == [none, 5]
}

fn shown(value: Int?) -> Text {
  if value is some(number) { "{number}" } else { "uncovered" }
}

fn changes(first: BoxMap<Int>, second: BoxMap<Int>) -> Text {
  differences = first.differences(second)
  differences.map(each => "{each.box} {shown(each.first)}, {shown(each.second)}").join("; ")
}

fn next_year(labels: [Text]) -> BoxMap<Int> {
  empty([Dimension.numbers("grams", 1, 6000), Dimension.labels("region", labels)])
}

test "differences cover the keys of both maps, in the first one's order of dimensions" {
  var next = next_year(["CH", "EU", "US"])
  next.assign([:numbers(1, 2000), :all], 450)
  next.assign([:numbers(1001, 6000), :labels(["US"])], 900)
  next.assign([:numbers(1001, 3000), :labels(["US"])], 950)
  expect changes(card(), next)
    == "[CH, 1 to 2000] uncovered, 450; [UK, 1 to 2000] 450, uncovered; "
      + "[US, 1001 to 3000] 900, 950; [US, 5001 to 6000] uncovered, 900"
}

test "maps with the same values have no differences, whatever keys they leave uncovered" {
  var next = next_year(["CH", "EU", "UK", "US"])
  for entry in card().entries() { next.assign(entry.box.reversed(), entry.value) }
  expect card().differences(next).is_empty() and next.differences(card()).is_empty()
}

test "differences need the same dimensions, whichever map comes first" {
  by_region = empty([regions()])
  expect card().differences(by_region) fails :unknown_dimension("grams")
  expect by_region.differences(card()) fails :unknown_dimension("grams")

  by_date = empty([Dimension.dates("grams"), regions()])
  expect card().differences(by_date) fails :wrong_kind("grams")
  expect by_date.differences(card()) fails :wrong_kind("grams")
}

test "differences reach both ends of unbounded dimensions" {
  (least, most) = (Int.min_value(), Int.max_value())
  expect right_half().differences(right_half_plus_ten()) == [
    Difference { box: [:numbers(least, -1), :numbers(least, most)], first: none, second: 10 },
    Difference { box: [:numbers(0, most), :numbers(least, most)], first: 1, second: 11 },
  ]
}

fn whole_year(year: time.Year) -> BoxMap<Int> {
  days = Dimension.dates("day", Date { year, month: 1, day: 1 }, Date { year, month: 12, day: 31 })
  var map = BoxMap<Int>.new([days], size_limit: 1)
  map.assign([:all], 5)
  map
}

test "differences leave out the keys between two maps, and no size limit applies" {
  expect changes(whole_year(2029), whole_year(2027))
    == "[2027-01-01 to 2027-12-31] uncovered, 5; [2029-01-01 to 2029-12-31] 5, uncovered"
}

test "a value that isn't equal to itself is a difference" {
  var point = BoxMap<F64>.new([], size_limit: 1)
  point.assign([], 0.0 / 0.0)
  expect point.differences(point).size == 1
}
