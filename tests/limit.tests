// Examples of edits at and over the size limit, through the public interface alone.

import boxmap { BoxMap, Difference, Dimension, Entry, Problem, Side }
import time { Date }
import ./cards { card }
import /test/share/helpers { tens }

fn region_name(n: Int) -> Text { "r{n.zero_pad(2)}" }

// One map has a value for each region and the other for each band of weights, so their slices
// cross.
fn crossing_maps(size_limit: Size) -> (BoxMap<Int>, BoxMap<Int>) {
  region = Dimension.labels("region", List.filled_by(40, region_name))
  dimensions = [region, Dimension.numbers("grams", 0, 399)]
  var by_region = BoxMap<Int>.new(dimensions, size_limit)
  var by_weight = BoxMap<Int>.new(dimensions, size_limit)
  for n in 0..40 {
    by_region.assign([:labels([region_name(n)]), :all], n)
    by_weight.assign([:all, tens(n)], n * 100)
  }

  (by_region, by_weight)
}

// Leaves just four kinds of region.
fn folded(by_region: Int?, by_weight: Int?) -> Int? { (try by_region) % 4 + try by_weight }

test "a combine with ten times as many pieces as the limit is made if they merge to fit" {
  var (map, second) = crossing_maps(size_limit: 160)
  map.combine([:all, :all], second, folded)
  expect map.size() == 160 and map.get([:label("r06"), :number(25)]) == 202
  every_fourth = Side.labels(List.filled_by(10, n => region_name(n * 4)))
  expect map.entries()[0] == Entry { box: [every_fourth, :numbers(0, 9)], value: 0 }
}

test "a combine that's one box over the limit is refused" {
  var (map, second) = crossing_maps(size_limit: 159)
  before = copy map
  expect map.combine([:all, :all], second, folded) fails Problem.too_large(160, 159)
  expect map == before
}

test "a refusal counts slices apart if they differ only outside the box" {
  var (map, second) = crossing_maps(size_limit: 160)
  before = copy map
  expect map.combine([:all, :numbers(0, 199)], second, folded) fails Problem.too_large(840, 160)
  expect map == before
}

data LastPiece {}

fn folded_but_for_last(by_region: Int?, by_weight: Int?) -> Int? {
  if by_region == 39 and by_weight == 3900 { fail LastPiece {} }
  folded(by_region, by_weight)
}

test "a rule's own failure comes before a refusal, even at the last piece" {
  var (map, second) = crossing_maps(size_limit: 40)
  before = copy map
  expect map.combine([:all, :all], second, folded_but_for_last) fails LastPiece {}
  expect map == before
}

test "a refusal of one box says so" {
  var line = BoxMap<Int>.new([Dimension.numbers("n")], size_limit: 0)
  expect line.assign([:all], 1) fails Problem(problem)
    and "{problem}" == "the edit would leave 1 box, and the size limit is 0"
}

test "a map from fix has the original's limit, and is edited apart from it" {
  cents = card(size_limit: 3)
  var in_us = cents.fix("region", :label("US"))
  expect in_us.assign([:numbers(2001, 3000)], 700) fails :too_large(4, 3)
  expect in_us.rename_label("region", "US", "USA") fails :unknown_dimension("region")
  in_us.assign([:numbers(2001, 5000)], 700)
  expect in_us.entries() == [
    Entry { box: [:numbers(1, 1000)], value: 450 },
    Entry { box: [:numbers(1001, 2000)], value: 900 },
    Entry { box: [:numbers(2001, 5000)], value: 700 },
  ]

  expect cents.get([:label("US"), :number(2500)]) == 900
}

fn date(month: time.Month, day: time.Day) -> Date { Date { year: 2028, month, day } }

test "an overlay fills a leap day that was erased from a full map" {
  var map = BoxMap<Int>.new([Dimension.dates("day", date(2, 1), date(3, 31))], size_limit: 2)
  map.assign([:all], 5)
  whole = copy map
  leap_day = Side.dates(date(2, 29), date(2, 29))
  map.erase([leap_day])
  expect map.entries() == [
    Entry { box: [:dates(date(2, 1), date(2, 28))], value: 5 },
    Entry { box: [:dates(date(3, 1), date(3, 31))], value: 5 },
  ]

  expect whole.differences(map) == [Difference { box: [leap_day], first: 5, second: none }]
  map.overlay([:all], whole)
  expect map.size() == 1 and map == whole
}
