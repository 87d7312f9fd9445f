// Examples of renaming a label, through the public interface alone.

import boxmap { BoxMap, Difference, Dimension }
import ./cards { card, listing, regions }

test "a label keeps its values and its gaps, and its old name is unknown" {
  var cents = card()
  cents.rename_label("region", "UK", "GB")
  expect listing(cents) == "[EU or GB, 1 to 2000] 450; [US, 1 to 1000] 450; [US, 1001 to 5000] 900"
  expect "{cents.gaps_in([:all, :all])}" == "[[EU or GB, 2001 to 5000]]"
  expect cents.get([:label("GB"), :number(1500)]) == 450
  expect cents.get([:label("UK"), :number(1500)]) fails :unknown_label("region", "UK")
}

test "a later edit knows the label by its new name" {
  var cents = card()
  cents.rename_label("region", "US", "USA")
  cents.assign([:labels(["USA"]), :numbers(1001, 2000)], 450)
  expect listing(cents)
    == "[EU or UK, 1 to 2000] 450; [USA, 1 to 2000] 450; [USA, 2001 to 5000] 900"
}

test "another dimension keeps its label of the same name" {
  var routes = BoxMap<Int>.new([regions("from"), regions("to")], size_limit: 1000)
  routes.assign([:labels(["EU"]), :labels(["UK", "US"])], 9)
  routes.assign([:labels(["UK"]), :labels(["UK"])], 5)
  routes.rename_label("to", "UK", "GB")
  expect listing(routes) == "[EU, GB or US] 9; [UK, GB] 5"
}

test "an earlier copy keeps the old name" {
  var cents = card()
  earlier = copy cents
  cents.rename_label("region", "UK", "GB")
  expect listing(earlier) == listing(card())
  expect earlier.differences(cents) == [
    Difference { box: [:labels(["GB"]), :numbers(1, 2000)], first: none, second: 450 },
    Difference { box: [:labels(["UK"]), :numbers(1, 2000)], first: 450, second: none },
  ]

  cents.rename_label("region", "GB", "UK")
  expect cents == earlier
}

test "a label with no values is renamed, even with a limit of 0, and in that map alone" {
  region = regions()
  var map = BoxMap<Int>.new([region], size_limit: 0)
  other = BoxMap<Int>.new([region], size_limit: 0)
  map.rename_label("region", "UK", "GB")
  expect "{map.gaps_in([:all])}" == "[[EU or GB or US]]"
  expect "{other.gaps_in([:all])}" == "[[EU or UK or US]]"
}

test "a rename needs one of the dimensions, and one of its labels" {
  var cents = card()
  expect cents.rename_label("zone", "UK", "GB") fails :unknown_dimension("zone")
  expect cents.rename_label("grams", "UK", "GB") fails :wrong_kind("grams")
  expect cents.rename_label("region", "uk", "GB") fails :unknown_label("region", "uk")
  expect cents.rename_label("region", "FR", each("FR", "US")) fails :unknown_label("region", "FR")
  expect cents == card()

  var days = BoxMap<Int>.new([Dimension.dates("day")], size_limit: 0)
  expect days.rename_label("day", "UK", "UK") fails :wrong_kind("day")
}

test "renaming a label to its own name changes nothing" {
  var cents = card()
  cents.rename_label("region", "UK", "UK")
  expect cents == card()
}

test "another label's name is refused, even if the two agree or have no values" {
  var cents = card()
  expect cents.rename_label("region", "UK", "US") fails :repeated_label("region", "US")
  expect cents.rename_label("region", "UK", "EU") fails :repeated_label("region", "EU")
  expect cents == card()

  cents.erase([:labels(["US"]), :all])
  expect cents.rename_label("region", "UK", "US") fails :repeated_label("region", "US")
  expect cents.rename_label("region", "US", "UK") fails :repeated_label("region", "UK")
}

test "a label is listed at its new name's place" {
  var cents = card()
  cents.rename_label("region", "US", "America")
  cents.rename_label("region", "EU", "eu ")
  expect listing(cents)
    == "[America, 1 to 1000] 450; [America, 1001 to 5000] 900; [UK or eu , 1 to 2000] 450"
}

test "the second map of an overlay is matched by the new name" {
  var promotion = BoxMap<Int>.new([Dimension.labels("region", ["GB", "US"])], size_limit: 1)
  promotion.assign([:labels(["GB"])], 300)
  promotion.rename_label("region", "US", "CH")
  promotion.rename_label("region", "GB", "UK")
  var cents = card()
  cents.overlay([:all, :numbers(1, 2000)], promotion)
  expect listing(cents)
    == "[EU, 1 to 2000] 450; [UK, 1 to 2000] 300; [US, 1 to 1000] 450; [US, 1001 to 5000] 900"
}

test "values that == can't vouch for stay exactly as they were" {
  nan = 0.0 / 0.0
  var map = BoxMap<F64>.new([Dimension.numbers("day"), regions()], size_limit: 3)
  map.assign([:numbers(1, 1), :all], 0.0)
  map.assign([:numbers(3, 3), :all], -0.0)
  map.assign([:numbers(5, 5), :all], nan)
  map.rename_label("region", "EU", "Zone 1")
  expect map.entries().map(entry => entry.value.bits()) == [0.0, -0.0, nan].map(x => x.bits())
}

test "two labels swap names through a third" {
  var cents = card()
  for (label, new_label) in [("UK", "spare"), ("US", "UK"), ("spare", "US")] {
    cents.rename_label("region", label, new_label)
  }

  expect cents.get([:label("UK"), :number(1500)]) == 900
    and cents.get([:label("US"), :number(1500)]) == 450
}
