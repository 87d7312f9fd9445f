// The time that edits take, with floats. Those aren't in a script, since `stet prove` would then
// try the package's claims on floats, and they don't hold for a NaN.

import boxmap { BoxMap, Dimension, Key, Side }

fn one(n: Int) -> Side { :numbers(n, n) }
fn tens(n: Int) -> Side { :numbers(n * 10, n * 10 + 9) }

test "repricing the second half of next year's card takes seconds" {
  set_time_limit(120s)
  dimensions = ["year", "postcode", "grams"].map(name => Dimension.numbers(name))
  var card = BoxMap<F64>.new(dimensions, size_limit: 1_000_000)
  for n in 0..550 * 550 {
    card.assign([:numbers(2026, 2027), tens(n / 550), tens(n % 550)], F64(n))
  }

  for n in 275 * 550..550 * 550 {
    card.assign([one(2027), tens(n / 550), tens(n % 550)], F64(n + 5_000_000))
  }

  expect card.size() == 605_000
  expect card.get([:number(2027), :number(5499), :number(5499)]) == 5_302_499.0
  expect card.get([:number(2026), :number(5499), :number(5499)]) == 302_499.0
  expect card.get([:number(2027), :number(10), :number(0)]) == 550.0
}
