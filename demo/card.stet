// A small rate card. README.md shows this program.

import boxmap { BoxMap, Dimension }

fn main() {
  region = Dimension.labels("region", ["EU", "UK", "US"])
  grams = Dimension.numbers("grams", 1, 5000)
  var cents = BoxMap<Int>.new([region, grams], size_limit: 1000)

  cents.assign([:all, :numbers(1, 2000)], 450)
  cents.assign([:labels(["US"]), :numbers(1001, 5000)], 900)

  if cents.get([:label("US"), :number(1500)]) is some(price) { Console.print("{price}") }
  for entry in cents.entries() { Console.print("{entry.box} costs {entry.value}") }
  for gap in cents.gaps_in([:all, :all]) { Console.print("{gap} has no price") }
}
