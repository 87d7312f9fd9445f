// A year of postage rates, by region, weight and date.

import boxmap { BoxMap, Dimension, Entry }
import time { Date }

type Euros = Decimal(2)

fn date(month: time.Month, day: time.Day) -> Date { Date { year: 2027, month, day } }

fn print_rates(title: Str, entries: [Entry<Euros>]) {
  Console.print(title)
  for entry in entries { Console.print("  {entry.box}: {entry.value}") }
}

fn main() {
  region = Dimension.labels("region", ["EU", "UK", "US"])
  grams = Dimension.numbers("grams", 1, 5000)
  day = Dimension.dates("day", date(1, 1), date(12, 31))
  var rates = BoxMap<Euros>.new([region, grams, day], size_limit: 1000)

  rates.assign([:all, :numbers(1, 2000), :all], 4.50)
  rates.assign([:labels(["EU", "UK"]), :numbers(2001, 5000), :all], 9.00)

  // December has a surcharge. `try` leaves a point uncovered if it has no rate.
  rates.update([:all, :all, :dates(date(12, 1), date(12, 31))], rate => try rate + 1.25)
  print_rates("All rates", rates.entries())

  if rates.get([:label("UK"), :number(2500), :date(date(12, 24))]) is some(rate) {
    Console.print("2500 g to the UK on December 24 costs {rate}")
  }

  for gap in rates.gaps_in([:all, :all, :all]) { Console.print("No rate for {gap}") }

  print_rates("Rates on June 1", rates.fix("day", :date(date(6, 1))).entries())
}
