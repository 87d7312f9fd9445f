// Fills and reprices cards of 300,000 boxes, a box at a time, where the slices of the first
// dimension are nearly alike. Each would take minutes if every edit compared them from their start.

import boxmap { BoxMap, Dimension, Key, Side }
import tasks
import ./share/helpers { check, one, tens, yearly_dimensions }

fn point(year: Int, postcode: Int, grams: Int) -> List<Key> {
  [:number(year), :number(postcode), :number(grams)]
}

// The regions charge alike, except in one band of weights.
fn surcharged_card(heavy: Int, is_by_date: Bool) -> BoxMap<Int> {
  names = List.filled_by(200, n => "region {n}")
  (grams, day) = (Dimension.numbers("grams"), Dimension.numbers("day"))
  var card = BoxMap<Int>.new([Dimension.labels("region", names), grams, day], size_limit: 300_000)
  for n in 0..300_000 {
    (r, w, d) = if is_by_date {
      (n % 200, n / 200 % 50, n / 10_000)
    } else {
      (n / 1500, n / 30 % 50, n % 30)
    }

    surcharge = if w == heavy { r * 10_000 } else { 0 }
    card.assign([:labels([names[r]]), tens(w), tens(d)], 30 * w + d + surcharge)
  }

  card
}

fn check_filling_by_date() {
  card = surcharged_card(49, is_by_date: true)
  check("by date", card.size() == 300_000 and card == surcharged_card(49, is_by_date: false))
  check("the heaviest band", card.get([:label("region 3"), :number(495), :number(25)]) == 31_472)
  check("the lightest band", card.get([:label("region 3"), :number(5), :number(25)]) == 2)
}

fn check_middle_band() {
  card = surcharged_card(25, is_by_date: true)
  price = card.get([:label("region 3"), :number(255), :number(25)])
  check("a middle band", card.size() == 300_000 and price == 30_752)
}

// Each product has 21 prices that follow each other.
fn check_products() {
  names = List.filled_by(3000, n => "product {n}")
  dimensions = [Dimension.labels("product", names), Dimension.numbers("day", 1, 1095)]
  var prices = BoxMap<Int>.new(dimensions, size_limit: 63_000)
  for n in 0..63_000 {
    prices.assign([:labels([names[n / 21]]), :numbers(n % 21 * 52 + 1, 1095)], n)
  }

  check(
    "products",
    prices.size() == 63_000 and prices.get([:label("product 1"), :number(53)]) == 22,
  )
}

fn check_repricing_backward() {
  var card = BoxMap<Int>.new(yearly_dimensions(), size_limit: 1_000_000)
  count = 387 * 387
  for year in 2026..=2027 {
    for n in 0..count {
      card.assign([one(year), tens(n / 387), tens(n % 387)], if n == count - 1 { -year } else { n })
    }
  }

  for n in reverse 0..count {
    card.assign([one(2027), tens(n / 387), tens(n % 387)], 5_000_000 + n)
  }

  check("the size with Ints", card.size() == 299_538)
  check("the last box", card.get(point(2027, 3869, 3869)) == 5_149_768)
  check("the last box of the year before", card.get(point(2026, 3869, 3869)) == -2026)
}

fn main() {
  limits = tasks.Limits { cpu: :total(60s) }
  tasks.isolated(limits, check_filling_by_date)
  tasks.isolated(limits, check_middle_band)
  tasks.isolated(limits, check_products)
  tasks.isolated(limits, check_repricing_backward)
}
