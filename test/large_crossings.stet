// Overlays and combines two maps of 10,000 boxes, where each slice of one crosses every slice of
// the other. Keeping all of their 100 million pieces would take 11 GB.

import boxmap { BoxMap, Dimension, Problem, Side }
import tasks
import ./share/helpers { check, tens }

fn check_overlay(by_postcode: BoxMap<Int>, by_weight: BoxMap<Int>) {
  var card = copy by_postcode
  card.overlay([:all, :all], by_weight)
  check("the overlay", card == by_weight and card.size() == 10_000)
}

fn check_refusal(by_postcode: BoxMap<Int>, by_weight: BoxMap<Int>) {
  var card = copy by_postcode
  card.combine([:all, :all], by_weight, (a, b) => try a + try b) catch problem {
    check("the refusal", problem == Problem.too_large(100_000_000, 100_000) and card == by_postcode)
    return
  }

  panic("the sum should be refused")
}

fn main() {
  dimensions = ["postcode", "grams"].map(name => Dimension.numbers(name, 0, 99_999))
  var by_postcode = BoxMap<Int>.new(dimensions, 100_000)
  var by_weight = BoxMap<Int>.new(dimensions, 100_000)
  for n in 0..10_000 {
    by_postcode.assign([tens(n), :all], n)
    by_weight.assign([:all, tens(n)], n)
  }

  limits = tasks.Limits { memory: 256 << 20 }
  tasks.isolated(limits, () => check_overlay(by_postcode, by_weight))
  tasks.isolated(limits, () => check_refusal(by_postcode, by_weight))
}
