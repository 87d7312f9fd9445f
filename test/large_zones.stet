// Runs calls on a card of 300,000 boxes, whose 10,000 regions are scattered over 10 zones. Its
// 30,000 days and weights share a few lists of the zones, and a copy for each of them would take 7
// GB.

import boxmap { BoxMap, Difference, Dimension, Key, Side }
import tasks

fn check(what: Str, is_right: Bool) {
  if not is_right { panic("wrong: {what}") }
}

fn tens(n: Int) -> Side { :numbers(n * 10, n * 10 + 9) }

fn point(day: Int, grams: Int, region: Str) -> List<Key> {
  [:number(day), :number(grams), :label(region)]
}

fn zoned_card() -> BoxMap<Int> {
  names = List.filled_by(10_000, n => n.zero_pad(6))
  region = Dimension.labels("region", names)
  var zones = BoxMap<Int>.new([region], size_limit: 10)
  for n, name in names { zones.assign([:labels([name])], n % 10) }
  dimensions = [Dimension.numbers("day"), Dimension.numbers("grams"), region]
  var card = BoxMap<Int>.new(dimensions, size_limit: 1_000_000)
  for g in 0..300 {
    card.combine([:numbers(0, 999), tens(g), :all], zones, (_, zone) => try zone + g * 10)
  }

  for d in 0..100 {
    card.update([tens(d), tens(d), :all], rate => try rate + 5000)
  }

  card
}

fn check_differences(card: BoxMap<Int>) {
  var renamed = copy card
  renamed.rename_label("region", "000007", "last")
  changes = card.differences(renamed)
  check("the number of differences", changes.size == 60_000)
  lost = Difference<Int> { box: [tens(0), tens(0), :labels(["000007"])], first: 5007, second: none }
  gained = Difference<Int> { box: [tens(0), tens(0), :labels(["last"])], first: none, second: 5007 }
  check("the first differences", changes[0] == lost and changes[1] == gained)
}

fn check_erase(original: BoxMap<Int>) {
  var card = copy original
  card.erase([:all, :all, :labels(["000007"])])
  check("the erased region", card.size() == 300_000 and card.get(point(25, 25, "000007")) is none)
  check("the rest of its zone", card.get(point(25, 25, "000017")) == 5027)
}

fn check_overlay(original: BoxMap<Int>) {
  var card = copy original, patch = BoxMap<Int>.new(original.dimensions, size_limit: 1)
  patch.assign([tens(1), tens(5), :labels(["000007"])], -1)
  card.overlay([:all, :all, :all], patch)
  check("the overlaid box", card.size() == 300_001 and card.get(point(10, 50, "000007")) == -1)
  check("the rest of its zone", card.get(point(10, 50, "000017")) == 57)
}

fn main() {
  card = zoned_card()
  limits = tasks.Limits { cpu: :total(60s), memory: 256 << 20 }
  tasks.isolated(limits, () => check_erase(card))
  tasks.isolated(limits, () => check_overlay(card))
  tasks.isolated(limits, () => check_differences(card))
}
