// Runs calls on a card of 300,000 boxes, whose 10,000 regions are scattered over 10 zones. Its
// 30,000 days and weights share a few lists of the zones, and no call should copy those for each.

import boxmap { BoxMap, Difference, Dimension, Key, Side }
import tasks
import ./share/helpers { check, large_zoned_card, tens }

fn point(day: Int, grams: Int, region: Str) -> List<Key> {
  [:number(day), :number(grams), :label(region)]
}

fn check_differences(card: BoxMap<Int>) {
  var renamed = copy card
  renamed.rename_label("region", "000007", "last")
  changes = card.differences(renamed)
  check("the number of differences", changes.size == 60_000)
  lost = Difference<Int> { box: [tens(0), tens(0), :labels(["000007"])], first: 5007, second: none }
  gained = Difference<Int> { box: [tens(0), tens(0), :labels(["last"])], first: none, second: 5007 }
  check("the first differences", changes[0] == lost and changes[1] == gained)
}

fn check_erase(original: BoxMap<Int>) {
  var card = copy original
  card.erase([:all, :all, :labels(["000007"])])
  check("the erased region", card.size() == 300_000 and card.get(point(25, 25, "000007")) is none)
  check("the rest of its zone", card.get(point(25, 25, "000017")) == 5027)
}

fn check_overlay(original: BoxMap<Int>) {
  var card = copy original, patch = BoxMap<Int>.new(original.dimensions, size_limit: 1)
  patch.assign([tens(1), tens(5), :labels(["000007"])], -1)
  card.overlay([:all, :all, :all], patch)
  check("the overlaid box", card.size() == 300_001 and card.get(point(10, 50, "000007")) == -1)
  check("the rest of its zone", card.get(point(10, 50, "000017")) == 57)
}

fn main() {
  card = large_zoned_card(size_limit: 1_000_000)
  limits = tasks.Limits { cpu: :total(60s), memory: 256 << 20 }
  tasks.isolated(limits, () => check_erase(card))
  tasks.isolated(limits, () => check_overlay(card))
  tasks.isolated(limits, () => check_differences(card))
}
