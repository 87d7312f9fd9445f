// What the scripts in test/ and the tests in tests/ have in common.

import boxmap { BoxMap, Dimension, Side }

pub fn check(what: Str, is_right: Bool) {
  if not is_right { panic("wrong: {what}") }
}

pub fn one(n: Int) -> Side { :numbers(n, n) }

// The nth band of ten numbers, counting from 0.
pub fn tens(n: Int) -> Side { :numbers(n * 10, n * 10 + 9) }

pub fn yearly_dimensions() -> List<Dimension> {
  ["year", "postcode", "grams"].map(name => Dimension.numbers(name))
}

// A card over day, grams and region, whose regions are scattered over zones. The nth day has new
// prices for the nth weight, and shares its other weights with the other days.
//
// If `has_exceptions`, each weight lacks one of three regions, so neighboring weights group their
// regions in nearly the same way, but not quite.
pub fn zoned_card(
  day_count: Size,
  weight_count: Size,
  region_count: Size,
  zone_count: Size,
  size_limit: Size,
  has_exceptions: Bool = false,
) -> BoxMap<Int> {
  names = List.filled_by(region_count, n => n.zero_pad(6))
  region = Dimension.labels("region", names)
  var zones = BoxMap<Int>.new([region], size_limit: zone_count)
  for n, name in names { zones.assign([:labels([name])], n % zone_count) }

  dimensions = [Dimension.numbers("day"), Dimension.numbers("grams"), region]
  var card = BoxMap<Int>.new(dimensions, size_limit)
  for n in 0..weight_count {
    box: List<Side> = [:numbers(0, day_count * 10 - 1), tens(n), :all]
    card.combine(box, zones, (_, zone) => try zone + n * 10)
    if has_exceptions {
      card.erase([:all, tens(n), :labels([names[region_count / 2 + n % 3]])])
    }
  }

  for n in 0..day_count {
    card.update([tens(n), tens(n), :all], rate => try rate + 5000)
  }

  card
}

// It has 300,000 boxes. A copy of its zones for each day and weight would take 7 GB.
pub fn large_zoned_card(size_limit: Size) -> BoxMap<Int> {
  zoned_card(day_count: 100, weight_count: 300, region_count: 10_000, zone_count: 10, size_limit)
}
