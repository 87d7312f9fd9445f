// A rate card in layers. README.md shows this program.

import boxmap { BoxMap, Dimension }

fn shown(price: Int?) -> Text {
  if price is some(cents) { "{cents}" } else { "no price" }
}

fn main() {
  region = Dimension.labels("region", ["EU", "UK", "US"])
  var base = BoxMap<Int>.new([region, Dimension.numbers("grams", 1, 5000)], size_limit: 1000)
  base.assign([:all, :numbers(1, 2000)], 450)

  var promotion = BoxMap<Int>.new([Dimension.numbers("grams"), region], size_limit: 10)
  promotion.assign([:numbers(4001, 9000), :labels(["UK"])], 300)

  var zones = BoxMap<Text>.new([Dimension.labels("region", ["CH", "US"])], size_limit: 10)
  zones.assign([:all], "remote")

  var card = copy base
  card.overlay([:all, :all], promotion)
  card.combine([:all, :all], zones, (price, zone) => {
    if zone == "remote" { try price + 50 } else { price }
  })

  for change in base.differences(card) {
    Console.print("{change.box}: {shown(change.first)}, now {shown(change.second)}")
  }
}
