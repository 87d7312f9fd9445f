// What the tests of examples have in common.

import boxmap { BoxMap, Dimension }

internal fn regions(name: Str = "region") -> Dimension {
  Dimension.labels(name, ["EU", "UK", "US"])
}

// The card of README.md's first example.
internal fn card(size_limit: Size = 1000) -> BoxMap<Int> {
  var cents = BoxMap<Int>.new([regions(), Dimension.numbers("grams", 1, 5000)], size_limit)
  cents.assign([:all, :numbers(1, 2000)], 450)
  cents.assign([:labels(["US"]), :numbers(1001, 5000)], 900)
  cents
}

internal fn listing(map: BoxMap<Int>) -> Text {
  map.entries().map(entry => "{entry.box} {entry.value}").join("; ")
}
