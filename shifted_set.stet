// Shifts a set of labels to their places in another dimension. Each run of the labels that are kept
// has an amount to shift by, and the others have none.

import ./keys { Keys, Range, are_in_order, covers, is_among }
import ./ranges { Ranges }

// Where a shift's amounts take a set of labels.
internal type ShiftedSet {
  pub readonly amounts: Frozen<Ranges<Int>>,
  pub readonly from: Keys,
  pub readonly to: Keys,
}
  claim keeps_order(@amounts) and @to is :set(_) and @to.is_valid()
  claim every key: Int {
    @to.has(key) == (source_of(@amounts, key) is some(source) and @from.has(source))
  }

internal fn ShiftedSet.new(amounts: Frozen<Ranges<Int>>, from: Keys) -> ShiftedSet {
  proved require keeps_order(amounts) and from is :set(_) and from.is_valid()
  claim result.amounts == amounts and result.from == from

  ShiftedSet { amounts, from, to: keys.set_of_runs(shifted_runs(amounts, from.as_set())) }
}

fn shifted_runs(amounts: Ranges<Int>, from: [Range]) -> List<Range> {
  proved require keeps_order(amounts) and are_in_order(from)
  claim are_in_order(result)
  claim every key: Int {
    is_among(key, result) == (source_of(amounts, key) is some(source) and is_among(source, from))
  }

  pieces = amounts.parts_of_each(from)
  var runs = List<Range>()
  for done, piece in pieces {
    invariant every key: Int {
      is_among(key, runs)
        == (source_of(amounts, key) is some(source) and covers(pieces[..done], source))
    }

    Range { first, last } = piece.keys.as_range()
    prove amounts.at(first) == piece.inner and amounts.at(last) == piece.inner
    if piece.inner is some(by) {
      prove every key: Int {
        (first + by <= key <= last + by)
          == (source_of(amounts, key) is some(source) and piece.keys.has(source))
      } by {
        if first + by <= key <= last + by {
          prove piece.keys.has(key - by) and amounts.at(key - by) == by
        }
      }

      prove every run in runs { run.last < first + by } by {
        prove source_of(amounts, run.last) is some(source) and source < first
      }

      runs.push(Range { first: first + by, last: last + by })
    }
  }

  runs
}

// Claims are written in terms of these definitions.

// The labels that are kept stay in their order, at places that a list may have.
internal spec fn keeps_order(amounts: Ranges<Int>) -> Bool {
  every a: Int {
    if amounts.at(a) is some(x) {
      0 <= a <= 1 << 56 and 0 <= a + x <= 1 << 56 and every b: Int {
        if a < b and amounts.at(b) is some(y) { a + x < b + y }
      }
    }
  }
}

internal spec fn source_of(amounts: Ranges<Int>, key: Int) -> Int? {
  opaque

  require keeps_order(amounts)
  claim if result is some(source) {
    0 <= source <= 1 << 56 and amounts.at(source) == key - source
  }

  claim every source: Int {
    if amounts.at(source) == key - source { result == source }
  }

  band = try amounts.bands.first_where(each => each.has(key - each.inner))
  prove amounts.at(key - band.inner) == band.inner
  key - band.inner
}
