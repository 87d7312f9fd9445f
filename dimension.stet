// A map's dimensions, which check a caller's keys and turn them into the Ints that a tree uses.

import time { Date }
import ./src/keys { Keys, Range }
import ./problem { Problem }

// Where a point is in one dimension.
pub type Key = number(Int) | date(Date) | label(Text)

// What a box takes in of one dimension. A range includes both of its ends, and a set of labels may
// be in any order. The boxes that a map lists spell out their keys, and never say `all`.
pub type Side =
  | all
  | numbers(first: Int, last: Int)
  | dates(first: Date, last: Date)
  | labels(List<Text>)

Side is Shown {
  fn text(self) -> Text {
    match self {
      :all => "all"
      :numbers(first, last) => "{first} to {last}"
      :dates(first, last) => "{first} to {last}"
      :labels([]) => "no labels"
      :labels(labels) => labels.join(" or ")
    }
  }
}

// The labels are sorted, so the order in which they were declared has no effect on a map's slices.
// They're Frozen so that copies of a map share them.
type Domain = numbers(Range) | dates(Range) | labels(Frozen<List<Text>>)

pub type Dimension { pub readonly name: Text, domain: Domain }

Dimension is Equal

// An ordered dimension of the whole numbers from `first` to `last`.
pub fn Dimension.numbers(
  name: Str,
  first: Int = Int.min_value(),
  last: Int = Int.max_value(),
) -> Dimension fails Problem {
  Dimension { name, domain: :numbers(forward_range(name, first, last)) }
}

// An ordered dimension of the dates from `first` to `last`.
pub fn Dimension.dates(
  name: Str,
  first: Date = Date { year: 0, month: 1, day: 1 },
  last: Date = Date { year: 9999, month: 12, day: 31 },
) -> Dimension fails Problem {
  Dimension { name, domain: :dates(forward_range(name, first.day_number(), last.day_number())) }
}

// A categorical dimension of these labels.
pub fn Dimension.labels(name: Str, labels: [Text]) -> Dimension {
  var sorted = labels.sorted()
  sorted.dedup()
  Dimension { name, domain: :labels(Frozen.of(sorted)) }
}

// Returns the Int that stands for a key.
internal fn Dimension.position(self, key: Key) -> Int fails Problem {
  match (@domain, key) {
    (:numbers(bounds), :number(number)) => @bounded(bounds, number)
    (:dates(bounds), :date(date)) => @bounded(bounds, date.day_number())
    (:labels(known), :label(label)) => @place_among(known.value, label)
    else => fail :wrong_kind(@name)
  }
}

// Returns the positions of a side's keys.
internal fn Dimension.keys(self, side: Side) -> Keys fails Problem {
  match (@domain, side) {
    (_, :all) => @extent()
    (:numbers(bounds), :numbers(first, last)) => @bounded_range(bounds, first, last)
    (:dates(bounds), :dates(first, last)) =>
      @bounded_range(bounds, first.day_number(), last.day_number())
    (:labels(known), :labels(labels)) => {
      var set = labels.map(label => @place_among(known.value, label))
      set.sort()
      set.dedup()
      :set(set)
    }
    else => fail :wrong_kind(@name)
  }
}

// Returns the positions of all of the dimension's keys.
internal fn Dimension.extent(self) -> Keys {
  match @domain {
    :numbers(bounds) | :dates(bounds) => :range(bounds)
    :labels(known) => :set(List.filled_by(known.size, place => place))
  }
}

// Returns the side that has the keys at these positions.
internal fn Dimension.side(self, positions: Keys) -> Side {
  match @domain {
    :numbers(_) => :numbers(positions.as_range().first, positions.as_range().last)
    :dates(_) => {
      Range { first, last } = positions.as_range()
      :dates(Date.from_day_number(first), Date.from_day_number(last))
    }
    :labels(known) => :labels(positions.as_set().map(place => known[place]))
  }
}

fn Dimension.bounded(self, bounds: Range, position: Int) -> Int fails Problem {
  if not bounds.first <= position <= bounds.last { fail :out_of_range(@name) }
  position
}

fn Dimension.bounded_range(self, bounds: Range, first: Int, last: Int) -> Keys fails Problem {
  :range(forward_range(@name, @bounded(bounds, first), @bounded(bounds, last)))
}

fn Dimension.place_among(self, known: [Text], label: Text) -> Int fails Problem {
  keys.find_sorted(known, label) else fail :unknown_label(@name, label)
}

// Swapped ends are refused, since taking them as an empty range would silently lose an edit.
fn forward_range(name: Str, first: Int, last: Int) -> Range fails Problem {
  if first > last { fail :backward_range(name) }
  Range { first, last }
}
