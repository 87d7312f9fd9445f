// A map's dimensions, which check a caller's keys and turn them into the Ints that a tree uses.

part proofs/dimension

import time { Date }
import ./keys { Keys, Move, Range }
import ./problem { Problem }
import ./shift { Shift }

// Where a point is in one dimension.
pub type Key = number(Int) | date(Date) | label(Text)

// What a box takes in of one dimension. A range includes both of its ends, and a set of labels may
// be in any order. The boxes that a map lists spell out their keys, and never say `all`.
pub type Side =
  | all
  | numbers(first: Int, last: Int)
  | dates(first: Date, last: Date)
  | labels(List<Text>)

Side is Shown {
  fn text(self) -> Text {
    match self {
      :all => "all"
      :numbers(first, last) => "{first} to {last}"
      :dates(first, last) => "{first} to {last}"
      :labels([]) => "no labels"
      :labels(labels) => labels.join(" or ")
    }
  }
}

// The labels are sorted, so the order in which they were declared has no effect on a map's slices.
// They're Frozen so that copies of a map share them.
type Domain = numbers(Range) | dates(Range) | labels(Frozen<List<Text>>)

pub type Dimension { pub readonly name: Text, domain: Domain }
  claim if @domain is :labels(known) { keys.is_ascending(known.value) }
  claim if @domain is :dates(bounds) { is_day(bounds.first) and is_day(bounds.last) }

Dimension is Equal

// An ordered dimension of the whole numbers from `first` to `last`.
pub fn Dimension.numbers(
  name: Str,
  first: Int = Int.min_value(),
  last: Int = Int.max_value(),
) -> Dimension fails Problem {
  claim never panics
  claim succeeds == (first <= last)
  claim if succeeds {
    result.name == name and every key: Key { result.has(key) == Side.numbers(first, last).has(key) }
  }

  Dimension { name, domain: :numbers(forward_range(name, first, last)) }
}

// An ordered dimension of the dates from `first` to `last`.
pub fn Dimension.dates(
  name: Str,
  first: Date = Date { year: 0, month: 1, day: 1 },
  last: Date = Date { year: 9999, month: 12, day: 31 },
) -> Dimension fails Problem {
  claim never panics
  claim succeeds == (first <= last)
  claim if succeeds {
    result.name == name and every key: Key { result.has(key) == Side.dates(first, last).has(key) }
  }

  Dimension { name, domain: :dates(forward_range(name, first.day_number(), last.day_number())) }
}

// A categorical dimension of these labels.
pub fn Dimension.labels(name: Str, labels: [Text]) -> Dimension {
  claim never panics
  claim result.name == name and every key: Key { result.has(key) == Side.labels(labels).has(key) }

  var sorted = labels.sorted()
  sorted.dedup()
  Dimension { name, domain: :labels(Frozen.of(sorted)) }
}

// Returns the Int that stands for a key.
internal fn Dimension.position(self, key: Key) -> Int fails Problem {
  claim succeeds == @has(key) and if succeeds { result == @position_of(key) }

  match (@domain, key) {
    (:numbers(bounds), :number(number)) => @bounded(bounds, number)
    (:dates(bounds), :date(date)) => @bounded(bounds, date.day_number())
    (:labels(known), :label(label)) => @place_among(known.value, label)
    else => fail :wrong_kind(@name)
  }
}

// Returns the positions of a side's keys.
internal fn Dimension.keys(self, side: Side) -> Keys fails Problem {
  claim succeeds == @allows(side)
  claim if succeeds {
    result.is_valid() and result.is_within(@all_positions()) and @translates(side, result)
  }

  match (@domain, side) {
    (_, :all) => @extent()
    (:numbers(bounds), :numbers(first, last)) => @bounded_range(bounds, first, last)
    (:dates(bounds), :dates(first, last)) =>
      @bounded_range(bounds, first.day_number(), last.day_number())
    (:labels(known), :labels(labels)) => {
      var set = labels.map(label => @place_among(known.value, label))
      set.sort()
      set.dedup()
      keys.set_of(set)
    }
    else => fail :wrong_kind(@name)
  }
}

// Returns the positions of all of the dimension's keys.
internal fn Dimension.extent(self) -> Keys {
  claim result == @all_positions() and result.is_valid() and @translates(:all, result)

  match @domain {
    :numbers(bounds) | :dates(bounds) => :range(bounds)
    :labels(known) => keys.set_of_runs(
      if known.is_empty() { [] } else { [Range { first: 0, last: known.size - 1 }] }
    )
  }
}

// Returns the side that has the keys at these positions.
internal fn Dimension.side(self, positions: Keys) -> Side {
  proved require positions.is_part_of(@all_positions())
  claim @translates(result, positions) and @may_list(result) and @spells(result, positions)

  match @domain {
    :numbers(_) => :numbers(positions.as_range().first, positions.as_range().last)
    :dates(_) => {
      Range { first, last } = positions.as_range()
      :dates(Date.from_day_number(first), Date.from_day_number(last))
    }
    :labels(known) => {
      runs = positions.as_set()
      prove every run in runs { positions.has(run.first) and positions.has(run.last) }
      :labels(labels_at(known.value, runs))
    }
  }
}

// Returns the place of the dimension that has this one's name, which has to be of its kind too.
internal fn Dimension.place_in(self, dimensions: [Dimension]) -> Size fails Problem {
  claim succeeds == @is_matched_in(dimensions)
  claim if succeeds { dimensions.find_where(each => each.name == @name) == result }

  at = dimensions.find_where(each => each.name == @name) else fail :unknown_dimension(@name)
  match (@domain, dimensions[at].domain) {
    (:numbers(_), :numbers(_)) | (:dates(_), :dates(_)) | (:labels(_), :labels(_)) => at
    else => fail :wrong_kind(@name)
  }
}

// Returns a dimension with this one's keys and those of another of the same kind. If they're
// ordered, it has any that lie between them too.
internal fn Dimension.widened(self, other: Dimension) -> Dimension {
  proved require @is_of_kind(other)
  claim result.name == @name and result.is_of_kind(self)
  claim every key: Key {
    if @has(key) or other.has(key) { result.has(key) }
  }

  match (@domain, other.domain) {
    (:numbers(a), :numbers(b)) => Dimension { name: @name, domain: :numbers(span_of(a, b)) }
    (:dates(a), :dates(b)) => Dimension { name: @name, domain: :dates(span_of(a, b)) }
    (:labels(a), :labels(b)) => if a == b {
      self
    } else {
      Dimension.labels(@name, a.value + b.value)
    }
    else => panic("the dimensions are of the same kind")
  }
}

// Returns the dimension with a label renamed, and where that moves it among the sorted labels.
internal fn Dimension.renamed(self, label: Str, new_label: Str) -> (Dimension, Move) fails Problem {
  claim succeeds == @may_rename(label, new_label)
  claim if succeeds {
    result.0.is_renaming_of(self, label, new_label)
      and result.0.moves_as(self, label, new_label, result.1)
  }

  :labels(known) = @domain else fail :wrong_kind(@name)
  from = @place_among(known.value, label)
  var labels = known[..from] + known[from + 1..]
  to = labels.partition_point(other => other < new_label)

  // Two labels can't share a name without becoming one, which could lose either's values.
  if labels.get(to) == new_label { fail :repeated_label(@name, new_label) }
  labels.insert(to, new_label)
  (Dimension { name: @name, domain: :labels(Frozen.of(labels)) }, Move { from, to })
}

// Returns the shift to another dimension of the same kind, which keeps the keys that are at these
// positions of it.
internal fn Dimension.shift_to(self, other: Dimension, kept: Keys) -> Shift {
  proved require @is_of_kind(other) and kept.is_valid() and kept.is_within(other.all_positions())
  claim result.leads(@all_positions(), other.all_positions()) and @carries(result, other, kept)

  if kept == other.extent() and @domain == other.domain { return :unchanged }
  if @domain is :labels(from) and other.domain is :labels(to) {
    prove every run in kept.as_set() { kept.has(run.first) and kept.has(run.last) }
    Shift.of_labels(from.value, to.value, kept.as_set())
  } else {
    :ordered(kept.as_range())
  }
}

fn Dimension.bounded(self, bounds: Range, position: Int) -> Int fails Problem {
  if not bounds.first <= position <= bounds.last { fail :out_of_range(@name) }
  position
}

fn Dimension.bounded_range(self, bounds: Range, first: Int, last: Int) -> Keys fails Problem {
  :range(forward_range(@name, @bounded(bounds, first), @bounded(bounds, last)))
}

fn Dimension.place_among(self, known: [Text], label: Text) -> Int fails Problem {
  proved require keys.is_ascending(known)
  claim succeeds == known.has(label) and if succeeds { known.find(label) == result }

  keys.find_sorted(known, label) else fail :unknown_label(@name, label)
}

fn labels_at(known: [Text], runs: [Range]) -> List<Text> {
  proved require keys.is_ascending(known) and keys.are_in_order(runs)
  proved require every run in runs { 0 <= run.first and run.last < known.size }
  claim are_labels_at(result, known, runs)

  var labels = List<Text>()
  for run in runs { labels.extend(known[run.first..run.last + 1]) }

  labels
}

fn span_of(a: Range, b: Range) -> Range {
  Range { first: min(a.first, b.first), last: max(a.last, b.last) }
}

// Swapped ends are refused, since taking them as an empty range would silently lose an edit.
fn forward_range(name: Str, first: Int, last: Int) -> Range fails Problem {
  if first > last { fail :backward_range(name) }
  Range { first, last }
}

// Claims are written in terms of these definitions.

pub spec fn Side.has(self, key: Key) -> Bool {
  match self {
    :all => true
    :numbers(first, last) => key is :number(number) and first <= number <= last
    :dates(first, last) => key is :date(date) and first <= date <= last
    :labels(labels) => key is :label(label) and labels.has(label)
  }
}

pub spec fn Dimension.has(self, key: Key) -> Bool {
  match @domain {
    :numbers(bounds) => key is :number(number) and bounds.first <= number <= bounds.last
    :dates(bounds) => key is :date(date) and bounds.first <= time.epoch_day(date) <= bounds.last
    :labels(known) => key is :label(label) and known.has(label)
  }
}

pub spec fn Dimension.allows(self, side: Side) -> Bool {
  match side {
    :all => true
    :numbers(first, last) => first <= last and @has(:number(first)) and @has(:number(last))
    :dates(first, last) => first <= last and @has(:date(first)) and @has(:date(last))
    :labels(labels) => @domain is :labels(known) and every label in labels { known.has(label) }
  }
}

pub spec fn Dimension.is_of_kind(self, other: Dimension) -> Bool {
  (@domain is :numbers(_)) == (other.domain is :numbers(_))
    and (@domain is :dates(_)) == (other.domain is :dates(_))
}

// One of the dimensions has this one's name, and is of its kind.
pub spec fn Dimension.is_matched_in(self, dimensions: [Dimension]) -> Bool {
  dimensions.find_where(each => each.name == @name) is some(at) and @is_of_kind(dimensions[at])
}

// The dimension has the label, and no other one with the new name.
pub spec fn Dimension.may_rename(self, label: Str, new_label: Str) -> Bool {
  @has(:label(label)) and (new_label == label or not @has(:label(new_label)))
}

// It has the new label in place of the old, and is otherwise the same.
pub spec fn Dimension.is_renaming_of(self, before: Dimension, label: Str, new_label: Str) -> Bool {
  @name == before.name and every key: Key {
    @has(key) == (key == :label(new_label) or (key != :label(label) and before.has(key)))
  }
}

pub spec fn Key.renamed(self, label: Str, new_label: Str) -> Key {
  if self == :label(label) { :label(new_label) } else { self }
}

// A side as a map lists it: it spells out at least one of the dimension's keys, and no others.
pub spec fn Dimension.may_list(self, side: Side) -> Bool {
  @allows(side) and match side {
    :all => false
    :numbers(_, _) | :dates(_, _) => true
    :labels(labels) => labels.size > 0 and keys.is_ascending(labels)
  }
}

// They share no key, and this one's first key comes first.
pub spec fn Side.is_before(self, later: Side) -> Bool {
  match (self, later) {
    (:numbers(_, last), :numbers(first, _)) => last < first
    (:dates(_, last), :dates(first, _)) => last < first
    (:labels(a), :labels(b)) => a.size > 0
      and b.size > 0
      and a[0] < b[0]
      and every label in a { not b.has(label) }
    else => false
  }
}

// The later range begins just after this one ends. Any two sets of labels are adjacent.
pub spec fn Side.is_adjacent_to(self, later: Side) -> Bool {
  match (self, later) {
    (:numbers(_, last), :numbers(first, _)) => last + 1 == first
    (:dates(_, last), :dates(first, _)) => time.epoch_day(last) + 1 == time.epoch_day(first)
    else => true
  }
}

// A key that the dimension doesn't have may get any position.
internal spec fn Dimension.position_of(self, key: Key) -> Int {
  match key {
    :number(number) => number
    :date(date) => time.epoch_day(date)
    :label(label) => if @domain is :labels(known) { known.find(label) else -1 } else { -1 }
  }
}

internal spec fn Dimension.all_positions(self) -> Keys {
  match @domain {
    :numbers(bounds) | :dates(bounds) => :range(bounds)
    :labels(known) => keys.set_of_runs(
      if known.is_empty() { [] } else { [Range { first: 0, last: known.size - 1 }] }
    )
  }
}

// The side and the positions pick out the same keys of the dimension.
internal spec fn Dimension.translates(self, side: Side, positions: Keys) -> Bool {
  every key: Key {
    if @has(key) { side.has(key) == positions.has(@position_of(key)) }
  }
}

// Each of the other's keys that's kept comes from the same key here, or else from none of this
// one's.
internal spec fn Dimension.carries(self, shift: Shift, other: Dimension, kept: Keys) -> Bool {
  shift.is_valid() and every key: Key {
    if other.has(key) and kept.has(other.position_of(key)) {
      if @has(key) {
        shift.source(other.position_of(key)) == @position_of(key)
      } else {
        not (shift.source(other.position_of(key)) is some(source) and @all_positions().has(source))
      }
    }
  }
}

// The move stays among the labels' places, and takes each to the place of its new name.
internal spec fn Dimension.moves_as(
  self,
  before: Dimension,
  label: Str,
  new_label: Str,
  move: Move,
) -> Bool {
  @all_positions() is :set(_)
    and @all_positions() == before.all_positions()
    and (every place: Int {
      @all_positions().has(place) == @all_positions().has(move.source(place))
    })
    and every key: Key {
      if before.has(key) {
        move.source(@position_of(key.renamed(label, new_label))) == before.position_of(key)
      }
    }
}

// The side has the keys at these positions, in the same order.
internal spec fn Dimension.spells(self, side: Side, positions: Keys) -> Bool {
  match (@domain, side, positions) {
    (:numbers(_), :numbers(first, last), :range(range)) =>
      range.first == first and range.last == last
    (:dates(_), :dates(first, last), :range(range)) =>
      range.first == time.epoch_day(first) and range.last == time.epoch_day(last)
    (:labels(known), :labels(labels), :set(set)) => are_labels_at(labels, known.value, set.runs)
    else => false
  }
}

// They're the known labels whose places are in the runs, in order.
spec fn are_labels_at(labels: [Text], known: [Text], runs: [Range]) -> Bool {
  keys.is_ascending(labels)
    and labels.first() == known.get(runs.first()?.first else -1)
    and (every label in labels { known.has(label) })
    and every place, label in known { labels.has(label) == keys.is_among(place, runs) }
}

// The key that a position stands for.
internal spec fn Dimension.key_at(self, position: Int) -> Key {
  require @all_positions().has(position)
  claim @has(result) and @position_of(result) == position

  proof time.date_round_trip_from_day(position)

  match @domain {
    :numbers(_) => :number(position)
    :dates(_) => :date(time.date_of_epoch_day(position))
    :labels(known) => :label(known[position])
  }
}

spec fn is_day(position: Int) -> Bool { time.DayNumber.of(position) is not none }

// Dimensions are equal exactly when they have the same name and the same keys.
pub proof fn equal_by_name_and_keys(a: Dimension, b: Dimension) {
  spec have_same_keys = every key: Key { a.has(key) == b.has(key) }

  claim (a == b) == (a.name == b.name and have_same_keys)

  if have_same_keys { same_domain(a, b) }
}
