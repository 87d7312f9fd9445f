// A call's memory depends on its boxes and on the labels that they name. It doesn't depend on how
// many keys the dimensions have, whatever their kind and order.

import boxmap { BoxMap, Dimension, Key, Side }
import tasks
import time { Date }

const key_count = 40_000

// This is under 4 bytes for each key of one dimension.
const memory_limit = 128 << 10

type Kind = numbers | dates | labels

// Boxes name only a few keys, which are spread evenly over a dimension.
const stop_count = 4

type Stop = Int where 0 <= it < stop_count
type Shade = Int where 0 <= it < 3

fn position(stop: Stop) -> Int { stop * (key_count - 1) / (stop_count - 1) }
fn label(at: Int) -> Text { at.zero_pad(5) }
fn date(at: Int) -> Date { Date.from_day_number(at) }

const all_labels: List<Text> = List.filled_by(key_count, label)

fn Kind.dimension(self, name: Str) -> Dimension {
  match self {
    :numbers => Dimension.numbers(name, 0, key_count - 1)
    :dates => Dimension.dates(name, date(0), date(key_count - 1))
    :labels => Dimension.labels(name, all_labels)
  }
}

// It lacks the first key, so each of its labels is at another place.
fn Kind.narrower(self, name: Str) -> Dimension {
  match self {
    :numbers => Dimension.numbers(name, 1, key_count - 1)
    :dates => Dimension.dates(name, date(1), date(key_count - 1))
    :labels => Dimension.labels(name, all_labels[1..])
  }
}

fn Kind.key(self, stop: Stop) -> Key {
  match self {
    :numbers => :number(position(stop))
    :dates => :date(date(position(stop)))
    :labels => :label(label(position(stop)))
  }
}

// A side has either two stops, or every key.
type Ends = (Stop, Stop)?

fn Kind.side(self, ends: Ends) -> Side {
  (a, b) = ends else return :all
  (first, last) = (position(min(a, b)), position(max(a, b)))
  match self {
    :numbers => :numbers(first, last)
    :dates => :dates(date(first), date(last))
    :labels => :labels([label(first), label(last)])
  }
}

type Action = assign(Shade) | erase | update([Shade?; 4])
data Edit { area: [Ends; 3], action: Action }
type Edits = List<Edit> where it.size <= 12

fn apply(edit map: BoxMap<Int>, box: [Side], action: Action) {
  match action {
    :assign(shade) => map.assign(box, shade)
    :erase => map.erase(box)
    :update(outcomes) => map.update(box, value => outcomes[value else 3])
  }
}

test "a few calls take little memory, however many keys there are" (
  kinds: [Kind; 3],
  edits: Edits,
  stop: Stop,
) {
  dimensions = List.filled_by(kinds.size, at => kinds[at].dimension("{at}"))
  everything = List.filled(kinds.size, Side.all)
  is_done = tasks.isolated(limits: tasks.Limits { memory: memory_limit }, () => {
    var map = BoxMap<Int>.new(dimensions, size_limit: 1000)
    for change in edits {
      box = List.filled_by(kinds.size, at => kinds[at].side(change.area[at]))
      apply(edit map, box, change.action)
    }

    // A listing has to spell out its labels, so these two are asked where they have none to give.
    var blank = copy map
    blank.erase(everything)
    var full = copy map
    full.update(everything, value => value else 0)

    blank.entries_in(everything).is_empty()
      and full.gaps_in(everything).is_empty()
      and every at, kind in kinds { map.fix("{at}", kind.key(stop)).size() <= map.size() }
  })

  expect is_done
}

test "calls on two maps take little memory, however many keys there are" (
  kinds: [Kind; 3],
  edits: Edits,
) {
  dimensions = List.filled_by(kinds.size, at => kinds[at].dimension("{at}"))
  narrower = List.filled_by(kinds.size, at => kinds[at].narrower("{at}")).reversed()
  backward = dimensions.reversed()
  everything = List.filled(kinds.size, Side.all)
  is_done = tasks.isolated(limits: tasks.Limits { memory: memory_limit }, () => {
    var map = BoxMap<Int>.new(dimensions, size_limit: 1000)
    for change in edits {
      box = List.filled_by(kinds.size, at => kinds[at].side(change.area[at]))
      apply(edit map, box, change.action)
    }

    var most = BoxMap<Int>.new(narrower, size_limit: 1000)
    most.overlay(everything, map)
    var turned = BoxMap<Int>.new(backward, size_limit: 1000)
    turned.overlay(everything, map)
    turned.combine(everything, most, (a, b) => b else a)
    map.differences(turned).is_empty()
  })

  expect is_done
}

const side_count = 600

fn Kind.only(self, at: Int) -> Side {
  match self {
    :numbers => :numbers(at, at)
    :dates => :dates(date(at), date(at))
    :labels => :labels([label(at)])
  }
}

// Has the value n at key n of one dimension, throughout all of the others.
fn striped(kinds: [Kind], across: Size) -> BoxMap<Int> {
  dimensions = List.filled_by(kinds.size, at => kinds[at].dimension("{at}"))
  var map = BoxMap<Int>.new(dimensions, size_limit: 10 * side_count)
  for n in 0..side_count {
    map.assign(
      List.filled_by(kinds.size, at => if at == across { kinds[at].only(n) } else { Side.all }),
      n,
    )
  }

  map
}

// The maps cut each other into 360,000 pieces, which would take over 30 MB.
test "a combine's memory depends on the maps and the limit, and not on their pieces" {
  set_time_limit(120s)
  (kinds, first_depth): (List<Kind>, Size) = each(
    ([:numbers, :numbers], 0),
    ([:labels, :dates], 0),
    ([:labels, :numbers, :numbers], 1),
    ([:numbers, :numbers, :labels], 0),
  )

  (a, b) = (striped(kinds, first_depth), striped(kinds, first_depth + 1))
  is_swapped = each(false, true)
  (first, second) = if is_swapped { (b, a) } else { (a, b) }
  everything = kinds.map(_ => Side.all)
  outcome = tasks.isolated(limits: tasks.Limits { memory: 16 << 20 }, () => {
    var kept = copy first, sum = copy first
    kept.combine(everything, second, (x, y) => if is_swapped { x } else { y })
    sum.combine(everything, second, (x, y) => try x + try y) catch :too_large(size, _) {
      return (kept == b, size)
    }

    (kept == b, sum.size())
  })

  expect outcome == (true, side_count * side_count)
}
