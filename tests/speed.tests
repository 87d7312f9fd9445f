// The time that edits take, with floats. Those aren't in a script, since `stet prove` would then
// try the package's claims on floats, and they don't hold for a NaN.

import boxmap { BoxMap, Dimension, Side }
import tasks
import /test/share/helpers { one, tens, yearly_dimensions, zoned_card }

test "repricing the second half of next year's card takes seconds" {
  set_time_limit(120s)
  var card = BoxMap<F64>.new(yearly_dimensions(), size_limit: 1_000_000)
  for n in 0..550 * 550 {
    card.assign([:numbers(2026, 2027), tens(n / 550), tens(n % 550)], F64(n))
  }

  for n in 275 * 550..550 * 550 {
    card.assign([one(2027), tens(n / 550), tens(n % 550)], F64(n + 5_000_000))
  }

  expect card.size() == 605_000
  expect card.get([:number(2027), :number(5499), :number(5499)]) == 5_302_499.0
  expect card.get([:number(2026), :number(5499), :number(5499)]) == 302_499.0
  expect card.get([:number(2027), :number(10), :number(0)]) == 550.0
}

// A value that's slow to compare, so that the time of a run is mostly that of its comparisons.
type Price { cents: F64 }

Price is Equal {
  fn equals(self, other: Price) -> Bool {
    var a = @cents, b = other.cents
    for _ in 0..200 {
      (a, b) = (a.abs().sqrt() + @cents, b.abs().sqrt() + other.cents)
    }

    a == b and @cents == other.cents
  }
}

fn price(cents: Int) -> Price { Price { cents: F64(cents) } }

const width = 40
const cell_count = width * width

type Order = forward | backward | by_column | scattered

fn Order.cell(self, step: Int) -> Int {
  match self {
    :forward => step
    :backward => cell_count - 1 - step
    :by_column => step % width * width + step / width
    :scattered => step * 997 % cell_count
  }
}

fn cell_box(side: Side, cell: Int) -> List<Side> { [side, tens(cell / width), tens(cell % width)] }

// An edit needs just a few comparisons. One that went through the boxes that its slice has in
// common with the others would need hundreds.
test "edits don't slow down where slices are nearly alike, whatever their order" {
  set_time_limit(120s)
  names: List<Text> = ["a", "b", "c"]
  (top, sides) = if each(false, true) {
    (Dimension.labels("region", names), names.map(name => Side.labels([name])))
  } else {
    (Dimension.numbers("year", 0, 2), List.filled_by(3, one))
  }

  (odd_cell, order) = (each(0, cell_count / 2, cell_count - 1), each(Order.all))
  dimensions = [top, Dimension.numbers("postcode"), Dimension.numbers("grams")]
  is_restored = tasks.isolated(limits: tasks.Limits { cpu: :total(3s) }, () => {
    var card = BoxMap<Price>.new(dimensions, size_limit: 3 * cell_count)
    for at, side in sides { card.assign(cell_box(side, odd_cell), price(-1 - at)) }
    cells = List.filled_by(cell_count, step => order.cell(step)).filter(cell => cell != odd_cell)
    for cell in cells {
      for side in sides { card.assign(cell_box(side, cell), price(cell)) }
    }

    // The middle slice gets the prices that it has, then new ones, and then its old ones.
    before = copy card
    for rise in [0, 5000, 0] {
      for cell in cells { card.assign(cell_box(sides[1], cell), price(cell + rise)) }
    }

    card == before
  })

  expect is_restored
}

// Each comparison leaves the lead where the next one finds no difference.
test "edits don't slow down where a slice differs from each neighbor near its start" {
  size = tasks.isolated(limits: tasks.Limits { cpu: :total(3s) }, () => {
    var card = BoxMap<Price>.new(yearly_dimensions(), size_limit: 3 * cell_count)
    for cell in 0..cell_count { card.assign(cell_box(:numbers(0, 2), cell), price(cell)) }
    card.assign(cell_box(one(0), 0), price(-1))
    card.assign(cell_box(one(2), width), price(-1))
    for cell in 0..cell_count { card.assign(cell_box(one(1), cell), price(cell)) }
    card.size()
  })

  expect size == 3 * cell_count
}

const region_count = 2000
const band_count = 30

type Call =
  | assign
  | erase
  | erase_many
  | update
  | update_each
  | overlay
  | combine
  | differences
  | gaps
  | fix
  | reorder

// Returns a number of boxes, so that the call has an outcome.
fn Call.made_on(self, original: BoxMap<Int>) -> Int {
  var card = copy original
  everything: List<Side> = [:all, :all, :all]
  one_region: List<Side> = [:all, :all, :labels(["000007"])]
  match self {
    :assign => card.assign(one_region, -1)
    :erase => card.erase(one_region)
    :erase_many =>
      card.erase([:all, :all, :labels(List.filled_by(region_count / 2, n => (n * 2).zero_pad(6)))])
    :update => card.update(everything, rate => try rate + 1)
    :update_each => for n in 0..band_count * band_count {
      card.update([tens(n / band_count), tens(n % band_count), :labels(["000007"])], rate => rate)
    }
    :overlay => card.overlay(everything, BoxMap.new(card.dimensions, size_limit: 0))
    :combine => card.combine(everything, original, (a, b) => try a + try b)
    :differences => {
      card.rename_label("region", "000007", "last")
      return original.differences(card).size
    }
    :gaps => return card.gaps_in([
      :numbers(0, band_count * 10 - 1),
      :numbers(0, band_count * 10),
      :all,
    ]).size
    :fix => return card.fix("region", :label("000007")).size()
    :reorder => {
      var turned = BoxMap<Int>.new(card.dimensions.reversed(), size_limit: 100_000)
      turned.overlay(everything, original)
      card.overlay(everything, turned)
    }
  }

  card.size()
}

// A list of the regions for each day and weight would take over 40 MB.
test "slices that group their labels alike share the work and the memory of any call" {
  set_time_limit(120s)
  card = zoned_card(
    band_count,
    band_count,
    region_count,
    zone_count: 3,
    size_limit: 10_000,
    has_exceptions: each(false, true),
  )
  call = each(Call.all)
  limits = tasks.Limits {
    cpu: :total(if call == :update_each { 10s } else { 1s }),
    memory: 8 << 20,
  }

  expect tasks.isolated(limits, () => call.made_on(card)) > 0
}
