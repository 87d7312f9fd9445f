// Limits the time that edits of floats take. These aren't in a script, since `stet prove` would
// then try the package's claims on floats, and they don't hold for a NaN.

import boxmap { BoxMap, Dimension, Side }
import tasks
import /test/share/helpers { one, tens, yearly_dimensions }

test "repricing the second half of next year's card takes seconds" {
  set_time_limit(120s)
  var card = BoxMap<F64>.new(yearly_dimensions(), size_limit: 1_000_000)
  for n in 0..550 * 550 {
    card.assign([:numbers(2026, 2027), tens(n / 550), tens(n % 550)], F64(n))
  }

  for n in 275 * 550..550 * 550 {
    card.assign([one(2027), tens(n / 550), tens(n % 550)], F64(n + 5_000_000))
  }

  expect card.size() == 605_000
  expect card.get([:number(2027), :number(5499), :number(5499)]) == 5_302_499.0
  expect card.get([:number(2026), :number(5499), :number(5499)]) == 302_499.0
  expect card.get([:number(2027), :number(10), :number(0)]) == 550.0
}

// A value that's slow to compare, so that the time of a run is mostly that of its comparisons.
type Price { cents: F64 }

Price is Equal {
  fn equals(self, other: Price) -> Bool {
    var a = @cents, b = other.cents
    for _ in 0..200 {
      (a, b) = (a.abs().sqrt() + @cents, b.abs().sqrt() + other.cents)
    }

    a == b and @cents == other.cents
  }
}

fn price(cents: Int) -> Price { Price { cents: F64(cents) } }

const width = 40
const cell_count = width * width

type Order = forward | backward | by_column | scattered

fn Order.cell(self, step: Int) -> Int {
  match self {
    :forward => step
    :backward => cell_count - 1 - step
    :by_column => step % width * width + step / width
    :scattered => step * 997 % cell_count
  }
}

fn cell_box(side: Side, cell: Int) -> List<Side> { [side, tens(cell / width), tens(cell % width)] }

// An edit needs just a few comparisons. One that went through the boxes that its slice has in
// common with the others would need hundreds.
test "edits don't slow down where slices are nearly alike, whatever their order" {
  set_time_limit(120s)
  names: List<Text> = ["a", "b", "c"]
  (top, sides) = if each(false, true) {
    (Dimension.labels("region", names), names.map(name => Side.labels([name])))
  } else {
    (Dimension.numbers("year", 0, 2), List.filled_by(3, one))
  }

  (odd_cell, order) = (each(0, cell_count / 2, cell_count - 1), each(Order.all))
  dimensions = [top, Dimension.numbers("postcode"), Dimension.numbers("grams")]
  is_restored = tasks.isolated(limits: tasks.Limits { cpu: :total(3s) }, () => {
    var card = BoxMap<Price>.new(dimensions, size_limit: 3 * cell_count)
    for at, side in sides { card.assign(cell_box(side, odd_cell), price(-1 - at)) }
    cells = List.filled_by(cell_count, step => order.cell(step)).filter(cell => cell != odd_cell)
    for cell in cells {
      for side in sides { card.assign(cell_box(side, cell), price(cell)) }
    }

    // The middle slice gets the prices that it has, then new ones, and then its old ones.
    before = copy card
    for rise in [0, 5000, 0] {
      for cell in cells { card.assign(cell_box(sides[1], cell), price(cell + rise)) }
    }

    card == before
  })

  expect is_restored
}

// Each comparison leaves the lead where the next one finds no difference.
test "edits don't slow down where a slice differs from each neighbor near its start" {
  size = tasks.isolated(limits: tasks.Limits { cpu: :total(3s) }, () => {
    var card = BoxMap<Price>.new(yearly_dimensions(), size_limit: 3 * cell_count)
    for cell in 0..cell_count { card.assign(cell_box(:numbers(0, 2), cell), price(cell)) }
    card.assign(cell_box(one(0), 0), price(-1))
    card.assign(cell_box(one(2), width), price(-1))
    for cell in 0..cell_count { card.assign(cell_box(one(1), cell), price(cell)) }
    card.size()
  })

  expect size == 3 * cell_count
}
