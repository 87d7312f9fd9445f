fn january(day: time.Day) -> Date { Date { year: 1970, month: 1, day } }

test "a number stands for itself, within the dimension's bounds" {
  grams = Dimension.numbers("grams", 1, 500)
  expect grams.position(:number(500)) == 500
  expect grams.keys(:numbers(1, 1)) == keys.range(1, 1)
  expect grams.keys(:all) == keys.range(1, 500)
  expect grams.position(:number(each(0, 501))) fails :out_of_range("grams")
  expect grams.keys(each(Side.numbers(0, 5), Side.numbers(5, 501))) fails :out_of_range("grams")
}

test "a date stands for its day number" {
  day = Dimension.dates("day", january(1), january(31))
  expect day.position(:date(january(3))) == 2
  expect day.keys(:dates(january(3), january(5))) == keys.range(2, 4)
  expect day.position(:date(Date { year: 1970, month: 2, day: 1 })) fails :out_of_range("day")
}

test "a dimension with no bounds has every key" (number: Int, date: Date) {
  expect Dimension.numbers("n").position(:number(number)) == number
  expect Dimension.dates("day").position(:date(date)) == date.day_number()
}

test "labels may come in any order, and may be repeated" {
  region = Dimension.labels("region", ["US", "EU", "UK", "EU"])
  expect region == Dimension.labels("region", ["EU", "UK", "US"])
  expect region.position(:label("UK")) == 1
  expect region.keys(:labels(["US", "EU", "US"]))
    == keys.set_of_runs([Range { first: 0, last: 0 }, Range { first: 2, last: 2 }])
  expect region.keys(:labels([])) == keys.set_of_runs([])
  expect region.keys(each(Side.all, Side.labels(["US", "UK", "EU"])))
    == keys.set_of_runs([Range { first: 0, last: 2 }])
}

test "a misspelled label is refused" {
  region = Dimension.labels("region", ["EU", "UK"])
  expect region.position(:label("uk")) fails :unknown_label("region", "uk")
  expect region.keys(:labels(["EU", "FR"])) fails :unknown_label("region", "FR")
}

test "a backward range is refused" {
  expect Dimension.numbers("grams", 2, 1) fails :backward_range("grams")
  expect Dimension.dates("day", january(2), january(1)) fails :backward_range("day")
  expect Dimension.numbers("grams").keys(:numbers(2, 1)) fails :backward_range("grams")
  expect Dimension.dates("day").keys(:dates(january(2), january(1))) fails :backward_range("day")
}

test "a key of another kind is refused" {
  expect Dimension.dates("day").position(:number(0)) fails :wrong_kind("day")
  expect Dimension.numbers("grams").keys(:labels([])) fails :wrong_kind("grams")
  expect Dimension.labels("region", ["EU"]).keys(:numbers(0, 0)) fails :wrong_kind("region")
}
