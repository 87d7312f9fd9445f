// What one dimension of a box holds. Below the package's interface every key is an Int: a number
// stands for itself, a date is its day number, and a label is its place among the sorted labels.

// Includes both ends, so that a range can reach the largest Int.
pub data Range { first: Int, last: Int } where first <= last

// A set is in ascending order, with no repeats.
pub type Keys = range(Range) | set(List<Int>)

// Some keys of one dimension, and what they all hold.
pub data Part<T: Owned> { keys: Keys, inner: T }

pub fn range(first: Int, last: Int) -> Keys { :range(Range { first, last }) }

pub fn Keys.as_range(self) -> Range {
  :range(range) = self else panic("an ordered dimension has only ranges")
  range
}

pub fn Keys.as_set(self) -> [Int] {
  :set(set) = self else panic("a categorical dimension has only sets")
  set
}

// Finds an item in a list that's in ascending order.
pub fn find_sorted<T: Ordered>(items: [T], wanted: T) -> Size? {
  at = items.partition_point(item => item < wanted)
  if at < items.size and items[at] == wanted { at } else { none }
}
