// The slices of one dimension, of either kind. The code above this doesn't need to tell them apart.

import ./groups { Groups }
import ./keys { Keys, Part }
import ./ranges { Ranges }

pub type Level<T: Owned + Equal> = ordered(Ranges<T>) | categorical(Groups<T>)

// Returns a level with no slices, for the kind of dimension that has keys like these.
pub fn Level.empty_for(keys: Keys) -> Level<T> {
  match keys {
    :range(_) => :ordered(Ranges.new())
    :set(_) => :categorical(Groups.new())
  }
}

pub fn Level.get(self, key: Int) -> read T? {
  match self {
    :ordered(ranges) => ranges.get(key)
    :categorical(groups) => groups.get(key)
  }
}

// Returns the slices in order of their first keys.
pub fn Level.slices<T: Owned + Copy + Equal>(self) -> List<Part<T>> {
  match self {
    :ordered(ranges) => ranges.slices()
    :categorical(groups) => groups.slices()
  }
}

// Divides some keys among the slices and the gaps that they fall in.
pub fn Level.parts<T: Owned + Copy + Equal>(self, keys: Keys) -> List<Part<T?>> {
  match self {
    :ordered(ranges) => ranges.parts(keys.as_range())
    :categorical(groups) => groups.parts(keys.as_set())
  }
}

// Returns a copy in which the keys hold just these parts, merged with any slices that they agree
// with.
pub fn Level.replaced<T: Owned + Copy + Equal>(self, keys: Keys, parts: [Part<T?>]) -> Level<T> {
  match self {
    :ordered(ranges) => :ordered(ranges.replaced(keys.as_range(), parts))
    :categorical(groups) => :categorical(groups.replaced(keys.as_set(), parts))
  }
}

// Adds up an amount for each slice.
pub fn Level.sum(self, amount: fn(T) -> Int) -> Int {
  match self {
    :ordered(ranges) => ranges.sum(amount)
    :categorical(groups) => groups.sum(amount)
  }
}
