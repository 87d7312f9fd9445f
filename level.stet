// The slices of one dimension, of either kind, and the calls that work on both.
//
// Some code does tell the kinds apart. combining.stet and lead.stet have quicker ways for ranges,
// counting.stet has to know which slices may merge, and only labels can be renamed.

import ./groups { Groups }
import ./keys { Keys, Move, Part, are_apart, are_merged, are_nonempty, are_within, covers, divides }
import ./ranges { Ranges }
import ./sharing { Memos }

internal type Level<T: Owned + Equal> = ordered(Ranges<T>) | categorical(Groups<T>)

// Returns a level with no slices, for the kind of dimension that has keys like these.
internal fn Level.empty_for(keys: Keys) -> Level<T> {
  claim result.suits(keys) and every key: Int { result.at(key) is none }

  match keys {
    :range(_) => :ordered(Ranges.new())
    :set(_) => :categorical(Groups.new())
  }
}

internal fn Level.get(self, key: Int) -> read T? {
  claim result == @at(key)

  match self {
    :ordered(ranges) => ranges.get(key)
    :categorical(groups) => groups.get(key)
  }
}

// Returns the slices in order of their first keys.
internal fn Level.slices<T: Owned + Copy + Equal>(self) -> List<Part<T>> {
  claim result.map(slice => slice.inner) == @inner_list() and are_merged(result)
  claim are_apart(result) and are_nonempty(result) and every slice in result { @suits(slice.keys) }
  claim every key: Int { covers(result, key) == (@at(key) is not none) }
  claim every slice in result {
    every key: Int {
      if slice.keys.has(key) { @at(key) == slice.inner }
    }
  }

  match self {
    :ordered(ranges) => ranges.slices()
    :categorical(groups) => groups.slices()
  }
}

// Divides some keys among the slices and the gaps that they fall in.
internal fn Level.parts<T: Owned + Copy + Equal>(
  self,
  keys: Keys,
  edit memos: Memos,
) -> List<Part<T?>> {
  proved require @suits(keys) and keys.is_valid()
  claim divides(result, keys)
  claim every part in result {
    every key: Int {
      if part.keys.has(key) { @at(key) == part.inner }
    }
  }

  match self {
    :ordered(ranges) => ranges.parts(keys.as_range())
    :categorical(groups) => groups.parts(keys, edit memos)
  }
}

// Divides each of these parts again, and pairs what it holds with what this level does.
internal fn Level.paired<T: Owned + Copy + Equal, U: Owned + Copy + Equal>(
  self,
  parts: [Part<U>],
  edit memos: Memos,
) -> List<Part<(U, T?)>> {
  proved require are_apart(parts) and every part in parts { @suits(part.keys) }
  claim are_apart(result) and are_nonempty(result)
  claim every key: Int { covers(result, key) == covers(parts, key) }
  claim every pair in result {
    any part in parts {
      pair.keys.is_within(part.keys) and pair.inner.0 == part.inner
    }
  }

  claim every pair in result {
    every key: Int {
      if pair.keys.has(key) { @at(key) == pair.inner.1 }
    }
  }

  var pairs = List<Part<(U, T?)>>()
  for done, part in parts {
    invariant every key: Int { covers(pairs, key) == covers(parts[..done], key) }
    invariant every pair in pairs {
      any i in 0..done {
        pair.keys.is_within(parts[i].keys) and pair.inner.0 == parts[i].inner
      }
    }

    pieces = @parts(part.keys, edit memos)
    pairs.append(pieces.map(piece => Part { keys: piece.keys, inner: (part.inner, piece.inner) }))
  }

  pairs
}

// Returns a copy in which the keys hold just these parts, merged with any slices that they agree
// with. `are_equal` has to agree with ==.
internal fn Level.replaced<T: Owned + Copy + Equal>(
  self,
  keys: Keys,
  parts: [Part<T?>],
  are_equal: fn(T, T) -> Bool,
  edit memos: Memos,
) -> Level<T> {
  proved require @suits(keys) and keys.is_valid() and are_apart(parts) and are_within(parts, keys)
  claim result.suits(keys)
  claim every part in parts {
    every key: Int {
      if part.keys.has(key) { result.at(key) == part.inner }
    }
  }

  claim every key: Int {
    if not covers(parts, key) {
      result.at(key) == if keys.has(key) { none } else { @at(key) }
    }
  }

  match self {
    :ordered(ranges) => :ordered(ranges.replaced(keys.as_range(), parts, are_equal))
    :categorical(groups) => :categorical(groups.replaced(keys, parts, are_equal, edit memos))
  }
}

// Returns a copy in which a label has moved, along with what it holds.
internal fn Level.moved<T: Owned + Copy + Equal>(self, move: Move, edit memos: Memos) -> Level<T> {
  proved require self is :categorical(_)
  claim result is :categorical(_)
  claim every key: Int { result.at(key) == @at(move.source(key)) }
  claim is_permutation(result.inner_list(), @inner_list())

  :categorical(before) = self else panic("only labels move")
  after = before.moved(move, edit memos)
  proof groups.same_inners(after, before, move)
  :categorical(after)
}

// Returns the same slices with other inners, in the order of `slices`. They have to differ wherever
// the old ones do, so nothing merges and none are compared.
internal fn Level.with_inners<T: Owned + Copy + Equal>(self, inners: [T]) -> Level<T> {
  proved require keys.keeps_apart(@inner_list(), inners)
  claim result.inner_list() == inners
  claim every key: Int {
    keys.is_replaced(result.at(key), @at(key), @inner_list(), inners)
  }

  claim (result is :ordered(_)) == (self is :ordered(_))

  match self {
    :ordered(ranges) => :ordered(ranges.with_inners(inners))
    :categorical(groups) => :categorical(groups.with_inners(inners))
  }
}

// Given two ways to divide the same keys, divides them both ways at once.
internal fn crossed<T: Owned + Copy + Equal>(
  a: [Part<T>],
  b: [Part<T>],
  keys: Keys,
  edit memos: Memos,
) -> List<Part<(T, T)>> {
  proved require keys.is_valid() and divides(a, keys) and divides(b, keys)
  claim divides(result, keys)
  claim every pair in result {
    every key: Int {
      if pair.keys.has(key) { holds(a, key, pair.inner.0) and holds(b, key, pair.inner.1) }
    }
  }

  // The level holds places in the list, which are much quicker to compare than what's there.
  places = List.filled_by(b.size, at => Part { keys: b[at].keys, inner: some(at) })
  Level<Int>.empty_for(keys)
    .replaced(keys, places, (x, y) => x == y, edit memos)
    .paired(a, edit memos)
    .map(pair => {
      at = pair.inner.1 else panic("both lists have all of the keys")
      Part { keys: pair.keys, inner: (pair.inner.0, b[at].inner) }
    })
}

// Returns the number of slices.
internal fn Level.count(self) -> Size {
  claim result == @inner_list().size

  match self {
    :ordered(ranges) => ranges.bands.size
    :categorical(groups) => groups.count()
  }
}

// What the slice at this place holds.
internal fn Level.inner(self, at: Size) -> read T {
  require at < @count()
  claim result == @inner_list()[at]

  match self {
    :ordered(ranges) => ranges.bands[at].inner
    :categorical(groups) => groups.inner(at)
  }
}

// Adds up an amount for each slice.
internal fn Level.sum(self, amount: fn(T) -> Int) -> i128 {
  match self {
    :ordered(ranges) => ranges.sum(amount)
    :categorical(groups) => groups.sum(amount)
  }
}

// Claims are written in terms of these definitions.

internal spec fn holds<T: Owned + Equal>(parts: [Part<T>], key: Int, inner: T) -> Bool {
  any part in parts { part.keys.has(key) and part.inner == inner }
}

internal spec fn Level.at(self, key: Int) -> T? {
  match self {
    :ordered(ranges) => ranges.at(key)
    :categorical(groups) => groups.at(key)
  }
}

// What each slice holds.
internal spec fn Level.inner_list(self) -> [T] {
  match self {
    :ordered(ranges) => ranges.inner_list()
    :categorical(groups) => groups.inner_list()
  }
}

internal spec fn Level.suits(self, keys: Keys) -> Bool {
  (self is :ordered(_)) == (keys is :range(_))
}

// For each slice, the first of the parts that it was merged from.
internal spec fn Level.first_parts(self, parts: [Part<T?>]) -> [Int] {
  require every key: Int { @at(key) is none or covers(parts, key) }
  require every part in parts {
    @suits(part.keys) and every key: Int {
      if part.keys.has(key) { @at(key) == part.inner }
    }
  }

  claim keys.are_picks(result, @inner_list(), parts)

  match self {
    :ordered(ranges) => ranges.first_parts(parts)
    :categorical(groups) => groups.first_parts(parts)
  }
}

// It has some of the other's keys, with what they hold there. Those of an ordered dimension are
// next to each other.
internal spec fn Level.is_cut_from(self, whole: Level<T>) -> Bool {
  match (self, whole) {
    (:ordered(a), :ordered(b)) => a.is_cut_from(b)
    (:categorical(a), :categorical(b)) => every key: Int {
      a.at(key) is none or a.at(key) == b.at(key)
    }
    else => false
  }
}

// For each slice, the one that it was cut from.
internal spec fn Level.places_in(self, whole: Level<T>) -> [Int] {
  require @is_cut_from(whole)
  claim keys.are_places(result, @inner_list(), whole.inner_list())

  match (self, whole) {
    (:ordered(a), :ordered(b)) => a.places_in(b)
    (:categorical(a), :categorical(b)) => a.places_in(b)
    else => []
  }
}

// There's only one way to store what the keys hold.
internal proof fn is_canonical<T: Owned + Equal>(a: Level<T>, b: Level<T>, keys: Keys) {
  require a.suits(keys) and b.suits(keys) and every key: Int { a.at(key) == b.at(key) }
  claim a == b

  if a is :ordered(x) and b is :ordered(y) { ranges.is_canonical(x, y) }

  if a is :categorical(x) and b is :categorical(y) { groups.is_canonical(x, y) }
}

internal proof fn lists_what_it_holds<T: Owned + Equal>(level: Level<T>) {
  claim level.inner_list().is_empty() == every key: Int { level.at(key) is none }

  if level is :ordered(x) { ranges.lists_what_it_holds(x) }
  if level is :categorical(x) { groups.lists_what_it_holds(x) }
}
