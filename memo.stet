// Remembers answers during one call on a map. Thousands of slices may group their labels alike, and
// without this each of them would repeat the work and keep its own copy of the outcome.

// An answer is only kept once it has been asked for twice, so a map whose slices all differ doesn't
// fill it with answers that are never used. Until then, its digest holds none.
internal type Memo<T: Owned> { answers: Map<Int, T?> }

internal fn Memo.new() -> Memo<T> { Memo { answers: Map() } }

// Returns the answer that's kept under this digest if it's the one that's wanted, and otherwise
// makes it. Different questions may have the same digest, so an answer has to say what it was for.
internal fn Memo.answer<T: Owned + Copy>(
  edit self,
  digest: Int,
  is_wanted: fn(T) -> Bool,
  make: fn() -> T,
) -> T {
  if @answers.get(digest) is some(kept) and kept is some(answer) and is_wanted(answer) {
    return answer
  }

  answer = make()
  @answers[digest] = if @answers.has(digest) { some(answer) } else { none }
  answer
}

// Below this many runs of labels, it's about as quick to do the work again as to look it up.
internal const fewest_runs = 32

// Scrambles three numbers into one. A list's digest is the sum of its items'. The constants are
// arbitrary, and any would give the right answers.
internal fn mixed(a: Int, b: Int, c: Int) -> Int {
  product = (a ^ (b <<% 21) ^ (c <<% 42)) *% 0x5851_f42d_4c95_7f2d
  product ^ (product >> 29)
}
