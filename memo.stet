// Remembers the answers to one kind of question, by their digests. sharing.stet has the kinds.

// A digest holds none if its question has been asked, but the answer wasn't kept.
internal type Memo<T: Owned> { pub readonly answers: Map<Int, T?> }

internal fn Memo.new() -> Memo<T> { Memo { answers: Map() } }

// Returns the answer that's kept under this digest if it's the one that's wanted, and otherwise
// makes it. Different questions may have the same digest, so an answer has to say what it was for.
//
// An answer is usually kept only once it has been asked for twice, so that a map whose slices all
// differ doesn't fill the memo with answers that are never used.
internal fn Memo.answer<T: Owned + Copy>(
  edit self,
  digest: Int,
  is_wanted: fn(T) -> Bool,
  make: fn() -> T,
  keeps_at_once: Bool = false,
) -> T {
  if @answers.get(digest) is some(kept) and kept is some(answer) and is_wanted(answer) {
    return answer
  }

  answer = make()
  @answers[digest] = if keeps_at_once or @answers.has(digest) { some(answer) } else { none }
  answer
}

// Scrambles three numbers into one. A list's digest is the sum of its items'. The constants are
// arbitrary, and any would give the right answers.
internal fn mixed(a: Int, b: Int, c: Int) -> Int {
  product = (a ^ (b <<% 21) ^ (c <<% 42)) *% 0x5851_f42d_4c95_7f2d
  product ^ (product >> 29)
}
