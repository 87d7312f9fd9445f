import ./helpers { filled }

// Gives each key from 0 up a value, and returns the draft, or none if it's over the limit.
fn drafted(values: [Int], limit: Size?) -> Draft<Int>? {
  var draft = Draft<Int>.new(keys.range(0, 99), (1, 1), limit), memos = Memos.new()
  for key, value in values {
    part = Part { keys: keys.range(key, key), inner: filled(none, [], value) }
    if not draft.add(part, edit memos) { return none }
  }

  draft
}

test "parts are merged only once they outgrow the room" {
  expect drafted(List.filled(slack * 5, 7), limit: 5)?.parts.size == slack * 5
  expect drafted(List.filled(slack * 5 + 1, 7), limit: 5)?.parts.size == 1
}

test "a draft is over the limit only if its parts still are once they're merged" {
  expect drafted(List.filled_by(100, key => key / 20), limit: 5) is not none
  expect drafted(List.filled_by(100, key => key / 10), limit: 5) is none
  expect drafted(List.filled_by(100, key => key), limit: none) is not none
}
