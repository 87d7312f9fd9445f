test "an answer is kept from the second time that it's asked for" {
  var memo = Memo<Int>.new()
  expect [1, 2, 3].map(made => memo.answer(7, _ => true, () => made)) == [1, 2, 2]
}

test "an answer can be kept from the first time instead" {
  var memo = Memo<Int>.new()
  expect [1, 2].map(made => memo.answer(7, _ => true, () => made, keeps_at_once: true)) == [1, 1]
}

test "a question never gets the answer to another that has the same digest" (questions: [u8]) {
  var memo = Memo<u8>.new()
  for question in questions {
    expect memo.answer(question % 2, kept => kept == question, () => question) == question
  }
}
