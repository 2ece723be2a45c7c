fn entry(record_type: u16, data: [u8]) -> Entry { (record_type, copy data) }

test "type comes before data, and data is unsigned with its case kept" {
  expect decide([entry(1, [200])], [entry(256, [6])]) == :lose
  expect decide([entry(1, [6])], [entry(1, [200])]) == :lose
  expect decide([entry(1, "a")], [entry(1, "A")]) == :win
  expect decide([entry(1, [2])], [entry(1, [1, 9])]) == :win
  expect decide([entry(1, [1])], [entry(1, [1, 0])]) == :lose
}

test "the lists are sorted with their repeats, and the longer wins if one runs out" {
  low = entry(16, [1])
  high = entry(33, [1])
  expect decide([high, low], [low, high]) == :tie
  expect decide([low], [low, low]) == :lose
  expect decide([low, high], [high, low, low]) == :win
  expect decide([low], []) == :win
  expect decide([], []) == :tie
}
