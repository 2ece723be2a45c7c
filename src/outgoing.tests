fn record_of_size(size: Int) -> Record {
  Record { name: [0], record_type: 16, ttl: 1, data: List.filled(size - 11, u8(0)) }
}

// Each bundle has one answer.
fn packet_sizes(bundle_sizes: [Int]) -> List<Int> {
  bundles = bundle_sizes.map(size => Bundle { answers: [record_of_size(size)] })
  responses(bundles).map(packet => packet.bytes.size)
}

test "a response takes bundles until the next would push it past 1400 bytes" {
  expect packet_sizes([]).is_empty()
  expect packet_sizes([1000, 388]) == [1400]
  expect packet_sizes([1000, 389, 20]) == [1012, 421]
  expect packet_sizes([1000, 1000, 388, 11]) == [1012, 1400, 23]
}

test "a bundle isn't split, and a packet has all its answers before its additional records" {
  first = Bundle { answers: [record_of_size(500)], additional: [record_of_size(600)] }
  answers = [record_of_size(20), record_of_size(30)]
  fitting = Bundle { answers, additional: [record_of_size(238)] }
  expect responses([first, fitting])
    == [response(first.answers + answers, first.additional + fitting.additional)]
  expect responses([first, fitting])[0].bytes[..12] == [0, 0, 0x84, 0, 0, 0, 0, 3, 0, 0, 0, 2]

  too_large = Bundle { answers, additional: [record_of_size(239)] }
  expect responses([first, too_large])
    == [response(first.answers, first.additional), response(answers, too_large.additional)]
}
