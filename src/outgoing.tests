fn record_of_size(size: Int) -> Record {
  Record { name: [0], record_type: 16, ttl: 1, data: List.filled(size - 11, u8(0)) }
}

fn packet_sizes(record_sizes: [Int]) -> List<Int> {
  responses(record_sizes.map(size => record_of_size(size))).map(packet => packet.bytes.size)
}

test "a response takes records until the next would push it past 1400 bytes" {
  expect packet_sizes([]).is_empty()
  expect packet_sizes([1000, 388]) == [1400]
  expect packet_sizes([1000, 389, 20]) == [1012, 421]
  expect packet_sizes([1000, 1000, 388, 11]) == [1012, 1400, 23]
}
