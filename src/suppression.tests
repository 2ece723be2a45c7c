fn record(name: Str, record_type: u16, data: [u8], ttl: u32 = 120) -> Record {
  Record { name: dns.name_of(name), record_type, ttl, data }
}

fn is_dropped(selected: Record, known: Record) -> Bool {
  unsuppressed([selected], [known]).is_empty()
}

test "a known answer needs at least half the TTL" {
  ttl: u32 = each(0, 59, 60, 61, 0x8000_0000, 0xffff_ffff)
  expect is_dropped(record("a", 1, [1]), record("a", 1, [1], ttl)) == (ttl >= 60)
  expect not is_dropped(record("a", 1, [1], ttl: 3), record("a", 1, [1], ttl: 1))
}

test "case is ignored in names, and nowhere else" {
  expect is_dropped(record("a", 12, dns.name_of("b")), record("A", 12, dns.name_of("B")))
  expect is_dropped(record("a", 33, "portaa" + "b"), record("A", 33, "portaa" + "B"))
  expect not is_dropped(record("a", 33, "portaa" + "b"), record("a", 33, "portaA" + "b"))
  expect not is_dropped(record("a", 16, "b"), record("a", 16, "B"))
  expect not is_dropped(record("a", 16, "b"), record("a", 1, "b"))
  expect not is_dropped(record("@", 16, "b"), record("`", 16, "b"))
}

test "the records that remain keep their order" {
  selected = ["c", "a", "d", "b"].map(name => record(name, 1, [1]))
  known_answers = [record("d", 1, [1], ttl: 1), record("a", 1, [1], ttl: 1), record("a", 1, [1])]
  expect unsuppressed(selected, known_answers) == [selected[0], selected[2], selected[3]]
}
