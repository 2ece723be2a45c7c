test "ADD takes each field up to its limits" {
  expect parse("ADD a-1 pump 0.10.200.255 65535")
    == :add(Equipment { id: "a-1", kind: :pump, address: [0, 10, 200, 255], port: 65_535 })
  expect parse("ADD {"z".repeat(40)} probe 0.0.0.0 1") is :add(_)
}

test "a line that doesn't begin with a command's word is unknown" {
  expect parse(
    each("", " ", " ADD a probe 1.2.3.4 5", "add a probe 1.2.3.4 5", "ADD\r", "ADD\ta")
  ) fails :unknown_command
  expect parse([0xff, ' ', 'a']) fails :unknown_command
}

test "too few fields are reported before a bad one, and empty fields count" {
  expect parse(each("ADD", "ADD ", "ADD   ", "ADD ! ! !")) fails :missing_argument
  expect parse(
    each("ADD    ", "ADD a probe 1.2.3.4 ", "ADD a probe 1.2.3.4 5 ")
  ) fails :bad_argument
  expect parse(concat(["ADD ", [0xe2], " ", [0xf0, 0x9f], " a b"])) fails :bad_argument
}

test "a field of the wrong form or range is refused" {
  for id in ["", "-", "-a", "a-", "A", "a_b", "a.b", "é"] {
    expect parse("ADD {id} probe 1.2.3.4 5") fails :bad_argument
  }

  expect parse("ADD {"z".repeat(41)} probe 1.2.3.4 5") fails :bad_argument
  for kind in ["", "Probe", "pumps"] { expect parse("ADD a {kind} 1.2.3.4 5") fails :bad_argument }
  for address in ["1.2.3", "1.2.3.4.5", "1.2.3.", "1.2.3.256", "1.02.3.4", "+1.2.3.4"] {
    expect parse("ADD a probe {address} 5") fails :bad_argument
  }

  for port in ["0", "65536", "080", "+80", "-1", "8_0", "99999999999999999999"] {
    expect parse("ADD a probe 1.2.3.4 {port}") fails :bad_argument
  }
}

test "TICK takes up to a day, and STATUS takes an id" {
  expect parse("TICK 0") == :tick(0)
  expect parse("TICK 86400000") == :tick(86_400_000)
  expect parse("STATUS a") == :status("a")
  expect parse(each("TICK", "STATUS")) fails :missing_argument
  expect parse(each("TICK ", "TICK 86400001", "TICK 00", "TICK -0", "TICK 1 1")) fails :bad_argument
  expect parse(each("STATUS ", "STATUS A", "STATUS a b")) fails :bad_argument
}

test "REMOVE takes an id" {
  expect parse("REMOVE a") == :remove("a")
  expect parse("REMOVE") fails :missing_argument
  expect parse(each("REMOVE ", "REMOVE -a", "REMOVE a b")) fails :bad_argument
}

test "RECV takes pairs of hex digits in either case" {
  expect parse("RECV 00aBFf") == :receive([0x00, 0xab, 0xff])
  expect parse("RECV") fails :missing_argument
  expect parse(each("RECV ", "RECV 0", "RECV 0g", "RECV 0x00", "RECV 00 00")) fails :bad_argument
}
