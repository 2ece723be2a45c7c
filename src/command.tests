import ./model_lines { Request }

test "ADD takes each field up to its limits" {
  expect parse("ADD a-1 pump 0.10.200.255 65535")
    == :add(Equipment { id: "a-1", kind: :pump, address: [0, 10, 200, 255], port: 65_535 })
  expect parse("ADD {"z".repeat(40)} probe 0.0.0.0 1") is :add(_)
}

test "a line that doesn't begin with a command's word is unknown" {
  expect parse(
    each("", " ", " ADD a probe 1.2.3.4 5", "add a probe 1.2.3.4 5", "ADD\r", "ADD\ta")
  ) fails :unknown_command
  expect parse([0xff, ' ', 'a']) fails :unknown_command
}

test "too few fields are reported before a bad one, and empty fields count" {
  expect parse(each("ADD", "ADD ", "ADD   ", "ADD ! ! !")) fails :missing_argument
  expect parse(
    each("ADD    ", "ADD a probe 1.2.3.4 ", "ADD a probe 1.2.3.4 5 ")
  ) fails :bad_argument
  expect parse(concat(["ADD ", [0xe2], " ", [0xf0, 0x9f], " a b"])) fails :bad_argument
}

test "a field of the wrong form or range is refused" {
  for id in ["", "-", "-a", "a-", "A", "a_b", "a.b", "é"] {
    expect parse("ADD {id} probe 1.2.3.4 5") fails :bad_argument
  }

  expect parse("ADD {"z".repeat(41)} probe 1.2.3.4 5") fails :bad_argument
  for kind in ["", "Probe", "pumps"] { expect parse("ADD a {kind} 1.2.3.4 5") fails :bad_argument }
  for address in ["1.2.3", "1.2.3.4.5", "1.2.3.", "1.2.3.256", "1.02.3.4", "+1.2.3.4"] {
    expect parse("ADD a probe {address} 5") fails :bad_argument
  }

  for port in ["0", "65536", "080", "+80", "-1", "8_0", "99999999999999999999"] {
    expect parse("ADD a probe 1.2.3.4 {port}") fails :bad_argument
  }
}

test "TICK takes up to a day, and STATUS takes an id" {
  expect parse("TICK 0") == :tick(0)
  expect parse("TICK 86400000") == :tick(86_400_000)
  expect parse("STATUS a") == :status("a")
  expect parse(each("TICK", "STATUS")) fails :missing_argument
  expect parse(each("TICK ", "TICK 86400001", "TICK 00", "TICK -0", "TICK 1 1")) fails :bad_argument
  expect parse(each("STATUS ", "STATUS A", "STATUS a b")) fails :bad_argument
}

test "REMOVE takes an id" {
  expect parse("REMOVE a") == :remove("a")
  expect parse("REMOVE") fails :missing_argument
  expect parse(each("REMOVE ", "REMOVE -a", "REMOVE a b")) fails :bad_argument
}

test "RECV takes pairs of hex digits in either case" {
  expect parse("RECV 00aBFf") == :receive([0x00, 0xab, 0xff])
  expect parse("RECV") fails :missing_argument
  expect parse(each("RECV ", "RECV 0", "RECV 0g", "RECV 0x00", "RECV 00 00")) fails :bad_argument
}

fn request_of(line: [u8]) -> Request {
  match parse(line) catch refusal { return :refused(refusal.code) } {
    :add(equipment) => :add(equipment.id, equipment.kind.name, equipment.address, equipment.port)
    :remove(id) => :remove(id)
    :receive(bytes) => :receive(bytes)
    :tick(elapsed) => :tick(elapsed)
    :status(id) => :status(id)
  }
}

fn check_against_model(line: [u8]) {
  expect (line, request_of(line)) == (line, model_lines.read_request(line))
}

// Each field is at one of its limits in some line, so that one edit takes it past.
const valid_lines: List<Text> = [
  "ADD a-1 pump 0.10.249.255 65535",
  "ADD {"z".repeat(40)} probe 255.255.255.0 1",
  "REMOVE a-9",
  "STATUS z",
  "RECV 09afAF",
  "TICK 0",
  "TICK 86400000",
]

test "the model reads a line the same way, whatever one byte is changed, added or dropped" {
  line = valid_lines[each(0..valid_lines.size)].bytes
  expect request_of(line) is not :refused(_)
  for at in 0..=line.size {
    rest = line[min(at + 1, line.size)..]
    check_against_model(line[..at])
    check_against_model(line[..at] + rest)
    for byte in 0..256 {
      check_against_model(concat([line[..at], [u8(byte)], rest]))
      check_against_model(concat([line[..at], [u8(byte)], line[at..]]))
    }
  }
}

test "the model reads a line the same way, with any number of good, bad and empty fields" {
  word = each("ADD", "REMOVE", "RECV", "TICK", "STATUS", "tick", "")
  var lines: List<Text> = [word]
  for count in 0..=5 {
    for line in lines { check_against_model(line) }
    if count == 5 { break }
    lines = lines.flat_map(line => ["10", "pump", "1.2.3.4", ""].map(field => "{line} {field}"))
  }
}

test "a number that's too large for a machine word doesn't wrap into range" {
  for number in ["257", "65537", "4294967297", "9223372036854775809", "18446744073709551617"] {
    check_against_model("TICK {number}")
    check_against_model("ADD a pump 1.2.3.4 {number}")
    check_against_model("ADD a pump 1.2.3.{number} 5")
  }
}

test "the model reads arbitrary bytes the same way, in any field" (bytes: List<u8>) {
  check_against_model(bytes)
  for line in valid_lines {
    fields = line.split(' ').map(field => copy field.bytes)
    for at in 0..fields.size {
      var changed = copy fields
      changed[at] = bytes
      check_against_model(changed.join(" "))
    }
  }
}
