import codec
import ./model_packets

fn hex(spaced: Str) -> List<u8> {
  codec.from_hex(spaced.replace(" ", "")) else panic("bad hex")
}

// The first entry of each of these is at offset 12 (0x0c).
fn one_question(entry: Str) -> List<u8> { hex("0000 0000 0001 0000 0000 0000 {entry}") }
fn one_answer(entry: Str) -> List<u8> { hex("0000 8400 0000 0001 0000 0000 {entry}") }

// This has an entry in each section, and pointers in names, in PTR data and in SRV data.
const sample = "1234 0000 0001 0001 0001 0001"
  + "0141 056c6f63616c 00 00ff 8001"
  + "c00e 000c 0001 ffffffff 0004 0162c00c"
  + "c025 0021 8001 00000078 0008 000100020050 c025"
  + "00 0010 0001 00000000 0002 c0ff"

const sample_ptr = Record {
  name: dns.name_of("local"),
  record_type: 12,
  ttl: 0xffff_ffff,
  data: dns.name_of("b.A.local"),
}

const sample_srv = Record {
  name: dns.name_of("b.A.local"),
  record_type: 33,
  ttl: 120,
  data: hex("000100020050") + dns.name_of("b.A.local"),
}

fn with_flags(flags: u16) -> List<u8> {
  bytes = hex(sample)
  concat([bytes[..2], flags.be_bytes(), bytes[4..]])
}

test "a query's names are expanded with their case kept, and bytes after it are ignored" {
  expect parse(hex(sample + each("", "ff", "c0c0"))) == :query(Query {
    questions: [Question { name: dns.name_of("A.local"), record_type: 255, wants_unicast: true }],
    known_answers: [sample_ptr],
    authority: [sample_srv],
  })
}

test "a response gives the records of every section, and other data is opaque" {
  opaque = Record { name: [0], record_type: 16, ttl: 0, data: [0xc0, 0xff] }
  expect parse(with_flags(each(0x8000, 0x87f0))) == :response([sample_ptr, sample_srv, opaque])
}

test "a packet that ends early is malformed, even if it would be ignored" {
  bytes = with_flags(each(0x0000, 0x8400, 0x0001))
  for size in 0..bytes.size { expect parse(bytes[..size]) fails Malformed {} }
  expect parse(hex("0000 0000 ffff ffff ffff ffff")) fails Malformed {}
}

test "only an opcode or an error code makes a packet ignored" {
  for bit in 0..16 {
    is_ignored = parse(with_flags(u16(1 << bit))) is :ignored
    expect is_ignored == (bit is 0..=3 | 11..=14)
  }
}

test "entries of other classes are left out" {
  class = each("0001", "8001", "00ff", "80ff", "0000", "0003", "0101")
  :query(query) = parse(one_question("00 0001 {class}")) else panic("not a query")
  expect query.questions.is_empty() == (class is "0000" | "0003" | "0101")
  :response(records) = parse(one_answer("00 0001 {class} 00000001 0000")) else panic("no response")
  expect records.is_empty() == (class is not "0001" | "8001")
}

fn label(size: Int) -> Text { size.hex(2) + "61".repeat(size) }

test "a label holds up to 63 bytes" {
  expect parse(one_question("{label(63)} 00 0001 0001")) is :query(_)
  expect parse(one_question("{label(each(64, 127, 128, 191))} 00 0001 0001")) fails Malformed {}
}

test "an expanded name holds up to 255 bytes" {
  start = label(63).repeat(3)
  expect parse(one_question("{start} {label(61)} 00 0001 0001")) is :query(_)
  expect parse(one_question("{start} {label(62)} 00 0001 0001")) fails Malformed {}

  first = "0000 0000 0002 0000 0000 0000 {start} 00 0001 0001"
  expect parse(hex("{first} {label(61)} c00c 0001 0001")) is :query(_)
  expect parse(hex("{first} {label(62)} c00c 0001 0001")) fails Malformed {}
}

test "a pointer has to lead to before its name, and to before the last pointer's target" {
  expect parse(one_question("c00b 0001 0001")) is :query(_)
  expect parse(
    one_question(each("c00c", "c00e", "ffff", "0100c00d") + "0001 0001")
  ) fails Malformed {}

  // The first record's data is at 0x17, and the second record's name points into it.
  first = "0000 8400 0000 0002 0000 0000 00 0010 0001 00000000 0004"
  rest = "0010 0001 00000000 0000"
  expect parse(hex("{first} 0000c018 c019 {rest}")) is :response(_)
  expect parse(hex("{first} 0000c019 c019 {rest}")) fails Malformed {}
  expect parse(hex("{first} 0100c018 c017 {rest}")) fails Malformed {}
}

test "PTR data is exactly one name, and SRV data six bytes and one name, in any class" {
  ptr = "00 000c {each("0001", "0003")} 00000001"
  srv = ptr.replace("000c", "0021")
  expect parse(one_answer("{ptr} 0001 00")) is :response(_)
  expect parse(one_answer("{srv} 0007 000000000000 00")) is :response(_)
  for data in ["0000 00", "0002 0000", "0002 0161 00", "0001 c00c"] {
    expect parse(one_answer("{ptr} {data}")) fails Malformed {}
  }

  for data in ["0001 00 000000000000", "0006 000000000000 00", "0008 000000000000 0000"] {
    expect parse(one_answer("{srv} {data}")) fails Malformed {}
  }
}

test "bad PTR or SRV data is malformed under any flags" (flags: u16, class: u16) {
  record = "00 {each("000c", "0021")} {class.hex(4)} 00000001 0002 0000"
  expect parse(hex("0000 {flags.hex(4)} 0000 0001 0000 0000 {record}")) fails Malformed {}
}

fn is_well_formed(bytes: [u8]) -> Bool {
  _ = parse(bytes) catch _ { return false }
  true
}

test "the model refuses the same packets, whatever one byte of the sample is changed to" {
  for at in 0..hex(sample).size {
    var bytes = hex(sample)
    for value in 0..256 {
      bytes[at] = u8(value)
      expect is_well_formed(bytes) == (model_packets.read_message(bytes) is not none)
    }
  }
}

test "the model refuses the same arbitrary bytes" (body: List<u8>) {
  for bytes in [body, one_question("") + body, one_answer("") + body] {
    expect is_well_formed(bytes) == (model_packets.read_message(bytes) is not none)
  }
}

test "what the model writes reads back the same, with or without pointers" {
  message = model_packets.read_message(hex(sample)) else panic("the sample is malformed")
  bytes = model_packets.write_message(message, uses_pointers: each(false, true))
  expect parse(bytes) == parse(hex(sample))
}
