// Spells packets out in hex, so that a test can say what's in each. It's written from the spec, and
// shares nothing with the program or the model.
import codec

pub table Type | number: Int {
  a            | 1
  ptr          | 12
  txt          | 16
  aaaa         | 28
  srv          | 33
  nsec         | 47
  any_type     | 255
}

// The name and the data are in hex, like all that these functions return.
pub data Record { name: Text, record_type: Type, ttl: Int, data: Text, class: Int = 1 }

pub fn Record.with_ttl(self, ttl: Int) -> Record { Record { ..self, ttl } }

fn with_length(text: Str) -> Text { text.size.hex(2) + codec.hex(text) }

pub fn labels(dotted: Str) -> Text { dotted.split('.').map(label => with_length(label)).join("") }
pub fn name(dotted: Str) -> Text { labels(dotted) + "00" }

// A packet's first name is at offset 12.
pub fn pointer(offset: Int) -> Text { (0xc000 + offset).hex(4) }

pub const service = name("_tank._tcp.local")

pub fn question(at_name: Str, record_type: Type, wants_unicast: Bool = false) -> Text {
  at_name + record_type.number.hex(4) + if wants_unicast { "8001" } else { "0001" }
}

fn Record.hex(self, flushes_cache: Bool) -> Text {
  class = if flushes_cache { 0x8000 + @class } else { @class }
  "{@name}{@record_type.number.hex(4)}{class.hex(4)}{@ttl.hex(8)}{(@data.size / 2).hex(4)}{@data}"
}

fn header(flags: Int, counts: [Int; 4]) -> Text {
  "0000" + flags.hex(4) + counts.map(count => count.hex(4)).join("")
}

pub fn query(questions: [Text], known: [Record] = [], authority: [Record] = []) -> Text {
  header(0x0000, [questions.size, known.size, authority.size, 0])
    + questions.join("")
    + (known + authority).map(record => record.hex(flushes_cache: false)).join("")
}

pub fn response(answers: [Record], additional: [Record] = []) -> Text {
  header(0x8400, [0, answers.size, 0, additional.size])
    + (answers + additional).map(record => record.hex(record.record_type is not :ptr)).join("")
}

// A device as it appears under one label.
pub data Device { label: Text, kind: Text, address: [u8; 4], port: Int = 80 }

pub fn Device.renamed(self, label: Str) -> Device { Device { ..self, label } }

// Another host's device with the same label, which wins a tie-break.
pub fn Device.rival(self) -> Device { Device { ..self, address: [10, 0, 0, 200] } }

pub fn Device.instance(self) -> Text { name("{@label}._tank._tcp.local") }
pub fn Device.host(self) -> Text { name("{@label}.local") }

pub fn Device.ptr(self) -> Record {
  Record { name: service, record_type: :ptr, ttl: 4500, data: @instance() }
}

// An SRV's data before its name: priority 0, weight 0 and the port.
pub fn Device.srv_numbers(self) -> Text { "00000000{@port.hex(4)}" }

pub fn Device.srv(self) -> Record {
  Record { name: @instance(), record_type: :srv, ttl: 120, data: @srv_numbers() + @host() }
}

pub fn Device.txt(self) -> Record {
  Record { name: @instance(), record_type: :txt, ttl: 4500, data: with_length("kind={@kind}") }
}

pub fn Device.address_record(self) -> Record {
  Record { name: @host(), record_type: :a, ttl: 120, data: codec.hex(@address) }
}

pub fn Device.instance_nsec(self) -> Record {
  Record { name: @instance(), record_type: :nsec, ttl: 120, data: @instance() + "00050000800040" }
}

pub fn Device.host_nsec(self) -> Record {
  Record { name: @host(), record_type: :nsec, ttl: 120, data: @host() + "000140" }
}

pub fn Device.probe(self) -> Text {
  questions = [@instance(), @host()].map(own => question(own, :any_type, wants_unicast: true))
  query(questions, authority: [@srv(), @txt(), @address_record()])
}

fn Device.announced(self) -> List<Record> { [@ptr(), @srv(), @txt(), @address_record()] }

pub fn Device.announcement(self) -> Text { response(@announced()) }

pub fn Device.removal_goodbye(self) -> Text {
  response(@announced().map(record => record.with_ttl(0)))
}

pub fn Device.rename_goodbye(self) -> Text { response([@ptr().with_ttl(0)]) }

// These bytes are the owner's, with a line for the header and for each entry.
test "the packets of the spec's first example are spelled byte for byte" {
  device = Device { label: "a", kind: "probe", address: [10, 0, 0, 5] }
  expect device.probe()
    == "000000000002000000030000"
      + "0161055f74616e6b045f746370056c6f63616c0000ff8001"
      + "0161056c6f63616c0000ff8001"
      + "0161055f74616e6b045f746370056c6f63616c000021000100000078000f0000000000500161056c6f63616c00"
      + "0161055f74616e6b045f746370056c6f63616c000010000100001194000b0a6b696e643d70726f6265"
      + "0161056c6f63616c00000100010000007800040a000005"
  expect device.announcement()
    == "000084000000000400000000"
      + "055f74616e6b045f746370056c6f63616c00000c00010000119400140161055f74616e6b045f746370056c6f63616c00"
      + "0161055f74616e6b045f746370056c6f63616c000021800100000078000f0000000000500161056c6f63616c00"
      + "0161055f74616e6b045f746370056c6f63616c000010800100001194000b0a6b696e643d70726f6265"
      + "0161056c6f63616c00000180010000007800040a000005"
  expect response([device.address_record()], [device.host_nsec()])
    == "000084000000000100000001"
      + "0161056c6f63616c00000180010000007800040a000005"
      + "0161056c6f63616c00002f800100000078000c0161056c6f63616c00000140"
}
