// Writes the packets that the hub transmits.
import codec
import ./dns { Question, Record }

const query_flags: u16 = 0x0000
const response_flags: u16 = 0x8400

pub type Transmission = multicast(List<u8>)

pub fn Transmission.field(self) -> Text {
  match self {
    :multicast(packet) => "M:{codec.hex(packet)}"
  }
}

pub fn probe(questions: [Question], authority: [Record]) -> List<u8> {
  var packet = header(query_flags, questions: questions.size, authority: authority.size)
  for question in questions {
    packet.extend(question.name)
    packet.put_be16(question.record_type)
    packet.put_be16(class(has_top_bit: question.wants_unicast))
  }

  for record in authority { put_record(edit packet, record, flushes_cache: false) }
  packet
}

pub fn response(answers: [Record]) -> List<u8> {
  var packet = header(response_flags, answers: answers.size)
  for record in answers {
    put_record(edit packet, record, flushes_cache: record.record_type != dns.type_ptr)
  }

  packet
}

fn header(flags: u16, questions: Size = 0, answers: Size = 0, authority: Size = 0) -> List<u8> {
  var packet = List<u8>()
  for field in [0, flags, u16(questions), u16(answers), u16(authority), 0] {
    packet.put_be16(field)
  }

  packet
}

fn put_record(edit packet: List<u8>, record: Record, flushes_cache: Bool) {
  packet.extend(record.name)
  packet.put_be16(record.record_type)
  packet.put_be16(class(has_top_bit: flushes_cache))
  packet.put_be32(record.ttl)
  packet.put_be16(u16(record.data.size))
  packet.extend(record.data)
}

fn class(has_top_bit: Bool) -> u16 {
  if has_top_bit { dns.class_internet | dns.class_top_bit } else { dns.class_internet }
}
