// The specification's rules for the packets in a reply, in the terms that claims use.
part of outgoing

pub spec fn Transmission.bytes(self) -> [u8] {
  match self {
    :multicast(packet) | :unicast(packet) => packet.bytes
  }
}

pub spec fn are_multicasts(sent: [Transmission], packets: [List<u8>]) -> Bool {
  sent.size == packets.size
    and every i, each in sent { each is :multicast(packet) and packet.bytes == packets[i] }
}

// How a reply writes the packet.
pub spec fn Transmission.spelling(self) -> [u8] {
  (if self is :multicast(_) { "M:" } else { "U:" }) + codec.hex_of(@bytes())
}

// Whether the packets are responses that carry just these answers, packed as R11 says.
spec fn are_responses(packets: [List<u8>], answers: [Record]) -> Bool {
  opaque
  any parts: List<List<Record>> {
    is_packing(parts, answers) and packets == parts.map(batch => wire.response(batch))
  }
}

// Whether the record is well formed, and fits in a response by itself.
pub spec fn is_sendable(record: Record) -> Bool {
  wire.is_record(record) and 12 + wire.record_size(record) <= 1400
}

// Whether `sent` is the responses for the multicast answers, and then those for the unicast ones.
pub spec fn are_answers(sent: [Transmission], multicast: [Record], unicast: [Record]) -> Bool {
  opaque
  any count in 0..=sent.size {
    (every i, each in sent { (each is :multicast(_)) == (i < count) })
      and are_responses(sent[..count].map(each => each.bytes()), multicast)
      and are_responses(sent[count..].map(each => each.bytes()), unicast)
  }
}

// The batches hold the answers in order. None is empty, none is too large unless its one record is,
// and none has room for the record after it.
spec fn is_packing(parts: [List<Record>], answers: [Record]) -> Bool {
  parts.flat_map(each => each) == answers
    and (every each in parts { each.size == 1 or (each.size > 1 and fits(each)) })
    and every i in 1..parts.size { not fits(parts[i - 1] + [parts[i][0]]) }
}

spec fn fits(answers: [Record]) -> Bool { wire.response(answers).size <= 1400 }
