// The specification's rules for the packets in a reply, in the terms that claims use.
part of outgoing

pub spec fn Transmission.bytes(self) -> [u8] {
  match self {
    :multicast(packet) | :unicast(packet) => packet.bytes
  }
}

pub spec fn are_multicasts(sent: [Transmission], packets: [List<u8>]) -> Bool {
  sent.size == packets.size
    and every i, each in sent { each is :multicast(packet) and packet.bytes == packets[i] }
}

// How a reply writes the packet.
pub spec fn Transmission.spelling(self) -> [u8] {
  (if self is :multicast(_) { "M:" } else { "U:" }) + codec.hex_of(@bytes())
}

// Whether the packets are responses that carry just these bundles, packed as R11 says.
spec fn are_responses(packets: [List<u8>], bundles: [Bundle]) -> Bool {
  opaque
  any parts: List<List<Bundle>> {
    is_packing(parts, bundles) and packets == parts.map(batch => response_of(batch))
  }
}

// Whether the bundle has an answer, its records are well formed, and it fits in a response.
pub spec fn Bundle.is_sendable(self) -> Bool {
  not @answers.is_empty()
    and (every record in @answers { wire.is_record(record) })
    and (every record in @additional { wire.is_record(record) })
    and 12 + @size() <= 1400
}

pub spec fn Bundle.records(self) -> [Record] { @answers + @additional }

spec fn Bundle.size(self) -> Int {
  @answers.sum(wire.record_size) + @additional.sum(wire.record_size)
}

// Whether `sent` is the responses for the multicast bundles, and then those for the unicast ones.
pub spec fn are_answers(sent: [Transmission], multicast: [Bundle], unicast: [Bundle]) -> Bool {
  opaque
  any count in 0..=sent.size {
    (every i, each in sent { (each is :multicast(_)) == (i < count) })
      and are_responses(sent[..count].map(each => each.bytes()), multicast)
      and are_responses(sent[count..].map(each => each.bytes()), unicast)
  }
}

// The batches hold the bundles in order. None is empty, none is too large unless its one bundle is,
// and none has room for the bundle after it.
spec fn is_packing(parts: [List<Bundle>], bundles: [Bundle]) -> Bool {
  parts.flat_map(each => each) == bundles
    and (every each in parts { each.size == 1 or (each.size > 1 and fits(each)) })
    and every i in 1..parts.size { not fits(parts[i - 1] + [parts[i][0]]) }
}

spec fn response_of(batch: [Bundle]) -> [u8] {
  claim result.size == 12 + batch.sum(bundle => bundle.size()) by { sizes_add_up(batch) }

  wire.response(
    batch.flat_map(bundle => bundle.answers),
    batch.flat_map(bundle => bundle.additional),
  )
}

spec fn fits(batch: [Bundle]) -> Bool { response_of(batch).size <= 1400 }
