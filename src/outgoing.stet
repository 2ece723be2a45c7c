// Writes the packets that the hub transmits.
part rules/outgoing, proofs/outgoing

import codec
import ./dns { Question, Record }
import ./wire

const max_packet_size = 1400
const header_size = 12
const record_fields_size = 10  // type, class, TTL and data length
const query_flags: u16 = 0x0000
const response_flags: u16 = 0x8400

// Every packet that the hub is handed is one of these, and only this module can make one (P5).
pub type Datagram { pub readonly bytes: List<u8> }
  claim @bytes.size <= 1400
  claim wire.is_well_formed(@bytes)

pub type Transmission = multicast(Datagram) | unicast(Datagram)

// One device's records for one route, which always share a packet (R11).
pub data Bundle { answers: List<Record> = [], additional: List<Record> = [] }

pub fn Bundle.has(self, record: Record) -> Bool { @answers.has(record) or @additional.has(record) }

pub fn Transmission.field(self) -> Text {
  claim result == @spelling()

  match self {
    :multicast(packet) => "M:{codec.hex(packet.bytes)}"
    :unicast(packet) => "U:{codec.hex(packet.bytes)}"
  }
}

pub fn probe(questions: [Question], authority: [Record]) -> Datagram {
  proved require wire.probe(questions, authority).size <= 1400
  proved require every question in questions { wire.is_name(question.name) }
  proved require every record in authority { wire.is_record(record) }
  claim result.bytes == wire.probe(questions, authority)
  claim wire.has_probe(result.bytes, questions, authority)

  var packet = header(query_flags, questions: questions.size, authority: authority.size)
  spec start = packet
  for at, question in questions {
    invariant packet == start + wire.questions(questions[..at])

    put_question(edit packet, question)
  }

  for at, record in authority {
    invariant packet == start + wire.questions(questions) + wire.section(authority[..at], false)

    put_record(edit packet, record, flushes_cache: false)
  }

  proof wire.probe_reads_back(questions, authority)
  Datagram { bytes: packet }
}

pub fn response(answers: [Record], additional: [Record] = []) -> Datagram {
  proved require wire.response(answers, additional).size <= 1400
  proved require every record in answers { wire.is_record(record) }
  proved require every record in additional { wire.is_record(record) }
  claim result.bytes == wire.response(answers, additional)
  claim wire.has_response(result.bytes, answers, additional)
  claim never panics

  var packet = header(response_flags, answers: answers.size, additional: additional.size)
  put_response_section(edit packet, answers)
  put_response_section(edit packet, additional)
  proof wire.response_reads_back(answers, additional)
  Datagram { bytes: packet }
}

fn responses(bundles: [Bundle]) -> List<Datagram> {
  proved require every bundle in bundles { bundle.is_sendable() }
  claim are_responses(result.map(packet => packet.bytes), bundles)

  parts = batches(bundles)
  var packets = List<Datagram>()
  for batch in parts {
    prove every bundle in batch { bundles.has(bundle) }
    answers = batch.flat_map(bundle => bundle.answers)
    additional = batch.flat_map(bundle => bundle.additional)
    packets.push(response(answers, additional))
  }

  packets
}

// Multicast packets come before unicast ones (R11).
pub fn answers_to_send(multicast: [Bundle], unicast: [Bundle]) -> List<Transmission> {
  proved require every bundle in multicast { bundle.is_sendable() }
  proved require every bundle in unicast { bundle.is_sendable() }
  claim are_answers(result, multicast, unicast)

  var sent = List<Transmission>()
  to_all = responses(multicast)
  to_asker = responses(unicast)
  for packet in to_all { sent.push(:multicast(packet)) }
  for packet in to_asker { sent.push(:unicast(packet)) }
  prove sent[..to_all.size].map(each => each.bytes()) == to_all.map(packet => packet.bytes)
  prove sent[to_all.size..].map(each => each.bytes()) == to_asker.map(packet => packet.bytes)
  sent
}

// Spreads bundles over responses, each of which takes them until the next wouldn't fit (R11).
fn batches(bundles: [Bundle]) -> List<[Bundle]> {
  proved require every bundle in bundles { bundle.is_sendable() }
  claim is_packing(result, bundles)

  var full = List<[Bundle]>(), first = 0, packet_size = header_size
  for at, bundle in bundles {
    spec batch = bundles[first..at]

    invariant full.flat_map(each => each) == bundles[..first]
    invariant packet_size == response_of(batch).size

    // Each finished batch fits.
    invariant every each in full { each.size == 1 or (each.size > 1 and fits(each)) }

    // It was closed only because the next bundle didn't.
    invariant if full.last() is some(last) { not fits(last + [bundles[first]]) }

    size = section_size(bundle.answers) + section_size(bundle.additional)
    if at > first and packet_size + size > max_packet_size {
      full.push(bundles[first..at])
      first = at
      packet_size = header_size
    }

    packet_size += size
  }

  if first < bundles.size { full.push(bundles[first..]) }
  full
}

fn section_size(records: [Record]) -> Int {
  proved require records.sum(wire.record_size) <= 1400
  claim result == records.sum(wire.record_size)
  claim never panics

  var size = 0
  for record in records {
    size += record.name.size + record_fields_size + record.data.size
  }

  size
}

fn header(
  flags: u16,
  questions: Size = 0,
  answers: Size = 0,
  authority: Size = 0,
  additional: Size = 0,
) -> List<u8> {
  claim result == wire.header(flags, questions, answers, authority, additional)

  var packet = List<u8>()
  for field in [0, flags, u16(questions), u16(answers), u16(authority), u16(additional)] {
    packet.put_be16(field)
  }

  packet
}

fn put_response_section(edit packet: List<u8>, records: [Record]) {
  proved require every record in records { wire.is_record(record) }
  claim packet == old packet + wire.section(records, true)

  for at, record in records {
    invariant packet == old packet + wire.section(records[..at], true)

    put_record(edit packet, record, flushes_cache: record.record_type != dns.type_ptr)
  }
}

fn put_question(edit packet: List<u8>, question: Question) {
  claim packet == old packet + wire.question(question)

  packet.extend(question.name)
  packet.put_be16(question.record_type)
  packet.put_be16(class(has_top_bit: question.wants_unicast))
}

fn put_record(edit packet: List<u8>, record: Record, flushes_cache: Bool) {
  claim packet == old packet + wire.record(record, flushes_cache)

  packet.extend(record.name)
  packet.put_be16(record.record_type)
  packet.put_be16(class(has_top_bit: flushes_cache))
  packet.put_be32(record.ttl)
  packet.put_be16(u16(record.data.size))
  packet.extend(record.data)
}

fn class(has_top_bit: Bool) -> u16 {
  if has_top_bit { dns.class_internet | dns.class_top_bit } else { dns.class_internet }
}
