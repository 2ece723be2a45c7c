// The bytes of the packets that are sent, as the specification lays them out. Only claims use this.
part proofs/wire

import ./dns { Question, Record }

pub spec fn probe(asked: [Question], records: [Record]) -> [u8] {
  opaque

  claim result.size == 12 + asked.sum(question_size) + records.sum(record_size)

  header(0x0000, asked.size, 0, records.size, 0) + questions(asked) + section(records, false)
}

pub spec fn response(answers: [Record], additional: [Record]) -> [u8] {
  opaque

  claim result.size == 12 + answers.sum(record_size) + additional.sum(record_size)

  header(0x8400, 0, answers.size, 0, additional.size)
    + section(answers, true)
    + section(additional, true)
}

pub spec fn questions(asked: [Question]) -> [u8] {
  claim result.size == asked.sum(question_size) by { sizes_add_up(asked, question, question_size) }

  asked.flat_map(question)
}

// In a response, every record but a PTR carries the cache-flush bit (R1). In a probe, none does.
pub spec fn section(records: [Record], in_response: Bool) -> [u8] {
  claim result.size == records.sum(record_size) by {
    sizes_add_up(records, own => record(own, in_response and own.record_type != 12), record_size)
  }

  records.flat_map(own => record(own, in_response and own.record_type != 12))
}

pub spec fn header(
  flags: Int,
  question_count: Int,
  answer_count: Int,
  authority_count: Int,
  additional_count: Int,
) -> [u8] {
  be16(0)
    + be16(flags)
    + be16(question_count)
    + be16(answer_count)
    + be16(authority_count)
    + be16(additional_count)
}

pub spec fn question(asked: Question) -> [u8] {
  asked.name + be16(asked.record_type) + class(asked.wants_unicast)
}

pub spec fn record(own: Record, flushes_cache: Bool) -> [u8] {
  claim result.size == record_size(own)

  own.name
    + be16(own.record_type)
    + class(flushes_cache)
    + big_endian_bytes(own.ttl, 4)
    + be16(own.data.size)
    + own.data
}

pub spec fn question_size(asked: Question) -> Int { asked.name.size + 4 }
pub spec fn record_size(own: Record) -> Int { own.name.size + 10 + own.data.size }

spec fn class(has_top_bit: Bool) -> [u8] {
  be16(if has_top_bit { 0x8001 } else { 0x0001 })
}

spec fn be16(number: Int) -> [u8] { big_endian_bytes(number, 2) }

// A name without pointers that's well formed under R5.
pub spec fn is_name(name: [u8]) -> Bool { name.size <= 255 and is_labels(name) }

pub spec fn is_labels(name: [u8]) -> Bool {
  length = name.first() else return false
  if length == 0 { return name.size == 1 }
  length <= 63 and name.size > 1 + length and is_labels(name[1 + length..])
}

pub spec fn is_record(own: Record) -> Bool {
  opaque
  is_name(own.name) and is_data(own.record_type, own.data)
}

// PTR (12) data is exactly one name, and SRV (33) data is six bytes and one name.
pub spec fn is_data(record_type: u16, data: [u8]) -> Bool {
  data.size <= 0xffff
    and (record_type != 12 or is_name(data))
    and (record_type != 33 or (data.size >= 6 and is_name(data[6..])))
}

// Whether the packet is a probe or a response that has all of its counted entries, each well
// formed.
pub spec fn is_well_formed(packet: [u8]) -> Bool {
  opaque
  any records: List<Record> {
    (any additional: List<Record> { has_response(packet, records, additional) })
      or any asked: List<Question> { has_probe(packet, asked, records) }
  }
}

// These say what a reader finds in a packet, an entry at a time.
pub spec fn has_probe(packet: [u8], asked: [Question], records: [Record]) -> Bool {
  has_header(packet, 0x0000, asked.size, 0, records.size, 0)
    and has_questions(packet, 12, asked)
    and has_records(packet, 12 + asked.sum(question_size), records)
}

pub spec fn has_response(packet: [u8], answers: [Record], additional: [Record]) -> Bool {
  has_header(packet, 0x8400, 0, answers.size, 0, additional.size)
    and has_records(packet, 12, answers)
    and has_records(packet, 12 + answers.sum(record_size), additional)
}

spec fn has_header(
  packet: [u8],
  flags: Int,
  question_count: Int,
  answer_count: Int,
  authority_count: Int,
  additional_count: Int,
) -> Bool {
  packet.size >= 12
    and number_at(packet, 2) == flags
    and number_at(packet, 4) == question_count
    and number_at(packet, 6) == answer_count
    and number_at(packet, 8) == authority_count
    and number_at(packet, 10) == additional_count
}

spec fn number_at(packet: [u8], at: Int) -> Int {
  require 0 <= at <= packet.size - 2

  256 * packet[at] + packet[at + 1]
}

pub spec fn has_questions(packet: [u8], at: Int, asked: [Question]) -> Bool {
  first = asked.first() else return true
  has_question(packet, at, first) and has_questions(packet, at + question_size(first), asked[1..])
}

pub spec fn has_records(packet: [u8], at: Int, records: [Record]) -> Bool {
  first = records.first() else return true
  has_record(packet, at, first) and has_records(packet, at + record_size(first), records[1..])
}

pub spec fn has_question(packet: [u8], at: Int, asked: Question) -> Bool {
  opaque
  is_name(asked.name) and appears_at(packet, question(asked), at)
}

pub spec fn has_record(packet: [u8], at: Int, own: Record) -> Bool {
  opaque
  is_record(own)
    and (appears_at(packet, record(own, true), at) or appears_at(packet, record(own, false), at))
}
