// The bytes of the packets that are sent, as the specification lays them out. Only claims use this.
import ./dns { Question, Record }

pub spec fn probe(asked: [Question], records: [Record]) -> [u8] {
  header(0x0000, asked.size, 0, records.size) + questions(asked) + authority(records)
}

pub spec fn response(records: [Record]) -> [u8] {
  header(0x8400, 0, records.size, 0) + answers(records)
}

pub spec fn questions(asked: [Question]) -> [u8] { asked.flat_map(question) }

// In a response, every record but a PTR carries the cache-flush bit (R1). In a probe, none does
// (R4).
pub spec fn answers(records: [Record]) -> [u8] {
  records.flat_map(own => record(own, own.record_type != 12))
}

pub spec fn authority(records: [Record]) -> [u8] { records.flat_map(own => record(own, false)) }

pub spec fn header(
  flags: Int,
  question_count: Int,
  answer_count: Int,
  authority_count: Int,
) -> [u8] {
  be16(0)
    + be16(flags)
    + be16(question_count)
    + be16(answer_count)
    + be16(authority_count)
    + be16(0)
}

pub spec fn question(asked: Question) -> [u8] {
  asked.name + be16(asked.record_type) + class(asked.wants_unicast)
}

pub spec fn record(own: Record, flushes_cache: Bool) -> [u8] {
  own.name
    + be16(own.record_type)
    + class(flushes_cache)
    + big_endian_bytes(own.ttl, 4)
    + be16(own.data.size)
    + own.data
}

spec fn class(has_top_bit: Bool) -> [u8] {
  be16(if has_top_bit { 0x8001 } else { 0x0001 })
}

spec fn be16(number: Int) -> [u8] { big_endian_bytes(number, 2) }
