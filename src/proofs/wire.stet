// The lemmas about packets' sizes, and that a packet holds what was written into it.
part of wire

proof fn sizes_add_up<T: Exact>(items: [T], bytes_of: fn(T) -> [u8], size_of: fn(T) -> Int) {
  require every item in items { bytes_of(item).size == size_of(item) }
  claim items.flat_map(bytes_of).size == items.sum(size_of)

  if not items.is_empty() { sizes_add_up(items[..items.size - 1], bytes_of, size_of) }
}

pub proof fn probe_reads_back(asked: [Question], records: [Record]) {
  require asked.size <= 0xffff, every each in asked { is_name(each.name) }
  require records.size <= 0xffff, every own in records { is_record(own) }
  claim has_probe(probe(asked, records), asked, records)

  packet = probe(asked, records)
  header_reads_back(packet, 0x0000, asked.size, 0, records.size, 0)
  questions_read_back(packet, 12, asked)
  records_read_back(packet, 12 + asked.sum(question_size), records, false)
}

pub proof fn response_reads_back(answers: [Record], additional: [Record]) {
  require answers.size <= 0xffff, every own in answers { is_record(own) }
  require additional.size <= 0xffff, every own in additional { is_record(own) }
  claim has_response(response(answers, additional), answers, additional)

  packet = response(answers, additional)
  header_reads_back(packet, 0x8400, 0, answers.size, 0, additional.size)
  records_read_back(packet, 12, answers, true)

  // The additional section follows the answers.
  records_read_back(packet, 12 + answers.sum(record_size), additional, true)
}

proof fn header_reads_back(
  packet: [u8],
  flags: Int,
  asked: Int,
  answers: Int,
  authority: Int,
  additional: Int,
) {
  require every field in [flags, asked, answers, authority, additional] { 0 <= field <= 0xffff }
  require appears_at(packet, header(flags, asked, answers, authority, additional), 0)
  claim has_header(packet, flags, asked, answers, authority, additional)
}

proof fn questions_read_back(packet: [u8], at: Int, asked: [Question]) {
  require appears_at(packet, questions(asked), at), every each in asked { is_name(each.name) }
  claim has_questions(packet, at, asked)
  decreases asked.size

  if asked.first() is some(first) {
    prove questions(asked) == question(first) + questions(asked[1..])
    questions_read_back(packet, at + question_size(first), asked[1..])
  }
}

proof fn records_read_back(packet: [u8], at: Int, records: [Record], in_response: Bool) {
  require appears_at(packet, section(records, in_response), at)
  require every own in records { is_record(own) }
  claim has_records(packet, at, records)
  decreases records.size

  if records.first() is some(first) {
    bytes = record(first, in_response and first.record_type != 12)
    prove section(records, in_response) == bytes + section(records[1..], in_response)
    parts_appear(packet, at, bytes, section(records[1..], in_response))
    records_read_back(packet, at + record_size(first), records[1..], in_response)
  }
}

proof fn parts_appear(packet: [u8], at: Int, first: [u8], second: [u8]) {
  require appears_at(packet, first + second, at)
  claim appears_at(packet, first, at) and appears_at(packet, second, at + first.size)
}
