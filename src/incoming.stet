// Reads the packets that the hub hears (R5), and leaves out what's ignored (R6).
import ./dns { Name, Question, Record }
import ./wire

const max_name_size = 255
const max_label_size = 63
const pointer_tag = 0xc0
const pointer_offset_bits: u16 = 0x3fff
const response_flag: u16 = 0x8000
const opcode_and_error_flags: u16 = 0x780f
const class_any: u16 = 255

pub data Query { questions: List<Question>, known_answers: List<Record>, authority: List<Record> }

// A response holds the records of all three sections.
pub type Packet = query(Query) | response(List<Record>) | ignored

pub data Malformed {}

pub fn parse(bytes: [u8]) -> Packet fails Malformed {
  claim never panics
  claim terminates

  // Whatever a responder writes is read back as it was.
  claim every written: Query {
    if written.known_answers.is_empty()
        and wire.has_probe(bytes, written.questions, written.authority) {
      succeeds and result == :query(written)
    }
  }

  claim every first: List<Record> {
    every extra: List<Record> {
      if wire.has_response(bytes, first, extra) {
        succeeds and result is :response(records) and records == first + extra
      }
    }
  }

  var reader = Reader { bytes, at: 0 }
  _ = reader.be16()  // The id has no effect.
  flags = reader.be16()
  question_count = reader.be16()
  answer_count = reader.be16()
  authority_count = reader.be16()
  additional_count = reader.be16()

  questions = reader.questions(question_count)
  answers = reader.records(answer_count)
  authority = reader.records(authority_count)
  additional = reader.records(additional_count)

  if (flags & opcode_and_error_flags) != 0 { return :ignored }
  if (flags & response_flag) != 0 { return :response(answers + authority + additional) }
  :query(Query { questions, known_answers: answers, authority })
}

type Reader { bytes: [u8], at: Int }
  claim every method { @bytes == old @bytes }

fn Reader.questions(edit self, count: u16) -> List<Question> fails Malformed {
  claim every written: List<Question> {
    if written.size == count and wire.has_questions(@bytes, old @at, written) {
      succeeds and result == written and @at == old @at + written.sum(wire.question_size)
    }
  }

  claim if count == 0 { succeeds and result.is_empty() and @at == old @at }

  var questions = List<Question>()
  for done in 0..count {
    invariant every written: List<Question> {
      if written.size == count and wire.has_questions(@bytes, old @at, written) {
        questions == written[..done]
          and @at == old @at + questions.sum(wire.question_size)
          and wire.has_questions(@bytes, @at, written[done..])
      }
    }

    if @question() is some(question) { questions.push(question) }
  }

  questions
}

// Returns none if the question's class is ignored.
fn Reader.question(edit self) -> Question? fails Malformed {
  claim every written: Question {
    if wire.has_question(@bytes, old @at, written) {
      succeeds and result == written and @at == old @at + wire.question_size(written)
    }
  }

  name = @name()
  record_type = @be16()
  class = @be16()
  if without_top_bit(class) != dns.class_internet and without_top_bit(class) != class_any {
    return none
  }

  Question { name, record_type, wants_unicast: (class & dns.class_top_bit) != 0 }
}

fn Reader.records(edit self, count: u16) -> List<Record> fails Malformed {
  claim every written: List<Record> {
    if written.size == count and wire.has_records(@bytes, old @at, written) {
      succeeds and result == written and @at == old @at + written.sum(wire.record_size)
    }
  }

  claim if count == 0 { succeeds and result.is_empty() and @at == old @at }

  var records = List<Record>()
  for done in 0..count {
    invariant every written: List<Record> {
      if written.size == count and wire.has_records(@bytes, old @at, written) {
        records == written[..done]
          and @at == old @at + records.sum(wire.record_size)
          and wire.has_records(@bytes, @at, written[done..])
      }
    }

    if @record() is some(record) { records.push(record) }
  }

  records
}

// Returns none if the record's class is ignored.
fn Reader.record(edit self) -> Record? fails Malformed {
  claim every written: Record {
    if wire.has_record(@bytes, old @at, written) {
      succeeds and result == written and @at == old @at + wire.record_size(written)
    }
  }

  name = @name()
  record_type = @be16()
  class = without_top_bit(@be16())
  ttl = @be32()
  size = @be16()
  data = @record_data(record_type, size)
  if class == dns.class_internet { Record { name, record_type, ttl, data } } else { none }
}

fn without_top_bit(class: u16) -> u16 { class & ~dns.class_top_bit }

// Reads `size` bytes of data, and expands the name in it if its type has one.
fn Reader.record_data(edit self, record_type: u16, size: u16) -> List<u8> fails Malformed {
  claim every written: List<u8> {
    if wire.is_data(record_type, written)
        and written.size == size
        and appears_at(@bytes, written, old @at) {
      succeeds and result == written and @at == old @at + size
    }
  }

  name_offset = dns.name_offset_in_data(record_type) else return @next_bytes(size)
  end = @at + size
  fixed_part = @next_bytes(name_offset)
  name = @name()
  if @at != end { fail Malformed {} }
  fixed_part + name
}

// Reads a name and expands its pointers. Each has to lead further back, so they can't form a loop.
fn Reader.name(edit self) -> Name fails Malformed {
  claim every written: Name {
    if wire.is_name(written) and appears_at(@bytes, written, old @at) {
      succeeds and result == written and @at == old @at + written.size
    }
  }

  var name = List<u8>(), earliest = @at
  var after_first_pointer: Int? = none
  loop {
    invariant @bytes == old @bytes
    invariant every written: Name {
      if wire.is_name(written) and appears_at(@bytes, written, old @at) {
        after_first_pointer is none
          and @at == old @at + name.size
          and name.size < written.size
          and name == written[..name.size]
          and wire.is_labels(written[name.size..])
      }
    }

    length = @bytes.get(@at) else fail Malformed {}
    if length >= pointer_tag {
      target = Int(@be16() & pointer_offset_bits)
      if target >= earliest { fail Malformed {} }
      if after_first_pointer is none { after_first_pointer = @at }
      earliest = target
      @at = target
      continue
    }

    if length > max_label_size { fail Malformed {} }
    name.extend(@next_bytes(1 + length))
    if name.size > max_name_size { fail Malformed {} }
    if length == 0 { break }
  }

  if after_first_pointer is some(end) { @at = end }
  name
}

fn Reader.next_bytes(edit self, size: Size) -> List<u8> fails Malformed {
  part = @bytes.slice(@at, @at + size) else fail Malformed {}
  @at += size
  copy part
}

fn Reader.be16(edit self) -> u16 fails Malformed {
  number = @bytes.be16(@at) else fail Malformed {}
  @at += 2
  number
}

fn Reader.be32(edit self) -> u32 fails Malformed {
  number = @bytes.be32(@at) else fail Malformed {}
  @at += 4
  number
}
