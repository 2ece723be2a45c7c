// The parts of a DNS packet.

// A name as it's written without pointers: each label after its length, and then a zero.
pub type Name = List<u8>

pub const type_a: u16 = 1
pub const type_ptr: u16 = 12
pub const type_txt: u16 = 16
pub const type_srv: u16 = 33
pub const type_nsec: u16 = 47
pub const type_any: u16 = 255

pub const class_internet: u16 = 1

// In a question's class this bit asks for unicast, and in a record's it's the cache-flush bit.
pub const class_top_bit: u16 = 0x8000

pub data Question { name: Name, record_type: u16, wants_unicast: Bool }

// A record of class 1. A name in its data has no pointers.
pub data Record { name: Name, record_type: u16, ttl: u32, data: List<u8> }

// Names match label by label, ignoring case (R7). A length is at most 63, so it's never taken for a
// letter, and the labels needn't be taken apart.
pub fn names_match(a: [u8], b: [u8]) -> Bool {
  claim result == is_same_name(a, b)

  a.equals_no_case_ascii(b)
}

// Whether two records are the same, apart from their TTLs (R7).
pub fn Record.matches(self, other: Record) -> Bool {
  claim result == is_same_record(self, other)

  if @record_type != other.record_type or @data.size != other.data.size { return false }
  if not names_match(@name, other.name) { return false }
  at = name_offset_in_data(@record_type) else return @data == other.data
  if @data.size < at { return @data == other.data }
  @data[..at] == other.data[..at] and names_match(@data[at..], other.data[at..])
}

pub fn Question.selects(self, record: Record) -> Bool {
  claim result == is_asked_for(record, self)

  (@record_type == record.record_type or @record_type == type_any)
    and names_match(@name, record.name)
}

// Returns where the name that ends a record's data begins, or none if the data is opaque.
pub fn name_offset_in_data(record_type: u16) -> Size? {
  if record_type == type_ptr { 0 } else if record_type == type_srv { 6 } else { none }
}

// Returns a name that's written with dots, such as "a.local".
pub fn name_of(dotted: Str) -> Name {
  var name = List<u8>()
  for label in dotted.split('.') { name.extend(with_length(label)) }
  name.push(0)
  name
}

// Returns `text` after a byte that gives its length.
pub fn with_length(text: Str) -> List<u8> { concat([[u8(text.size)], text]) }

pub spec fn is_same_name(a: [u8], b: [u8]) -> Bool {
  a.size == b.size and every i in 0..a.size { is_same_letter(a[i], b[i]) }
}

pub spec fn is_asked_for(record: Record, asked: Question) -> Bool {
  is_same_name(asked.name, record.name) and [record.record_type, 255].has(asked.record_type)
}

// PTR (12) data is a name, and SRV (33) data is six bytes and a name.
pub spec fn is_same_record(a: Record, b: Record) -> Bool {
  is_same_name(a.name, b.name)
    and a.record_type == b.record_type
    and a.data.size == b.data.size
    and every i in 0..a.data.size {
      if a.record_type == 12 or (a.record_type == 33 and i >= 6) {
        is_same_letter(a.data[i], b.data[i])
      } else {
        a.data[i] == b.data[i]
      }
    }
}

// How many of the records are the same as this one.
pub spec fn copies_of(record: Record, records: [Record]) -> Int {
  records.count(each => is_same_record(each, record))
}

pub spec fn has_no_capitals(text: [u8]) -> Bool {
  every c in text { c < 'A' or c > 'Z' }
}

spec fn is_same_letter(a: u8, b: u8) -> Bool {
  a == b or ('A' <= a <= 'Z' and b == a + 32) or ('A' <= b <= 'Z' and a == b + 32)
}

expect name_of("a.local") == concat([[1], "a", [5], "local", [0]])
