// A slow, plain reader and writer of packets, for the model. It's written from the spec, and shares
// nothing with the program.

pub type Labels = List<List<u8>>

// A question or a record. A record's data is `bytes`, followed in a PTR or an SRV by `target`.
pub data Entry {
  name: Labels,
  kind: Int,
  class: Int,
  ttl: Int = 0,
  bytes: List<u8> = [],
  target: Labels? = none,
}

pub data Message {
  flags: Int,
  questions: List<Entry> = [],
  answers: List<Entry> = [],
  authority: List<Entry> = [],
  additional: List<Entry> = [],
}

pub fn labels_of(dotted: Str) -> Labels { dotted.split('.').map(label => copy label.bytes) }

pub fn Entry.expanded_data(self) -> List<u8> {
  target = @target else return @bytes
  @bytes + expanded(target)
}

pub fn expanded(name: Labels) -> List<u8> {
  name.flat_map(label => concat([[u8(label.size)], label])) + [0]
}

// Returns none if the packet is malformed under R5.
pub fn read_message(packet: [u8]) -> Message? {
  if packet.size < 12 { return none }
  var sections = List<List<Entry>>(), at = 12
  for section in 0..4 {
    var entries = List<Entry>()
    for _ in 0..Int(try packet.be16(4 + 2 * section)) {
      (entry, end) = try read_entry(packet, at, is_question: section == 0)
      entries.push(entry)
      at = end
    }

    sections.push(entries)
  }

  Message {
    flags: try packet.be16(2),
    questions: sections[0],
    answers: sections[1],
    authority: sections[2],
    additional: sections[3],
  }
}

// This and the next two also return the offset after what they read.
fn read_entry(packet: [u8], start: Int, is_question: Bool) -> (Entry, Int)? {
  (name, at) = try read_name(packet, start)
  var entry = Entry { name, kind: try packet.be16(at), class: try packet.be16(at + 2) }
  if is_question { return (entry, at + 4) }

  entry.ttl = try packet.be32(at + 4)
  end = at + 10 + Int(try packet.be16(at + 8))
  entry.bytes = copy (try packet.slice(at + 10, end))
  if entry.kind is 12 | 33 {
    kept = if entry.kind == 33 { 6 } else { 0 }
    (target, target_end) = try read_name(packet, at + 10 + kept)
    if target_end != end { return none }
    entry.bytes.truncate(kept)
    entry.target = target
  }

  (entry, end)
}

fn read_name(packet: [u8], start: Int) -> (Labels, Int)? {
  (name, end) = try read_labels(packet, start)
  if expanded(name).size > 255 { none } else { (name, end) }
}

fn read_labels(packet: [u8], start: Int) -> (Labels, Int)? {
  var name = Labels(), at = start
  while (try packet.get(at)) is 1..=63 {
    end = at + 1 + packet[at]
    name.push(copy (try packet.slice(at + 1, end)))
    at = end
  }

  if packet[at] == 0 { return (name, at + 1) }
  target = Int(try packet.be16(at)) - 0xc000
  if not (0 <= target < start) { return none }
  (rest, _) = try read_labels(packet, target)
  (name + rest, at + 2)
}

// With `uses_pointers`, a name ends in a pointer as soon as the rest of it has been written before.
pub fn write_message(message: Message, uses_pointers: Bool = false) -> List<u8> {
  var writer = Writer { uses_pointers }
  sections = [message.questions, message.answers, message.authority, message.additional]
  writer.number(0, 2)
  writer.number(message.flags, 2)
  for entries in sections { writer.number(entries.size, 2) }
  for section, entries in sections {
    for entry in entries { writer.entry(entry, is_question: section == 0) }
  }

  writer.out
}

type Writer { uses_pointers: Bool, out: List<u8> = [], offsets: Map<Labels, Int> = Map() }

fn Writer.number(edit self, number: Int, size: Int) {
  @out.extend(u64(number).be_bytes()[8 - size..])
}

fn Writer.entry(edit self, entry: Entry, is_question: Bool) {
  @name(entry.name)
  @number(entry.kind, 2)
  @number(entry.class, 2)
  if is_question { return }

  @number(entry.ttl, 4)
  @number(0, 2)
  start = @out.size
  @out.extend(entry.bytes)
  if entry.target is some(target) { @name(target) }
  size = @out.size - start
  @out[start - 2] = u8(size / 256)
  @out[start - 1] = u8(size % 256)
}

fn Writer.name(edit self, name: Labels) {
  for at, label in name {
    if @uses_pointers {
      if @offsets.get(name[at..]) is some(offset) { return @number(0xc000 + offset, 2) }
      @offsets.put(name[at..], @out.size)
    }

    @number(label.size, 1)
    @out.extend(label)
  }

  @number(0, 1)
}
