// Makes up sessions, with the model's reply to each line. Their packets are mostly near misses of
// the records that the devices have at that moment.
import codec
import random
import ./model { Model }
import ./model_packets { Entry, Labels, Message, labels_of, write_message }

pub data Exchange { line: List<u8>, reply: Text }

// Few ids make labels collide, and many fill both the table and the packets. In a hostile session
// devices seldom go live, so their conflicts add up. A garbled one has few ids, and damaged lines.
pub type Setting = few_ids | many_ids | hostile | garbled

// The session ends by asking for each device's status.
pub fn session(seed: Int, setting: Setting, length: Int) -> List<Exchange> {
  var traffic = Traffic { rng: random.new(seed), setting }
  if setting is :many_ids {
    for _ in 0..70 { traffic.send(traffic.add()) }
  }

  for _ in 0..length {
    var line = traffic.next().into_bytes()
    while setting is :garbled and traffic.rng.chance(0.4) { traffic.damage(edit line) }
    traffic.send(line)
  }

  for id in traffic.model.devices.map(device => device.id) { traffic.send("STATUS {id}") }
  traffic.exchanges
}

type Traffic {
  rng: random.Rng,
  setting: Setting,
  model: Model = Model {},
  exchanges: List<Exchange> = [],
}

fn Traffic.send(edit self, line: [u8]) {
  reply = @model.reply(line)
  @exchanges.push(Exchange { line, reply })
}

fn Traffic.pick<T: Copy>(edit self, choices: [T]) -> T { copy choices[@rng.below(choices.size)] }

fn Traffic.next(edit self) -> Text {
  match @rng.below(if @setting is :hostile { 100 } else { 30 }) {
    0 => "REMOVE {@id()}"
    1..=3 => @add()
    4..=7 => "STATUS {@id()}"
    8..=17 => "TICK {@pick([0, 1, 249, 250, 250, 250, 499, 750, 999, 1000, 4999, 86_400_000])}"
    18..=27 => @receive(0x0000)
    else => @receive(0x8400)
  }
}

// The line may still be valid afterward. It never gains an LF, which would make it two lines.
fn Traffic.damage(edit self, edit line: List<u8>) {
  at = @rng.below(line.size + 1)
  byte = if @rng.chance(0.8) { @pick("  0019afgA-+.\r\t".bytes) } else { u8(@rng.below(256)) }
  if byte == '\n' { return }
  match @rng.below(5) {
    0 => line.truncate(at)
    1 if at < line.size => line.remove_range(at, at + 1)
    2 if at < line.size => line[at] = byte
    3 => line.push(byte)
    else => line.insert(at, byte)
  }
}

fn Traffic.id(edit self) -> Text {
  if @setting is :many_ids and @rng.chance(0.95) {
    return "{"x".repeat(@rng.below(39))}{@rng.below(3)}"
  }

  "a" + @pick(["", "", "-2", "-3", "-4", "-2-2"])
}

fn Traffic.add(edit self) -> Text {
  id = @id()
  kind = @pick(["probe", "pump"])
  host = u8(@rng.below(256))
  port = u16(@pick([1, 80, 0x4161, 65_535]))
  "ADD {id} {kind} 10.0.65.{host} {port}"
}

fn Traffic.receive(edit self, flags: Int) -> Text {
  var message = Message { flags }
  if @rng.chance(0.2) { message.flags ^= 1 << @rng.below(16) }
  for _ in 0..@rng.below(4) { message.questions.push(@question()) }
  message.answers = @records()
  message.authority = @records()
  message.additional = @records()

  uses_pointers = @rng.chance(0.5)
  var packet = write_message(message, uses_pointers)
  at = @rng.below(packet.size)
  match @rng.below(20) {
    0 => packet.truncate(at + 1)
    1 | 2 => packet[at] = u8(@rng.below(256))
    3 => packet.extend(@rng.bytes(3))
    else => {}
  }

  "RECV {codec.hex(packet)}"
}

fn Traffic.own_records(edit self) -> List<Entry> {
  if @model.devices.is_empty() {
    return [Entry { name: labels_of("a.local"), kind: 1, class: 1 }]
  }

  @model.devices[@rng.below(@model.devices.size)].records_and_nsecs()
}

fn Traffic.question(edit self) -> Entry {
  records = @own_records()
  record = @pick(records)
  Entry {
    name: @respelled(record.name),
    kind: @pick([record.kind, record.kind, 255, 255, 1, 12, 16, 28]),
    class: @pick([1, 1, 0x8001, 0x8001, 255, 0x80ff, 3]),
  }
}

// Returns some of one device's records, which may be repeated or changed.
fn Traffic.records(edit self) -> List<Entry> {
  var records = List<Entry>()
  if @rng.chance(0.4) { return records }
  for own in @own_records() {
    for _ in 0..@pick([0, 1, 1, 1, 1, 2]) { records.push(@varied(own)) }
  }

  @rng.shuffle(edit records)
  records
}

fn Traffic.varied(edit self, own: Entry) -> Entry {
  var record = Entry {
    ..own,
    name: @respelled(own.name),
    class: @pick([1, 1, 1, 0x8001, 0x8001, 255]),
    ttl: @pick([0, 1, own.ttl / 2, max(own.ttl / 2 - 1, 0), own.ttl, 0xffff_ffff]),
  }

  if own.target is some(target) { record.target = @respelled(target) }
  match @rng.below(12) {
    0 | 1 if not own.bytes.is_empty() =>
      record.bytes[@rng.below(own.bytes.size)] ^= u8(@pick([1, 0x20, 0x80]))
    2 if own.target is none => record.bytes.push(0)
    3 => {
      record.kind = @pick([1, 16, 28, 47, 256])
      record.target = none
    }
    else => {}
  }

  record
}

// This may change a name's case, or join its first two labels with a dot, which makes another name.
fn Traffic.respelled(edit self, name: Labels) -> Labels {
  match @rng.below(20) {
    0..=3 => name.map(label => label.upper_ascii())
    4 => [concat([name[0], ".", name[1]])] + name[2..]
    else => name
  }
}
