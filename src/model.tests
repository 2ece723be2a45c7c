// A slow, plain model of R1 to R20. It's written from the spec, and shares nothing with the
// program.
import codec
import ./model_lines
import ./model_packets { Entry, Labels, Message, labels_of, read_message, write_message }

pub data Device {
  id: Text,
  kind: Text,
  address: [u8; 4],
  port: u16,
  label: Text,
  due: Int,
  step: Int = 1,  // This is 6 when no step remains.
  number: Int = 1,
  conflicts: Int = 0,
  announced_labels: List<Text> = [],
  multicast_at: Map<(Labels, Int), Int> = Map(),  // by name and type
}

pub data Model { clock: Int = 0, devices: List<Device> = [] }

fn Device.is_live(self) -> Bool { @step > 4 }
fn Device.instance(self) -> Labels { labels_of("{@label}._tank._tcp.local") }
fn Device.host(self) -> Labels { labels_of("{@label}.local") }

pub fn Device.records(self) -> List<Entry> {
  text = "kind={@kind}"
  location = concat([[0, 0, 0, 0], @port.be_bytes()])
  [
    Entry {
      name: labels_of("_tank._tcp.local"),
      kind: 12,
      class: 1,
      ttl: 4500,
      target: @instance(),
    },
    Entry { name: @instance(), kind: 33, class: 1, ttl: 120, bytes: location, target: @host() },
    Entry {
      name: @instance(),
      kind: 16,
      class: 1,
      ttl: 4500,
      bytes: concat([[u8(text.size)], text]),
    },
    Entry { name: @host(), kind: 1, class: 1, ttl: 120, bytes: copy @address[..] },
  ]
}

fn nsec(name: Labels, hex: Str) -> Entry {
  bitmap = codec.from_hex(hex) else panic("bad hex")
  Entry { name, kind: 47, class: 1, ttl: 120, bytes: model_packets.expanded(name) + bitmap }
}

pub fn Device.records_and_nsecs(self) -> List<Entry> {
  @records() + [nsec(@instance(), "00050000800040"), nsec(@host(), "000140")]
}

fn Device.selects(self, asked: Entry, record: Entry) -> Bool {
  if not same_name(asked.name, record.name) { return false }
  if record.kind != 47 { return [record.kind, 255].has(asked.kind) }
  asked.kind != 255
    and not @records().any(own => own.name == record.name and own.kind == asked.kind)
}

fn Device.probe(self) -> Message {
  questions = [@instance(), @host()].map(name => Entry { name, kind: 255, class: 0x8001 })
  Message { flags: 0, questions, authority: @records()[1..] }
}

fn Device.restart(edit self, due: Int) {
  @step = 1
  @due = due
}

fn response(answers: [Entry], additional: [Entry] = []) -> Message {
  Message {
    flags: 0x8400,
    answers: with_flush_bits(answers),
    additional: with_flush_bits(additional),
  }
}

fn with_flush_bits(records: [Entry]) -> List<Entry> {
  records.map(record => Entry { ..record, class: if record.kind == 12 { 1 } else { 0x8001 } })
}

fn field(route: Str, message: Message) -> Text { " {route}:{codec.hex(write_message(message))}" }

fn folded(name: Labels) -> Labels { name.map(label => label.lower_ascii()) }
fn same_name(a: Labels, b: Labels) -> Bool { a.size == b.size and folded(a) == folded(b) }

fn same_record(a: Entry, b: Entry) -> Bool {
  a.kind == b.kind
    and a.bytes == b.bytes
    and same_name(a.name, b.name)
    and same_name(a.target else [], b.target else [])
}

fn of_class(entries: [Entry], classes: [Int]) -> List<Entry> {
  entries.filter(entry => classes.has(entry.class % 0x8000))
}

pub fn Model.reply(edit self, line: [u8]) -> Text {
  match model_lines.read_request(line) {
    :add(id, kind, address, port) => @add(id, kind, address, port)
    :remove(id) => @remove(id)
    :receive(packet) => @receive(packet)
    :tick(ms) => @tick(ms)
    :status(id) => @status(id)
    :refused(code) => "ERR {code}"
  }
}

fn Model.add(edit self, id: Str, kind: Str, address: [u8; 4], port: u16) -> Text {
  if @devices.any(device => device.id == id or device.label == id) { return "ERR duplicate" }
  if @devices.size == 64 { return "ERR full" }
  @devices.push(Device { id, kind, address, port, label: id, due: @clock })
  "OK{@run_steps()}"
}

fn Model.remove(edit self, id: Str) -> Text {
  at = @devices.find_where(device => device.id == id) else return "ERR not-found"
  device = @devices.remove(at)
  if not device.announced_labels.has(device.label) { return "OK" }
  "OK" + field("M", response(device.records().map(record => Entry { ..record, ttl: 0 })))
}

fn Model.tick(edit self, ms: Int) -> Text {
  @clock += ms
  "OK{@run_steps()}"
}

fn Model.status(self, id: Str) -> Text {
  device = @devices.first_where(device => device.id == id) else return "ERR not-found"
  wait = if device.step == 6 { "-" } else { "{device.due - @clock}" }
  "OK {device.label} {if device.is_live() { "live" } else { "probing" }} {wait}"
}

pub fn Model.receive(edit self, packet: [u8]) -> Text {
  message = read_message(packet) else return "ERR bad-packet"
  var reply = "OK"
  if (message.flags & 0xf80f) == 0x8000 {
    records = of_class(message.answers + message.authority + message.additional, [1])
    reply += @conflicts(records)
    for edit device in @devices {
      if device.is_live() { device.hear_withdrawals(records, @clock) }
    }
  } else if (message.flags & 0xf80f) == 0 {
    authority = of_class(message.authority, [1])
    gap = if authority.is_empty() { 1000 } else { 250 }
    reply += @answers(of_class(message.questions, [1, 255]), of_class(message.answers, [1]), gap)
    for edit device in @devices {
      if not device.is_live() and device.loses_to(authority) { device.restart(@clock + 1000) }
    }
  }

  reply + @run_steps()
}

fn Model.run_steps(edit self) -> Text {
  var fields = ""
  for edit device in @devices {
    if device.step == 6 or device.due > @clock { continue }
    if device.step <= 3 {
      fields += field("M", device.probe())
    } else {
      fields += field("M", response(device.records()))
      device.announced_labels.push_unique(device.label)
      for record in device.records() { device.multicast_at[(record.name, record.kind)] = @clock }
    }

    if device.step == 4 { device.conflicts = 0 }
    device.due = @clock + if device.step <= 3 { 250 } else { 1000 }
    device.step += 1
  }

  fields
}

// What one device sends by one route.
data Share { answers: List<Entry> = [], additional: List<Entry> = [] }

fn is_known(record: Entry, known: [Entry]) -> Bool {
  known.any(other => same_record(other, record) and other.ttl >= record.ttl / 2)
}

// Returns false if the record was multicast within the gap, and otherwise notes that it is now.
fn Device.multicast(edit self, record: Entry, clock: Int, gap: Int) -> Bool {
  key = (record.name, record.kind)
  if @multicast_at.get(key) is some(last) and clock - last < gap { return false }
  @multicast_at[key] = clock
  true
}

fn Device.brought_by(self, answers: [Entry]) -> List<Entry> {
  records = @records_and_nsecs()
  [_, srv, txt, address, _, host_nsec] = records else panic("a device has six records")
  var brought = List<Entry>()
  for answer in answers {
    if answer.kind == 12 { brought.extend([srv, txt, address, host_nsec]) }
    if answer.kind == 33 { brought.extend([address, host_nsec]) }
    if answer.kind == 1 { brought.push(host_nsec) }
  }

  records.filter(record => brought.has(record))
}

fn Model.answers(edit self, questions: [Entry], known: [Entry], gap: Int) -> Text {
  var multicast = List<Share>(), unicast = List<Share>()
  for edit device in @devices {
    if not device.is_live() { continue }
    var to_all = Share {}, to_asker = Share {}
    for record in device.records_and_nsecs() {
      askers = questions.filter(asked => device.selects(asked, record))
      if askers.is_empty() or is_known(record, known) { continue }
      if askers.all(asked => asked.class >= 0x8000) {
        to_asker.answers.push(record)
      } else if device.multicast(record, @clock, gap) {
        to_all.answers.push(record)
      }
    }

    answers = to_all.answers + to_asker.answers
    for record in device.brought_by(to_all.answers) {
      if is_known(record, known) or answers.has(record) { continue }
      if device.multicast(record, @clock, gap) { to_all.additional.push(record) }
    }

    for record in device.brought_by(to_asker.answers) {
      if is_known(record, known) or answers.has(record) { continue }
      if not to_all.additional.has(record) { to_asker.additional.push(record) }
    }

    if to_all != Share {} { multicast.push(to_all) }
    if to_asker != Share {} { unicast.push(to_asker) }
  }

  packed("M", multicast) + packed("U", unicast)
}

fn joined(shares: [Share]) -> Message {
  response(shares.flat_map(share => share.answers), shares.flat_map(share => share.additional))
}

fn packed(route: Str, shares: [Share]) -> Text {
  if shares.is_empty() { return "" }
  var count = 1
  while count < shares.size and write_message(joined(shares[..count + 1])).size <= 1400 {
    count += 1
  }

  field(route, joined(shares[..count])) + packed(route, shares[count..])
}

fn Device.loses_to(self, authority: [Entry]) -> Bool {
  for name in [@host(), @instance()] {
    ours = sort_keys(@records(), name)
    theirs = sort_keys(authority, name)
    if not theirs.is_empty() and ours != theirs { return ours < theirs }
  }

  false
}

// Fixed-width hex sorts as R12 asks.
fn sort_keys(records: [Entry], name: Labels) -> List<Text> {
  at_name = records.filter(record => same_name(record.name, name))
  at_name.map(record => record.kind.hex(4) + codec.hex(record.expanded_data())).sorted()
}

fn Device.conflicts_with(self, record: Entry) -> Bool {
  if not same_name(record.name, @instance()) and not same_name(record.name, @host()) {
    return false
  }

  if record.ttl == 0 or @records_and_nsecs().any(own => same_record(own, record)) { return false }
  not @is_live()
    or @records().any(own => own.kind == record.kind and same_name(own.name, record.name))
}

fn Device.hear_withdrawals(edit self, records: [Entry], clock: Int) {
  if not records.any(record => record.ttl == 0 and same_record(record, @records()[0])) { return }
  if @step == 6 or @due > clock + 250 { @due = clock + 250 }
  @step = 5
}

fn Model.conflicts(edit self, records: [Entry]) -> Text {
  var goodbyes = ""
  for at in 0..@devices.size {
    var device = @devices[at]
    if not records.any(record => device.conflicts_with(record)) { continue }
    if not device.is_live() {
      if device.announced_labels.has(device.label) {
        goodbyes += field("M", response([Entry { ..device.records()[0], ttl: 0 }]))
      }

      loop {
        device.number += 1
        device.label = "{device.id}-{device.number}"
        if @devices.all(other => other.id == device.id or other.label != device.label) { break }
      }

      device.multicast_at = Map()
    }

    device.conflicts += 1
    device.restart(@clock + if device.conflicts >= 15 { 5000 } else { 0 })
    @devices[at] = device
  }

  goodbyes
}
