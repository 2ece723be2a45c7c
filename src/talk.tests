import codec
import ./model
import ./model_packets
import ./traffic { Setting }

with Shared = shared_state.new(Responder.new())

fn snapshot() -> Responder { shared_state.read(Shared, state => copy state) }

fn is_fit_to_send(field: Str) -> Bool {
  packet = codec.from_hex(field[2..]) else return false
  packet.size <= 1400 and model_packets.read_message(packet) is not none
}

// Checks P4, P5 and P6 over one session.
fn check_session(seed: Int, setting: Setting, length: Int) {
  for exchange in traffic.session(seed, setting, length) {
    before = snapshot()
    reply = reply_to(exchange.line)
    expect (exchange.line, reply) == (exchange.line, exchange.reply)

    fields = reply.split(' ').list()
    if fields[0] == "ERR" {
      expect snapshot() == before
    } else if not exchange.line.starts_with("STATUS") {
      expect fields[1..].all(field => is_fit_to_send(field))
    }

    labels = shared_state.read(Shared, state => responder.current_labels(state))
    expect Set.of(labels).size == labels.size
  }
}

test "replies agree with the model" (seed: Int, setting: Setting) {
  check_session(seed, setting, 60)
}

test "replies agree with the model over long sessions" {
  set_time_limit(120s)
  check_session(each(0..5), each(Setting.all), 1500)
}

test "the made-up sessions reach the rare cases" {
  hostile = traffic.session(0, :hostile, 1500).map(exchange => exchange.reply)
  expect hostile.any(reply => reply.ends_with(" probing 5000"))
  expect hostile.has("ERR bad-packet")

  crowded = traffic.session(0, :many_ids, 1500)
  expect crowded.any(exchange => exchange.reply == "ERR full")
  expect crowded.any(exchange => exchange.reply.count(" U:") > 1)
  expect crowded.any(exchange => exchange.reply.contains(" M:") and exchange.reply.contains(" U:"))

  garbled = traffic.session(0, :garbled, 1500).map(exchange => exchange.reply)
  expect Refusal.all.all(refusal => refusal is :full or garbled.has("ERR {refusal.code}"))
  expect garbled.any(reply => reply.contains(" live "))
}

test "any bytes handed to RECV get the model's reply" (bytes: List<u8>) {
  var plain = model.Model {}
  expected = if bytes.is_empty() { "ERR bad-argument" } else { plain.receive(bytes) }
  expect reply_to("RECV {codec.hex(bytes)}") == expected
}

// The labels that an app lists, if it hears every multicast.
type App { labels: Set<Text> = Set() }

// Returns the labels that the packet says goodbye to, which the app may not have listed.
fn App.hear(edit self, packet: [u8]) -> List<Text> {
  message = model_packets.read_message(packet) else panic("a malformed packet")
  var goodbyes = List<Text>()
  for record in message.answers {
    if record.kind != 12 { continue }
    instance = record.target else panic("a PTR has a name")
    label = instance[0].utf8_lossy()
    if record.ttl > 0 {
      @labels.add(label)
    } else {
      @labels.swap_remove(label)
      goodbyes.push(label)
    }
  }

  goodbyes
}

test "each announced label gets exactly one goodbye, when its device loses it or is removed" {
  var app = App {}
  for exchange in traffic.session(each(0..10), each(Setting.all), 300) {
    listed = app.labels.keys()
    before = responder.current_labels(snapshot())
    var goodbyes = List<Text>()
    for field in reply_to(exchange.line).split(' ') {
      hex = field.strip_prefix("M:") else continue
      goodbyes.append(app.hear(codec.from_hex(hex) else panic("bad hex")))
    }

    // Another device may take a label in the very reply that says goodbye to it.
    now = responder.current_labels(snapshot())
    lost = listed.filter(
      label => not now.has(label)
        or (now.size == before.size and now.find(label) != before.find(label))
    )
    expect goodbyes.sorted() == lost.sorted()
  }
}

// The rest of this file puts several responders on one network.

data InFlight { sender: Size, asker: Size, packet: Transmission }

fn in_flight(sent: [Transmission], sender: Size, asker: Size) -> List<InFlight> {
  sent.map(packet => InFlight { sender, asker, packet })
}

// Delivers packets until no hub has more to say. A multicast comes back to its sender too.
fn relay(edit hubs: List<Responder>, edit app: App, take queue: List<InFlight>) {
  for _ in 0..100 {
    if queue.is_empty() { return }
    next = queue.remove(0)
    if next.packet is :multicast(to_all) { _ = app.hear(to_all.bytes) }
    for at, edit hub in hubs {
      packet = match next.packet {
        :multicast(to_all) => to_all
        :unicast(to_asker) if at == next.asker => to_asker
        :unicast(_) => continue
      }

      queue.append(in_flight(hub.receive(incoming.parse(packet.bytes)), at, next.sender))
    }
  }

  panic("the hubs never fall silent")
}

// Packets that are sent in the same tick cross on the network.
fn pass_time(edit hubs: List<Responder>, edit app: App, ms: Int) {
  for _ in 0..ms by 50 {
    var queue = List<InFlight>()
    for at, edit hub in hubs { queue.append(in_flight(hub.tick(50), at, at)) }
    relay(edit hubs, edit app, queue)
  }
}

type Lag = Int where 0 <= it <= 2000

// These differ from the first in one field each.
const rivals: List<Text> = [
  "ADD a probe 10.0.0.5 80",
  "ADD a probe 10.0.0.200 80",
  "ADD a pump 10.0.0.5 80",
  "ADD a probe 10.0.0.5 81",
]

test "two hubs that add one id, however close in time, end up live under different labels" (
  lag: Lag,
) {
  first = each(0..rivals.size)
  second = (first + each(1..rivals.size)) % rivals.size
  var hubs: List<Responder> = [Responder.new(), Responder.new()], app = App {}
  for at, line in [rivals[first], rivals[second]] {
    :add(equipment) = command.parse(line) else panic("not an ADD")
    sent = hubs[at].add(equipment)
    relay(edit hubs, edit app, in_flight(sent, at, at))
    pass_time(edit hubs, edit app, if at == 0 { lag } else { 5000 })
  }

  expect hubs.map(hub => describe(hub.status("a"))).sorted() == ["OK a live -", "OK a-2 live -"]
}

test "when two hubs with one live label meet, an app ends up listing just their live devices" (
  lag: Lag,
) {
  var hubs = List<Responder>(), app = App {}, announcements = List<InFlight>()
  for at, line in rivals[..2] {
    :add(equipment) = command.parse(line) else panic("not an ADD")
    var hub = Responder.new()
    _ = hub.add(equipment)
    for _ in 0..3 { _ = hub.tick(250) }
    announcements.append(in_flight(hub.tick(1000), at, at))
    hubs.push(hub)
  }

  // One hears the other's announcement, or each does. Either may then remove its device.
  (from, to) = each((0, 1), (1, 2), (0, 2))
  relay(edit hubs, edit app, copy announcements[from..to])
  pass_time(edit hubs, edit app, lag)
  remover = each(0..=2)
  if remover < 2 {
    relay(edit hubs, edit app, in_flight(hubs[remover].remove("a"), remover, remover))
  }

  pass_time(edit hubs, edit app, 5000)
  expect app.labels.keys().sorted() == hubs.flat_map(hub => responder.current_labels(hub)).sorted()
}
