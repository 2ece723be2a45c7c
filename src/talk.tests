import codec
import ./model
import ./model_packets
import ./traffic { Setting }

with Shared = shared_state.new(Responder.new())

fn snapshot() -> Responder { shared_state.read(Shared, state => copy state) }

fn is_fit_to_send(field: Str) -> Bool {
  packet = codec.from_hex(field[2..]) else return false
  packet.size <= 1400 and model_packets.read_message(packet) is not none
}

// Checks P4, P5 and P6 over one session.
fn check_session(seed: Int, setting: Setting, length: Int) {
  for exchange in traffic.session(seed, setting, length) {
    before = snapshot()
    reply = reply_to(exchange.line)
    expect (exchange.line, reply) == (exchange.line, exchange.reply)

    fields = reply.split(' ').list()
    if fields[0] == "ERR" {
      expect snapshot() == before
    } else if not exchange.line.starts_with("STATUS") {
      expect fields[1..].all(field => is_fit_to_send(field))
    }

    labels = shared_state.read(Shared, state => state.labels())
    expect Set.of(labels).size == labels.size
  }
}

test "replies agree with the model" (seed: Int, setting: Setting) {
  check_session(seed, setting, 60)
}

test "replies agree with the model over long sessions" {
  set_time_limit(120s)
  check_session(each(0..5), each(Setting.all), 1500)
}

test "the made-up sessions reach the rare cases" {
  hostile = traffic.session(0, :hostile, 1500).map(exchange => exchange.reply)
  expect hostile.any(reply => reply.ends_with(" probing 5000"))
  expect hostile.has("ERR bad-packet")

  crowded = traffic.session(0, :many_ids, 1500)
  expect crowded.any(exchange => exchange.reply == "ERR full")
  expect crowded.any(exchange => exchange.reply.count(" U:") > 1)
  expect crowded.any(exchange => exchange.reply.contains(" M:") and exchange.reply.contains(" U:"))

  garbled = traffic.session(0, :garbled, 1500).map(exchange => exchange.reply)
  expect Refusal.all.all(refusal => refusal is :full or garbled.has("ERR {refusal.code}"))
  expect garbled.any(reply => reply.contains(" live "))
}

test "any bytes handed to RECV get the model's reply" (bytes: List<u8>) {
  var plain = model.Model {}
  expected = if bytes.is_empty() { "ERR bad-argument" } else { plain.receive(bytes) }
  expect reply_to("RECV {codec.hex(bytes)}") == expected
}
