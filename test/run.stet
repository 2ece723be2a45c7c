// Checks the built server over real sockets, with many clients and the largest inputs.
import codec
import net
import ./harness { ask, connect, read_replies, start_server, stop_server }

fn main() {
  server = start_server()
  hub = connect()
  check_largest_packets(hub)
  check_goodbyes_while_probing(hub)
  check_goodbyes_to_labels(hub)
  check_long_lines(hub)
  check_many_clients()
  stop_server(server)
}

fn check_reply(hub: net.Conn, line: Str, expected: Str) {
  reply = ask(hub, "{line}\n")
  if reply != "{expected}\n" { panic("{line.first_bytes(60)} got {reply.first_bytes(60)}") }
}

fn is_ok(reply: Str) -> Bool { reply.words().first() == "OK" and reply.ends_with("\n") }

// Returns the packets that a command sends.
fn packets_for(hub: net.Conn, line: Str) -> List<List<u8>> {
  reply = ask(hub, "{line}\n")
  if not is_ok(reply) { panic("{line.first_bytes(60)} got {reply}") }
  packets = reply.words().list()[1..].map(field => codec.from_hex(field[2..]) else panic("bad hex"))
  if packets.any(packet => packet.size > 1400) { panic("a packet is too large") }
  packets
}

// Returns how many answers the packets have, and how many additional records.
fn counts_in(packets: [List<u8>]) -> (Int, Int) {
  answers = packets.sum(packet => Int(packet.be16(6) else panic("no header")))
  additional = packets.sum(packet => Int(packet.be16(10) else panic("no header")))
  (answers, additional)
}

// Fills the table with devices that have the longest ids, and returns those ids.
fn fill_table(hub: net.Conn) -> List<Text> {
  ids = List.filled_by(64, index => index.zero_pad(40))
  for id in ids { _ = packets_for(hub, "ADD {id} probe 10.0.0.1 65535") }
  ids
}

// The next few build packets in hex.
fn name(dotted: Str) -> Text {
  dotted.split('.').map(label => label.size.hex(2) + codec.hex(label)).join("") + "00"
}

// A header's flags.
const query = "0000"
const response = "8400"

type Section = questions | answers | authority

// Returns a RECV of exactly 9000 bytes. One section has `first`, and then `repeated` until it's
// full.
fn largest_recv(flags: Str, section: Section, first: [Text], repeated: Str) -> Text {
  start = first.join("")
  repeats = (18_000 - 24 - start.size) / repeated.size
  counts =
    Section.all.map(each => if each == section { (first.size + repeats).hex(4) } else { "0000" })
  "RECV " + "0000{flags}{counts.join("")}0000{start}{repeated.repeat(repeats)}".pad_end(18_000, '0')
}

// Returns a RECV in which a rival gives each of these ids' host names the address 10.0.0.200.
fn rival_claims(ids: [Text], flags: Str, section: Section) -> Text {
  address = "000100010000007800040a0000c8"
  largest_recv(flags, section, ids.map(id => name("{id}.local") + address), "c00c{address}")
}

fn check_largest_packets(hub: net.Conn) {
  ids = fill_table(hub)

  // A rival claims every host name, first in a probe and then in a response.
  check_reply(hub, rival_claims(ids, query, :authority), "OK")
  for id in ids { check_reply(hub, "STATUS {id}", "OK {id} probing 1000") }
  probes = packets_for(hub, rival_claims(ids, response, :answers))
  if probes.size != 64 { panic("every device should probe again") }
  for _ in 0..5 { _ = packets_for(hub, "TICK 86400000") }
  for id in ids { check_reply(hub, "STATUS {id}", "OK {id}-2 live -") }

  var questions: List<Text> = [name("_tank._tcp.local") + "00ff8001"]
  for id in ids {
    questions.push(name("{id}-2._tank._tcp.local") + "00ff8001")
    questions.push(name("{id}-2.local") + "00ff8001")
  }

  responses = packets_for(hub, largest_recv(query, :questions, questions, "c00c00ff8001"))
  if counts_in(responses) != (256, 64) { panic("every record should be sent once") }

  // A browse by multicast brings four records for each device, and a second one gets nothing.
  browse = largest_recv(query, :questions, [name("_tank._tcp.local") + "000c0001"], "c00c000c0001")
  _ = packets_for(hub, "TICK 1000")
  if counts_in(packets_for(hub, browse)) != (64, 256) { panic("a browse should bring the rest") }
  check_reply(hub, browse, "OK")

  // Every name lacks an IPv6 address.
  lacking = questions[1..].map(question => question.replace("00ff8001", "001c8001"))
  denials = packets_for(hub, largest_recv(query, :questions, lacking, "c00c001c8001"))
  if counts_in(denials) != (128, 0) { panic("every NSEC should be sent once") }

  // Each pointer here expands to a name of 255 bytes.
  longest_name = name("x.".repeat(126) + "x")
  check_reply(
    hub,
    largest_recv(query, :questions, ["{longest_name}00ff0001"], "c00c00ff0001"),
    "OK",
  )
  ptr = "000c0001000000780002c00c"
  check_reply(hub, largest_recv(response, :answers, [longest_name + ptr], "c00c{ptr}"), "OK")

  // The first record's data, at offset 23, is a chain of 2000 pointers that every other name
  // follows.
  chain = List.filled_by(2000, i => (0xc000 + if i == 0 { 12 } else { 21 + 2 * i }).hex(4)).join("")
  chain_end = (0xc000 + 23 + 2 * 1999).hex(4)
  follower = "{chain_end}000c0001000000780002{chain_end}"
  check_reply(
    hub,
    largest_recv(response, :answers, ["0000100001000000780fa0{chain}"], follower),
    "OK",
  )

  for id in ids {
    if packets_for(hub, "REMOVE {id}").size != 1 { panic("no goodbye") }
  }
}

// One response sends a full table of announced devices back to probing, and each says goodbye.
fn check_goodbyes_while_probing(hub: net.Conn) {
  ids = fill_table(hub)
  for _ in 0..3 { _ = packets_for(hub, "TICK 250") }

  _ = packets_for(hub, rival_claims(ids, response, :answers))
  for id in ids {
    check_reply(hub, "STATUS {id}", "OK {id} probing 250")
    if counts_in(packets_for(hub, "REMOVE {id}")) != (4, 0) { panic("no goodbye while probing") }
  }
}

// One response withdraws a full table of devices, and later one costs each its announced label.
fn check_goodbyes_to_labels(hub: net.Conn) {
  ids = fill_table(hub)
  for _ in 0..4 { _ = packets_for(hub, "TICK 1000") }

  // The first record has the service's name at offset 12, where the others point.
  withdrawals = ids.map(id => "c00c000c000100000000002b28{codec.hex(id)}c00c")
  first = name("_tank._tcp.local") + "000c0001000000000002c00c"
  check_reply(hub, largest_recv(response, :answers, [first] + withdrawals, withdrawals[0]), "OK")
  if counts_in(packets_for(hub, "TICK 250")) != (256, 0) { panic("all should be announced again") }

  conflict = rival_claims(ids, response, :answers)
  _ = packets_for(hub, conflict)
  packets = packets_for(hub, conflict)
  if packets.size != 128 or counts_in(packets[..64]) != (64, 0) { panic("no goodbye to a label") }
  for id in ids { check_reply(hub, "REMOVE {id}", "OK") }
}

fn check_long_lines(hub: net.Conn) {
  check_reply(hub, "RECV {"00".repeat(9000)}\r", "OK")
  check_reply(hub, "RECV {"00".repeat(9001)}", "ERR too-long")
  check_reply(hub, "x".repeat(50_000_000), "ERR too-long")
  check_reply(hub, "TICK 0", "OK")
}

fn check_many_clients() {
  var clients = List<net.Conn>(), replies = List<Text>()
  for _ in 0..500 { clients.push(connect()) }
  for i, client in clients { client.add("ADD client-{i} pump 10.0.0.1 80\n".bytes) }
  for client in clients { replies.push(read_replies(client, 1)) }
  if replies.count(reply => is_ok(reply)) != 64 { panic("64 clients should succeed") }
  if replies.count(reply => reply == "ERR full\n") != 436 { panic("the rest should be refused") }
}
