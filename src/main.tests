// These tests run the real main on a simulated network and clock.
import tasks
import server/scenarios {
  checkpoint, close, day, send_sigterm, wait, write_bytes, write_bytes_until,
}
import ./traffic { Setting }

fn with_server(scenario: fn()) { scenarios.run(main, scenario) }

// Sends text on the named connection, which stays open, and returns what arrives within a second.
fn send(connection: Str, text: [u8]) -> Text {
  write_bytes(connection, text, 1s).bytes().utf8_lossy()
}

test "each line gets one reply, and a failure leaves the connection open" with scenarios {
  with_server(() => {
    expect send("hub", "\nADD\r\nADD a probe 1.2.3.4 5\r\r\n")
      == "ERR unknown-command\nERR missing-argument\nERR bad-argument\n"
    expect send("hub", "ADD a probe 1.2") == ""
    expect send("hub", ".3.4 5\r\n").starts_with("OK")
    expect send("other", "ADD a pump 5.6.7.8 9\n") == "ERR duplicate\n"
  })
}

test "a line holds 18005 bytes, not counting its end" with scenarios {
  with_server(() => {
    end = each("\n", "\r\n")
    expect send("hub", "x".repeat(18_005) + end) == "ERR unknown-command\n"
    expect send("hub", "x".repeat(18_006) + end) == "ERR too-long\n"

    // The line's end may arrive in pieces.
    expect send("hub", "x".repeat(18_005) + "\r") == ""
    expect send("hub", "\n") == "ERR unknown-command\n"

    // A long line isn't answered until it ends, and none of it is read as a command.
    expect send("hub", "x".repeat(50_000)) == ""
    expect send("hub", "ADD a probe 1.2.3.4 5{end}ADD\n") == "ERR too-long\nERR missing-argument\n"
  })
}

test "an unfinished line is discarded at disconnect" with scenarios {
  with_server(() => {
    expect send("hub", "ADD a probe 1.2.3.4 5") == ""
    close("hub")
    expect send("other", "ADD a probe 1.2.3.4 5\n").starts_with("OK")
  })
}

test "only one of the clients that add an id at once gets it" with scenarios {
  with_server(() => {
    replies = simulate(
      only: [],
      () => tasks.map_index(3, i => send("client-{i}", "ADD a probe 10.0.0.{i} 80\n")),
    )
    expect replies.count(reply => reply.starts_with("OK")) == 1
    expect replies.count(reply => reply == "ERR duplicate\n") == 2
  })
}

test "one connection may add 64 devices, and a duplicate is reported before full" with scenarios {
  with_server(() => {
    for i in 0..64 {
      expect send("hub", "ADD d{i} probe 10.0.0.1 80\n").starts_with("OK")
    }

    expect send("hub", "ADD d64 probe 10.0.0.1 80\n") == "ERR full\n"
    expect send("hub", "ADD d0 probe 10.0.0.1 80\n") == "ERR duplicate\n"
    expect send("hub", "REMOVE d0\n") == "OK\n"
    expect send("hub", "ADD d64 probe 10.0.0.1 80\n").starts_with("OK")
  })
}

test "ticks from several clients take effect one at a time" with scenarios {
  with_server(() => {
    _ = send("hub", "ADD a probe 10.0.0.5 80\n")
    replies = simulate(only: [], () => tasks.map_index(5, i => send("client-{i}", "TICK 1000\n")))
    expect replies.count(reply => reply == "OK M:{probe_of_a}\n") == 2
    expect replies.count(reply => reply == "OK M:{announcement_of_a}\n") == 2
    expect send("hub", "STATUS a\nSTATUS b\n") == "OK a live -\nERR not-found\n"
  })
}

test "a session that's spread over several connections agrees with the model" with scenarios {
  with_server(() => {
    for at, exchange in traffic.session(each(0..3), each(Setting.few_ids, :garbled), 200) {
      // Only one CR is dropped, so a line that ends in one needs another.
      end = if at % 2 == 0 or exchange.line.ends_with("\r") { "\r\n" } else { "\n" }
      expect send("client-{at % 3}", concat([exchange.line, end])) == "{exchange.reply}\n"
    }
  })
}

// How an HTTP request, a TLS handshake and a STUN request begin. None of these holds an LF.
const browser_openings: List<List<u8>> = [
  copy "POST / HTTP/1.1".bytes,
  concat([[0x16, 3, 1, 0, 0xc8, 1, 0, 0, 0xc4, 3, 3], "x".repeat(32)]),
  concat([[0, 1, 0, 8, 0x21, 0x12, 0xa4, 0x42], "x".repeat(12)]),
]

test "a connection that begins as HTTP, TLS or STUN is closed before its commands run"
    with scenarios {
  with_server(() => {
    opening = browser_openings[each(0..browser_openings.size)]
    expect send("browser", "") == ""
    each(Pause.all).pass()
    reply = write_bytes("browser", concat([opening, "\r\n\r\nADD a probe 1.2.3.4 5\n"]), 1s)
    expect reply.bytes() == "" and reply.is_closed()
    expect send("hub", "ADD a probe 1.2.3.4 5\n").starts_with("OK")
    expect write_bytes("hub", concat([opening, "\n"]), 1s).bytes() == "ERR unknown-command\n"
  })
}

test "a TLS hello or a STUN request that arrives a byte at a time runs no command" with scenarios {
  with_server(() => {
    // Each one's length has an LF, so it may be refused as a line.
    hello = each(
      concat([[0x16, 3, 1, 2, '\n', 1, 0, 2, 6, 3, 3], "x".repeat(32)]),
      concat([[0, 1, '\n', 0, 0x21, 0x12, 0xa4, 0x42], "x".repeat(12)]),
    )
    var replies = "", is_closed = false
    for byte in concat([hello, "\nADD a probe 1.2.3.4 5\n"]) {
      reply = write_bytes("browser", [byte], 1s)
      replies.add(reply.bytes().utf8_lossy())
      is_closed = reply.is_closed()
      if is_closed { break }
    }

    expect is_closed and replies.lines().all(line => line == "ERR unknown-command")
    expect send("hub", "STATUS a\n") == "ERR not-found\n"
  })
}

test "a hub that has been quiet for over a minute can still remove its device" with scenarios {
  with_server(() => {
    _ = send("hub", "ADD a probe 10.0.0.5 80\n" + "TICK 250\n".repeat(3) + "TICK 1000\n")
    wait(65s)
    expect send("hub", "REMOVE a\n") == "OK M:{goodbye_of_a}\n"
    expect send("other", "STATUS a\n") == "ERR not-found\n"
  })
}

test "a hub may be quiet before its first line or within one, and real time moves no device"
    with scenarios {
  with_server(() => {
    (start, rest) = each(("", "STATUS a\n"), ("STATUS", " a\n"))
    _ = send("other", "ADD a probe 10.0.0.5 80\n")
    expect send("hub", start) == ""
    wait(65s)
    expect send("hub", rest) == "OK a probing 250\n"
  })
}

table Pause | length: Duration {
  brief     | 1s
  minute    | 65s
  hour      | 1h
  decade    | day * 3653
}

fn Pause.pass(self) { wait(@length, jumps: 2) }

type Client = Int where 0 <= it < 3
type Percent = Int where 0 <= it <= 100

// A client sends some of a line, and pauses before it sends the rest and the LF.
type Turn { client: Client, sent_first: Percent, pause: Pause }

test "no pause, before a line or within one, changes a reply" (seed: Int, turns: [Turn; 8])
    with scenarios {
  with_server(() => {
    exchanges = traffic.session(seed, :few_ids, turns.size)
    for at, turn in turns {
      client = "client-{turn.client}"
      line = exchanges[at].line
      cut = line.size * turn.sent_first / 100
      expect send(client, line[..cut]) == ""
      turn.pause.pass()
      expect send(client, concat([line[cut..], "\n"])) == "{exchanges[at].reply}\n"
    }
  })
}

// The ways in which a hub can leave the server waiting.
type Stall = before_first_line | between_lines | within_line | within_long_line | not_reading

// What a stalled hub has yet to send, and the replies that it's then due.
type Remainder { text: Text, replies: Text }

// Makes device a live, and leaves the connection "hub" stalled.
fn stall_hub(stall: Stall) -> Remainder {
  _ = send("other", "ADD a probe 10.0.0.5 80\n" + "TICK 250\n".repeat(3))
  match stall {
    :before_first_line => {
      expect send("hub", "") == ""
      Remainder { text: "", replies: "" }
    }
    :between_lines => {
      expect send("hub", "TICK 0\n") == "OK\n"
      Remainder { text: "", replies: "" }
    }
    :within_line => {
      expect send("hub", "TICK 0\nTICK 0\r") == "OK\n"
      Remainder { text: "\n", replies: "OK\n" }
    }
    :within_long_line => {
      expect send("hub", "x".repeat(50_000)) == ""
      Remainder { text: "\n", replies: "ERR too-long\n" }
    }
    :not_reading => {
      // The replies are several times what the network holds, so the TICK has to wait.
      lines = "ADD b pump 10.0.0.6 80\nREMOVE b\n".repeat(1000) + "TICK 5\n"
      expect write_bytes_until("hub", lines, 0s, _ => true).bytes() == ""
      Remainder { text: "", replies: "OK M:{probe_of_b}\nOK\n".repeat(1000) + "OK\n" }
    }
  }
}

test "a stalled hub holds up nobody, and gets every reply when it goes on" with scenarios {
  with_server(() => {
    remainder = stall_hub(each(Stall.all))
    each(Pause.all).pass()
    expect send("newcomer", "STATUS a\n") == "OK a live 1000\n"
    expect send("hub", remainder.text + "REMOVE a\n") == remainder.replies + "OK M:{goodbye_of_a}\n"
  })
}

test "a stalled hub doesn't keep the server from stopping" with scenarios {
  with_server(() => {
    _ = stall_hub(each(Stall.all))
    each(Pause.all).pass()
    since = checkpoint()
    send_sigterm()
    expect since.exit_codes() == [0]
    elapsed_ms = checkpoint().at - since.at
    expect elapsed_ms < 3000  // Replies that are on their way get 2 s.
  })
}

// This stands in for main on a machine that has room for only two connections.
fn serve_two_clients() -> u8 {
  with Shared = shared_state.new(Responder.new()) {
    _ = listener.serve(
      "127.0.0.1",
      scenarios.port,
      listener.Options { ..talk.options, max_connections: 2 },
      _ => {},
      connection => talk.handle_connection(edit connection),
      (_, _) => {},
    )
  }

  0
}

test "with no room, a newcomer only takes the place of a client that has never finished a line"
    with scenarios {
  scenarios.run(serve_two_clients, () => {
    (start, rest) = each(("", "TICK 0\n"), ("TICK", " 0\n"))
    expect send("hub", "TICK 0\n{start}") == "OK\n"
    expect send("unused", start) == ""
    wait(each(10s, 1h), jumps: 2)
    expect send("newcomer", "TICK 0\n") == "OK\n"
    expect write_bytes("unused", "", 1s).is_closed()

    refused = write_bytes("latecomer", "TICK 0\n", 10s)
    expect refused.bytes() == "" and refused.is_closed()
    expect send("hub", rest) == "OK\n"
  })
}

test "a shutdown doesn't wait for an idle client" with scenarios {
  with_server(() => {
    expect send("hub", "\n") == "ERR unknown-command\n"
    since = checkpoint()
    send_sigterm()
    expect since.exit_codes() == [0]
    elapsed_ms = checkpoint().at - since.at
    expect elapsed_ms < 1000
  })
}

// The packets of the spec's examples, with a line for the header and for each entry.
const probe_of_a = "000000000002000000030000"
  + "0161055f74616e6b045f746370056c6f63616c0000ff8001"
  + "0161056c6f63616c0000ff8001"
  + "0161055f74616e6b045f746370056c6f63616c000021000100000078000f0000000000500161056c6f63616c00"
  + "0161055f74616e6b045f746370056c6f63616c000010000100001194000b0a6b696e643d70726f6265"
  + "0161056c6f63616c00000100010000007800040a000005"

const announcement_of_a = "000084000000000400000000"
  + "055f74616e6b045f746370056c6f63616c00000c00010000119400140161055f74616e6b045f746370056c6f63616c00"
  + "0161055f74616e6b045f746370056c6f63616c000021800100000078000f0000000000500161056c6f63616c00"
  + "0161055f74616e6b045f746370056c6f63616c000010800100001194000b0a6b696e643d70726f6265"
  + "0161056c6f63616c00000180010000007800040a000005"

const goodbye_of_a = "000084000000000400000000"
  + "055f74616e6b045f746370056c6f63616c00000c00010000000000140161055f74616e6b045f746370056c6f63616c00"
  + "0161055f74616e6b045f746370056c6f63616c000021800100000000000f0000000000500161056c6f63616c00"
  + "0161055f74616e6b045f746370056c6f63616c000010800100000000000b0a6b696e643d70726f6265"
  + "0161056c6f63616c00000180010000000000040a000005"

const probe_of_b = "000000000002000000030000"
  + "0162055f74616e6b045f746370056c6f63616c0000ff8001"
  + "0162056c6f63616c0000ff8001"
  + "0162055f74616e6b045f746370056c6f63616c000021000100000078000f0000000000500162056c6f63616c00"
  + "0162055f74616e6b045f746370056c6f63616c000010000100001194000a096b696e643d70756d70"
  + "0162056c6f63616c00000100010000007800040a000006"

const probe_of_b_2 = "000000000002000000030000"
  + "03622d32055f74616e6b045f746370056c6f63616c0000ff8001"
  + "03622d32056c6f63616c0000ff8001"
  + "03622d32055f74616e6b045f746370056c6f63616c0000210001000000780011"
  + "00000000005003622d32056c6f63616c00"
  + "03622d32055f74616e6b045f746370056c6f63616c000010000100001194000a096b696e643d70756d70"
  + "03622d32056c6f63616c00000100010000007800040a000006"

test "the spec's examples" with scenarios {
  with_server(() => {
    expect send("hub", "ADD a probe 10.0.0.5 80\n") == "OK M:{probe_of_a}\n"
    expect send("hub", "TICK 250\n") == "OK M:{probe_of_a}\n"
    expect send("hub", "TICK 5000\n") == "OK M:{probe_of_a}\n"
    expect send("hub", "TICK 250\n") == "OK M:{announcement_of_a}\n"
    expect send("hub", "RECV 0000000000010000000000000161056c6f63616c0000010001\n") == "OK\n"
    expect send("hub", "RECV 0000000000010000000000000161056c6f63616c0000018001\n")
      == "OK U:0000840000000001000000010161056c6f63616c00000180010000007800040a000005"
        + "0161056c6f63616c00002f800100000078000c0161056c6f63616c00000140\n"
    knows_address =
      "0000000000010001000000000161056c6f63616c0000018001c00c000100010000003c00040a000005"
    expect send("hub", "RECV {knows_address}\n") == "OK\n"
    expect send("hub", "RECV 000000000001000000000000c00c00010001\n") == "ERR bad-packet\n"
    expect send("hub", "REMOVE a\n") == "OK M:{goodbye_of_a}\n"

    expect send("hub", "ADD b pump 10.0.0.6 80\n") == "OK M:{probe_of_b}\n"
    rival_probe =
      "0000000000010000000100000162056c6f63616c0000ff8001" + "c00c000100010000007800040a0000c8"
    expect send("hub", "RECV {rival_probe}\n") == "OK\n"
    expect send("other", "STATUS b\n") == "OK b probing 1000\n"
    expect send(
      "hub",
      "RECV 0000840000000001000000000162056c6f63616c00000180010000007800040a0000c8\n",
    ) == "OK M:{probe_of_b_2}\n"
  })
}

const announcement_of_b_2 = "000084000000000400000000"
  + "055f74616e6b045f746370056c6f63616c00000c0001000011940016"
  + "03622d32055f74616e6b045f746370056c6f63616c00"
  + "03622d32055f74616e6b045f746370056c6f63616c0000218001000000780011"
  + "00000000005003622d32056c6f63616c00"
  + "03622d32055f74616e6b045f746370056c6f63616c000010800100001194000a096b696e643d70756d70"
  + "03622d32056c6f63616c00000180010000007800040a000006"

test "a record of another class doesn't shorten R10's gap, but its data can be malformed"
    with scenarios {
  with_server(() => {
    _ = send("hub", "ADD b pump 10.0.0.6 80\n")
    _ = send("hub", "RECV 0000840000000001000000000162056c6f63616c00000180010000007800040a0000c8\n")
    expect send("hub", "TICK 250\n") == "OK M:{probe_of_b_2}\n"
    expect send("other", "TICK 250\n") == "OK M:{probe_of_b_2}\n"
    expect send("hub", "TICK 250\n") == "OK M:{announcement_of_b_2}\n"
    expect send("hub", "TICK 250\n") == "OK\n"

    // The query's authority record is of class 3, and then of class 1.
    up_to_class = "00000000000100000001000003622d32056c6f63616c00000100010178056c6f63616c000001"
    expect send("hub", "RECV {up_to_class}00030000007800040a000009\n") == "OK\n"
    expect send("hub", "RECV {up_to_class}00010000007800040a000009\n")
      == "OK M:00008400000000010000000103622d32056c6f63616c00000180010000007800040a000006"
        + "03622d32056c6f63616c00002f800100000078000e03622d32056c6f63616c00000140\n"

    expect send("hub", "RECV 0000840000000001000000000178056c6f63616c00000c00030000007800020000\n")
      == "ERR bad-packet\n"
    expect send("other", "POST / HTTP/1.1\n") == "ERR unknown-command\n"
  })
}

// The records of b-2 as a response has them.
const ptr_of_b_2 = "055f74616e6b045f746370056c6f63616c00000c0001000011940016"
  + "03622d32055f74616e6b045f746370056c6f63616c00"

const srv_of_b_2 = "03622d32055f74616e6b045f746370056c6f63616c0000218001000000780011"
  + "00000000005003622d32056c6f63616c00"

const txt_of_b_2 =
  "03622d32055f74616e6b045f746370056c6f63616c000010800100001194000a096b696e643d70756d70"

const address_of_b_2 = "03622d32056c6f63616c00000180010000007800040a000006"

const instance_nsec_of_b_2 = "03622d32055f74616e6b045f746370056c6f63616c00002f800100000078001d"
  + "03622d32055f74616e6b045f746370056c6f63616c0000050000800040"

const host_nsec_of_b_2 = "03622d32056c6f63616c00002f800100000078000e03622d32056c6f63616c00000140"

const ptr_goodbye_of_b_2 = "000084000000000100000000"
  + "055f74616e6b045f746370056c6f63616c00000c0001000000000016"
  + "03622d32055f74616e6b045f746370056c6f63616c00"

test "an app gets everything in one reply, including what a device lacks" with scenarios {
  with_server(() => {
    rival_address = "03622d32056c6f63616c00000180010000007800040a0000c8"
    _ = send("hub", "ADD b pump 10.0.0.6 80\n")
    _ = send("hub", "RECV 0000840000000001000000000162056c6f63616c00000180010000007800040a0000c8\n")
    _ = send("hub", "TICK 250\n".repeat(4))

    // The answer to a probe for the address multicasts the host's NSEC too.
    probe = "00000000000100000001000003622d32056c6f63616c0000010001"
      + "0178056c6f63616c00000100010000007800040a000009"
    expect send("hub", "RECV {probe}\n")
      == "OK M:000084000000000100000001{address_of_b_2}{host_nsec_of_b_2}\n"

    browse = "055f74616e6b045f746370056c6f63616c00000c8001"
    expect send("hub", "RECV 000000000001000000000000{browse}\n")
      == "OK U:000084000000000100000004{ptr_of_b_2}"
        + "{srv_of_b_2}{txt_of_b_2}{address_of_b_2}{host_nsec_of_b_2}\n"

    ipv6 = "03622d32056c6f63616c00001c0001"
    expect send("hub", "RECV 000000000001000000000000{ipv6}\n") == "OK\n"
    expect send("hub", "TICK 1000\n") == "OK M:{announcement_of_b_2}\n"

    // These ask for the instance's A and SRV, by unicast.
    at_instance = "03622d32055f74616e6b045f746370c01000018001" + "c01b00218001"
    expect send("hub", "RECV 000000000003000000000000{ipv6}{at_instance}\n")
      == "OK M:000084000000000100000000{host_nsec_of_b_2}"
        + " U:000084000000000200000001{srv_of_b_2}{instance_nsec_of_b_2}{address_of_b_2}\n"

    // The SRV and the TXT have half their TTLs, and the A has a second less.
    known = "03622d32c00c002100010000003c000c00000000005003622d32c017"
      + "c02200100001000008ca000a096b696e643d70756d70"
      + "c038000100010000003b00040a000006"
    expect send("hub", "RECV 000000000001000300000000{browse}{known}\n")
      == "OK U:000084000000000100000002{ptr_of_b_2}{address_of_b_2}{host_nsec_of_b_2}\n"

    // Once it's probing again, only another host's NSEC conflicts with it.
    response = "RECV 000084000000000100000000"
    rival_nsec = "03622d32056c6f63616c00002f800100000078001103622d32056c6f63616c00000440000008"
    expect send("hub", "{response}{rival_address}\n") == "OK M:{probe_of_b_2}\n"
    expect send("hub", "{response}{host_nsec_of_b_2}\n") == "OK\n"
    expect send("hub", "{response}{rival_nsec}\n")
      == "OK M:{ptr_goodbye_of_b_2} M:{for_b_3(probe_of_b_2)}\n"
  })
}

const goodbye_of_b_3 = "000084000000000400000000"
  + "055f74616e6b045f746370056c6f63616c00000c0001000000000016"
  + "03622d33055f74616e6b045f746370056c6f63616c00"
  + "03622d33055f74616e6b045f746370056c6f63616c0000218001000000000011"
  + "00000000005003622d33056c6f63616c00"
  + "03622d33055f74616e6b045f746370056c6f63616c000010800100000000000a096b696e643d70756d70"
  + "03622d33056c6f63616c00000180010000000000040a000006"

fn for_b_3(hex_for_b_2: Str) -> Text { hex_for_b_2.replace("03622d32", "03622d33") }

test "a device that's removed while it probes again says goodbye" with scenarios {
  with_server(() => {
    rival_address = "03622d32056c6f63616c00000180010000007800040a0000c8"
    conflict = "RECV 000084000000000100000000{rival_address}\n"
    _ = send("hub", "ADD b pump 10.0.0.6 80\n")
    _ = send("hub", "RECV 0000840000000001000000000162056c6f63616c00000180010000007800040a0000c8\n")
    _ = send("hub", "TICK 250\n".repeat(3) + conflict.repeat(2))

    for packet in [probe_of_b_2, probe_of_b_2, announcement_of_b_2] {
      expect send("hub", "TICK 250\n") == "OK M:{for_b_3(packet)}\n"
    }

    expect send("hub", for_b_3(conflict)) == "OK M:{for_b_3(probe_of_b_2)}\n"
    rival_probe = "00000000000100000001000003622d33056c6f63616c0000ff8001"
      + "03622d33056c6f63616c00000100010000007800040a0000c8"
    expect send("hub", "RECV {rival_probe}\n") == "OK\n"
    expect send("hub", "REMOVE b\n") == "OK M:{goodbye_of_b_3}\n"
    expect send("hub", "ADD b pump 10.0.0.6 80\n") == "OK M:{probe_of_b}\n"
    expect send("hub", "REMOVE b\n") == "OK\n"
  })
}

const announcement_of_pump_a = "000084000000000400000000"
  + "055f74616e6b045f746370056c6f63616c00000c00010000119400140161055f74616e6b045f746370056c6f63616c00"
  + "0161055f74616e6b045f746370056c6f63616c000021800100000078000f0000000000500161056c6f63616c00"
  + "0161055f74616e6b045f746370056c6f63616c000010800100001194000a096b696e643d70756d70"
  + "0161056c6f63616c00000180010000007800040a000005"

const ptr_goodbye_of_a = "000084000000000100000000"
  + "055f74616e6b045f746370056c6f63616c00000c00010000000000140161055f74616e6b045f746370056c6f63616c00"

test "a live pump is announced again after another hub's goodbye to its PTR" with scenarios {
  with_server(() => {
    _ = send("hub", "ADD a pump 10.0.0.5 80\n" + "TICK 250\n".repeat(2))
    expect send("hub", "TICK 250\n") == "OK M:{announcement_of_pump_a}\n"
    expect send("hub", "RECV {ptr_goodbye_of_a}\n") == "OK\n"
    expect send("hub", "TICK 250\n") == "OK M:{announcement_of_pump_a}\n"

    // Step 5 has run. This goodbye is an additional record, with capitals and a pointer.
    goodbye = "000084000000000000000001"
      + "055f54414e4b045f746370056c6f63616c00000c00010000000000040141c00c"
    expect send("hub", "RECV {goodbye}\n") == "OK\n"
    expect send("hub", "STATUS a\n") == "OK a live 250\n"
  })
}

test "a pump that's renamed says goodbye to the PTR of its announced label" with scenarios {
  with_server(() => {
    conflict = "RECV 0000840000000001000000000161056c6f63616c00000180010000007800040a0000c8\n"
    _ = send("hub", "ADD a pump 10.0.0.5 80\n" + "TICK 250\n".repeat(3) + conflict)
    expect send("hub", conflict).starts_with("OK M:{ptr_goodbye_of_a} M:")
    expect send("hub", "STATUS a\nREMOVE a\n") == "OK a-2 probing 250\nOK\n"
  })
}
