// These tests run the real main on a simulated network and clock.
import tasks
import server/scenarios {
  checkpoint, close, day, send_sigterm, wait, write_bytes, write_bytes_until,
}
import ./hex_packets {
  Device, Record, labels, name, pointer, port_80, query, question, response, service,
}
import ./traffic { Setting }

const a = Device { label: "a", kind: "probe", address: [10, 0, 0, 5] }
const b = Device { label: "b", kind: "pump", address: [10, 0, 0, 6] }

fn with_server(scenario: fn()) { scenarios.run(main, scenario) }

// Sends text on the named connection, which stays open, and returns what arrives within a second.
fn send(connection: Str, text: [u8]) -> Text {
  write_bytes(connection, text, 1s).bytes().utf8_lossy()
}

test "each line gets one reply, and a failure leaves the connection open" with scenarios {
  with_server(() => {
    expect send("hub", "\nADD\r\nADD a probe 1.2.3.4 5\r\r\n")
      == "ERR unknown-command\nERR missing-argument\nERR bad-argument\n"
    expect send("hub", "ADD a probe 1.2") == ""
    expect send("hub", ".3.4 5\r\n").starts_with("OK")
    expect send("other", "ADD a pump 5.6.7.8 9\n") == "ERR duplicate\n"
  })
}

test "a line holds 18005 bytes, not counting its end" with scenarios {
  with_server(() => {
    end = each("\n", "\r\n")
    expect send("hub", "x".repeat(18_005) + end) == "ERR unknown-command\n"
    expect send("hub", "x".repeat(18_006) + end) == "ERR too-long\n"

    // The line's end may arrive in pieces.
    expect send("hub", "x".repeat(18_005) + "\r") == ""
    expect send("hub", "\n") == "ERR unknown-command\n"

    // A long line isn't answered until it ends, and none of it is read as a command.
    expect send("hub", "x".repeat(50_000)) == ""
    expect send("hub", "ADD a probe 1.2.3.4 5{end}ADD\n") == "ERR too-long\nERR missing-argument\n"
  })
}

test "an unfinished line is discarded at disconnect" with scenarios {
  with_server(() => {
    expect send("hub", "ADD a probe 1.2.3.4 5") == ""
    close("hub")
    expect send("other", "ADD a probe 1.2.3.4 5\n").starts_with("OK")
  })
}

test "only one of the clients that add an id at once gets it" with scenarios {
  with_server(() => {
    replies = simulate(
      only: [],
      () => tasks.map_index(3, i => send("client-{i}", "ADD a probe 10.0.0.{i} 80\n")),
    )
    expect replies.count(reply => reply.starts_with("OK")) == 1
    expect replies.count(reply => reply == "ERR duplicate\n") == 2
  })
}

test "one connection may add 64 devices, and a duplicate is reported before full" with scenarios {
  with_server(() => {
    for i in 0..64 {
      expect send("hub", "ADD d{i} probe 10.0.0.1 80\n").starts_with("OK")
    }

    expect send("hub", "ADD d64 probe 10.0.0.1 80\n") == "ERR full\n"
    expect send("hub", "ADD d0 probe 10.0.0.1 80\n") == "ERR duplicate\n"
    expect send("hub", "REMOVE d0\n") == "OK\n"
    expect send("hub", "ADD d64 probe 10.0.0.1 80\n").starts_with("OK")
  })
}

test "ticks from several clients take effect one at a time" with scenarios {
  with_server(() => {
    _ = send("hub", "ADD a probe 10.0.0.5 80\n")
    replies = simulate(only: [], () => tasks.map_index(5, i => send("client-{i}", "TICK 1000\n")))
    expect replies.count(reply => reply == "OK M:{a.probe()}\n") == 2
    expect replies.count(reply => reply == "OK M:{a.announcement()}\n") == 2
    expect send("hub", "STATUS a\nSTATUS b\n") == "OK a live -\nERR not-found\n"
  })
}

test "a session that's spread over several connections agrees with the model" with scenarios {
  with_server(() => {
    for at, exchange in traffic.session(each(0..3), each(Setting.few_ids, :garbled), 200) {
      // Only one CR is dropped, so a line that ends in one needs another.
      end = if at % 2 == 0 or exchange.line.ends_with("\r") { "\r\n" } else { "\n" }
      expect send("client-{at % 3}", concat([exchange.line, end])) == "{exchange.reply}\n"
    }
  })
}

// How an HTTP request, a TLS handshake and a STUN request begin. None of these holds an LF.
const browser_openings: List<List<u8>> = [
  copy "POST / HTTP/1.1".bytes,
  concat([[0x16, 3, 1, 0, 0xc8, 1, 0, 0, 0xc4, 3, 3], "x".repeat(32)]),
  concat([[0, 1, 0, 8, 0x21, 0x12, 0xa4, 0x42], "x".repeat(12)]),
]

test "a connection that begins as HTTP, TLS or STUN is closed before its commands run"
    with scenarios {
  with_server(() => {
    opening = browser_openings[each(0..browser_openings.size)]
    expect send("browser", "") == ""
    each(Pause.all).pass()
    reply = write_bytes("browser", concat([opening, "\r\n\r\nADD a probe 1.2.3.4 5\n"]), 1s)
    expect reply.bytes() == "" and reply.is_closed()
    expect send("hub", "ADD a probe 1.2.3.4 5\n").starts_with("OK")
    expect write_bytes("hub", concat([opening, "\n"]), 1s).bytes() == "ERR unknown-command\n"
  })
}

test "a TLS hello or a STUN request that arrives a byte at a time runs no command" with scenarios {
  with_server(() => {
    // Each one's length has an LF, so it may be refused as a line.
    hello = each(
      concat([[0x16, 3, 1, 2, '\n', 1, 0, 2, 6, 3, 3], "x".repeat(32)]),
      concat([[0, 1, '\n', 0, 0x21, 0x12, 0xa4, 0x42], "x".repeat(12)]),
    )
    var replies = "", is_closed = false
    for byte in concat([hello, "\nADD a probe 1.2.3.4 5\n"]) {
      reply = write_bytes("browser", [byte], 1s)
      replies.add(reply.bytes().utf8_lossy())
      is_closed = reply.is_closed()
      if is_closed { break }
    }

    expect is_closed and replies.lines().all(line => line == "ERR unknown-command")
    expect send("hub", "STATUS a\n") == "ERR not-found\n"
  })
}

test "a hub that has been quiet for over a minute can still remove its device" with scenarios {
  with_server(() => {
    _ = send("hub", "ADD a probe 10.0.0.5 80\n" + "TICK 250\n".repeat(3) + "TICK 1000\n")
    wait(65s)
    expect send("hub", "REMOVE a\n") == "OK M:{a.removal_goodbye()}\n"
    expect send("other", "STATUS a\n") == "ERR not-found\n"
  })
}

test "a hub may be quiet before its first line or within one, and real time moves no device"
    with scenarios {
  with_server(() => {
    (start, rest) = each(("", "STATUS a\n"), ("STATUS", " a\n"))
    _ = send("other", "ADD a probe 10.0.0.5 80\n")
    expect send("hub", start) == ""
    wait(65s)
    expect send("hub", rest) == "OK a probing 250\n"
  })
}

table Pause | length: Duration {
  brief     | 1s
  minute    | 65s
  hour      | 1h
  decade    | day * 3653
}

fn Pause.pass(self) { wait(@length, jumps: 2) }

type Client = Int where 0 <= it < 3
type Percent = Int where 0 <= it <= 100

// A client sends some of a line, and pauses before it sends the rest and the LF.
type Turn { client: Client, sent_first: Percent, pause: Pause }

test "no pause, before a line or within one, changes a reply" (seed: Int, turns: [Turn; 8])
    with scenarios {
  with_server(() => {
    exchanges = traffic.session(seed, :few_ids, turns.size)
    for at, turn in turns {
      client = "client-{turn.client}"
      line = exchanges[at].line
      cut = line.size * turn.sent_first / 100
      expect send(client, line[..cut]) == ""
      turn.pause.pass()
      expect send(client, concat([line[cut..], "\n"])) == "{exchanges[at].reply}\n"
    }
  })
}

// The ways in which a hub can leave the server waiting.
type Stall = before_first_line | between_lines | within_line | within_long_line | not_reading

// What a stalled hub has yet to send, and the replies that it's then due.
type Remainder { text: Text, replies: Text }

// Makes device a live, and leaves the connection "hub" stalled.
fn stall_hub(stall: Stall) -> Remainder {
  _ = send("other", "ADD a probe 10.0.0.5 80\n" + "TICK 250\n".repeat(3))
  match stall {
    :before_first_line => {
      expect send("hub", "") == ""
      Remainder { text: "", replies: "" }
    }
    :between_lines => {
      expect send("hub", "TICK 0\n") == "OK\n"
      Remainder { text: "", replies: "" }
    }
    :within_line => {
      expect send("hub", "TICK 0\nTICK 0\r") == "OK\n"
      Remainder { text: "\n", replies: "OK\n" }
    }
    :within_long_line => {
      expect send("hub", "x".repeat(50_000)) == ""
      Remainder { text: "\n", replies: "ERR too-long\n" }
    }
    :not_reading => {
      // The replies are several times what the network holds, so the TICK has to wait.
      lines = "ADD b pump 10.0.0.6 80\nREMOVE b\n".repeat(1000) + "TICK 5\n"
      expect write_bytes_until("hub", lines, 0s, _ => true).bytes() == ""
      Remainder { text: "", replies: "OK M:{b.probe()}\nOK\n".repeat(1000) + "OK\n" }
    }
  }
}

test "a stalled hub holds up nobody, and gets every reply when it goes on" with scenarios {
  with_server(() => {
    remainder = stall_hub(each(Stall.all))
    each(Pause.all).pass()
    expect send("newcomer", "STATUS a\n") == "OK a live 1000\n"
    expect send("hub", remainder.text + "REMOVE a\n")
      == remainder.replies + "OK M:{a.removal_goodbye()}\n"
  })
}

test "a stalled hub doesn't keep the server from stopping" with scenarios {
  with_server(() => {
    _ = stall_hub(each(Stall.all))
    each(Pause.all).pass()
    since = checkpoint()
    send_sigterm()
    expect since.exit_codes() == [0]
    elapsed_ms = checkpoint().at - since.at
    expect elapsed_ms < 3000  // Replies that are on their way get 2 s.
  })
}

// This stands in for main on a machine that has room for only two connections.
fn serve_two_clients() -> u8 {
  with Shared = shared_state.new(Responder.new()) {
    _ = listener.serve(
      "127.0.0.1",
      scenarios.port,
      listener.Options { ..talk.options, max_connections: 2 },
      _ => {},
      connection => talk.handle_connection(edit connection),
      (_, _) => {},
    )
  }

  0
}

test "with no room, a newcomer only takes the place of a client that has never finished a line"
    with scenarios {
  scenarios.run(serve_two_clients, () => {
    (start, rest) = each(("", "TICK 0\n"), ("TICK", " 0\n"))
    expect send("hub", "TICK 0\n{start}") == "OK\n"
    expect send("unused", start) == ""
    wait(each(10s, 1h), jumps: 2)
    expect send("newcomer", "TICK 0\n") == "OK\n"
    expect write_bytes("unused", "", 1s).is_closed()

    refused = write_bytes("latecomer", "TICK 0\n", 10s)
    expect refused.bytes() == "" and refused.is_closed()
    expect send("hub", rest) == "OK\n"
  })
}

test "a shutdown doesn't wait for an idle client" with scenarios {
  with_server(() => {
    expect send("hub", "\n") == "ERR unknown-command\n"
    since = checkpoint()
    send_sigterm()
    expect since.exit_codes() == [0]
    elapsed_ms = checkpoint().at - since.at
    expect elapsed_ms < 1000
  })
}

fn receive(packet: Str) -> Text { send("hub", "RECV {packet}\n") }

// Hands in a response in which a rival has the device's host name.
fn conflict_with(device: Device) -> Text { receive(response([device.rival().address_record()])) }

// With this in its authority section, a query is another host's probe.
const strangers_address = Record {
  name: name("x.local"),
  record_type: :a,
  ttl: 120,
  data: "0a000009",
}

test "the spec's examples" with scenarios {
  with_server(() => {
    expect send("hub", "ADD a probe 10.0.0.5 80\n") == "OK M:{a.probe()}\n"
    expect send("hub", "TICK 250\n") == "OK M:{a.probe()}\n"
    expect send("hub", "TICK 5000\n") == "OK M:{a.probe()}\n"
    expect send("hub", "TICK 250\n") == "OK M:{a.announcement()}\n"
    expect receive(query([question(a.host(), :a)])) == "OK\n"

    by_unicast = question(a.host(), :a, wants_unicast: true)
    expect receive(query([by_unicast]))
      == "OK U:{response([a.address_record()], [a.host_nsec()])}\n"
    known = Record { ..a.address_record(), name: pointer(12), ttl: 60 }
    expect receive(query([by_unicast], [known])) == "OK\n"

    // This name is a pointer to itself.
    expect receive(query([question(pointer(12), :a)])) == "ERR bad-packet\n"
    expect send("hub", "REMOVE a\n") == "OK M:{a.removal_goodbye()}\n"

    expect send("hub", "ADD b pump 10.0.0.6 80\n") == "OK M:{b.probe()}\n"
    asked = question(b.host(), :any_type, wants_unicast: true)
    claimed = Record { ..b.rival().address_record(), name: pointer(12) }
    expect receive(query([asked], authority: [claimed])) == "OK\n"
    expect send("other", "STATUS b\n") == "OK b probing 1000\n"
    expect conflict_with(b) == "OK M:{b.renamed("b-2").probe()}\n"
  })
}

test "a record of another class doesn't shorten R10's gap, but its data can be malformed"
    with scenarios {
  with_server(() => {
    _ = send("hub", "ADD b pump 10.0.0.6 80\n")
    _ = conflict_with(b)
    b_2 = b.renamed("b-2")
    expect send("hub", "TICK 250\n") == "OK M:{b_2.probe()}\n"
    expect send("other", "TICK 250\n") == "OK M:{b_2.probe()}\n"
    expect send("hub", "TICK 250\n") == "OK M:{b_2.announcement()}\n"
    expect send("hub", "TICK 250\n") == "OK\n"

    asked = question(b_2.host(), :a)
    expect receive(query([asked], authority: [Record { ..strangers_address, class: 3 }])) == "OK\n"
    expect receive(query([asked], authority: [strangers_address]))
      == "OK M:{response([b_2.address_record()], [b_2.host_nsec()])}\n"

    // This PTR's data has a byte after its name.
    bad_ptr = Record { name: name("x.local"), record_type: :ptr, class: 3, ttl: 120, data: "0000" }
    expect receive(response([bad_ptr])) == "ERR bad-packet\n"
    expect send("other", "POST / HTTP/1.1\n") == "ERR unknown-command\n"
  })
}

test "an app gets everything in one reply, including what a device lacks" with scenarios {
  with_server(() => {
    _ = send("hub", "ADD b pump 10.0.0.6 80\n")
    _ = conflict_with(b)
    b_2 = b.renamed("b-2")
    _ = send("hub", "TICK 250\n".repeat(4))

    // The answer to a probe for the address multicasts the host's NSEC too.
    expect receive(query([question(b_2.host(), :a)], authority: [strangers_address]))
      == "OK M:{response([b_2.address_record()], [b_2.host_nsec()])}\n"

    browse = question(service, :ptr, wants_unicast: true)
    details = [b_2.srv(), b_2.txt(), b_2.address_record(), b_2.host_nsec()]
    expect receive(query([browse])) == "OK U:{response([b_2.ptr()], details)}\n"

    ipv6 = question(b_2.host(), :aaaa)
    expect receive(query([ipv6])) == "OK\n"
    expect send("hub", "TICK 1000\n") == "OK M:{b_2.announcement()}\n"

    // The pointers lead to the first question's "local", and to the second's whole name.
    instance_address = question(labels("b-2._tank._tcp") + pointer(16), :a, wants_unicast: true)
    instance_srv = question(pointer(27), :srv, wants_unicast: true)
    expect receive(query([ipv6, instance_address, instance_srv]))
      == "OK M:{response([b_2.host_nsec()])}"
        + " U:{response([b_2.srv(), b_2.instance_nsec()], [b_2.address_record()])}\n"

    // The SRV and the TXT have half their TTLs, and the A has a second less. The pointers lead to
    // the service's name and its "local", and then to the SRV's name and its target.
    known = [
      Record {
        ..b_2.srv(),
        name: labels("b-2") + pointer(12),
        ttl: 60,
        data: port_80 + labels("b-2") + pointer(23),
      },
      Record { ..b_2.txt(), name: pointer(34), ttl: 2250 },
      Record { ..b_2.address_record(), name: pointer(56), ttl: 59 },
    ]
    expect receive(query([browse], known))
      == "OK U:{response([b_2.ptr()], [b_2.address_record(), b_2.host_nsec()])}\n"

    // Once it's probing again, only another host's NSEC conflicts with it. This one lists AAAA too.
    rival_nsec = Record { ..b_2.host_nsec(), data: b_2.host() + "000440000008" }
    expect conflict_with(b_2) == "OK M:{b_2.probe()}\n"
    expect receive(response([b_2.host_nsec()])) == "OK\n"
    expect receive(response([rival_nsec]))
      == "OK M:{b_2.rename_goodbye()} M:{b.renamed("b-3").probe()}\n"
  })
}

test "a device that's removed while it probes again says goodbye" with scenarios {
  with_server(() => {
    _ = send("hub", "ADD b pump 10.0.0.6 80\n")
    _ = conflict_with(b)
    _ = send("hub", "TICK 250\n".repeat(3))
    for _ in 0..2 { _ = conflict_with(b.renamed("b-2")) }

    b_3 = b.renamed("b-3")
    for packet in [b_3.probe(), b_3.probe(), b_3.announcement()] {
      expect send("hub", "TICK 250\n") == "OK M:{packet}\n"
    }

    expect conflict_with(b_3) == "OK M:{b_3.probe()}\n"
    asked = question(b_3.host(), :any_type, wants_unicast: true)
    expect receive(query([asked], authority: [b_3.rival().address_record()])) == "OK\n"
    expect send("hub", "REMOVE b\n") == "OK M:{b_3.removal_goodbye()}\n"
    expect send("hub", "ADD b pump 10.0.0.6 80\n") == "OK M:{b.probe()}\n"
    expect send("hub", "REMOVE b\n") == "OK\n"
  })
}

const pump_a = Device { ..a, kind: "pump" }

test "a live pump is announced again after another hub's goodbye to its PTR" with scenarios {
  with_server(() => {
    _ = send("hub", "ADD a pump 10.0.0.5 80\n" + "TICK 250\n".repeat(2))
    expect send("hub", "TICK 250\n") == "OK M:{pump_a.announcement()}\n"
    expect receive(response([pump_a.ptr().with_ttl(0)])) == "OK\n"
    expect send("hub", "TICK 250\n") == "OK M:{pump_a.announcement()}\n"

    // Step 5 has run. This time the PTR is an additional record, with capitals and a pointer.
    ptr = Record { ..pump_a.ptr(), name: name("_TANK._tcp.local"), data: labels("A") + pointer(12) }
    expect receive(response([], [ptr.with_ttl(0)])) == "OK\n"
    expect send("hub", "STATUS a\n") == "OK a live 250\n"
  })
}

test "a pump that's renamed says goodbye to the PTR of its announced label" with scenarios {
  with_server(() => {
    _ = send("hub", "ADD a pump 10.0.0.5 80\n" + "TICK 250\n".repeat(3))
    _ = conflict_with(pump_a)
    expect conflict_with(pump_a).starts_with("OK M:{pump_a.rename_goodbye()} M:")
    expect send("hub", "STATUS a\nREMOVE a\n") == "OK a-2 probing 250\nOK\n"
  })
}
