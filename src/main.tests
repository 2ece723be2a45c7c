// Scenes about lines and connections: their limits, races, stalls and shutdown. Those about packets
// are in packet_scenes.tests.
import tasks
import server/scenarios {
  checkpoint, close, day, send_sigterm, wait, write_bytes, write_bytes_until,
}
import ./stage { a, b, send, with_server }
import ./traffic { Setting }

test "each line gets one reply, and a failure leaves the connection open" with scenarios {
  with_server(() => {
    expect send("hub", "\nADD\r\nADD a probe 1.2.3.4 5\r\r\n")
      == "ERR unknown-command\nERR missing-argument\nERR bad-argument\n"
    expect send("hub", "ADD a probe 1.2") == ""
    expect send("hub", ".3.4 5\r\n").starts_with("OK")
    expect send("other", "ADD a pump 5.6.7.8 9\n") == "ERR duplicate\n"
  })
}

test "a line holds 18005 bytes, not counting its end" with scenarios {
  with_server(() => {
    end = each("\n", "\r\n")
    expect send("hub", "x".repeat(18_005) + end) == "ERR unknown-command\n"
    expect send("hub", "x".repeat(18_006) + end) == "ERR too-long\n"

    // The line's end may arrive in pieces.
    expect send("hub", "x".repeat(18_005) + "\r") == ""
    expect send("hub", "\n") == "ERR unknown-command\n"

    // A long line isn't answered until it ends, and none of it is read as a command.
    expect send("hub", "x".repeat(50_000)) == ""
    expect send("hub", "ADD a probe 1.2.3.4 5{end}ADD\n") == "ERR too-long\nERR missing-argument\n"
  })
}

test "an unfinished line is discarded at disconnect" with scenarios {
  with_server(() => {
    expect send("hub", "ADD a probe 1.2.3.4 5") == ""
    close("hub")
    expect send("other", "ADD a probe 1.2.3.4 5\n").starts_with("OK")
  })
}

test "only one of the clients that add an id at once gets it" with scenarios {
  with_server(() => {
    replies = simulate(
      only: [],
      () => tasks.map_index(3, i => send("client-{i}", "ADD a probe 10.0.0.{i} 80\n")),
    )
    expect replies.count(reply => reply.starts_with("OK")) == 1
    expect replies.count(reply => reply == "ERR duplicate\n") == 2
  })
}

test "one connection may add 64 devices, and a duplicate is reported before full" with scenarios {
  with_server(() => {
    for i in 0..64 {
      expect send("hub", "ADD d{i} probe 10.0.0.1 80\n").starts_with("OK")
    }

    expect send("hub", "ADD d64 probe 10.0.0.1 80\n") == "ERR full\n"
    expect send("hub", "ADD d0 probe 10.0.0.1 80\n") == "ERR duplicate\n"
    expect send("hub", "REMOVE d0\n") == "OK\n"
    expect send("hub", "ADD d64 probe 10.0.0.1 80\n").starts_with("OK")
  })
}

test "ticks from several clients take effect one at a time" with scenarios {
  with_server(() => {
    _ = send("hub", "ADD a probe 10.0.0.5 80\n")
    replies = simulate(only: [], () => tasks.map_index(5, i => send("client-{i}", "TICK 1000\n")))
    expect replies.count(reply => reply == "OK M:{a.probe()}\n") == 2
    expect replies.count(reply => reply == "OK M:{a.announcement()}\n") == 2
    expect send("hub", "STATUS a\nSTATUS b\n") == "OK a live -\nERR not-found\n"
  })
}

test "a session that's spread over several connections agrees with the model" with scenarios {
  with_server(() => {
    for at, exchange in traffic.session(each(0..3), each(Setting.few_ids, :garbled), 200) {
      // Only one CR is dropped, so a line that ends in one needs another.
      end = if at % 2 == 0 or exchange.line.ends_with("\r") { "\r\n" } else { "\n" }
      expect send("client-{at % 3}", concat([exchange.line, end])) == "{exchange.reply}\n"
    }
  })
}

// How an HTTP request, a TLS handshake and a STUN request begin. None of these holds an LF.
const browser_openings: List<List<u8>> = [
  copy "POST / HTTP/1.1".bytes,
  concat([[0x16, 3, 1, 0, 0xc8, 1, 0, 0, 0xc4, 3, 3], "x".repeat(32)]),
  concat([[0, 1, 0, 8, 0x21, 0x12, 0xa4, 0x42], "x".repeat(12)]),
]

test "a connection that begins as HTTP, TLS or STUN is closed before its commands run"
    with scenarios {
  with_server(() => {
    opening = browser_openings[each(0..browser_openings.size)]
    expect send("browser", "") == ""
    each(Pause.all).pass()
    reply = write_bytes("browser", concat([opening, "\r\n\r\nADD a probe 1.2.3.4 5\n"]), 1s)
    expect reply.bytes() == "" and reply.is_closed()
    expect send("hub", "ADD a probe 1.2.3.4 5\n").starts_with("OK")
    expect write_bytes("hub", concat([opening, "\n"]), 1s).bytes() == "ERR unknown-command\n"
  })
}

test "a TLS hello or a STUN request that arrives a byte at a time runs no command" with scenarios {
  with_server(() => {
    // Each one's length has an LF, so it may be refused as a line.
    hello = each(
      concat([[0x16, 3, 1, 2, '\n', 1, 0, 2, 6, 3, 3], "x".repeat(32)]),
      concat([[0, 1, '\n', 0, 0x21, 0x12, 0xa4, 0x42], "x".repeat(12)]),
    )
    var replies = "", is_closed = false
    for byte in concat([hello, "\nADD a probe 1.2.3.4 5\n"]) {
      reply = write_bytes("browser", [byte], 1s)
      replies.add(reply.bytes().utf8_lossy())
      is_closed = reply.is_closed()
      if is_closed { break }
    }

    expect is_closed and replies.lines().all(line => line == "ERR unknown-command")
    expect send("hub", "STATUS a\n") == "ERR not-found\n"
  })
}

test "a hub that has been quiet for over a minute can still remove its device" with scenarios {
  with_server(() => {
    _ = send("hub", "ADD a probe 10.0.0.5 80\n" + "TICK 250\n".repeat(3) + "TICK 1000\n")
    wait(65s)
    expect send("hub", "REMOVE a\n") == "OK M:{a.removal_goodbye()}\n"
    expect send("other", "STATUS a\n") == "ERR not-found\n"
  })
}

test "a hub may be quiet before its first line or within one, and real time moves no device"
    with scenarios {
  with_server(() => {
    (start, rest) = each(("", "STATUS a\n"), ("STATUS", " a\n"))
    _ = send("other", "ADD a probe 10.0.0.5 80\n")
    expect send("hub", start) == ""
    wait(65s)
    expect send("hub", rest) == "OK a probing 250\n"
  })
}

table Pause | length: Duration {
  brief     | 1s
  minute    | 65s
  hour      | 1h
  decade    | day * 3653
}

fn Pause.pass(self) { wait(@length, jumps: 2) }

type Client = Int where 0 <= it < 3
type Percent = Int where 0 <= it <= 100

// A client sends some of a line, and pauses before it sends the rest and the LF.
type Turn { client: Client, sent_first: Percent, pause: Pause }

test "no pause, before a line or within one, changes a reply" (seed: Int, turns: [Turn; 8])
    with scenarios {
  with_server(() => {
    exchanges = traffic.session(seed, :few_ids, turns.size)
    for at, turn in turns {
      client = "client-{turn.client}"
      line = exchanges[at].line
      cut = line.size * turn.sent_first / 100
      expect send(client, line[..cut]) == ""
      turn.pause.pass()
      expect send(client, concat([line[cut..], "\n"])) == "{exchanges[at].reply}\n"
    }
  })
}

// The ways in which a hub can leave the server waiting.
type Stall = before_first_line | between_lines | within_line | within_long_line | not_reading

// What a stalled hub has yet to send, and the replies that it's then due.
type Remainder { text: Text, replies: Text }

// Makes device a live, and leaves the connection "hub" stalled.
fn stall_hub(stall: Stall) -> Remainder {
  _ = send("other", "ADD a probe 10.0.0.5 80\n" + "TICK 250\n".repeat(3))
  match stall {
    :before_first_line => {
      expect send("hub", "") == ""
      Remainder { text: "", replies: "" }
    }
    :between_lines => {
      expect send("hub", "TICK 0\n") == "OK\n"
      Remainder { text: "", replies: "" }
    }
    :within_line => {
      expect send("hub", "TICK 0\nTICK 0\r") == "OK\n"
      Remainder { text: "\n", replies: "OK\n" }
    }
    :within_long_line => {
      expect send("hub", "x".repeat(50_000)) == ""
      Remainder { text: "\n", replies: "ERR too-long\n" }
    }
    :not_reading => {
      // The replies are several times what the network holds, so the TICK has to wait.
      lines = "ADD b pump 10.0.0.6 80\nREMOVE b\n".repeat(1000) + "TICK 5\n"
      expect write_bytes_until("hub", lines, 0s, _ => true).bytes() == ""
      Remainder { text: "", replies: "OK M:{b.probe()}\nOK\n".repeat(1000) + "OK\n" }
    }
  }
}

test "a stalled hub holds up nobody, and gets every reply when it goes on" with scenarios {
  with_server(() => {
    remainder = stall_hub(each(Stall.all))
    each(Pause.all).pass()
    expect send("newcomer", "STATUS a\n") == "OK a live 1000\n"
    expect send("hub", remainder.text + "REMOVE a\n")
      == remainder.replies + "OK M:{a.removal_goodbye()}\n"
  })
}

test "a stalled hub doesn't keep the server from stopping" with scenarios {
  with_server(() => {
    _ = stall_hub(each(Stall.all))
    each(Pause.all).pass()
    since = checkpoint()
    send_sigterm()
    expect since.exit_codes() == [0]
    elapsed_ms = checkpoint().at - since.at
    expect elapsed_ms < 3000  // Replies that are on their way get 2 s.
  })
}

// This stands in for main on a machine that has room for only two connections.
fn serve_two_clients() -> u8 {
  with Shared = shared_state.new(Responder.new()) {
    _ = listener.serve(
      "127.0.0.1",
      scenarios.port,
      listener.Options { ..talk.options, max_connections: 2 },
      _ => {},
      connection => talk.handle_connection(edit connection),
      (_, _) => {},
    )
  }

  0
}

test "with no room, a newcomer only takes the place of a client that has never finished a line"
    with scenarios {
  scenarios.run(serve_two_clients, () => {
    (start, rest) = each(("", "TICK 0\n"), ("TICK", " 0\n"))
    expect send("hub", "TICK 0\n{start}") == "OK\n"
    expect send("unused", start) == ""
    wait(each(10s, 1h), jumps: 2)
    expect send("newcomer", "TICK 0\n") == "OK\n"
    expect write_bytes("unused", "", 1s).is_closed()

    refused = write_bytes("latecomer", "TICK 0\n", 10s)
    expect refused.bytes() == "" and refused.is_closed()
    expect send("hub", rest) == "OK\n"
  })
}

test "a shutdown doesn't wait for an idle client" with scenarios {
  with_server(() => {
    expect send("hub", "\n") == "ERR unknown-command\n"
    since = checkpoint()
    send_sigterm()
    expect since.exit_codes() == [0]
    elapsed_ms = checkpoint().at - since.at
    expect elapsed_ms < 1000
  })
}
