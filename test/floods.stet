// Checks that clients which send without a break keep no hub waiting. Work takes no time in a
// simulation.
import exec
import net
import tasks
import ./harness { ask, browse, connect, signal, stop_server }
import ./pumps { start_full_server }

const client_count = 100
const longest_wait = 2s

// Lines with long replies, short ones and refusals, and the longest line, both cheap and costly.
const flood_lines: List<Text> = [
  browse,
  "TICK 0\n",
  "?\n",
  "{browse.trim().pad_end(18_005, '0')}\n",
  "RECV 00000000{1491.hex(4)}000000000000055f74616e6b045f746370056c6f63616c0000ff8001"
    + "{"c00c00ff8001".repeat(1490)}\n",
]

fn main() {
  for line in flood_lines {
    server = start_full_server()
    hub = connect()
    check_status(hub, "the first hub")
    during_flood(server, line, () => {
      for pause in [0s, 50ms, 500ms] {
        _ = tasks.sleep(pause)
        check_status(connect(), "a new hub")
        check_status(hub, "a connected hub")
      }
    })

    stop_server(server)
  }
}

// The clients connect and at once repeat `line`, reading their replies, until `meanwhile` is done.
fn during_flood<E>(server: exec.Child, line: Str, meanwhile: fn() fails E) {
  lines = line.repeat(20_000 / line.size)
  var clients = List<net.Conn>()
  signal(server, :stop)  // So they all arrive together, however fast this script is.
  for _ in 0..client_count {
    client = connect()
    client.add(lines.bytes)
    clients.push(client)
  }

  signal(server, :cont)
  tasks.cancel_when(meanwhile, () => { _ = tasks.map(clients, client => flood(client, lines)) })
  for client in take clients { net.reset(client) }
}

fn flood(client: net.Conn, lines: Str) {
  _ = tasks.all(
    () => {
      while client.next() is not none {}
    },
    () => {
      loop { client.add(lines.bytes) }
    },
  ) catch _ {}
  if not tasks.is_canceled() { panic("a flooding client was cut off") }
}

fn check_status(hub: net.Conn, who: Str) {
  start = Clock.monotonic()
  reply = ask(hub, "STATUS p00\n")
  wait = Clock.monotonic() - start
  if wait > longest_wait { panic("{who} waited {wait}") }
  if reply != "OK p00 live 1000\n" { panic("{who} got {reply}") }
}
