// Checks that clients which send without a break keep no hub waiting. Work takes no time in a
// simulation.
import net
import tasks
import ./pumps { ask, browse, connect }

const client_count = 100
const longest_wait = 2s

fn main() {
  server = pumps.start_server()
  during_flood(browse, () => check_status(connect(), "a new hub"))
  pumps.stop_server(server)
}

// The clients connect and at once repeat `line`, reading their replies, until `meanwhile` is done.
fn during_flood<E>(line: Str, meanwhile: fn() fails E) {
  lines = line.repeat(20_000 / line.size)
  var clients = List<net.Conn>()
  for _ in 0..client_count {
    client = connect()
    client.add(lines.bytes)
    clients.push(client)
  }

  tasks.cancel_when(meanwhile, () => { _ = tasks.map(clients, client => flood(client, lines)) })
  for client in take clients { net.reset(client) }
}

fn flood(client: net.Conn, lines: Str) {
  _ = tasks.all(
    () => {
      while client.next() is not none {}
    },
    () => {
      loop { client.add(lines.bytes) }
    },
  ) catch _ {}
  if not tasks.is_canceled() { panic("a flooding client was cut off") }
}

fn check_status(hub: net.Conn, who: Str) {
  start = Clock.monotonic()
  reply = ask(hub, "STATUS p00\n")
  wait = Clock.monotonic() - start
  if wait > longest_wait { panic("{who} waited {wait}") }
  if reply != "OK p00 live 1000\n" { panic("{who} got {reply}") }
}
