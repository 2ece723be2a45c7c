// Starts the built server and talks to it, for the scripts here and in slow/. They get the
// program's path in PROGRAM, and a free port in PORT.
import exec
import io
import net
import settings
import tasks
import unix

// Asks for every device by unicast, which is answered every time.
pub const browse = "RECV 000000000001000000000000055f74616e6b045f746370056c6f63616c00000c8001\n"

// Returns once the server is listening.
pub fn start_server(variables: [exec.EnvVar] = []) -> exec.Child {
  program = Env.get("PROGRAM") else panic("PROGRAM isn't set")
  options = exec.Start { output: :pipe, error: :inherit, settings: variables }
  :started(server) =
    exec.start(exec.any_program(program, []), options) else panic("the server didn't start")
  if Exec.stream(server, :output)?.next() is none { panic("the server didn't start") }
  server
}

pub fn stop_server(server: exec.Child) {
  if exec.stop(server, :term, 10s) is not :exited(0) { panic("the server didn't stop cleanly") }
}

pub fn signal(server: exec.Child, kind: unix.SignalKind) {
  if Exec.signal(server, kind, false) is not :done { panic("the server is gone") }
}

pub fn open_file_count(server: exec.Child) -> Int {
  io.list_names("/proc/{Exec.pid(server)}/fd").size
}

pub fn connect() -> net.Conn {
  net.connect("127.0.0.1", settings.port("PORT") else panic("PORT isn't set"))
}

// Sends these lines, each with its LF, and returns their replies. Like `read_replies`, it returns
// less if the connection ends.
pub fn ask(hub: net.Conn, lines: Str) -> Text {
  hub.add(lines.bytes) catch _ { return "" }
  read_replies(hub, lines.count("\n"))
}

// Returns the next `count` replies, or as much of them as comes before the connection ends.
pub fn read_replies(hub: net.Conn, count: Int) -> Text {
  var replies = "", missing = count
  while missing > 0 {
    bytes = (hub.next() catch _ { none }) else break
    missing -= bytes.count(byte => byte == '\n')
    replies.add(bytes.utf8_lossy())
  }

  replies
}

// Returns a new connection that has sent these lines, and has shut down its sending side.
pub fn half_closed_hub(lines: Str) -> net.Conn {
  hub = connect()
  hub.add(lines.bytes)
  Net.shutdown(hub)
  hub
}

pub fn read_to_end(hub: net.Conn) -> Text {
  var replies = List<u8>()
  while hub.next() is some(bytes) { replies.extend(bytes) }
  replies.utf8_lossy()
}

// Sends these lines on a connection of their own, and returns all that comes back.
pub fn replies_to(lines: Str) -> Text { read_to_end(half_closed_hub(lines)) }

pub fn wait_for<E>(rule: Str, holds: fn() -> Bool fails E) {
  for _ in 0..1000 {
    if holds() { return }
    _ = tasks.sleep(10ms)
  }

  panic("waited 10 s, but {rule}")
}
