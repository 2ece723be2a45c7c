// Starts the built server with a full table, for the scripts that crowd it. They get the program's
// path in PROGRAM, and a free port in PORT.
import exec
import net
import settings

// Asks for every device by unicast, which is answered every time.
pub const browse = "RECV 000000000001000000000000055f74616e6b045f746370056c6f63616c00000c8001\n"

pub fn id_of(index: Int, id_size: Int = 3) -> Text { "p{index.zero_pad(id_size - 1)}" }

// The 64 pumps have just gone live, so each has its next step due in 1000 ms.
pub fn start_server(variables: [exec.EnvVar] = [], id_size: Int = 3) -> exec.Child {
  program = Env.get("PROGRAM") else panic("PROGRAM isn't set")
  options = exec.Start { output: :pipe, error: :inherit, settings: variables }
  :started(server) =
    exec.start(exec.any_program(program, []), options) else panic("the server didn't start")
  if Exec.stream(server, :output)?.next() is none { panic("the server didn't start") }

  hub = connect()
  for index in 0..64 {
    _ = ask(hub, "ADD {id_of(index, id_size)} pump 10.0.0.1 80\n")
  }

  for _ in 0..3 { _ = ask(hub, "TICK 250\n") }
  server
}

pub fn stop_server(server: exec.Child) {
  if exec.stop(server, :term, 10s) is not :exited(0) { panic("the server didn't stop cleanly") }
}

pub fn connect() -> net.Conn {
  net.connect("127.0.0.1", settings.port("PORT") else panic("PORT isn't set"))
}

// Returns the replies to these lines, or as much of them as comes before the connection ends.
pub fn ask(hub: net.Conn, lines: Str) -> Text {
  hub.add(lines.bytes) catch _ { return "" }
  var replies = "", missing = lines.count("\n")
  while missing > 0 {
    bytes = (hub.next() catch _ { none }) else break
    missing -= bytes.count(byte => byte == '\n')
    replies.add(bytes.utf8_lossy())
  }

  replies
}
