// Checks that hubs which stall for seven real minutes lose nothing. A simulation can't show that,
// since the kernel has timers too: Linux gives up on a closed socket's unsent data after about six.
// It gets the program's path in PROGRAM, and a free port in PORT.
import exec
import net
import settings
import tasks

// Asks for every device by unicast, which is answered every time.
const question = "RECV 000000000001000000000000055f74616e6b045f746370056c6f63616c00000c8001\n"

fn main() {
  program = Env.get("PROGRAM") else panic("PROGRAM isn't set")
  port = settings.port("PORT") else panic("PORT isn't set")
  command = exec.any_program(program, [])
  :started(server) = exec.start(command, exec.Start { output: :pipe, error: :inherit })
    else panic("the server didn't start")
  if Exec.stream(server, :output)?.next() is none { panic("the server didn't start") }

  additions = List.filled_by(64, i => "ADD {i.zero_pad(40)} probe 10.0.0.1 80\n").join("")
  _ = replies_to(port, additions + "TICK 1000\n".repeat(4))
  answer = replies_to(port, question)

  // These replies fit in the kernel's buffers, but not all on the hub's side.
  hub = net.connect("127.0.0.1", port)
  hub.add(question.repeat(30).bytes)
  Net.shutdown(hub)
  _ = tasks.sleep(7m)
  if read_to_end(hub) != answer.repeat(30) { panic("replies were lost") }
  if exec.stop(server, :term, 10s) is not :exited(0) { panic("the server didn't stop cleanly") }
}

fn replies_to(port: net.Port, lines: Str) -> Text {
  hub = net.connect("127.0.0.1", port)
  hub.add(lines.bytes)
  Net.shutdown(hub)
  read_to_end(hub)
}

fn read_to_end(hub: net.Conn) -> Text {
  var replies = List<u8>()
  while hub.next() is some(bytes) { replies.extend(bytes) }
  replies.utf8_lossy()
}
