// Checks that the built server runs the finished lines of a hub that disconnects without reading
// its replies. A simulated network loses those lines itself. It gets the program's path in PROGRAM,
// and a free port in PORT.
import exec
import net
import settings
import tasks

fn main() {
  program = Env.get("PROGRAM") else panic("PROGRAM isn't set")
  port = settings.port("PORT") else panic("PORT isn't set")
  command = exec.any_program(program, [])
  :started(server) = exec.start(command, exec.Start { output: :pipe, error: :inherit })
    else panic("the server didn't start")
  if Exec.stream(server, :output)?.next() is none { panic("the server didn't start") }

  check_last_remove(port)
  if exec.stop(server, :term, 10s) is not :exited(0) { panic("the server didn't stop cleanly") }
}

fn check_last_remove(port: net.Port) {
  additions = List.filled_by(40, i => "ADD pump-{i} pump 10.0.0.{i} 80\n").join("")
  hub = net.connect("127.0.0.1", port)
  hub.add((additions + "TICK 250\n".repeat(3) + "TICK 1000\nREMOVE pump-0\n").bytes)
  Net.close(hub)
  wait_for_status(port, "pump-1", "OK pump-1 live -")
  wait_for_status(port, "pump-0", "ERR not-found")
}

fn wait_for_status(port: net.Port, id: Str, expected: Str) {
  for _ in 0..1000 {
    if status(port, id) == expected { return }
    _ = tasks.sleep(10ms)
  }

  panic("STATUS {id} gives {status(port, id)}, and not {expected}")
}

fn status(port: net.Port, id: Str) -> Text { replies_to(port, "STATUS {id}\n").trim() }

fn replies_to(port: net.Port, lines: Str) -> Text {
  hub = net.connect("127.0.0.1", port)
  hub.add(lines.bytes)
  Net.shutdown(hub)
  var replies = List<u8>()
  while hub.next() is some(bytes) { replies.extend(bytes) }
  replies.utf8_lossy()
}
