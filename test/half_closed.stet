// Checks that the built server keeps the socket of a hub that has finished sending for just as long
// as replies are on their way. A simulated network delivers them at once, and slow/stalls.stet
// shows what's lost otherwise. It gets the program's path in PROGRAM, and a free port in PORT.
import exec
import io
import net
import settings
import tasks

const pair_count = 800  // Their replies fit in the kernel's buffers, but not all on the hub's side.

fn main() {
  program = Env.get("PROGRAM") else panic("PROGRAM isn't set")
  port = settings.port("PORT") else panic("PORT isn't set")
  command = exec.any_program(program, [])
  :started(server) = exec.start(command, exec.Start { output: :pipe, error: :inherit })
    else panic("the server didn't start")
  if Exec.stream(server, :output)?.next() is none { panic("the server didn't start") }

  pid = Exec.pid(server)
  reader = half_closed_hub(port, "a")
  leaver = half_closed_hub(port, "b")
  _stayer = half_closed_hub(port, "c")
  _ = tasks.sleep(4s)
  held = open_file_count(pid)

  var replies = List<u8>()
  while reader.next() is some(bytes) { replies.extend(bytes) }
  if replies.count(byte => byte == '\n') != 2 * pair_count { panic("replies were lost") }
  wait_for_file_count(pid, held - 1, "a hub's socket should be open until it has its replies")

  Net.close(leaver)
  wait_for_file_count(pid, held - 2, "a hub's socket should be open until it's gone")
  if exec.stop(server, :term, 10s) is not :exited(0) { panic("the server didn't stop cleanly") }
}

fn half_closed_hub(port: net.Port, id: Str) -> net.Conn {
  hub = net.connect("127.0.0.1", port)
  hub.add("ADD {id} pump 10.0.0.6 80\nREMOVE {id}\n".repeat(pair_count).bytes)
  Net.shutdown(hub)
  hub
}

fn open_file_count(pid: Int) -> Int { io.list_names("/proc/{pid}/fd").size }

fn wait_for_file_count(pid: Int, expected: Int, rule: Str) {
  for _ in 0..100 {
    if open_file_count(pid) == expected { return }
    _ = tasks.sleep(100ms)
  }

  panic("{rule}, and no longer")
}
