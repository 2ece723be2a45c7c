// Checks that the built server runs the finished lines of a hub that disconnects without reading
// its replies. A simulated network loses those lines itself. It gets the program's path in PROGRAM,
// and a free port in PORT.
import exec
import io
import net
import random
import settings
import tasks
import unix

// Asks for every device by unicast, which is answered every time.
const question = "RECV 000000000001000000000000055f74616e6b045f746370056c6f63616c00000c8001\n"

// The server's side of a connection holds this much, even if the server reads none of it.
const max_sent_size = 40_000

// What a hub sends between its ticks. None of it changes a device.
type Filler = short_replies | long_replies | long_lines

// When a hub leaves: before the server has read a byte, or once it has begun to reply. Long replies
// are more than the network holds, so the server is then left in the middle of a write.
type Timing = before_reading | while_replying

type Ending = close | reset

fn main() {
  program = Env.get("PROGRAM") else panic("PROGRAM isn't set")
  port = settings.port("PORT") else panic("PORT isn't set")
  command = exec.any_program(program, [])
  :started(server) = exec.start(command, exec.Start { output: :pipe, error: :inherit })
    else panic("the server didn't start")
  if Exec.stream(server, :output)?.next() is none { panic("the server didn't start") }

  _ = tasks.sleep(4s)  // The runtime opens a few more files just after the server is ready.
  idle_file_count = open_file_count(server)
  check_last_remove(port)

  // These fill the table, but for one place, which makes the answer to the question long.
  _ = replies_to(port, List.filled_by(24, i => "ADD {i.zero_pad(40)} pump 10.0.0.1 80\n").join(""))
  _ = replies_to(port, "TICK 1000\n".repeat(4))
  var rng = random.new(0)
  for filler in Filler.all {
    for timing in Timing.all {
      for ending in Ending.all {
        pairs = draw_pairs(edit rng, filler)
        check_each_line_runs_once(server, port, idle_file_count, pairs, timing, ending)
      }
    }
  }

  if exec.stop(server, :term, 10s) is not :exited(0) { panic("the server didn't stop cleanly") }
}

fn check_last_remove(port: net.Port) {
  additions = List.filled_by(40, i => "ADD pump-{i} pump 10.0.0.{i} 80\n").join("")
  hub = net.connect("127.0.0.1", port)
  hub.add((additions + "TICK 250\n".repeat(3) + "TICK 1000\nREMOVE pump-0\n").bytes)
  Net.close(hub)
  wait_for("the pumps should go live", () => status(port, "pump-1") == "OK pump-1 live -")
  wait_for("the last REMOVE should run", () => status(port, "pump-0") == "ERR not-found")
}

// Each item is a line of filler and then a TICK of 1 ms.
fn draw_pairs(edit rng: random.Rng, filler: Filler) -> List<Text> {
  var pairs = List<Text>(), size = 0
  loop {
    line: Text = match filler {
      :short_replies => "RECV {"00".repeat(20 + rng.below(100))}\n"
      :long_replies => question
      :long_lines => "{"x".repeat(17_900 + rng.below(2000))}TICK 1\n"
    }

    pair = line + "TICK 1\n"
    size += pair.size
    if size > max_sent_size { return pairs }
    pairs.push(pair)
  }
}

// A device's wait counts the ticks that have run. The last one is unfinished, so it mustn't.
fn check_each_line_runs_once(
  server: exec.Child,
  port: net.Port,
  idle_file_count: Int,
  pairs: [Text],
  timing: Timing,
  ending: Ending,
) {
  _ = replies_to(port, "REMOVE timer\nADD timer pump 10.0.0.1 80\n" + "TICK 250\n".repeat(3))
  hub = net.connect("127.0.0.1", port)
  signal(server, :stop)
  hub.add((pairs.join("") + "TICK 1").bytes)
  wait_for("the lines should reach the server", () => Net.unacked_bytes(hub) == 0)
  if timing is :while_replying {
    signal(server, :cont)
    _ = tasks.sleep(200ms)
  }

  match ending {
    :close => Net.close(hub)
    :reset => net.reset(hub)
  }

  signal(server, :cont)
  expected = "OK timer live {1000 - pairs.size}"
  wait_for("every finished line should run", () => status(port, "timer") == expected)
  wait_for("the hub's socket should be closed", () => open_file_count(server) == idle_file_count)
  if status(port, "timer") != expected { panic("too many ticks ran") }
}

fn signal(server: exec.Child, kind: unix.SignalKind) {
  if Exec.signal(server, kind, false) is not :done { panic("the server is gone") }
}

fn open_file_count(server: exec.Child) -> Int { io.list_names("/proc/{Exec.pid(server)}/fd").size }

fn wait_for<E>(rule: Str, holds: fn() -> Bool fails E) {
  for _ in 0..1000 {
    if holds() { return }
    _ = tasks.sleep(10ms)
  }

  panic("{rule} within 10 s")
}

fn status(port: net.Port, id: Str) -> Text { replies_to(port, "STATUS {id}\n").trim() }

fn replies_to(port: net.Port, lines: Str) -> Text {
  hub = net.connect("127.0.0.1", port)
  hub.add(lines.bytes)
  Net.shutdown(hub)
  var replies = List<u8>()
  while hub.next() is some(bytes) { replies.extend(bytes) }
  replies.utf8_lossy()
}
