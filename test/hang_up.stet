// Checks that the built server runs the finished lines of a hub that disconnects without reading
// its replies. A simulated network loses those lines itself.
import exec
import net
import random
import tasks
import ./harness {
  browse, connect, open_file_count, replies_to, signal, start_server, stop_server, wait_for,
}

// The server's side of a connection holds this much, even if the server reads none of it.
const max_sent_size = 40_000

// What a hub sends between its ticks. None of it changes a device.
type Filler = short_replies | long_replies | long_lines

// When a hub leaves: before the server has read a byte, or once it has begun to reply. Long replies
// are more than the network holds, so the server is then left in the middle of a write.
type Timing = before_reading | while_replying

type Ending = close | reset

fn main() {
  server = start_server()
  _ = tasks.sleep(4s)  // The runtime opens a few more files just after the server is ready.
  idle_file_count = open_file_count(server)
  check_last_remove()

  // These fill the table, but for one place, which makes the answer to a browse long.
  _ = replies_to(List.filled_by(24, i => "ADD {i.zero_pad(40)} pump 10.0.0.1 80\n").join(""))
  _ = replies_to("TICK 1000\n".repeat(4))
  var rng = random.new(0)
  for filler in Filler.all {
    for timing in Timing.all {
      for ending in Ending.all {
        pairs = draw_pairs(edit rng, filler)
        check_each_line_runs_once(server, idle_file_count, pairs, timing, ending)
      }
    }
  }

  stop_server(server)
}

fn check_last_remove() {
  additions = List.filled_by(40, i => "ADD pump-{i} pump 10.0.0.{i} 80\n").join("")
  hub = connect()
  hub.add((additions + "TICK 250\n".repeat(3) + "TICK 1000\nREMOVE pump-0\n").bytes)
  Net.close(hub)
  wait_for("the pumps should go live", () => status("pump-1") == "OK pump-1 live -")
  wait_for("the last REMOVE should run", () => status("pump-0") == "ERR not-found")
}

// Each item is a line of filler and then a TICK of 1 ms.
fn draw_pairs(edit rng: random.Rng, filler: Filler) -> List<Text> {
  var pairs = List<Text>(), size = 0
  loop {
    line: Text = match filler {
      :short_replies => "RECV {"00".repeat(20 + rng.below(100))}\n"
      :long_replies => browse
      :long_lines => "{"x".repeat(17_900 + rng.below(2000))}TICK 1\n"
    }

    pair = line + "TICK 1\n"
    size += pair.size
    if size > max_sent_size { return pairs }
    pairs.push(pair)
  }
}

// A device's wait counts the ticks that have run. The last one is unfinished, so it mustn't.
fn check_each_line_runs_once(
  server: exec.Child,
  idle_file_count: Int,
  pairs: [Text],
  timing: Timing,
  ending: Ending,
) {
  _ = replies_to("REMOVE timer\nADD timer pump 10.0.0.1 80\n" + "TICK 250\n".repeat(3))
  hub = connect()
  signal(server, :stop)
  hub.add((pairs.join("") + "TICK 1").bytes)
  wait_for("the lines should reach the server", () => Net.unacked_bytes(hub) == 0)
  if timing is :while_replying {
    signal(server, :cont)
    _ = tasks.sleep(200ms)
  }

  match ending {
    :close => Net.close(hub)
    :reset => net.reset(hub)
  }

  signal(server, :cont)
  expected = "OK timer live {1000 - pairs.size}"
  wait_for("every finished line should run", () => status("timer") == expected)
  wait_for("the hub's socket should be closed", () => open_file_count(server) == idle_file_count)
  if status("timer") != expected { panic("too many ticks ran") }
}

fn status(id: Str) -> Text { replies_to("STATUS {id}\n").trim() }
