// Checks that hubs which stall for seven real minutes lose nothing. A simulation can't show that,
// since the kernel has timers too: Linux gives up on a closed socket's unsent data after about six.
import net
import tasks
import /test/harness { browse, connect, read_to_end, replies_to, start_server, stop_server }

// What a hub has sent of its last line, and the reply if it then sends the LF.
data Unfinished { text: Text, reply: Text }

const unfinished_lines: List<Unfinished> = [
  Unfinished { text: "", reply: "ERR unknown-command\n" },
  Unfinished { text: "TICK 0", reply: "OK\n" },
  Unfinished { text: "x".repeat(20_000), reply: "ERR too-long\n" },
]

// A hub that has browsed `count` times, and read nothing.
type Hub { socket: net.Conn, count: Int, unfinished: Unfinished, is_done_sending: Bool }

fn Hub.gets_every_reply(self, answer: Str) -> Bool {
  var expected = answer.repeat(@count)
  if not @is_done_sending {
    @socket.add("\n") catch _ { return false }
    Net.shutdown(@socket)
    expected.add(@unfinished.reply)
  }

  replies = read_to_end(@socket) catch _ { return false }
  replies == expected
}

fn main() {
  server = start_server()
  additions = List.filled_by(64, i => "ADD {i.zero_pad(40)} probe 10.0.0.1 80\n").join("")
  _ = replies_to(additions + "TICK 1000\n".repeat(4))
  answer = replies_to(browse)

  // The counts go from no replies to more than all the buffers hold, so some hub's last reply waits
  // in each of them.
  var hubs = List<Hub>()
  for count in 0..=60 by 2 {
    for unfinished in unfinished_lines {
      for is_done_sending in [false, true] {
        socket = connect()
        socket.add((browse.repeat(count) + unfinished.text).bytes)
        if is_done_sending { Net.shutdown(socket) }
        hubs.push(Hub { socket, count, unfinished, is_done_sending })
      }
    }
  }

  _ = tasks.sleep(7m)
  if replies_to(browse) != answer { panic("a newcomer wasn't served") }
  losses = hubs.count(hub => not hub.gets_every_reply(answer))
  if losses > 0 { panic("{losses} of {hubs.size} hubs lost replies") }
  stop_server(server)
}
