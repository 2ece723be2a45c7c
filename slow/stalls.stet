// Checks that hubs which stall for seven real minutes lose nothing. A simulation can't show that,
// since the kernel has timers too: Linux gives up on a closed socket's unsent data after about six.
// It gets the program's path in PROGRAM, and a free port in PORT.
import exec
import net
import settings
import tasks

// Asks for every device by unicast, which is answered every time.
const question = "RECV 000000000001000000000000055f74616e6b045f746370056c6f63616c00000c8001\n"

// What a hub has sent of its last line, and the reply if it then sends the LF.
data Unfinished { text: Text, reply: Text }

const unfinished_lines: List<Unfinished> = [
  Unfinished { text: "", reply: "ERR unknown-command\n" },
  Unfinished { text: "TICK 0", reply: "OK\n" },
  Unfinished { text: "x".repeat(20_000), reply: "ERR too-long\n" },
]

// A hub that has asked `count` questions, and read nothing.
type Hub { socket: net.Conn, count: Int, unfinished: Unfinished, is_done_sending: Bool }

fn Hub.gets_every_reply(self, answer: Str) -> Bool {
  var expected = answer.repeat(@count)
  if not @is_done_sending {
    @socket.add("\n") catch _ { return false }
    Net.shutdown(@socket)
    expected.add(@unfinished.reply)
  }

  replies = read_to_end(@socket) catch _ { return false }
  replies == expected
}

fn main() {
  program = Env.get("PROGRAM") else panic("PROGRAM isn't set")
  port = settings.port("PORT") else panic("PORT isn't set")
  command = exec.any_program(program, [])
  :started(server) = exec.start(command, exec.Start { output: :pipe, error: :inherit })
    else panic("the server didn't start")
  if Exec.stream(server, :output)?.next() is none { panic("the server didn't start") }

  additions = List.filled_by(64, i => "ADD {i.zero_pad(40)} probe 10.0.0.1 80\n").join("")
  _ = replies_to(port, additions + "TICK 1000\n".repeat(4))
  answer = replies_to(port, question)

  // The counts go from no replies to more than all the buffers hold, so some hub's last reply waits
  // in each of them.
  var hubs = List<Hub>()
  for count in 0..=60 by 2 {
    for unfinished in unfinished_lines {
      for is_done_sending in [false, true] {
        socket = net.connect("127.0.0.1", port)
        socket.add((question.repeat(count) + unfinished.text).bytes)
        if is_done_sending { Net.shutdown(socket) }
        hubs.push(Hub { socket, count, unfinished, is_done_sending })
      }
    }
  }

  _ = tasks.sleep(7m)
  if replies_to(port, question) != answer { panic("a newcomer wasn't served") }
  losses = hubs.count(hub => not hub.gets_every_reply(answer))
  if losses > 0 { panic("{losses} of {hubs.size} hubs lost replies") }
  if exec.stop(server, :term, 10s) is not :exited(0) { panic("the server didn't stop cleanly") }
}

fn replies_to(port: net.Port, lines: Str) -> Text {
  hub = net.connect("127.0.0.1", port)
  hub.add(lines.bytes)
  Net.shutdown(hub)
  read_to_end(hub)
}

fn read_to_end(hub: net.Conn) -> Text {
  var replies = List<u8>()
  while hub.next() is some(bytes) { replies.extend(bytes) }
  replies.utf8_lossy()
}
