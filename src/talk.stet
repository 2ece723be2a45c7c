// Handles one connection: it reads each line, runs its command, and sends the reply.
import shared_state { SharedState }
import tasks
import server/listener
import ./command { Command }
import ./device { Status }
import ./incoming
import ./outgoing { Transmission }
import ./refusal { Refusal }
import ./responder { Responder }

const max_line_size = 18_005

// Each command runs on a draft, so one that fails or panics leaves the state as it was.
pub shared port Shared = SharedState<Responder>

pub const options: listener.Options = listener.Options {
  files_per_connection: 0,
  memory_per_connection: 64 << 10,

  // Real time never closes a connection.
  idle_timeout: forever,
  read_timeout: forever,
  write_timeout: forever,
}

pub fn handle_connection(edit connection: listener.Connection) {
  answer_lines(edit connection) catch :closed {
    deliver_last_replies(edit connection)
    fail listener.EndReason.closed
  }
}

fn answer_lines(edit connection: listener.Connection) {
  loop {
    connection.mark_idle()  // A shutdown doesn't wait for a connection that is between requests.
    line = connection.read_line(max_line_size) catch :too_long {
      connection.skip_line()
      connection.send("ERR too-long\n")
      continue
    }

    connection.send("{reply_to(line)}\n")
  }
}

// A hub that has finished sending may still be reading. The kernel drops a closed socket's unsent
// data after some minutes, so this waits until the hub has it all or is gone, or the server stops.
fn deliver_last_replies(edit connection: listener.Connection) {
  connection.flush()
  socket = connection.socket
  if Net.unacked_bytes(socket) == 0 { return }

  Net.shutdown(socket)  // The hub sees the end right after its last reply.
  while Net.unacked_bytes(socket) > 0 and Net.peek(socket) is not :broken {
    if tasks.sleep(1s) is not :woke { return }
  }
}

fn reply_to(line: [u8]) -> Text {
  // A refused line changes nothing, and any other makes at most one change.
  claim result.starts_with("OK")
    or (result.starts_with("ERR ") and not shared_state.change returned _)
  claim shared_state.change.calls.size <= 1

  run(command.parse(line)) catch refusal { "ERR {refusal.code}" }
}

fn run(request: Command) -> Text {
  claim before Responder.tick(_, elapsed) { request == :tick(elapsed) }

  match request {
    :add(equipment) => transmit(shared_state.change(Shared, (state, _) => state.add(equipment)))
    :remove(id) => transmit(shared_state.change(Shared, (state, _) => state.remove(id)))
    :receive(bytes) => {
      packet = incoming.parse(bytes) catch _ { fail Refusal.bad_packet }
      transmit(shared_state.change(Shared, (state, _) => state.receive(packet)))
    }
    :tick(elapsed) => transmit(shared_state.change(Shared, (state, _) => state.tick(elapsed)))
    :status(id) => describe(shared_state.read(Shared, state => state.status(id)))
  }
}

fn transmit(packets: [Transmission]) -> Text {
  claim result == "OK" + packets.flat_map(packet => " " + packet.spelling())
  claim never panics

  var reply = "OK"
  for packet in packets { reply.add(" {packet.field()}") }

  reply
}

fn describe(status: Status) -> Text {
  state = if status.is_live { "live" } else { "probing" }
  wait = status.wait_ms.map(ms => "{ms}") else "-"
  "OK {status.label} {state} {wait}"
}
