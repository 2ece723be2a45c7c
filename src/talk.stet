// Handles one connection: it reads each line, runs its command, and sends the reply.
import net
import shared_state { SharedState }
import tasks
import server/listener
import ./command { Command }
import ./device { Status }
import ./incoming
import ./outgoing { Transmission }
import ./refusal { Refusal }
import ./responder { Responder }

const max_line_size = 18_005
const reply_batch_size = 16 << 10

// Each command runs on a draft, so one that fails or panics leaves the state as it was.
pub shared port Shared = SharedState<Responder>

pub const options: listener.Options = listener.Options {
  // This counts files besides the socket, and a connection opens none. The default of 1 would admit
  // fewer hubs than the open files allow.
  files_per_connection: 0,

  // This decides how many hubs are admitted, so it has to cover the worst. A stalled hub holds its
  // input and a batch that may end in a reply of 100 KB, which come to under 256 KB. The rest is
  // headroom, since the listener may close paused hubs once memory is half full.
  memory_per_connection: 384 << 10,

  // A hub's work needn't ever end, so a newcomer mustn't wait in line for those before it.
  queues_new_callers: false,

  // Real time never closes a connection.
  idle_timeout: forever,
  read_timeout: forever,
  write_timeout: forever,
}

// A hub that's gone may have left finished lines, so this goes on until there's no more to read.
pub fn handle_connection(edit connection: listener.Connection) {
  var is_hub_gone = false
  loop {
    connection.mark_idle()  // A shutdown doesn't wait for a connection that is between requests.
    replies = answer_batch(edit connection) catch :closed {
      if not is_hub_gone { deliver_last_replies(connection.socket) }
      fail listener.EndReason.closed
    }

    if not is_hub_gone { is_hub_gone = not send_replies(connection.socket, replies) }
  }
}

// Waits for one line, and also answers those that came with it, so that they can share a write.
fn answer_batch(edit connection: listener.Connection) -> Text {
  var replies = answer_line(edit connection)
  while replies.size < reply_batch_size and connection.buffered().has('\n') {
    replies.add(answer_line(edit connection))
  }

  replies
}

fn answer_line(edit connection: listener.Connection) -> Text {
  line = connection.read_line(max_line_size) catch :too_long {
    connection.skip_line()
    return "ERR too-long\n"
  }

  "{reply_to(line)}\n"
}

// Returns false if the hub is gone. `Connection.send` won't do, since after it fails, so do reads.
fn send_replies(socket: net.ConnId, replies: Str) -> Bool {
  match tasks.idle_write_timeout(options.write_timeout, () => Net.write(socket, replies)) {
    :sent => true
    :closed | :malformed => false
    :timed_out | :canceled => fail listener.EndReason.aborted
  }
}

// A hub that has finished sending may still be reading. The kernel drops a closed socket's unsent
// data after some minutes, so this waits until the hub has it all or is gone, or the server stops.
fn deliver_last_replies(socket: net.ConnId) {
  if Net.unacked_bytes(socket) == 0 { return }

  Net.shutdown(socket)  // The hub sees the end right after its last reply.
  while Net.unacked_bytes(socket) > 0 and Net.peek(socket) is not :broken {
    if tasks.sleep(1s) is not :woke { return }
  }
}

fn reply_to(line: [u8]) -> Text {
  // A refused line changes nothing, and any other makes at most one change.
  claim result.starts_with("OK")
    or (result.starts_with("ERR ") and not shared_state.change returned _)
  claim shared_state.change.calls.size <= 1

  run(command.parse(line)) catch refusal { "ERR {refusal.code}" }
}

fn run(request: Command) -> Text {
  claim before Responder.tick(_, elapsed) { request == :tick(elapsed) }

  match request {
    :add(equipment) => transmit(shared_state.change(Shared, (state, _) => state.add(equipment)))
    :remove(id) => transmit(shared_state.change(Shared, (state, _) => state.remove(id)))
    :receive(bytes) => {
      packet = incoming.parse(bytes) catch _ { fail Refusal.bad_packet }
      transmit(shared_state.change(Shared, (state, _) => state.receive(packet)))
    }
    :tick(elapsed) => transmit(shared_state.change(Shared, (state, _) => state.tick(elapsed)))
    :status(id) => describe(shared_state.read(Shared, state => state.status(id)))
  }
}

fn transmit(packets: [Transmission]) -> Text {
  claim result == "OK" + packets.flat_map(packet => " " + packet.spelling())
  claim never panics

  var reply = "OK"
  for packet in packets { reply.add(" {packet.field()}") }

  reply
}

fn describe(status: Status) -> Text {
  claim never panics

  state = if status.is_live { "live" } else { "probing" }
  wait = status.wait_ms.map(ms => "{ms}") else "-"
  "OK {status.label} {state} {wait}"
}
