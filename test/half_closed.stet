// Checks that the built server keeps the socket of a hub that has finished sending for just as long
// as replies are on their way. A simulated network delivers them at once, and slow/stalls.stet
// shows what's lost otherwise.
import net
import tasks
import ./harness {
  half_closed_hub, open_file_count, read_to_end, start_server, stop_server, wait_for,
}

const pair_count = 800  // Their replies fit in the kernel's buffers, but not all on the hub's side.

fn main() {
  server = start_server()
  reader = hub_with_unread_replies("a")
  leaver = hub_with_unread_replies("b")
  _stayer = hub_with_unread_replies("c")
  _ = tasks.sleep(4s)
  held = open_file_count(server)

  if read_to_end(reader).count("\n") != 2 * pair_count { panic("replies were lost") }
  wait_for(
    "a hub's socket should be open until it has its replies, and no longer",
    () => open_file_count(server) == held - 1,
  )

  Net.close(leaver)
  wait_for(
    "a hub's socket should be open until it's gone, and no longer",
    () => open_file_count(server) == held - 2,
  )
  stop_server(server)
}

fn hub_with_unread_replies(id: Str) -> net.Conn {
  half_closed_hub("ADD {id} pump 10.0.0.6 80\nREMOVE {id}\n".repeat(pair_count))
}
