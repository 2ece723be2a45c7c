// Checks that under a small memory limit, other hubs never cost a hub that has finished a line its
// connection or a reply. A simulation has no such limit.
import exec
import net
import tasks
import ./pumps { ask, browse, connect }

const memory_limit: List<exec.EnvVar> = [exec.EnvVar { name: "STET_MEMORY", value: "16M" }]

// A server that refused nearly everyone would otherwise pass.
const min_hub_count = 16

// What a hub sends before a pause in which it reads nothing, and what it sends after.
data Stall { start: Text, rest: Text = "" }

fn main() {
  check_pauses_in_long_lines(hub_count: 127, newcomer_count: 0)
  check_pauses_in_long_lines(hub_count: 100, newcomer_count: 100)
  check_goodbye_among_stalled_hubs()
}

fn check_pauses_in_long_lines(hub_count: Int, newcomer_count: Int) {
  server = pumps.start_server(memory_limit)
  start = browse.trim().pad_end(18_000, '0')
  stall_all(
    admit(hub_count),
    _ => Stall { start, rest: "00000\n" },
    () => {
      _newcomers = connect_newcomers(newcomer_count, start)
      _ = tasks.sleep(1500ms)
    },
  )
  pumps.stop_server(server)
}

fn check_goodbye_among_stalled_hubs() {
  server = pumps.start_server(memory_limit)
  hubs = admit(101)
  stall_all(
    hubs[1..],
    _ => Stall { start: browse.repeat(100) },
    () => {
      replies = ask(hubs[0], "REMOVE p00\n" + browse.repeat(5)).lines()
      if replies.size != 6 or not replies[0].starts_with("OK M:") { panic("a goodbye was lost") }
    },
  )
  pumps.stop_server(server)
}

// Connects `count` hubs in turn, and returns those that the server answers. Each sends a TICK of
// 1 ms, so a pump's wait shows that no other's line ran.
fn admit(count: Int, id_size: Int = 3) -> List<net.Conn> {
  var hubs = List<net.Conn>()
  for _ in 0..count {
    hub = connect()
    reply = ask(hub, "TICK 1\n")
    if reply == "OK\n" { hubs.push(hub) } else if reply != "" { panic("a newcomer got {reply}") }
  }

  if hubs.size < min_hub_count { panic("only {hubs.size} hubs were served") }
  id = pumps.id_of(0, id_size)
  if ask(hubs[0], "STATUS {id}\n") != "OK {id} live {1000 - hubs.size}\n" {
    panic("the line of a refused newcomer ran")
  }

  hubs
}

// Each sends the start of a line, unless it's closed first.
fn connect_newcomers(count: Int, start: Str) -> List<net.Conn> {
  var newcomers = List<net.Conn>()
  for _ in 0..count {
    newcomer = connect()
    newcomer.add(start.bytes) catch _ { continue }
    newcomers.push(newcomer)
  }

  newcomers
}

// Stalls each hub while `meanwhile` runs, and checks that it then gets every reply.
fn stall_all<E>(
  hubs: [net.Conn],
  stall_of: concurrent fn(Int) -> Stall,
  meanwhile: concurrent fn() fails E,
) {
  resume = tasks.Notify.new()
  (outcomes, _) = tasks.all(
    () => tasks.map_index(hubs.size, at => gets_every_reply(hubs[at], stall_of(at), resume)),
    () => {
      _ = tasks.sleep(1500ms)
      meanwhile()
      resume.wake_all()
    },
  )
  losses = outcomes.count(is_whole => not is_whole)
  if losses > 0 { panic("{losses} of {hubs.size} hubs lost replies") }
}

fn gets_every_reply(hub: net.Conn, stall: Stall, resume: tasks.Notify) -> Bool {
  var reply_count = 0
  _ = tasks.all(
    () => {
      _ = resume.wait()
      while hub.next() is some(bytes) { reply_count += bytes.count(byte => byte == '\n') }
    },
    () => {
      _ = tasks.all(() => hub.add(stall.start.bytes), () => resume.wait())
      hub.add(stall.rest.bytes)
      Net.shutdown(hub)
    },
  ) catch _ {
    return false
  }

  reply_count == (stall.start + stall.rest).count("\n")
}
