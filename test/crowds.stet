// Checks that under a small memory limit, other hubs never cost a hub that has finished a line its
// connection or a reply. A simulation has no such limit.
import codec
import exec
import net
import random
import tasks
import ./harness { ask, browse, connect, stop_server }
import ./pumps { start_full_server }

const memory_limit: List<exec.EnvVar> = [exec.EnvVar { name: "STET_MEMORY", value: "16M" }]

// A server that refused nearly everyone would otherwise pass.
const min_hub_count = 16

// What a hub sends before a pause in which it reads nothing, and what it sends after.
data Stall { start: Text, rest: Text = "" }

fn main() {
  check_pauses_in_long_lines(hub_count: 127, newcomer_count: 0)
  check_pauses_in_long_lines(hub_count: 100, newcomer_count: 100)
  check_goodbye_among_stalled_hubs()
  for seed in 0..6 { check_drawn_crowd(seed) }
}

fn check_pauses_in_long_lines(hub_count: Int, newcomer_count: Int) {
  server = start_full_server(memory_limit)
  start = browse.trim().pad_end(18_000, '0')
  stall_all(
    admit(hub_count),
    _ => Stall { start, rest: "00000\n" },
    () => {
      _newcomers = connect_newcomers(newcomer_count, start)
      _ = tasks.sleep(1500ms)
    },
  )
  stop_server(server)
}

fn check_goodbye_among_stalled_hubs() {
  server = start_full_server(memory_limit)
  hubs = admit(101)
  stall_all(
    hubs[1..],
    _ => Stall { start: browse.repeat(100) },
    () => {
      replies = ask(hubs[0], "REMOVE p00\n" + browse.repeat(5)).lines()
      if replies.size != 6 or not replies[0].starts_with("OK M:") { panic("a goodbye was lost") }
    },
  )
  stop_server(server)
}

// Fills the server with two kinds of hub, which send the lines that cost the most memory. They
// stall anywhere, while newcomers arrive and one hub is served each of those lines.
fn check_drawn_crowd(seed: Int) {
  var rng = random.new(seed)
  server = start_full_server(memory_limit, id_size: 40)
  hubs = admit(200, id_size: 40)
  if hubs.size == 200 { panic("the server should be full") }

  lines = costly_lines()
  stalls = [draw_stall(edit rng, lines), draw_stall(edit rng, lines)]
  split = rng.below(hubs.size)
  stall_all(
    hubs[1..],
    at => stalls[if at < split { 0 } else { 1 }],
    () => {
      _newcomers = connect_newcomers(200, lines[1].trim())
      for line in lines {
        if not ask(hubs[0], line).ends_with("\n") { panic("a hub that was reading lost a reply") }
      }
    },
  )
  stop_server(server)
}

fn draw_stall(edit rng: random.Rng, lines: [Text]) -> Stall {
  round = List.filled_by(4, _ => copy lines[rng.below(lines.size)]).join("")
  last = lines[rng.below(lines.size)]
  cut = rng.below(last.size)
  Stall { start: round.repeat(rng.below(12)) + last[..cut], rest: last[cut..] }
}

fn costly_lines() -> List<Text> {
  // A browse and a question for each instance's IPv6 address get all six records of every pump.
  asks_all = "RECV 000000000041000000000000055f74616e6b045f746370056c6f63616c00000c8001"
    + List.filled_by(64, at => "28{codec.hex(pumps.id_of(at, 40))}c00c001c8001").join("")

  // Each pointer to this name expands to 255 bytes.
  longest_name = "0178".repeat(127) + "00"
  ptr = "000c0001000000780002c00c"
  [
    "{asks_all}\n",
    "{asks_all.pad_end(18_005, '0')}\n",
    "RECV 00000000{1451.hex(4)}000000000000{longest_name}00ff0001{"c00c00ff0001".repeat(1450)}\n",
    "RECV 000084000000{621.hex(4)}00000000{longest_name}{ptr}{"c00c{ptr}".repeat(620)}\n",
    "{"x".repeat(100_000)}\n",
    browse,
  ]
}

// Connects `count` hubs in turn, and returns those that the server answers. Each sends a TICK of
// 1 ms, so a pump's wait shows that no other's line ran.
fn admit(count: Int, id_size: Int = 3) -> List<net.Conn> {
  var hubs = List<net.Conn>()
  for _ in 0..count {
    hub = connect()
    reply = ask(hub, "TICK 1\n")
    if reply == "OK\n" { hubs.push(hub) } else if reply != "" { panic("a newcomer got {reply}") }
  }

  if hubs.size < min_hub_count { panic("only {hubs.size} hubs were served") }
  id = pumps.id_of(0, id_size)
  if ask(hubs[0], "STATUS {id}\n") != "OK {id} live {1000 - hubs.size}\n" {
    panic("the line of a refused newcomer ran")
  }

  hubs
}

// Each sends the start of a line, unless it's closed first.
fn connect_newcomers(count: Int, start: Str) -> List<net.Conn> {
  var newcomers = List<net.Conn>()
  for _ in 0..count {
    newcomer = connect()
    newcomer.add(start.bytes) catch _ { continue }
    newcomers.push(newcomer)
  }

  newcomers
}

// Stalls each hub while `meanwhile` runs, and checks that it then gets every reply.
fn stall_all<E>(
  hubs: [net.Conn],
  stall_of: concurrent fn(Int) -> Stall,
  meanwhile: concurrent fn() fails E,
) {
  resume = tasks.Notify.new()
  (outcomes, _) = tasks.all(
    () => tasks.map_index(hubs.size, at => gets_every_reply(hubs[at], stall_of(at), resume)),
    () => {
      _ = tasks.sleep(1500ms)
      meanwhile()
      resume.wake_all()
    },
  )
  losses = outcomes.count(is_whole => not is_whole)
  if losses > 0 { panic("{losses} of {hubs.size} hubs lost replies") }
}

fn gets_every_reply(hub: net.Conn, stall: Stall, resume: tasks.Notify) -> Bool {
  var reply_count = 0
  _ = tasks.all(
    () => {
      _ = resume.wait()
      while hub.next() is some(bytes) { reply_count += bytes.count(byte => byte == '\n') }
    },
    () => {
      _ = tasks.all(() => hub.add(stall.start.bytes), () => resume.wait())
      hub.add(stall.rest.bytes)
      Net.shutdown(hub)
    },
  ) catch _ {
    return false
  }

  reply_count == (stall.start + stall.rest).count("\n")
}
