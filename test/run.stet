// Checks the built server over real sockets. It gets the program's path in PROGRAM, and a free port
// in PORT.
import exec
import net
import settings

fn main() {
  program = Env.get("PROGRAM") else panic("PROGRAM isn't set")
  port = settings.port("PORT") else panic("PORT isn't set")
  command = exec.any_program(program, [])
  :started(server) = exec.start(command, exec.Start { output: :pipe, error: :inherit })
    else panic("the server didn't start")
  if Exec.stream(server, :output)?.next() is none { panic("the server didn't start") }

  check_many_clients(port)
  if exec.stop(server, :term, 10s) is not :exited(0) { panic("the server didn't stop cleanly") }
}

// Returns the next reply. Only one may be on its way.
fn read_reply(client: net.Conn) -> Text {
  var reply = List<u8>()
  while not reply.ends_with("\n") { reply.extend(client.next() else panic("no reply")) }
  reply.utf8_lossy()
}

fn check_many_clients(port: net.Port) {
  var clients = List<net.Conn>(), replies = List<Text>()
  for _ in 0..500 { clients.push(net.connect("127.0.0.1", port)) }
  for i, client in clients { client.add("ADD client-{i} pump 10.0.0.1 80\n".bytes) }
  for client in clients { replies.push(read_reply(client)) }
  if replies.count(reply => reply.starts_with("OK")) != 64 { panic("64 clients should succeed") }
  if replies.count(reply => reply == "ERR full\n") != 436 { panic("the rest should be refused") }
}
