// A multicast DNS responder for an aquarium hub. It listens on 127.0.0.1, at the port in PORT.

import settings
import shared_state
import tasks
import server/config
import server/listener
import ./device
import ./responder { Responder }
import ./talk { Shared }

// Nothing but a command changes the devices, and nothing but a TICK moves their clock.
claim never uses shared_state.change except [talk.run]
claim never uses Responder.tick except [talk.run]
claim never uses device.Device.pass_time except [Responder.tick]

// The exit code is 2 for a bad setting, and 1 for any other failure.
fn main() {
  port = settings.port("PORT") else fail config.exit_error(2, "PORT isn't set")
  with Shared = shared_state.new(Responder.new()) {
    has_listened = listener.serve(
      "127.0.0.1",
      port,
      talk.options,
      bound_port => Console.line("listening on 127.0.0.1:{bound_port}"),
      connection => talk.handle_connection(edit connection),
      (_, _) => {},  // The protocol has no last message.
    )
    if not has_listened { tasks.quit(1) }
  }
}
