// Starts the built server with a full table, for the scripts that crowd it.
import exec
import ./harness { ask, connect, start_server }

pub fn id_of(index: Int, id_size: Int = 3) -> Text { "p{index.zero_pad(id_size - 1)}" }

// The 64 pumps have just gone live, so each has its next step due in 1000 ms.
pub fn start_full_server(variables: [exec.EnvVar] = [], id_size: Int = 3) -> exec.Child {
  server = start_server(variables)
  hub = connect()
  for index in 0..64 {
    _ = ask(hub, "ADD {id_of(index, id_size)} pump 10.0.0.1 80\n")
  }

  for _ in 0..3 { _ = ask(hub, "TICK 250\n") }
  server
}
