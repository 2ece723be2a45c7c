// What the scenes share. A scene runs the real main on a simulated network and clock.
import server/scenarios { write_bytes }
import ./hex_packets { Device }
import ./main

// The devices of the spec's examples.
pub const a = Device { label: "a", kind: "probe", address: [10, 0, 0, 5] }
pub const b = Device { label: "b", kind: "pump", address: [10, 0, 0, 6] }

pub fn with_server(scenario: fn()) { scenarios.run(main.main, scenario) }

// Sends text on the named connection, which stays open, and returns what arrives within a second.
pub fn send(connection: Str, text: [u8]) -> Text {
  write_bytes(connection, text, 1s).bytes().utf8_lossy()
}
