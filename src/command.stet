// Reads a line as a command.
import codec
import ./device { Elapsed }
import ./equipment { Equipment, Id, Kind, Port }
import ./refusal { Refusal }

pub type Command = add(Equipment) | remove(Id) | receive(List<u8>) | tick(Elapsed) | status(Id)

pub fn parse(line: [u8]) -> Command fails Refusal {
  claim never panics
  claim terminates

  // Every valid field is ASCII, so a byte that's replaced here is refused either way.
  text = line.utf8_lossy()
  parse_fields(text.split(' ').list()) else fail Refusal.bad_argument
}

// Returns none if a field has the wrong form or range.
fn parse_fields(fields: [Str]) -> Command? fails Refusal {
  match fields[0] {
    "ADD" => :add(try parse_equipment(arguments(fields, 4)))
    "REMOVE" => :remove(try Id.of(only_argument(fields)))
    "RECV" => :receive(try parse_hex(only_argument(fields)))
    "TICK" => :tick(try Elapsed.of(try parse_number(only_argument(fields))))
    "STATUS" => :status(try Id.of(only_argument(fields)))
    else => fail Refusal.unknown_command
  }
}

fn only_argument(fields: [Str]) -> Str fails Refusal { arguments(fields, 1)[0] }

// Returns the fields after the command's word, of which there have to be exactly `count`.
fn arguments(fields: [Str], count: Size) -> [Str] fails Refusal {
  if fields.size - 1 < count { fail Refusal.missing_argument }
  if fields.size - 1 > count { fail Refusal.bad_argument }
  fields[1..]
}

fn parse_equipment(fields: [Str]) -> Equipment? {
  Equipment {
    id: try Id.of(fields[0]),
    kind: try Kind.from_name(fields[1]),
    address: try parse_address(fields[2]),
    port: try Port.of(try parse_number(fields[3])),
  }
}

fn parse_address(text: Str) -> [u8; 4]? {
  [a, b, c, d] = text.split('.').list() else return none
  [try parse_byte(a), try parse_byte(b), try parse_byte(c), try parse_byte(d)]
}

fn parse_hex(text: Str) -> List<u8>? {
  if text.is_empty() { none } else { codec.from_hex(text) }
}

fn parse_byte(text: Str) -> u8? { u8.of(try parse_number(text)) }

fn parse_number(text: Str) -> Int? {
  if text.size > 1 and text.starts_with("0") { return none }
  text.parse_digits(10)
}
