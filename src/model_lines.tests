// A slow, plain reader of command lines, for the model. It's written from the spec, works a byte at
// a time, and shares nothing with the program.

pub type Request =
  | add(Text, Text, [u8; 4], u16)
  | remove(Text)
  | receive(List<u8>)
  | tick(Int)
  | status(Text)
  | refused(Text)

// The line has no line end, and isn't too long.
pub fn read_request(line: [u8]) -> Request {
  fields = pieces(line, ' ')
  if not ["ADD", "REMOVE", "RECV", "TICK", "STATUS"].any(word => fields[0] == word) {
    return :refused("unknown-command")
  }

  count = if fields[0] == "ADD" { 5 } else { 2 }
  if fields.size < count { return :refused("missing-argument") }
  if fields.size > count { return :refused("bad-argument") }
  read_fields(fields) else :refused("bad-argument")
}

fn read_fields(fields: [List<u8>]) -> Request? {
  if fields[0] == "REMOVE" { return :remove(try read_id(fields[1])) }
  if fields[0] == "STATUS" { return :status(try read_id(fields[1])) }
  if fields[0] == "RECV" { return :receive(try read_hex(fields[1])) }
  if fields[0] == "TICK" { return :tick(try read_number(fields[1], 0, 86_400_000)) }

  if fields[2] != "probe" and fields[2] != "pump" { return none }
  numbers = pieces(fields[3], '.')
  if numbers.size != 4 { return none }
  var address: [u8; 4] = [0; 4]
  for at, number in numbers { address[at] = u8(try read_number(number, 0, 255)) }
  port = u16(try read_number(fields[4], 1, 65_535))
  :add(try read_id(fields[1]), try fields[2].utf8(), address, port)
}

fn pieces(text: [u8], separator: u8) -> List<List<u8>> {
  var parts: List<List<u8>> = [[]]
  for byte in text {
    if byte == separator { parts.push([]) } else { parts[parts.size - 1].push(byte) }
  }

  parts
}

fn read_id(field: [u8]) -> Text? {
  if field.size < 1 or field.size > 40 { return none }
  for at, byte in field {
    is_inside = 0 < at < field.size - 1
    if not ("abcdefghijklmnopqrstuvwxyz0123456789".has(byte) or (byte == '-' and is_inside)) {
      return none
    }
  }

  try field.utf8()
}

// A number is valid only if it's written the way that its value prints.
fn read_number(field: [u8], least: Int, most: Int) -> Int? {
  var value = 0
  for byte in field {
    value = value * 10 + try "0123456789".bytes.find(byte)
    if value > most { return none }
  }

  if value >= least and field == "{value}" { value } else { none }
}

fn read_hex(field: [u8]) -> List<u8>? {
  if field.is_empty() or field.size % 2 == 1 { return none }
  var bytes = List<u8>()
  for at in 0..field.size by 2 {
    bytes.push(u8(16 * (try hex_digit(field[at])) + try hex_digit(field[at + 1])))
  }

  bytes
}

fn hex_digit(byte: u8) -> Int? {
  "0123456789abcdef".bytes.find(byte) else "0123456789ABCDEF".bytes.find(byte)
}
