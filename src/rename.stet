// Chooses a device's next label after a conflict (R14, P3).

pub fn numbered(id: Str, number: Int) -> Text {
  claim result == label_of(id, number)

  "{id}-{number}"
}

// Returns the least number above `last_number` that gives `id` a label which isn't in use.
pub fn next_number(id: Str, last_number: Int, labels_in_use: [Text]) -> Int {
  claim result > last_number and not is_in_use(id, result, labels_in_use)
  claim every skipped in last_number + 1..result { is_in_use(id, skipped, labels_in_use) }
  claim terminates
  claim result <= last_number + 1 + labels_in_use.size

  var number = last_number + 1
  while labels_in_use.has(numbered(id, number)) {
    decreases last_number + 1 + labels_in_use.size - number

    proof skips_are_few(id, last_number + 1, number + 1, labels_in_use)
    number += 1
  }

  number
}

pub spec fn is_next(id: [u8], last_number: Int, labels_in_use: [Text], number: Int) -> Bool {
  opaque
  number > last_number
    and not is_in_use(id, number, labels_in_use)
    and every skipped in last_number + 1..number { is_in_use(id, skipped, labels_in_use) }
}

pub spec fn label_of(id: [u8], number: Int) -> [u8] { id + "-" + signed_decimal(number) }

spec fn is_in_use(id: [u8], number: Int, labels: [Text]) -> Bool {
  any label in labels { label == label_of(id, number) }
}

// Each number gives a different label, so no more numbers are in use than there are labels.
proof fn skips_are_few(id: [u8], from: Int, to: Int, labels: [Text]) {
  require from <= to, every number in from..to { is_in_use(id, number, labels) }
  claim to - from <= labels.size

  pigeonhole_in_range(
    range_list(from, to),
    number => position_of(id, number, labels),
    0,
    labels.size,
  )
}

spec fn position_of(id: [u8], number: Int, labels: [Text]) -> Int {
  claim if is_in_use(id, number, labels) {
    0 <= result < labels.size and labels[result] == label_of(id, number)
  }

  labels.find_where(label => label == label_of(id, number)) else labels.size
}

expect next_number("a", 1, []) == 2
expect next_number("a", 1, ["a-3", "a-2", "a-5", "b-4", "a-04"]) == 4
expect next_number("a", 8, ["a-9", "a-9"]) == 10
