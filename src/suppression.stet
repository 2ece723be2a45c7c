// Known-answer suppression (R9, P2).
import ./dns { Record }

// Returns the selected records that the asker doesn't already know well enough.
pub fn unsuppressed(selected: [Record], known_answers: [Record]) -> List<Record> {
  claim result == selected.filter(record => not is_known(record, known_answers))

  // An app always hears of a record if it knows none at that name, or has let them all expire.
  claim every record in selected {
    if every known in known_answers {
      known.ttl == 0 or not dns.is_same_name(known.name, record.name)
    } {
      record.ttl == 0 or result.has(record)
    }
  }

  selected.filter(record => not knows(known_answers, record))
}

pub fn knows(known_answers: [Record], record: Record) -> Bool {
  claim result == is_known(record, known_answers)

  known_answers.any(known => suppresses(known, record))
}

fn suppresses(known: Record, record: Record) -> Bool {
  Int(known.ttl) * 2 >= record.ttl and known.matches(record)
}

pub spec fn is_known(record: Record, known_answers: [Record]) -> Bool {
  any known in known_answers {
    dns.is_same_record(known, record) and 2 * known.ttl >= record.ttl
  }
}
