// The specification's rules for one device's answers, in the terms that its claims use.
part of device

// Answering changes only what's known of the latest multicasts.
pub spec fn Device.is_after_answers(self, was: Device, query: Query) -> Bool {
  @is_same_device(was)
    and @pending == was.pending
    and @conflict_count == was.conflict_count
    and @history == was.history.after_multicast(was.reply_to(query).multicast.records())
}

pub spec fn Device.reply_to(self, query: Query) -> Reply {
  Reply {
    multicast: Bundle {
      answers: @multicast_answers(query),
      additional: @identity.records.filter(record => @adds_by_multicast(record, query)),
    },
    unicast: Bundle {
      answers: @unicast_answers(query),
      additional: @identity.records.filter(record => @adds_by_unicast(record, query)),
    },
  }
}

// Whether the reply has the right answers, whatever its additional records are.
spec fn Device.has_answers_to(self, query: Query, reply: Reply) -> Bool {
  reply.multicast.answers == @multicast_answers(query)
    and reply.unicast.answers == @unicast_answers(query)
}

spec fn Device.unicast_answers(self, query: Query) -> [Record] {
  @identity.records.filter(record => @unicasts(record, query))
}

spec fn Device.multicast_answers(self, query: Query) -> [Record] {
  @identity.records.filter(record => @multicasts(record, query))
}

spec fn Device.unicasts(self, record: Record, query: Query) -> Bool {
  @owes(record, query) and @asks_unicast(query, record)
}

spec fn Device.multicasts(self, record: Record, query: Query) -> Bool {
  @owes(record, query) and not @asks_unicast(query, record) and not @is_within_gap(record, query)
}

// The limit on multicasts is read from what was sent, and not from the ages that the code keeps.
spec fn Device.is_within_gap(self, record: Record, query: Query) -> Bool {
  @history.has_multicast_within(record, if query.authority.is_empty() { 1000 } else { 250 })
}

spec fn Device.adds_by_multicast(self, record: Record, query: Query) -> Bool {
  @is_brought(record, @multicast_answers(query), query) and not @is_within_gap(record, query)
}

spec fn Device.adds_by_unicast(self, record: Record, query: Query) -> Bool {
  @is_brought(record, @unicast_answers(query), query) and not @adds_by_multicast(record, query)
}

// Whether one of these answers brings the record, and it's neither known nor an answer (R18).
spec fn Device.is_brought(self, record: Record, answers: [Record], query: Query) -> Bool {
  (any answer in answers { @identity.brought_by(answer).has(record) })
    and not suppression.is_known(record, query.known_answers)
    and not @multicasts(record, query)
    and not @unicasts(record, query)
}

// Whether a query selects this record of the device's (R8), and doesn't already know it (R9).
spec fn Device.owes(self, record: Record, query: Query) -> Bool {
  @is_live()
    and (any asked in query.questions { @identity.is_selected(record, asked) })
    and not suppression.is_known(record, query.known_answers)
}

spec fn Device.asks_unicast(self, query: Query, record: Record) -> Bool {
  every asked in query.questions {
    asked.wants_unicast or not @identity.is_selected(record, asked)
  }
}

// Whether a bundle with the device's PTR has its port, kind and address too, unless the app knows
// them or the other bundle has them. Only a multicast one may lack a record that was just
// multicast.
pub spec fn Device.lists_in_full(self, reply: Reply, query: Query) -> Bool {
  opaque
  ptr = @identity.ptr()
  every record in @identity.probed_records() {
    suppression.is_known(record, query.known_answers)
      or reply.records().has(record)
      or not reply.records().has(ptr)
      or (not reply.unicast.records().has(ptr) and @is_within_gap(record, query))
  }
}

pub spec fn Reply.records(self) -> [Record] { @multicast.records() + @unicast.records() }
