// What a live device sends in reply to a query.
part of device

// How soon a record may be multicast again (R10).
const repeat_gap_ms = 1000
const defense_gap_ms = 250  // when the query has an authority record
const never_multicast: [Int; 6] = [repeat_gap_ms; 6]

// One device's part of the reply to a query.
pub data Reply { multicast: Bundle = Bundle {}, unicast: Bundle = Bundle {} }

// Returns the records that this device sends in reply to a query (R8 to R10, R18).
pub fn Device.answer(edit self, query: Query) -> Reply {
  claim if not (old self).has_probed() or not (old self).is_live() {
    result == Reply {} and identical(self, old self)
  }

  claim result == (old self).reply_to(query)
  claim @is_after_answers(old self, query)

  // An app gets each record that it asks for, unless it knows it or it was just multicast.
  claim every record in @identity.records {
    if @owes(record, query) and not (old @history).has_multicast_within(record, 1000) {
      result.multicast.answers.has(record) or result.unicast.answers.has(record)
    }
  }

  // An app that's told of the device is told how to connect to it.
  claim (old self).lists_in_full(result, query) by { listing_is_full(old self, query) }

  // No flood of queries gets a record multicast again within 250 ms.
  claim every record in result.multicast.records() {
    not (old @history).has_multicast_within(record, 250)
      and @history.has_multicast_within(record, 1)
  }

  if not @is_live() { return Reply {} }
  var reply = @answers_to(query)
  @add_additional_records(query, edit reply)
  @note_multicast(reply.multicast)
  reply
}

fn Device.answers_to(self, query: Query) -> Reply {
  proved require @is_live()
  claim result.multicast == Bundle { answers: @multicast_answers(query) }
  claim result.unicast == Bundle { answers: @unicast_answers(query) }

  var reply = Reply {}
  selected = @identity.records.filter(
    record => query.questions.any(asked => @identity.selects(asked, record))
  )
  remaining = suppression.unsuppressed(selected, query.known_answers)
  prove every record in @identity.records { remaining.has(record) == @owes(record, query) }
  for at, record in @identity.records {
    spec done = @identity.records[..at]

    invariant reply.unicast == Bundle { answers: done.filter(own => @unicasts(own, query)) }
    invariant reply.multicast == Bundle { answers: done.filter(own => @multicasts(own, query)) }

    if not remaining.has(record) { continue }
    if query.questions.all(asked => asked.wants_unicast or not @identity.selects(asked, record)) {
      reply.unicast.answers.push(record)
    } else if @multicast_ages_ms[at] >= gap_ms(query) {
      reply.multicast.answers.push(record)
    }
  }

  reply
}

fn Device.add_additional_records(self, query: Query, edit reply: Reply) {
  proved require reply.multicast == Bundle { answers: @multicast_answers(query) }
  proved require reply.unicast == Bundle { answers: @unicast_answers(query) }
  claim reply == @reply_to(query)

  for at, record in @identity.records {
    spec done = @identity.records[..at]

    invariant reply.multicast.additional == done.filter(own => @adds_by_multicast(own, query))
    invariant reply.unicast.additional == done.filter(own => @adds_by_unicast(own, query))

    match @additional_route(at, query, reply) {
      :multicast => reply.multicast.additional.push(record)
      :unicast => reply.unicast.additional.push(record)
      :left_out => {}
    }
  }
}

type Route = multicast | unicast | left_out

// How the device's record at this position goes, if it's an additional one in this reply (R18).
fn Device.additional_route(self, at: Size, query: Query, reply: Reply) -> Route {
  proved require at < @identity.records.size and @has_answers_to(query, reply)
  claim (result is :multicast) == @adds_by_multicast(@identity.records[at], query)
  claim (result is :unicast) == @adds_by_unicast(@identity.records[at], query)

  record = @identity.records[at]
  if reply.multicast.answers.has(record) or reply.unicast.answers.has(record) { return :left_out }
  by_multicast = @answers_bring(reply.multicast, record) and @multicast_ages_ms[at] >= gap_ms(query)
  if not by_multicast and not @answers_bring(reply.unicast, record) { return :left_out }
  if suppression.knows(query.known_answers, record) { return :left_out }
  if by_multicast { :multicast } else { :unicast }
}

fn Device.answers_bring(self, bundle: Bundle, record: Record) -> Bool {
  bundle.answers.any(answer => @identity.brings(answer, record))
}

// Starts R10's gap for each record that's multicast.
fn Device.note_multicast(edit self, sent: Bundle) {
  proved require @is_live()
  claim identical(self, Device {
    ..old self,
    multicast_ages_ms: @multicast_ages_ms,
    history: proof_only((old @history).after_multicast(sent.records())),
  })

  reset_ages(edit @multicast_ages_ms, @identity.records, sent)
  proof ages_stay_true(old self, sent.records(), @multicast_ages_ms)
  @history = proof_only(@history.after_multicast(sent.records()))
}

fn reset_ages(edit ages_ms: [Int; 6], records: [Record; 6], sent: Bundle) {
  claim every i, record in records {
    ages_ms[i] == if sent.records().has(record) { 0 } else { (old ages_ms)[i] }
  }

  for at, record in records {
    if sent.has(record) { ages_ms[at] = 0 }
  }
}

fn gap_ms(query: Query) -> Int {
  if query.authority.is_empty() { repeat_gap_ms } else { defense_gap_ms }
}
