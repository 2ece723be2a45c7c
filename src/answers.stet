// What a live device sends in reply to a query.
part of device

// How soon a record may be multicast again (R10).
const repeat_gap_ms = 1000
const defense_gap_ms = 250  // when the query has an authority record
const never_multicast: [Int; 6] = [repeat_gap_ms; 6]

// One device's part of the reply to a query.
pub data Reply { multicast: Bundle = Bundle {}, unicast: Bundle = Bundle {} }

// Returns the records that this device sends in reply to a query (R8 to R10, R18).
pub fn Device.answer(edit self, query: Query) -> Reply {
  claim if not (old self).has_probed() or not (old self).is_live() {
    result == Reply {} and identical(self, old self)
  }

  claim result == (old self).reply_to(query)
  claim @is_after_answers(old self, query)

  // An app gets each record that it asks for, unless it knows it or it was just multicast.
  claim every record in @identity.records {
    if @owes(record, query) and not (old @history).has_multicast_within(record, 1000) {
      result.multicast.answers.has(record) or result.unicast.answers.has(record)
    }
  }

  // An app that's told of the device is told how to connect to it.
  claim (old self).lists_in_full(result, query) by { listing_is_full(old self, query) }

  // No flood of queries gets a record multicast again within 250 ms.
  claim every record in result.multicast.records() {
    not (old @history).has_multicast_within(record, 250)
      and @history.has_multicast_within(record, 1)
  }

  if not @is_live() { return Reply {} }
  var reply = @answers_to(query)
  @add_additional_records(query, edit reply)
  for at, record in @identity.records {
    invariant identical(self, Device { ..old self, multicast_ages_ms: @multicast_ages_ms })
    invariant every i in 0..6 {
      @multicast_ages_ms[i]
        == if i < at and reply.multicast.records().has(@identity.records[i]) {
          0
        } else {
          (old @multicast_ages_ms)[i]
        }
    }

    if reply.multicast.has(record) { @multicast_ages_ms[at] = 0 }
  }

  prove every i in 0..6 {
    @history.after_multicast(reply.multicast.records())
      .gives_age(@identity.records[i], @multicast_ages_ms[i])
  } by {
    history.age_after_multicast(
      @history,
      reply.multicast.records(),
      @identity.records[i],
      (old @multicast_ages_ms)[i],
    )
  }

  @history = proof_only(@history.after_multicast(reply.multicast.records()))
  reply
}

fn Device.answers_to(self, query: Query) -> Reply {
  proved require @is_live()
  claim result.multicast == Bundle { answers: @multicast_answers(query) }
  claim result.unicast == Bundle { answers: @unicast_answers(query) }

  var reply = Reply {}
  selected = @identity.records.filter(
    record => query.questions.any(asked => @identity.selects(asked, record))
  )
  remaining = suppression.unsuppressed(selected, query.known_answers)
  prove every record in @identity.records { remaining.has(record) == @owes(record, query) }
  for at, record in @identity.records {
    spec done = @identity.records[..at]

    invariant reply.unicast == Bundle { answers: done.filter(own => @unicasts(own, query)) }
    invariant reply.multicast == Bundle { answers: done.filter(own => @multicasts(own, query)) }

    if not remaining.has(record) { continue }
    if query.questions.all(asked => asked.wants_unicast or not @identity.selects(asked, record)) {
      reply.unicast.answers.push(record)
    } else if @multicast_ages_ms[at] >= gap_ms(query) {
      reply.multicast.answers.push(record)
    }
  }

  reply
}

fn Device.add_additional_records(self, query: Query, edit reply: Reply) {
  proved require reply.multicast == Bundle { answers: @multicast_answers(query) }
  proved require reply.unicast == Bundle { answers: @unicast_answers(query) }
  claim reply == @reply_to(query)

  for at, record in @identity.records {
    spec done = @identity.records[..at]

    invariant reply.multicast.answers == @multicast_answers(query)
    invariant reply.unicast.answers == @unicast_answers(query)
    invariant reply.multicast.additional == done.filter(own => @adds_by_multicast(own, query))
    invariant reply.unicast.additional == done.filter(own => @adds_by_unicast(own, query))

    prove reply.multicast.answers.has(record) == @multicasts(record, query)
    prove reply.unicast.answers.has(record) == @unicasts(record, query)
    if reply.multicast.answers.has(record) or reply.unicast.answers.has(record) { continue }
    by_multicast = reply.multicast.answers.any(answer => @identity.brings(answer, record))
      and @multicast_ages_ms[at] >= gap_ms(query)
    by_unicast = reply.unicast.answers.any(answer => @identity.brings(answer, record))
    prove (by_multicast and not suppression.is_known(record, query.known_answers))
      == @adds_by_multicast(record, query)
    prove (by_unicast and not suppression.is_known(record, query.known_answers))
      == @is_brought(record, @unicast_answers(query), query)
    if not (by_multicast or by_unicast) or suppression.knows(query.known_answers, record) {
      continue
    }

    if by_multicast {
      reply.multicast.additional.push(record)
    } else {
      reply.unicast.additional.push(record)
    }
  }
}

fn gap_ms(query: Query) -> Int {
  if query.authority.is_empty() { repeat_gap_ms } else { defense_gap_ms }
}
