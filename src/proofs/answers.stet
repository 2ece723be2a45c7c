// The lemmas about a device's part of a reply.
part of device

proof fn listing_is_full(own: Device, query: Query) {
  claim own.lists_in_full(own.reply_to(query), query)

  reply = own.reply_to(query)
  records = own.identity.records
  ptr = own.identity.ptr()
  prove every answer in records { not own.identity.brought_by(answer).has(ptr) }
  prove not own.adds_by_multicast(ptr, query) and not own.adds_by_unicast(ptr, query)
  prove every record in own.identity.probed_records() { own.identity.brought_by(ptr).has(record) }
  prove reply.multicast.records().has(ptr) == own.multicast_answers(query).has(ptr)
  prove reply.unicast.records().has(ptr) == own.unicast_answers(query).has(ptr)
  prove every record in records {
    reply.records().has(record)
      == (own.multicasts(record, query)
        or own.unicasts(record, query)
        or own.adds_by_multicast(record, query)
        or own.adds_by_unicast(record, query))
  }
}

// The ages still agree with the history, once those of the multicast records are 0.
proof fn ages_stay_true(was: Device, sent: [Record], ages_ms: [Int; 6]) {
  require every i, record in was.identity.records {
    ages_ms[i] == if sent.has(record) { 0 } else { was.multicast_ages_ms[i] }
  }

  claim every i in 0..6 {
    was.history.after_multicast(sent).gives_age(was.identity.records[i], ages_ms[i])
  } by {
    // Each record keeps its age, unless it was just sent.
    history.age_after_multicast(
      was.history,
      sent,
      was.identity.records[i],
      was.multicast_ages_ms[i],
    )
  }
}

// A record has one place at most, among the answers and additional records of both routes.
pub proof fn reply_has_no_repeat(own: Device, query: Query, record: Record) {
  claim dns.copies_of(record, own.reply_to(query).records())
    <= dns.copies_of(record, own.identity.records)

  records = own.identity.records
  add_filters(
    records,
    record,
    each => own.multicasts(each, query),
    each => own.adds_by_multicast(each, query),
  )
  add_filters(
    records,
    record,
    each => own.unicasts(each, query),
    each => own.adds_by_unicast(each, query),
  )
  add_filters(
    records,
    record,
    each => own.multicasts(each, query) or own.adds_by_multicast(each, query),
    each => own.unicasts(each, query) or own.adds_by_unicast(each, query),
  )
}

proof fn add_filters(
  records: [Record],
  record: Record,
  a: fn(Record) -> Bool,
  b: fn(Record) -> Bool,
) {
  require every each in records { not (a(each) and b(each)) }
  claim dns.copies_of(record, records.filter(a) + records.filter(b))
    == dns.copies_of(record, records.filter(each => a(each) or b(each)))

  if records.last() is some(last) {
    earlier = records[..records.size - 1]
    add_filters(earlier, record, a, b)
    prove records == earlier + [last]
    filter_join(earlier, [last], a)
    filter_join(earlier, [last], b)
    filter_join(earlier, [last], each => a(each) or b(each))
  }
}

pub proof fn label_has_no_capitals(own: Device) { claim dns.has_no_capitals(own.identity.label) }
