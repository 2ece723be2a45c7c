// The lemmas about a device's part of a reply.
part of device

proof fn listing_is_full(own: Device, query: Query) {
  claim own.lists_in_full(own.reply_to(query), query)

  reply = own.reply_to(query)
  records = own.identity.records
  ptr = records[0]
  prove every answer in records { not own.identity.brought_by(answer).has(ptr) }
  prove not own.adds_by_multicast(ptr, query) and not own.adds_by_unicast(ptr, query)
  prove every record in records[1..4] { own.identity.brought_by(ptr).has(record) }
  prove reply.multicast.records().has(ptr) == own.multicast_answers(query).has(ptr)
  prove reply.unicast.records().has(ptr) == own.unicast_answers(query).has(ptr)
  prove every record in records {
    reply.records().has(record)
      == (own.multicasts(record, query)
        or own.unicasts(record, query)
        or own.adds_by_multicast(record, query)
        or own.adds_by_unicast(record, query))
  }
}
