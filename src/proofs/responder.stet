// The lemmas that no reply to a query has a record twice, and that no goodbye is left out.
part of responder

proof fn no_record_twice(devices: [Device], query: Query, record: Record) {
  require devices.all_distinct(each => each.identity.label)
  claim copies_sent(record, devices, query) <= 1
  claim copies_sent(record, devices, query) == 0
    or any owner in devices { dns.copies_of(record, owner.identity.records) > 0 }
  decreases devices.size

  if devices.last() is some(last) {
    earlier = devices[..devices.size - 1]
    no_record_twice(earlier, query, record)
    copies_add_up(earlier, last, query, record)
    device.reply_has_no_repeat(last, query, record)
    identity.records_differ(last.identity, record)
    device.label_has_no_capitals(last)
    prove every other in earlier {
      dns.copies_of(record, other.identity.records) == 0
        or dns.copies_of(record, last.identity.records) == 0
    } by {
      device.label_has_no_capitals(other)  // So two labels can't differ only in case.
      identity.no_record_is_shared(other.identity, last.identity, record)
    }
  }
}

proof fn copies_add_up(earlier: [Device], last: Device, query: Query, record: Record) {
  claim copies_sent(record, earlier + [last], query)
    == copies_sent(record, earlier, query) + dns.copies_of(record, last.reply_to(query).records())

  reply = last.reply_to(query)
  prove multicast_bundles(earlier + [last], query)
    == multicast_bundles(earlier, query) + unless_empty(reply.multicast)
  prove unicast_bundles(earlier + [last], query)
    == unicast_bundles(earlier, query) + unless_empty(reply.unicast)
}

proof fn rename_goodbye_is_sent(
  devices: [Device],
  records: [Record],
  sent: [Transmission],
  at: Int,
) {
  require 0 <= at < devices.size, outgoing.are_multicasts(sent, rename_goodbyes(devices, records))
  claim if rename_goodbye_for(devices[at], records) is [bytes] {
    any packet in sent { packet.bytes() == bytes }
  }

  if rename_goodbye_for(devices[at], records) is [bytes] {
    earlier = rename_goodbyes(devices[..at], records)
    prove devices == devices[..at] + [devices[at]] + devices[at + 1..]
    prove rename_goodbyes(devices, records)
      == earlier + [bytes] + rename_goodbyes(devices[at + 1..], records)
    prove sent[earlier.size].bytes() == bytes
  }
}
