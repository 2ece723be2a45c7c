// The lemmas that no reply to a query has a record twice, and that the reply to a response has just
// the new probes and leaves no goodbye out.
part of responder

proof fn no_record_twice(devices: [Device], query: Query, record: Record) {
  require devices.all_distinct(each => each.identity.label)
  claim copies_sent(record, devices, query) <= 1
  claim copies_sent(record, devices, query) == 0
    or any owner in devices { dns.copies_of(record, owner.identity.records) > 0 }
  decreases devices.size

  if devices.last() is some(last) {
    earlier = devices[..devices.size - 1]
    no_record_twice(earlier, query, record)
    copies_add_up(earlier, last, query, record)
    device.reply_has_no_repeat(last, query, record)
    identity.records_differ(last.identity, record)
    device.label_has_no_capitals(last)
    prove every other in earlier {
      dns.copies_of(record, other.identity.records) == 0
        or dns.copies_of(record, last.identity.records) == 0
    } by {
      device.label_has_no_capitals(other)  // So two labels can't differ only in case.
      identity.no_record_is_shared(other.identity, last.identity, record)
    }
  }
}

proof fn copies_add_up(earlier: [Device], last: Device, query: Query, record: Record) {
  claim copies_sent(record, earlier + [last], query)
    == copies_sent(record, earlier, query) + dns.copies_of(record, last.reply_to(query).records())

  reply = last.reply_to(query)
  prove multicast_bundles(earlier + [last], query)
    == multicast_bundles(earlier, query) + unless_empty(reply.multicast)
  prove unicast_bundles(earlier + [last], query)
    == unicast_bundles(earlier, query) + unless_empty(reply.unicast)
}

// After a response, the only steps that are due are the first probes of the devices that it has
// restarted. Running them changes no label.
proof fn steps_send_new_probes(was: [Device], heard: [Device], now: [Device], records: [Record]) {
  require was.size == heard.size, are_after_steps(heard, now)
  require every i, device in heard {
    if was[i].is_in_conflict(records) {
      device.is_restarted(device.conflict_wait_ms())
    } else {
      not device.is_due(0)
    }
  }

  claim heard.flat_map(device => device.packets_due(0)) == new_probes(was, now, records)
  claim every i in 0..was.size { labels_at_turn(was, now, i) == labels_at_turn(was, heard, i) }

  flat_map_same(
    heard,
    device => device.packets_due(0),
    range_list(0, heard.size),
    i => new_probe(was, now, records, i),
  )
}

proof fn no_goodbye_is_missing(
  was: Responder,
  now: Responder,
  records: [Record],
  sent: [Transmission],
) {
  require now.is_after_response(was, records, sent)
  claim says_goodbye_to_lost_labels(was.devices, now.devices, sent)

  packets = rename_goodbyes(was.devices, records) + new_probes(was.devices, now.devices, records)
  prove outgoing.are_multicasts(sent, packets) and was.devices.size == now.devices.size
  prove every i, device in was.devices {
    if device.is_listed() and now.devices[i].identity.label != device.identity.label {
      rename_goodbye_for(device, records) == [device.identity.rename_goodbye_bytes()]
    }
  }

  prove every device in was.devices {
    every bytes in rename_goodbye_for(device, records) { packets.has(bytes) }
  }

  prove every bytes in packets {
    any packet in sent { packet.bytes() == bytes }
  }
}
