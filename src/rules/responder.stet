// The specification's rules for a packet that all the devices hear, in the terms that claims use.
part of responder

spec fn Responder.is_after_query(self, was: Responder, query: Query, sent: [Transmission]) -> Bool {
  opaque
  is_reply_to_query(sent, was.devices, query)
    and @devices.size == was.devices.size
    and every i, device in @devices { device.is_after_query(was.devices[i], query) }
}

spec fn Responder.is_after_response(
  self,
  was: Responder,
  records: [Record],
  sent: [Transmission],
) -> Bool {
  opaque
  outgoing.are_multicasts(
    sent,
    rename_goodbyes(was.devices, records) + new_probes(was.devices, @devices, records),
  )
    and @devices.size == was.devices.size
    and every i, device in @devices {
      if was.devices[i].is_in_conflict(records) {
        device.is_after_conflict(was.devices[i], labels_at_turn(was.devices, @devices, i))
          and device.is_probing_again()
      } else {
        device.is_after_withdrawals(was.devices[i], records)
      }
    }
}

// Whether each device that these records withdraw has its announcement due within 250 ms.
spec fn announces_withdrawn_devices(devices: [Device], records: [Record]) -> Bool {
  every device in devices {
    if device.is_withdrawn_by(records) {
      device.packets_due(250) == [wire.response(device.identity.r1_records(), [])]
    }
  }
}

// Whether `sent` has a goodbye to each label that apps may list, and that its device has lost.
spec fn says_goodbye_to_lost_labels(was: [Device], now: [Device], sent: [Transmission]) -> Bool {
  was.size == now.size and every i, device in was {
    if device.is_listed() and now[i].identity.label != device.identity.label {
      any packet in sent { packet.bytes() == device.identity.rename_goodbye_bytes() }
    }
  }
}

// Whether each device that had a step due has run it, and the rest are untouched (R3).
spec fn are_after_steps(was: [Device], now: [Device]) -> Bool {
  was.size == now.size and every i, device in was {
    if device.is_due(0) { now[i].is_after_step(device, 0) } else { identical(now[i], device) }
  }
}

spec fn is_reply_to_query(sent: [Transmission], devices: [Device], query: Query) -> Bool {
  outgoing.are_answers(sent, multicast_bundles(devices, query), unicast_bundles(devices, query))
}

spec fn multicast_bundles(devices: [Device], query: Query) -> [Bundle] {
  devices.flat_map(device => unless_empty(device.reply_to(query).multicast))
}

spec fn unicast_bundles(devices: [Device], query: Query) -> [Bundle] {
  devices.flat_map(device => unless_empty(device.reply_to(query).unicast))
}

spec fn unless_empty(bundle: Bundle) -> [Bundle] {
  if bundle == Bundle {} { [] } else { [bundle] }
}

// How many times the reply to a query has this record, in any section and by either route.
spec fn copies_sent(record: Record, devices: [Device], query: Query) -> Int {
  bundles = multicast_bundles(devices, query) + unicast_bundles(devices, query)
  bundles.sum(bundle => dns.copies_of(record, bundle.records()))
}

// The goodbyes to the announced labels that these records cost the devices (R20).
spec fn rename_goodbyes(devices: [Device], records: [Record]) -> [List<u8>] {
  devices.flat_map(device => rename_goodbye_for(device, records))
}

spec fn rename_goodbye_for(device: Device, records: [Record]) -> [List<u8>] {
  if device.is_in_conflict(records) { device.rename_goodbye_on_conflict() } else { [] }
}

// The first probes of the devices that these records restart, if they don't have to wait.
spec fn new_probes(was: [Device], now: [Device], records: [Record]) -> [List<u8>] {
  range_list(0, was.size).flat_map(i => new_probe(was, now, records, i))
}

spec fn new_probe(was: [Device], now: [Device], records: [Record], i: Int) -> [List<u8>] {
  if 0 <= i < min(was.size, now.size)
      and was[i].is_in_conflict(records)
      and now[i].conflict_wait_ms() == 0 {
    [now[i].identity.probe_bytes()]
  } else {
    []
  }
}

// The labels in use once the devices before this one have had their conflicts resolved.
spec fn labels_at_turn(was: [Device], now: [Device], turn: Int) -> [Text] {
  require 0 <= turn <= was.size, turn <= now.size
  claim result.size == was.size
  claim every i, label in result {
    label == if i < turn { now[i].identity.label } else { was[i].identity.label }
  }

  (now[..turn] + was[turn..]).map(device => device.identity.label)
}

// Whether the first `count` devices have had their conflicts resolved, and the rest are untouched.
spec fn are_resolved(was: [Device], now: [Device], records: [Record], count: Int) -> Bool {
  was.size == now.size and every i, device in now {
    if i < count and was[i].is_in_conflict(records) {
      device.is_after_conflict(was[i], labels_at_turn(was, now, i))
        and device.is_restarted(device.conflict_wait_ms())
    } else {
      identical(device, was[i])
    }
  }
}
