// The state that all connections share, and what each command does to it.
part rules/responder, proofs/responder

import ./device { Device, Elapsed, Status }
import ./dns { Record }
import ./equipment { Equipment, Id }
import ./identity
import ./incoming { Packet, Query }
import ./outgoing { Bundle, Transmission }
import ./refusal { Refusal }
import ./rename
import ./wire

const max_devices = 64

// The devices are in order of addition.
pub type Responder { devices: List<Device> }
  claim @devices.size <= 64
  claim @devices.all_distinct(device => device.equipment.id)
  claim @devices.all_distinct(device => device.identity.label)

  // Only a TICK moves the devices' clock.
  claim every method except [tick] {
    every device in @devices {
      every was in old @devices {
        if was.equipment.id == device.equipment.id { device.history.now == was.history.now }
      }
    }
  }

  // No command leaves a step due (R3), so none can set off a step that an earlier one owed.
  claim every device in @devices { not device.is_due(0) }

pub fn Responder.new() -> Responder { Responder { devices: [] } }

pub fn Responder.add(edit self, equipment: Equipment) -> List<Transmission> fails Refusal {
  claim never panics
  claim (fails :duplicate) == any device in old @devices {
    device.equipment.id == equipment.id or device.identity.label == equipment.id
  }

  claim succeeds == (old @devices.size < 64 and not (fails :duplicate))
  claim if fails { identical(self, old self) }

  // The new device sends its first probe, and no other is touched.
  claim if succeeds {
    @devices.last() is some(added)
      and identical(@devices, old @devices + [added])
      and added.equipment == equipment
      and added.identity.label == equipment.id
      and added.has_just_begun_probing()
      and added.has_counted_no_conflict()
      and outgoing.are_multicasts(result, [added.identity.probe_bytes()])
  }

  id = equipment.id
  if @devices.any(device => device.equipment.id == id or device.identity.label == id) {
    fail Refusal.duplicate
  }

  if @devices.size >= max_devices { fail Refusal.full }
  @devices.push(Device.new(equipment))
  run_due_steps(edit @devices)
}

pub fn Responder.remove(edit self, id: Id) -> List<Transmission> fails Refusal {
  claim never panics
  claim succeeds == any device in old @devices { device.equipment.id == id }
  claim if fails { identical(self, old self) }
  claim every at, device in old @devices {
    if device.equipment.id == id {
      succeeds
        and identical(@devices, (old @devices).without(at))
        and if device.is_live() or device.is_listed() {
          result is [:multicast(packet)] and packet.bytes == device.identity.removal_goodbye_bytes()
        } else {
          result.is_empty()
        }
    }
  }

  // That claim is R15, and goes by the PTR. This one is about the harm, and goes by every record:
  // there's a goodbye exactly if apps were multicast any, and only to a label that was probed for.
  claim every device in old @devices {
    if device.equipment.id == id {
      succeeds
        and result.is_empty() == device.history.multicasts.is_empty()
        and (result.is_empty() or device.has_ever_probed())
    }
  }

  device = @devices.remove(@position_of(id))
  if device.is_announced { [:multicast(device.identity.removal_goodbye())] } else { [] }
}

// Only a response can make a step due, so only that has to run them.
pub fn Responder.receive(edit self, packet: Packet) -> List<Transmission> {
  // These two functions count conflicts, and would overflow after 2^63 of them.
  claim never panics except [device.one_more_conflict, rename.next_number]
  claim terminates
  claim match packet {
    :query(query) => @is_after_query(old self, query, result)
    :response(records) => @is_after_response(old self, records, result)
    :ignored => result.is_empty() and identical(self, old self)
  }

  match packet {
    :query(query) => @hear_query(query)
    :response(records) => @hear_response(records)
    :ignored => []
  }
}

fn Responder.hear_query(edit self, query: Query) -> List<Transmission> {
  claim @is_after_query(old self, query, result)

  // That reply has no record twice.
  claim every record: Record { copies_sent(record, old @devices, query) <= 1 } by {
    no_record_twice(old @devices, query, record)
  }

  sent = gather_answers(edit @devices, query)
  for edit device in @devices { device.hear_rival(query.authority) }

  // A live device only answers, and a probing one only hears its rivals.
  prove every i, device in @devices { device.is_after_query((old @devices)[i], query) }
  sent
}

fn Responder.hear_response(edit self, records: [Record]) -> List<Transmission> {
  claim @is_after_response(old self, records, result)

  // No response leaves a working device off apps' lists for more than 250 ms. Nor does one leave
  // them listing a label that its device has lost.
  claim announces_withdrawn_devices(@devices, records)
  claim says_goodbye_to_lost_labels(old @devices, @devices, result) by {
    no_goodbye_is_missing(old self, self, records, result)
  }

  goodbyes = resolve_conflicts(edit @devices, records)
  for edit device in @devices { device.hear_withdrawals(records) }  // None with a conflict is live.
  spec before_steps = @devices
  probes = run_due_steps(edit @devices)
  proof steps_send_new_probes(old @devices, before_steps, @devices, records)
  goodbyes + probes
}

pub fn Responder.tick(edit self, elapsed: Elapsed) -> List<Transmission> {
  claim never panics
  claim outgoing.are_multicasts(
    result,
    (old @devices).flat_map(device => device.packets_due(elapsed)),
  )
  claim @devices.size == old @devices.size
  claim every i, was in old @devices {
    if was.is_due(elapsed) {
      @devices[i].is_after_step(was, elapsed)
    } else {
      @devices[i].is_after_wait(was, elapsed)
    }
  }

  for edit device in @devices { device.pass_time(elapsed) }
  proof flat_map_same(
    old @devices,
    device => device.packets_due(elapsed),
    @devices,
    device => device.packets_due(0),
  )
  run_due_steps(edit @devices)
}

pub fn Responder.status(self, id: Id) -> Status fails Refusal {
  claim never panics

  @devices[@position_of(id)].status()
}

fn Responder.position_of(self, id: Id) -> Size fails Refusal {
  @devices.find_where(device => device.equipment.id == id) else fail Refusal.not_found
}

fn gather_answers(edit devices: List<Device>, query: Query) -> List<Transmission> {
  claim is_reply_to_query(result, old devices, query)
  claim devices.size == old devices.size
  claim every i, was in old devices {
    if was.is_live() { devices[i].is_after_answers(was, query) } else { identical(devices[i], was) }
  }

  var multicast = List<Bundle>(), unicast = List<Bundle>()
  for at, edit device in devices {
    invariant multicast == multicast_bundles((old devices)[..at], query)
    invariant unicast == unicast_bundles((old devices)[..at], query)
    invariant every bundle in multicast { bundle.is_sendable() }
    invariant every bundle in unicast { bundle.is_sendable() }

    reply = device.answer(query)
    if not reply.multicast.answers.is_empty() { multicast.push(reply.multicast) }
    if not reply.unicast.answers.is_empty() { unicast.push(reply.unicast) }
  }

  outgoing.answers_to_send(multicast, unicast)
}

// Returns the renamed devices' goodbyes. A label that one device gives up here is free for the
// devices after it.
fn resolve_conflicts(edit devices: List<Device>, records: [Record]) -> List<Transmission> {
  proved require devices.all_distinct(device => device.identity.label)
  claim devices.all_distinct(device => device.identity.label)
  claim devices.size == old devices.size
  claim are_resolved(old devices, devices, records, devices.size)
  claim outgoing.are_multicasts(result, rename_goodbyes(old devices, records))

  var sent = List<Transmission>()
  for at in 0..devices.size {
    invariant devices.all_distinct(device => device.identity.label)
    invariant are_resolved(old devices, devices, records, at)
    invariant outgoing.are_multicasts(sent, rename_goodbyes((old devices)[..at], records))

    if devices[at].has_conflict(records) {
      labels_in_use = labels_of(devices)
      spec earlier = devices
      if devices[at].resolve_conflict(labels_in_use) is some(packet) {
        sent.push(:multicast(packet))
      }

      prove labels_in_use == labels_at_turn(old devices, devices, at)
      prove every i in 0..at {
        labels_at_turn(old devices, devices, i) == labels_at_turn(old devices, earlier, i)
      }
    }
  }

  sent
}

fn labels_of(devices: [Device]) -> List<Text> { devices.map(device => device.identity.label) }

// Runs at most one step of each device (R3).
fn run_due_steps(edit devices: List<Device>) -> List<Transmission> {
  claim outgoing.are_multicasts(result, (old devices).flat_map(device => device.packets_due(0)))
  claim are_after_steps(old devices, devices)

  var sent = List<Transmission>()
  for edit device in devices {
    if device.run_due_step() is some(packet) { sent.push(:multicast(packet)) }
  }

  sent
}
